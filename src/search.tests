import ./ground { Axis, Point }
import ./model
import ./old_module { OldModule }

const source = Point { east: 4000, north: -7000, depth: 9000 }

const county: List<(Int, Int)> = [
  (0, 0),
  (30_000, 2000),
  (-4000, 28_000),
  (-25_000, -9000),
  (8000, -31_000),
]

fn region(step: Int) -> Grid {
  across = Axis.covering(-50_000, 50_000, step)
  Grid { east: across, north: across, depth: Axis.covering(0, 30_000, step) }
}

test "the best score is the old search's" (seeds: [u64; 8]) {
  for seed in seeds {
    (tremor, grid) = model.small_world(seed)
    best = best_fit(tremor, grid)
    expect best.score == OldModule.search(tremor.stations, tremor.speed, grid).score
    expect grid.has(best.point) and best.score == model.score(tremor, best.point)
  }
}

test "a point on the boundary wins a tie" (seed: u64) {
  (tremor, grid) = model.small_world(seed)
  best = best_fit(tremor, grid)
  ties = model.points(grid).filter(point => model.score(tremor, point) == best.score)
  expect grid.is_on_boundary(best.point) == ties.any(point => grid.is_on_boundary(point))
}

test "a quake is found among 300 million points by scoring only a few" {
  best = best_fit(model.felt_at(county, source, 6000), region(100))
  expect best.point == source and best.score == 0
  expect OldModule.travel_times.calls.size < 200
}
