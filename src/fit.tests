import ./ground { Axis }
import ./model

const source = Point { east: 1000, north: 2000, depth: 3000 }
const places: List<(Int, Int)> = [(0, 0), (9000, 0), (0, 9000), (-9000, 0), (0, -9000)]

fn only(point: Point) -> Grid {
  Grid {
    east: Axis.covering(point.east, point.east, 1),
    north: Axis.covering(point.north, point.north, 1),
    depth: Axis.covering(point.depth, point.depth, 1),
  }
}

test "one late clock shows as that station's error alone" {
  var stations = model.felt_at(places, source, 6000).stations
  for edit station in stations { station.arrival += 5000 }
  stations[1].arrival += 700
  expect at(Survey(stations, 6000), source)
    == Fit { point: source, start: 5000, errors: [0, 700, 0, 0, 0], score: 700 }
}

test "a point scores as the model says, and a block of one point is bounded exactly" (seed: u64) {
  (tremor, grid) = model.small_world(seed)
  for point in model.points(grid).first_items(20) {
    expect at(tremor, point).score == model.score(tremor, point)
    expect lower_bound(tremor, only(point)) == model.score(tremor, point)
  }
}

test "no point of a block scores less than its bound" (seed: u64) {
  (tremor, grid) = model.small_world(seed)
  bound = lower_bound(tremor, grid)
  expect model.points(grid).all(point => bound <= model.score(tremor, point))
}

test "a block far from the quake has a bound that rules it out" {
  block = Grid {
    east: Axis.covering(-9000, -8000, 100),
    north: Axis.covering(-9000, -8000, 100),
    depth: Axis.covering(0, 1000, 100),
  }

  expect lower_bound(model.felt_at(places, source, 6000), block) > 2000
}
