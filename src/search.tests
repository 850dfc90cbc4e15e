import ./ground { Axis }
import ./made_up
import ./model
import ./old_module { OldModule }

const source = Point { east: 4000, north: -7000, depth: 9000 }

const county: List<(Int, Int)> = [
  (0, 0),
  (30_000, 2000),
  (-4000, 28_000),
  (-25_000, -9000),
  (8000, -31_000),
]

const road: List<(Int, Int)> = [(-30_000, 0), (-10_000, 0), (5000, 0), (20_000, 0), (35_000, 0)]

fn region(step: Int) -> Grid {
  across = Axis.covering(-50_000, 50_000, step)
  Grid { east: across, north: across, depth: Axis.covering(0, 30_000, step) }
}

test "the best score is the old search's" (seeds: [u64; 8]) {
  for seed in seeds {
    (tremor, grid) = made_up.small_world(seed)
    best = locate(tremor, grid, 1, 0).best
    expect best.score == OldModule.search(tremor.stations, tremor.speeds.first, grid).score
    expect grid.has(best.point) and best.score == model.score(tremor, best.point)
  }
}

// The runner keeps every call of the C module, so far larger grids are left to test/compare.sh.
test "the best score is the old search's anywhere on the map" (seed: u64) {
  (tremor, grid) = made_up.wide_world(seed, 4000)
  best = locate(tremor, grid, 1, 0).best
  expect best.score == OldModule.search(tremor.stations, tremor.speeds.first, grid).score
  expect grid.has(best.point) and best.score == model.score(tremor, best.point)
}

test "the fit is doubtful just when a point with the best score is on the boundary" (seed: u64) {
  (tremor, grid) = made_up.small_world(seed)
  found = locate(tremor, grid, 1, 0)
  ties = model.points(grid).filter(point => model.score(tremor, point) == found.best.score)
  expect found.is_on_boundary == ties.any(point => grid.is_on_boundary(point))
  expect found.is_on_boundary == grid.is_on_boundary(found.best.point)
}

type Steps = Int where 1 <= it <= 6

test "the rival is the best distant point, if that's within the margin" (seed: u64, steps: Steps) {
  (tremor, grid) = made_up.small_world(seed)
  distant = steps * grid.east.step
  margin = each(0, 3, 50, 2000)
  found = locate(tremor, grid, distant, margin)
  rivals = model.points(grid).filter(
    point => model.square_metres(point, found.best.point) >= distant * distant
      and model.score(tremor, point) <= found.best.score + margin * tremor.stations.size
  )
  expect found.rival?.score == rivals.map(point => model.score(tremor, point)).min()
  if found.rival is some(rival) { expect rivals.has(rival.point) }
}

test "the farthest is the best of the most distant points within the margin" (
  seed: u64,
  steps: Steps,
) {
  margin = each(0, 3, 50, 2000)
  for (tremor, grid) in made_up.worlds(seed) {
    found = locate(tremor, grid, steps * grid.east.step, margin)
    rival = found.rival else {
      expect found.farthest is none
      continue
    }

    from = found.best.point
    beyond = model.points(grid).filter(
      point => model.square_metres(point, from) > model.square_metres(rival.point, from)
        and model.score(tremor, point) <= found.best.score + margin * tremor.stations.size
    )
    expect found.farthest.map(far => (-model.square_metres(far.point, from), far.score))
      == beyond.map(point => (-model.square_metres(point, from), model.score(tremor, point))).min()
    if found.farthest is some(far) {
      expect beyond.has(far.point) and far.score == model.score(tremor, far.point)
    }
  }
}

test "if all of 300 million points fit, the farthest corner is found by scoring only a few" {
  found = locate(model.felt_at(county, source, 6000), region(100), 10_000, model.day_ms)
  expect found.farthest?.point == Point { east: -50_000, north: 50_000, depth: 30_000 }
  expect not found.is_on_boundary
  expect OldModule.travel_times.calls.sum(call => call.args.sources.size) < 20_000
}

test "of four corners that are equally far, the farthest is the one with the lowest score" {
  middle = Point { east: each(-4000, 4000), north: each(-7000, 7000), depth: 9000 }
  tremor = model.felt_at(county, middle, 6000)
  grid = Grid {
    ..region(1000),
    east: Axis.covering(middle.east - 20_000, middle.east + 20_000, 1000),
    north: Axis.covering(middle.north - 20_000, middle.north + 20_000, 1000),
  }

  corners = [grid.east.first, grid.east.last].flat_map(
    east => [grid.north.first, grid.north.last].map(north => Point { east, north, depth: 30_000 })
  )
  expect locate(tremor, grid, 10_000, model.day_ms).farthest?.point
    == corners.sorted_by(corner => model.score(tremor, corner))[0]
}

test "a quake is found among 300 million points by scoring only a few" {
  found = locate(model.felt_at(county, source, 6000), region(100), 10_000, 50)
  expect found.best.point == source and found.best.score == 0
  expect not found.is_on_boundary and found.rival is none
  expect OldModule.travel_times.calls.size < 200
  expect OldModule.travel_times.calls.sum(call => call.args.sources.size) < 200
}

test "classrooms in one building don't cost a call of C for each point" {
  rooms = [(0, 0, 0), (10, 0, 100), (0, 10, 200), (10, 10, 50)].map(
    ((east, north, arrival)) => survey.Station { place: Point { east, north, depth: 0 }, arrival }
  )

  // Nearly all of these 10,816 points tie.
  best = locate(Survey(rooms, model.only(6000)), region(4000), 10_000, 50).best
  expect best.score == OldModule.search(rooms, 6000, region(4000)).score
  expect OldModule.travel_times.calls.size < 1000
}

// A call costs far more than a travel time does. The search goes over the grid twice, and once
// more if there's a rival. Each pass may need a call, however small the grid is. The rest of the
// allowance has to cover the sides and the bottom too.
test "however little is discarded, travel times are fetched many at a time" (seed: u64) {
  for (tremor, grid) in made_up.worlds(seed) {
    before = OldModule.travel_times.calls.size
    passes = if locate(tremor, grid, grid.east.step, 50).rival is none { 2 } else { 3 }
    rays = model.points(grid).size * tremor.stations.size
    expect OldModule.travel_times.calls.size - before <= 1 + passes + 2 * rays / 64
  }
}

test "a quake beyond any face of the grid is doubtful" {
  outside = each(
    Point { ..source, east: -60_000 },
    Point { ..source, east: 60_000 },
    Point { ..source, north: -60_000 },
    Point { ..source, north: 60_000 },
    Point { ..source, depth: 0 },
    Point { ..source, depth: 35_000 },
  )
  expect locate(model.felt_at(county, outside, 6000), region(250), 10_000, 50).is_on_boundary
}

test "schools along a straight road can't tell one side of it from the other" {
  tremor = model.felt_at(road, Point { east: 4000, north: 20_000, depth: 9000 }, 6000)
  found = locate(tremor, region(1000), 35_000, 0)
  rival = found.rival else panic("the mirror image fits as well")
  expect found.best.score == 0 and rival.score == 0

  // Every point of a circle around the road fits, so the rival needn't be the exact mirror image.
  expect rival.point.east == 4000 and rival.point.north * found.best.point.north < 0
  expect rival.point.north.pow(2) + rival.point.depth.pow(2) == 20_000.pow(2) + 9000.pow(2)
}

test "a tie on a far boundary is found, though a point inside fits as well" {
  tremor = model.felt_at(road, Point { east: 4000, north: 20_000, depth: 9000 }, 6000)
  north = each(Axis.covering(-20_000, 50_000, 1000), Axis.covering(-50_000, 20_000, 1000))
  found = locate(tremor, Grid { ..region(1000), north }, 10_000, 0)
  expect found.best.score == 0 and found.is_on_boundary
}

const five_to_seven = Axis { first: 5000, last: 7000, step: 100 }

fn trial_of(found: Fit) -> model.Trial {
  model.Trial { point: found.point, speed: found.speed, score: found.score }
}

test "a quake and its speed are found among 300 million points by scoring only a few" {
  tremor = Survey(model.felt_at(county + [(9000, -2000)], source, 5300).stations, five_to_seven)
  found = locate(tremor, region(100), 10_000, 5)
  expect trial_of(found.best) == model.Trial { point: source, speed: 5300, score: 0 }
  expect not found.is_on_boundary and not found.has_end_speed
  expect OldModule.travel_times.calls.sum(call => call.args.sources.size) < 20_000
}

test "ties go to the boundary, then to an end speed, and then to the slower" (seeds: [u64; 4]) {
  for (tremor, grid) in seeds.flat_map(seed => made_up.ranged_worlds(seed)) {
    found = locate(tremor, grid, 1, 0)
    best = trial_of(found.best)
    trials = model.trials(tremor, grid)
    expect trials.has(best)
    expect trials.map(trial => trial.order(grid, tremor.speeds)).min()
      == best.order(grid, tremor.speeds)
    expect found.is_on_boundary == model.is_on_face(best.point, grid)
    expect found.has_end_speed == [tremor.speeds.first, tremor.speeds.last].has(best.speed)
  }
}

test "other locations may fit at any speed, and have the slowest that gives their score" (
  seed: u64,
  steps: Steps,
) {
  margin = each(0, 3, 2000)
  for (tremor, grid) in made_up.ranged_worlds(seed) {
    distant = steps * grid.east.step
    found = locate(tremor, grid, distant, margin)
    from = found.best.point
    rivals = model.trials(tremor, grid).filter(
      trial => model.square_metres(trial.point, from) >= distant * distant
        and trial.score <= found.best.score + margin * tremor.stations.size
    )
    expect found.rival?.score == rivals.map(trial => trial.score).min()
    expect (found.farthest else found.rival).map(
      far => (-model.square_metres(far.point, from), far.score)
    ) == rivals.map(trial => (-model.square_metres(trial.point, from), trial.score)).min()
    for named in [found.rival, found.farthest] {
      other = named else continue
      there = rivals.filter(trial => trial.point == other.point)
      expect there.min_by(trial => (trial.score, trial.speed)) == trial_of(other)
    }
  }
}

test "the slowest and fastest speeds are those at which any point is within the margin" (
  seed: u64,
) {
  for (tremor, grid) in made_up.ranged_worlds(seed) {
    trials = model.trials(tremor, grid)
    for margin in [0, 3, 50, 2000] {
      found = locate(tremor, grid, 3 * grid.east.step, margin)
      max_score = found.best.score + margin * tremor.stations.size
      speeds = trials.filter(trial => trial.score <= max_score).map(trial => trial.speed)
      expect speeds.min() == found.slowest and speeds.max() == found.fastest
    }
  }
}

test "a side or the bottom fits just when it's within the margin of a best fit inside" (seed: u64) {
  for (tremor, grid) in made_up.worlds(seed) + made_up.ranged_worlds(seed) {
    trials = model.trials(tremor, grid)
    outer = trials.filter(trial => model.is_on_side_or_bottom(trial.point, grid))
    for margin in [0, 3, 50, 2000] {
      found = locate(tremor, grid, 3 * grid.east.step, margin)
      max_score = found.best.score + margin * tremor.stations.size
      is_inside = not model.is_on_face(found.best.point, grid)
      expect found.does_side_or_bottom_fit
        == (is_inside and outer.any(trial => trial.score <= max_score))
    }
  }
}

test "each side and the bottom fits from exactly the margin, and the surface doesn't count" {
  tremor = model.felt_at(county, source, 6000)
  wide = region(1000)
  near_top = Grid { ..wide, depth: Axis.covering(8000, 30_000, 1000) }
  grid = each(
    Grid { ..near_top, east: Axis.covering(2000, 50_000, 1000) },
    Grid { ..near_top, east: Axis.covering(-50_000, 6000, 1000) },
    Grid { ..near_top, north: Axis.covering(-9000, 50_000, 1000) },
    Grid { ..near_top, north: Axis.covering(-50_000, -5000, 1000) },
    Grid { ..near_top, depth: Axis.covering(8000, 12_000, 1000) },
  )
  least = grid.sides_and_bottom()
      .flat_map(face => model.trials(tremor, face))
      .map(trial => trial.score)
      .min()
    else panic("a grid has sides")
  margin = least.ceil_div(county.size)
  expect locate(tremor, grid, 10_000, margin).does_side_or_bottom_fit
  expect not locate(tremor, grid, 10_000, margin - 1).does_side_or_bottom_fit
  expect model.score(tremor, Point { ..source, depth: 8000 }) <= (margin - 1) * county.size
}
