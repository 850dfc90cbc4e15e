import ./ground { Axis }
import ./made_up
import ./model

const source = Point { east: 30_000, north: 20_000, depth: 8000 }

// Five schools within a few kilometres of each other.
const town: List<(Int, Int)> = [(0, 0), (3000, 0), (0, 3000), (-3000, 500), (500, -3000)]

fn cube(corner: Point, side: Int, step: Int) -> Grid {
  Grid {
    east: Axis.covering(corner.east, corner.east + side, step),
    north: Axis.covering(corner.north, corner.north + side, step),
    depth: Axis.covering(corner.depth, corner.depth + side, step),
  }
}

test "no point of a block scores less than its bound" (seed: u64) {
  for (tremor, grid) in made_up.worlds(seed) {
    bound = least_score(tremor, tremor.speeds.first, grid)
    expect model.points(grid).all(point => bound <= model.score(tremor, point))
  }
}

test "the bound of a single point only loses a little to rounding" (seed: u64) {
  (tremor, grid) = made_up.small_world(seed)

  // Each pair of stations may lose 2 ms, and the time that a wave takes to go a few metres.
  rounding = tremor.stations.size / 2 * (2 + 6000.ceil_div(tremor.speeds.first))
  for point in model.points(grid).first_items(20) {
    expect 0
      <= model.score(tremor, point) - least_score(tremor, tremor.speeds.first, cube(point, 0, 1))
      <= rounding
  }
}

test "a block larger than the town is ruled out, if it lies in the wrong direction" {
  block = cube(Point { east: -50_000, north: 20_000, depth: 0 }, 10_000, 1000)
  expect least_score(model.felt_at(town, source, 6000), 6000, block) > 1000
}

test "no point of a block scores less than its bound at any speed of a range" (seed: u64) {
  for (tremor, grid) in made_up.ranged_worlds(seed) {
    for speed in model.each_speed(tremor.speeds) {
      bound = least_score(tremor, speed, grid)
      expect model.points(grid).all(point => bound <= model.score_at(tremor, speed, point))
    }
  }
}

test "with a range, a block is ruled out though it suits the delay between two far-apart towns" {
  towns =
    [-400_000, 400_000].flat_map(centre => town.map(((east, north)) => (centre + east, north)))
  felt = model.felt_at(towns, Point { east: 0, north: 0, depth: 8000 }, 6000)
  tremor = Survey(felt.stations, Axis.covering(5000, 7000, 100))
  block = cube(Point { east: -2000, north: 300_000, depth: 0 }, 10_000, 1000)
  expect least_score(felt, 6000, block) < 0
  expect 1000 < least_score(tremor, 6000, block)
  expect model.points(block)
    .all(point => least_score(tremor, 6000, block) <= model.score_at(tremor, 6000, point))
}
