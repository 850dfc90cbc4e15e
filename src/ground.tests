import ./made_up
import ./model

test "a distance is a straight line, which includes depth" {
  from = Point { east: 500_000, north: -20, depth: 1 }
  expect square_distance(from, Point { east: 500_002, north: -23, depth: 7 }) == 7 * 7
}

test "an axis stops at the last step that fits" {
  expect Axis.covering(-1000, 1400, 500) == Axis { first: -1000, last: 1000, step: 500 }
  expect Axis.covering(-1000, 1500, 500).count() == 6
  expect Axis.covering(7, 7, 500).count() == 1
}

test "a grid has only the points at its steps" {
  axis = Axis.covering(-100, 900, 500)
  grid = Grid { east: axis, north: axis, depth: axis }
  expect grid.has(Point { east: -100, north: 400, depth: 900 })
  expect not grid.has(Point { east: 0, north: 400, depth: 400 })
  expect not grid.has(Point { east: 400, north: 1400, depth: 400 })
}

test "all of a 3 by 3 by 3 grid is boundary, apart from its centre" {
  axis = Axis.covering(0, 2, 1)
  point = Point { east: each(0..3), north: each(0..3), depth: each(0..3) }
  expect Grid { east: axis, north: axis, depth: axis }.is_on_boundary(point)
    == (point != Point { east: 1, north: 1, depth: 1 })
}

test "halving shares out the points, until one is left" {
  odd = Axis.covering(-10, 30, 10)
  one = Axis.covering(5, 5, 10)
  low = Grid { east: one, north: Axis.covering(-10, 10, 10), depth: one }
  high = Grid { east: one, north: Axis.covering(20, 30, 10), depth: one }
  expect Grid { east: one, north: odd, depth: one }.halves() == (low, high)
  expect Grid { east: one, north: one, depth: one }.halves() is none
}

test "a grid lists and counts its points" (seed: u64) {
  for (_, grid) in made_up.worlds(seed) {
    expect grid.points() == model.points(grid) and grid.count() == grid.points().size
  }
}
