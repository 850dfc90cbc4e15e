// What the claims mean by a distance, and by a point of a grid.
//
// The code in ground.stet has its own formulas, and is proved to agree with these. Don't merge the
// two, or one slip would change both.
import ./ground { Axis, Grid, Metres, Point }

pub spec fn square_metres(a: Point, b: Point) -> Int {
  claim result >= 0

  square(b.east - a.east) + square(b.north - a.north) + square(b.depth - a.depth)
}

spec fn square(n: Int) -> Int { n * n }

// Only the straight-line distance has both of these properties.
pub proof fn distance_is_straight(a: Point, b: Point) {
  spec across = Point { ..a, east: b.east }
  spec above = Point { ..b, depth: a.depth }

  // Along one axis, it's the difference of the coordinates.
  claim square_metres(a, across) == (b.east - a.east) * (b.east - a.east)
  claim square_metres(across, above) == (b.north - a.north) * (b.north - a.north)
  claim square_metres(above, b) == (b.depth - a.depth) * (b.depth - a.depth)

  // Around a right angle, it follows Pythagoras.
  claim square_metres(a, above) == square_metres(a, across) + square_metres(across, above)
  claim square_metres(a, b) == square_metres(a, above) + square_metres(above, b)
}

// Whole steps from `low` land on this coordinate, without passing `high`.
spec fn is_step(at: Int, low: Int, high: Int, step: Int) -> Bool {
  at <= high and any steps: Int { steps >= 0 and at == low + steps * step }
}

pub spec fn is_on_axis(at: Int, axis: Axis) -> Bool {
  is_step(at, axis.first, axis.last, axis.step)
}

// The axis has every whole step from `low` that doesn't pass `high`, and nothing else.
pub spec fn steps_through(axis: Axis, low: Int, high: Int, step: Int) -> Bool {
  axis.step == step and every at: Metres { is_on_axis(at, axis) == is_step(at, low, high, step) }
}

pub spec fn is_in_grid(point: Point, grid: Grid) -> Bool {
  is_on_axis(point.east, grid.east)
    and is_on_axis(point.north, grid.north)
    and is_on_axis(point.depth, grid.depth)
}
