// Places in the ground, on a flat map that all the schools share. Lengths are in metres.
import ./geometry { is_in_grid, is_on_axis, square_metres, steps_through }

// The range is that of any national or UTM map, and keeps squared distances inside an Int.
pub const max_metres = 10_000_000

pub type Metres = Int where -max_metres <= it <= max_metres
pub type Radius = Metres where it >= 0

// Metres a second. The range is wider than that of any wave in rock or soil.
pub type Speed = Int where 100 <= it <= 20_000

pub data Point { east: Metres, north: Metres, depth: Metres }

pub fn square_distance(a: Point, b: Point) -> Int {
  claim 0 <= result <= 12 * max_metres * max_metres
  claim result == square_metres(a, b)

  east = a.east - b.east
  north = a.north - b.north
  down = a.depth - b.depth
  east * east + north * north + down * down
}

pub type Step = Int where 1 <= it <= max_metres

// Evenly spaced coordinates, including both ends.
pub data Axis { first: Metres, last: Metres, step: Step }
  where first <= last, (last - first) % step == 0

// Starts at `first`, and takes as many steps as it can without passing `limit`.
pub fn Axis.covering(first: Metres, limit: Metres, step: Step) -> Axis {
  require first <= limit
  claim steps_through(result, first, limit, step)

  Axis { first, last: first + (limit - first) / step * step, step }
}

pub fn Axis.count(self) -> Int { (@last - @first) / @step + 1 }

pub fn Axis.has(self, at: Metres) -> Bool {
  claim result == is_on_axis(at, self)

  @first <= at <= @last and (at - @first) % @step == 0
}

pub fn Axis.is_end(self, at: Metres) -> Bool { at == @first or at == @last }

// The wave speeds to try. They're a fourth axis of the search, in metres a second.
pub type Speeds = Axis where 100 <= it.first and it.last <= 20_000

// Whether it has two or more values.
pub fn Axis.is_range(self) -> Bool { @first < @last }

// A box of evenly spaced points.
pub data Grid { east: Axis, north: Axis, depth: Axis }

pub fn Grid.has(self, point: Point) -> Bool {
  claim result == is_in_grid(point, self)

  @east.has(point.east) and @north.has(point.north) and @depth.has(point.depth)
}

pub fn Grid.is_on_boundary(self, point: Point) -> Bool {
  claim if @has(point) { result == @can_be_left_from(point) }

  @east.is_end(point.east) or @north.is_end(point.north) or @depth.is_end(point.depth)
}

// One step from the point, in one of the six directions, would leave the grid.
pub spec fn Grid.can_be_left_from(self, point: Point) -> Bool {
  point.east - @east.step < @east.first
    or point.east + @east.step > @east.last
    or point.north - @north.step < @north.first
    or point.north + @north.step > @north.last
    or point.depth - @depth.step < @depth.first
    or point.depth + @depth.step > @depth.last
}

// One step sideways or down from the point would leave the grid.
pub spec fn Grid.is_on_side_or_bottom(self, point: Point) -> Bool {
  point.east - @east.step < @east.first
    or point.east + @east.step > @east.last
    or point.north - @north.step < @north.first
    or point.north + @north.step > @north.last
    or point.depth + @depth.step > @depth.last
}

fn Axis.only(self, at: Metres) -> Axis { Axis { first: at, last: at, step: @step } }

// The bottom and the four sides, each as a grid of its own.
pub fn Grid.sides_and_bottom(self) -> [Grid; 5] {
  claim every point: Point {
    result.any(face => face.has(point)) == (@has(point) and @is_on_side_or_bottom(point))
  }

  [
    Grid { ..self, depth: @depth.only(@depth.last) },
    Grid { ..self, east: @east.only(@east.first) },
    Grid { ..self, east: @east.only(@east.last) },
    Grid { ..self, north: @north.only(@north.first) },
    Grid { ..self, north: @north.only(@north.last) },
  ]
}

fn Axis.middle(self) -> Metres { (@first + @last) / 2 }

// The middle of the grid's box, which may lie between its points.
pub fn Grid.middle(self) -> Point {
  Point { east: @east.middle(), north: @north.middle(), depth: @depth.middle() }
}

fn Axis.farthest(self, from: Metres) -> Metres {
  claim every at: Metres {
    if @has(at) { (at - from).abs() <= (result - from).abs() }
  }

  if from - @first >= @last - from { @first } else { @last }
}

pub fn Grid.farthest(self, from: Point) -> Point {
  claim every point: Point {
    if @has(point) { is_no_farther(point, result, from) }
  }

  claim every point: Point {
    if @has(point) {
      square_distance(point, from) <= square_distance(result, from)
    }
  } by {
    no_farther_in_all(point, result, from)
  }

  Point {
    east: @east.farthest(from.east),
    north: @north.farthest(from.north),
    depth: @depth.farthest(from.depth),
  }
}

// Along each axis, `a` is no farther from `from` than `b` is.
pub spec fn is_no_farther(a: Point, b: Point, from: Point) -> Bool {
  (a.east - from.east).abs() <= (b.east - from.east).abs()
    and (a.north - from.north).abs() <= (b.north - from.north).abs()
    and (a.depth - from.depth).abs() <= (b.depth - from.depth).abs()
}

proof fn no_farther_in_all(a: Point, b: Point, from: Point) {
  claim if is_no_farther(a, b, from) { square_distance(a, from) <= square_distance(b, from) }

  square_grows(a.east - from.east, b.east - from.east)
  square_grows(a.north - from.north, b.north - from.north)
  square_grows(a.depth - from.depth, b.depth - from.depth)  // The same goes for all three axes.
}

proof fn square_grows(a: Int, b: Int) {
  claim if a.abs() <= b.abs() { a * a <= b * b }
}

pub fn Grid.first(self) -> Point {
  Point { east: @east.first, north: @north.first, depth: @depth.first }
}

fn Grid.last(self) -> Point {
  Point { east: @east.last, north: @north.last, depth: @depth.last }
}

pub spec fn Grid.holds(self, block: Grid) -> Bool {
  every point: Point {
    if block.has(point) { @has(point) }
  }
}

// Whether a block, which is part of this grid, has any point on the grid's boundary.
pub fn Grid.has_boundary_in(self, block: Grid) -> Bool {
  claim every point: Point {
    if @holds(block) and block.has(point) and @is_on_boundary(point) { result }
  }

  claim if result {
    any point: Point { block.has(point) and @is_on_boundary(point) }
  }

  @is_on_boundary(block.first()) or @is_on_boundary(block.last())
}

fn Axis.length(self) -> Int { @last - @first }

fn Axis.halves(self) -> (Axis, Axis) {
  require @first < @last
  claim every at: Metres { @has(at) == (result.0.has(at) or result.1.has(at)) }
  claim result.0.length() < @length() and result.1.length() < @length()

  cut = @first + @length() / @step / 2 * @step
  (Axis { ..self, last: cut }, Axis { ..self, first: cut + @step })
}

pub spec fn Grid.extent(self) -> Int {
  @east.last - @east.first + @north.last - @north.first + @depth.last - @depth.first
}

// Cuts the grid across its longest side. Returns none if it's a single point.
pub fn Grid.halves(self) -> (Grid, Grid)? {
  claim if result is some((low, high)) {
    low.extent() < @extent()
      and high.extent() < @extent()
      and every point: Point { @has(point) == (low.has(point) or high.has(point)) }
  } else {
    every point: Point { @has(point) == (point == @first()) }
  }

  longest = max(@east.length(), max(@north.length(), @depth.length()))
  if longest == 0 { return none }

  if @east.length() == longest {
    (low, high) = @east.halves()
    (Grid { ..self, east: low }, Grid { ..self, east: high })
  } else if @north.length() == longest {
    (low, high) = @north.halves()
    (Grid { ..self, north: low }, Grid { ..self, north: high })
  } else {
    (low, high) = @depth.halves()
    (Grid { ..self, depth: low }, Grid { ..self, depth: high })
  }
}

pub fn Grid.count(self) -> i128 { i128(@east.count()) * @north.count() * @depth.count() }

pub fn Grid.points(self) -> List<Point> {
  claim every point in result { @has(point) }
  claim every point: Point {
    if @has(point) { result.has(point) }
  }

  easts = @east.coordinates()
  norths = @north.coordinates()
  depths = @depth.coordinates()
  var points = List<Point>()
  for i, east in easts {
    // The easts that are done have all their points.
    invariant has_every_point(points, easts[..i], norths, depths)

    for j, north in norths {
      // The earlier easts stay complete, while this one is filled in.
      invariant has_every_point(points, easts[..i], norths, depths)
      invariant has_every_point(points, [east], norths[..j], depths)

      points.append(depths.map(depth => Point { east, north, depth }))
    }
  }

  points
}

spec fn has_every_point(
  points: [Point],
  easts: [Metres],
  norths: [Metres],
  depths: [Metres],
) -> Bool {
  every point: Point {
    if easts.has(point.east) and norths.has(point.north) and depths.has(point.depth) {
      points.has(point)
    }
  }
}

pub fn Axis.coordinates(self) -> List<Metres> {
  claim every at: Metres { result.has(at) == @has(at) }

  List.filled_by(@count(), i => Metres(@first + i * @step))
}
