// Places in the ground, on a flat map that all the schools share. Lengths are in metres.

// The range is that of any national or UTM map, and keeps squared distances inside an Int.
pub const max_metres = 10_000_000

pub type Metres = Int where -max_metres <= it <= max_metres

// Metres a second. The range is wider than that of any wave in rock or soil.
pub type Speed = Int where 100 <= it <= 20_000

pub data Point { east: Metres, north: Metres, depth: Metres }

pub fn square_distance(a: Point, b: Point) -> Int {
  east = a.east - b.east
  north = a.north - b.north
  down = a.depth - b.depth
  east * east + north * north + down * down
}

pub type Step = Int where 1 <= it <= max_metres

// Evenly spaced coordinates, including both ends.
pub data Axis { first: Metres, last: Metres, step: Step }
  where first <= last, (last - first) % step == 0

// Starts at `first`, and takes as many steps as it can without passing `limit`.
pub fn Axis.covering(first: Metres, limit: Metres, step: Step) -> Axis {
  require first <= limit

  Axis { first, last: first + (limit - first) / step * step, step }
}

pub fn Axis.count(self) -> Int { (@last - @first) / @step + 1 }

pub fn Axis.has(self, at: Metres) -> Bool { @first <= at <= @last and (at - @first) % @step == 0 }

pub fn Axis.is_end(self, at: Metres) -> Bool { at == @first or at == @last }

// A box of evenly spaced points.
pub data Grid { east: Axis, north: Axis, depth: Axis }

pub fn Grid.has(self, point: Point) -> Bool {
  @east.has(point.east) and @north.has(point.north) and @depth.has(point.depth)
}

pub fn Grid.is_on_boundary(self, point: Point) -> Bool {
  @east.is_end(point.east) or @north.is_end(point.north) or @depth.is_end(point.depth)
}

fn Axis.middle(self) -> Metres { (@first + @last) / 2 }

// The middle of the grid's box, which may lie between its points.
pub fn Grid.middle(self) -> Point {
  Point { east: @east.middle(), north: @north.middle(), depth: @depth.middle() }
}

fn Axis.farthest(self, from: Metres) -> Metres {
  if from - @first >= @last - from { @first } else { @last }
}

pub fn Grid.farthest(self, from: Point) -> Point {
  Point {
    east: @east.farthest(from.east),
    north: @north.farthest(from.north),
    depth: @depth.farthest(from.depth),
  }
}
