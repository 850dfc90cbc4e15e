// Places in the ground, on a flat map that all the schools share. Lengths are in metres.

// The range is that of any national or UTM map, and keeps squared distances inside an Int.
pub const max_metres = 10_000_000

pub type Metres = Int where -max_metres <= it <= max_metres

// Metres a second. The range is wider than that of any wave in rock or soil.
pub type Speed = Int where 100 <= it <= 20_000

pub data Point { east: Metres, north: Metres, depth: Metres }

pub fn square_distance(a: Point, b: Point) -> Int {
  east = a.east - b.east
  north = a.north - b.north
  down = a.depth - b.depth
  east * east + north * north + down * down
}
