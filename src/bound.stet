// The least score that any point of a block could have.
//
// Split the stations into an early half and a late half. Whenever the quake began, a point's score
// is at least the sum of the late half's implied start times, less that of the early half's. Across
// a block, each of those times stays close to a plane, so the difference does too, and a plane is
// lowest at a corner.
//
// The slopes are added up before that corner is chosen, so they can cancel. That matters when the
// schools are close together: moving the quake then changes all their travel times alike.
import ./ground { Grid, Point, Speed, square_distance }
import ./survey { Station, Survey }

// A slope of 1. It's more than the sides of any block added together, so that rounding a slope
// costs less than a metre.
const unit = 1 << 26

// How fast the distance to a station grows along each axis, as a fraction of `unit`.
data Slope { east: Int, north: Int, down: Int }

// A station, as seen from a block. At an offset from the block's middle, the start time that the
// station implies is between `earliest` and `latest`, less the slope times the offset. Those times
// are multiplied by the wave's speed, which makes them millimetres.
data View { station: Station, slope: Slope, earliest: Int, latest: Int }

fn view(station: Station, speed: Speed, middle: Point, square_radius: Int) -> View {
  east = middle.east - station.place.east
  north = middle.north - station.place.north
  down = middle.depth - station.place.depth

  // Any length of at least the distance will do. The radius suits a station that's in the block.
  length = max(square_distance(middle, station.place), square_radius).isqrt() + 1
  slope = Slope {
    east: east * unit / length,
    north: north * unit / length,
    down: down * unit / length,
  }

  // The distance curves away from its tangent plane. The 2 metres cover the rounding here, and the
  // 1 millisecond covers the predictor's.
  near = (slope.east * east + slope.north * north + slope.down * down) / unit
  far = length + square_radius / (2 * length) + 2
  View {
    station,
    slope,
    earliest: station.arrival * speed - 1000 * far,
    latest: (station.arrival + 1) * speed - 1000 * near,
  }
}

// No point of the block scores less than this. It's negative if the block is too large to judge.
pub fn least_score(tremor: Survey, block: Grid) -> Int {
  middle = block.middle()
  corner = block.farthest(middle)
  square_radius = square_distance(corner, middle)
  var views = tremor.stations.map(station => view(station, tremor.speed, middle, square_radius))

  // Any two halves give a true bound, and this order gives the best one near the middle.
  views.sort_by(seen => seen.latest)
  half = views.size / 2
  early = views[..half]
  late = views[views.size - half..]

  at_middle = late.sum(seen => seen.earliest) - early.sum(seen => seen.latest)
  east = late.sum(seen => seen.slope.east) - early.sum(seen => seen.slope.east)
  north = late.sum(seen => seen.slope.north) - early.sum(seen => seen.slope.north)
  down = late.sum(seen => seen.slope.down) - early.sum(seen => seen.slope.down)
  fall = greatest_fall(east, corner.east - middle.east)
    + greatest_fall(north, corner.north - middle.north)
    + greatest_fall(down, corner.depth - middle.depth)
  (at_middle - fall).ceil_div(tremor.speed)
}

// How many millimetres a slope can fall within so many metres either way, rounded up.
fn greatest_fall(slope: Int, metres: Int) -> Int {
  Int(i128(slope.abs()) * i128(metres.abs() * 1000) / unit) + 1
}
