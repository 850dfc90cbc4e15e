// The least score that any point of a block could have.
//
// Split the stations into an early half and a late half. Whenever the quake began, a point's score
// is at least the sum of the late half's implied start times, less that of the early half's. Across
// a block, each of those times stays close to a plane, so the difference does too, and a plane is
// lowest at a corner.
//
// The slopes are added up before that corner is chosen, so they can cancel. That matters when the
// schools are close together: moving the quake then changes all their travel times alike.
//
// Two far-apart towns may each fill one of the halves, and then no slopes cancel. So there's a
// second bound, which splits the stations into two groups by where they are, bounds each group in
// the same way, and adds the two. Both bounds are true for any stations, so the greater is used.
import ./fit { implied_start, total_error }
import ./ground { Grid, Metres, Point, Speed, is_no_farther, square_distance }
import ./old_module { travel_ms }
import ./survey { Station, Survey }

part proofs/bound

// A slope of 1. It's more than any block's length, width and depth added together, so that rounding
// a slope costs less than a metre.
const unit = 1 << 26

// How fast the distance to a station grows along each axis, as a fraction of `unit`.
data Slope { east: Fraction, north: Fraction, down: Fraction }

type Fraction = Int where -unit <= it <= unit

// A station, as seen from a block. At an offset from the block's middle, the start time that the
// station implies is between `earliest` and `latest`, less the slope times the offset. Those times
// are multiplied by the wave's speed, which makes them millimetres.
data View { station: Station, slope: Slope, earliest: Millimetres, latest: Millimetres }

// This is more than twice as far as the fastest wave goes in a day.
type Millimetres = Int where -(1 << 42) <= it <= 1 << 42

fn view(station: Station, speed: Speed, middle: Point, square_radius: Int) -> View {
  require 0 <= square_radius <= unit * unit
  claim result.station == station
  claim every point: Point {
    if square_distance(point, middle) <= square_radius { result.holds_at(point, speed, middle) }
  }

  east = middle.east - station.place.east
  north = middle.north - station.place.north
  down = middle.depth - station.place.depth

  // Any length of at least the distance will do. The radius suits a station that's in the block.
  length = max(square_distance(middle, station.place), square_radius).isqrt() + 1
  prove east.abs() < length and north.abs() < length and down.abs() < length
  slope = Slope {
    east: east * unit / length,
    north: north * unit / length,
    down: down * unit / length,
  }

  // The distance curves away from its tangent plane. The 2 metres cover the rounding here, and the
  // 1 millisecond covers the predictor's.
  near = (slope.east * east + slope.north * north + slope.down * down) / unit
  far = length + square_radius / (2 * length) + 2
  prove every point: Point {
    if square_distance(point, middle) <= square_radius {
      is_between(station.place, speed, middle, point, slope, near, far)
    }
  } by {
    not_nearer(station.place, speed, middle, point, length, slope, near)
    not_farther(station.place, speed, middle, point, length, slope, square_radius)
  }

  View {
    station,
    slope,
    earliest: station.arrival * speed - 1000 * far,
    latest: (station.arrival + 1) * speed - 1000 * near,
  }
}

// At this speed, no point of the block scores less than the result. It's negative if the block is
// too large to judge.
pub fn least_score(tremor: Survey, speed: Speed, block: Grid) -> i128 {
  claim never panics
  claim every point: Point, start: Int {
    if block.has(point) { result <= total_error(tremor, speed, point, start) }
  }

  middle = block.middle()
  corner = block.farthest(middle)
  square_radius = square_distance(corner, middle)
  var views = tremor.stations.map(station => view(station, speed, middle, square_radius))
  spec unsorted = views

  // Any two halves give a true bound, and this order gives the best one near the middle.
  views.sort_by(seen => seen.latest)
  prove every point: Point, start: Int {
    errors(views, speed, point, start) == total_error(tremor, speed, point, start)
  } by {
    same_errors(tremor, speed, unsorted, views, point, start)
  }

  prove every point: Point {
    if block.has(point) { all_hold_at(views, point, speed, middle) }
  }

  together = least_errors(views, speed, middle, corner)

  // The second bound takes time too. It's worth that for a range, which would otherwise pay for a
  // loose bound at every speed.
  if not tremor.speeds.is_range() { return together }
  max(together, least_errors_by_group(views, tremor.stations[0].place, speed, middle, corner))
}

// The second bound. It lets each group have its own start time, which can only lower its errors.
fn least_errors_by_group(
  views: [View],
  home: Point,
  speed: Speed,
  middle: Point,
  corner: Point,
) -> i128 {
  claim every point: Point, start: Int {
    if is_no_farther(point, corner, middle) and all_hold_at(views, point, speed, middle) {
      result <= errors(views, speed, point, start)
    }
  }

  (home_group, away_group) = two_groups(views, home)
  least_errors(home_group, speed, middle, corner) + least_errors(away_group, speed, middle, corner)
}

// The stations that are at most half as far from `home` as the farthest is, and then the rest.
fn two_groups(views: [View], home: Point) -> (List<View>, List<View>) {
  claim every seen in result.0 + result.1 { views.has(seen) }
  claim every speed: Speed, point: Point, start: Int {
    errors(result.0, speed, point, start) + errors(result.1, speed, point, start)
      == errors(views, speed, point, start)
  }

  square_reach = views.map(seen => square_distance(seen.station.place, home)).max() else 0
  home_group = views.filter(seen => 4 * square_distance(seen.station.place, home) <= square_reach)
  away_group = views.filter(seen => 4 * square_distance(seen.station.place, home) > square_reach)
  (home_group, away_group)
}

// The least that these stations' errors add up to, in the box that has this middle and corner.
fn least_errors(views: [View], speed: Speed, middle: Point, corner: Point) -> i128 {
  claim every point: Point, start: Int {
    if is_no_farther(point, corner, middle) and all_hold_at(views, point, speed, middle) {
      result <= errors(views, speed, point, start)
    }
  }

  half = views.size / 2
  early = views[..half]
  late = views[views.size - half..]

  // With millions of stations, these sums wouldn't fit in an Int.
  at_middle = late.sum(seen => i128(seen.earliest)) - early.sum(seen => i128(seen.latest))
  east = late.sum(seen => i128(seen.slope.east)) - early.sum(seen => i128(seen.slope.east))
  north = late.sum(seen => i128(seen.slope.north)) - early.sum(seen => i128(seen.slope.north))
  down = late.sum(seen => i128(seen.slope.down)) - early.sum(seen => i128(seen.slope.down))
  fall_east = greatest_fall(east, corner.east - middle.east)
  fall_north = greatest_fall(north, corner.north - middle.north)
  fall_down = greatest_fall(down, corner.depth - middle.depth)
  fall = fall_east + fall_north + fall_down
  prove every point: Point, start: Int {
    if is_no_farther(point, corner, middle) and all_hold_at(views, point, speed, middle) {
      at_middle - fall <= errors(views, speed, point, start) * speed
    }
  } by {
    if is_no_farther(point, corner, middle) and all_hold_at(views, point, speed, middle) {
      halves_apart(views, half, speed, middle, point, start)
      prove 1000 * east * (point.east - middle.east) <= unit * fall_east
      prove 1000 * north * (point.north - middle.north) <= unit * fall_north
      prove 1000 * down * (point.depth - middle.depth) <= unit * fall_down
    }
  }

  (at_middle - fall + speed - 1).floor_div(speed)
}

// How many millimetres a slope can fall within so many metres either way, rounded up.
fn greatest_fall(slope: i128, metres: Metres) -> i128 {
  require -(1 << 80) <= slope <= 1 << 80  // No list of slopes adds up to this much.
  claim every offset: Int {
    if offset.abs() <= metres.abs() { 1000 * slope * offset <= unit * result }
  }

  slope.abs() * metres.abs() * 1000 / unit + 1
}
