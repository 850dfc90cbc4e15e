// Why a block's bound is true.
part of bound

spec fn Slope.between(self, from: Point, to: Point) -> Int {
  @east * (to.east - from.east) + @north * (to.north - from.north) + @down * (to.depth - from.depth)
}

spec fn View.holds_at(self, point: Point, speed: Speed, middle: Point) -> Bool {
  rise = 1000 * @slope.between(middle, point)
  start = implied_start(@station, speed, point) * speed
  @earliest * unit - rise <= start * unit <= @latest * unit - rise
}

// One station

spec fn is_rounded(slope: Slope, place: Point, middle: Point, length: Int) -> Bool {
  length > 0
    and slope.east == (middle.east - place.east) * unit / length
    and slope.north == (middle.north - place.north) * unit / length
    and slope.down == (middle.depth - place.depth) * unit / length
}

spec fn is_between(
  place: Point,
  speed: Speed,
  middle: Point,
  point: Point,
  slope: Slope,
  near: Int,
  far: Int,
) -> Bool {
  ms = travel_ms(point, place, speed)
  1000 * (near * unit + slope.between(middle, point)) <= (ms + 1) * speed * unit
    and ms * speed * unit <= 1000 * (far * unit + slope.between(middle, point))
}

// A slope is rounded toward 0, by less than 1.
proof fn rounding(side: Int, length: Int, slope: Int) {
  require length > 0, slope == side * unit / length
  claim slope * side >= 0
  claim (side * unit - slope * length).abs() <= length
  claim slope * length * (slope * length) <= side * unit * (side * unit)

  prove (slope * length).abs() <= (side * unit).abs()
}

proof fn cauchy_schwarz(a: Int, b: Int, c: Int, x: Int, y: Int, z: Int) {
  claim (a * x + b * y + c * z) * (a * x + b * y + c * z)
    <= (a * a + b * b + c * c) * (x * x + y * y + z * z)

  // The two sides differ by the sum of these three squares.
  square_is_nonnegative(a * y - b * x)
  square_is_nonnegative(a * z - c * x)  // This is the second square.
  square_is_nonnegative(b * z - c * y)  // This is the third.
}

proof fn square_is_nonnegative(a: Int) { claim a * a >= 0 }

proof fn root_grows(a: Int, b: Int) {
  require b >= 0, a * a <= b * b
  claim a <= b
}

proof fn at_most_unit(shadow: Int, steepness: Int, square: Int) {
  require shadow * shadow <= steepness * square, steepness <= unit * unit, square >= 0
  claim shadow * shadow <= unit * unit * square
}

proof fn cancel(a: Int, b: Int, factor: Int) {
  require factor > 0, a * factor <= b * factor
  claim a <= b
}

// No distance is less than its shadow on a line, so it's never below the tangent plane.
proof fn not_nearer(
  place: Point,
  speed: Speed,
  middle: Point,
  point: Point,
  length: Int,
  slope: Slope,
  near: Int,
) {
  require is_rounded(slope, place, middle, length),
    square_distance(middle, place) <= length * length
  require near == slope.between(place, middle) / unit
  claim 1000 * (near * unit + slope.between(middle, point))
    <= (travel_ms(point, place, speed) + 1) * speed * unit

  rounding(middle.east - place.east, length, slope.east)
  rounding(middle.north - place.north, length, slope.north)
  rounding(middle.depth - place.depth, length, slope.down)
  steepness = slope.east * slope.east + slope.north * slope.north + slope.down * slope.down
  cancel(steepness, unit * unit, length * length)

  shadow = slope.between(place, point)
  cauchy_schwarz(
    slope.east,
    slope.north,
    slope.down,
    point.east - place.east,
    point.north - place.north,
    point.depth - place.depth,
  )
  at_most_unit(shadow, steepness, square_distance(point, place))
  root_grows(1000 * shadow, (travel_ms(point, place, speed) + 1) * speed * unit)
}

proof fn rounding_costs(side: Int, length: Int, slope: Int, offset: Int) {
  require length > 0, slope == side * unit / length
  claim side * unit * offset <= length * (slope * offset + offset.abs())
}

// For any length, twice its product with a distance is at most the sum of their squares. That puts
// the distance below a paraboloid, which within the radius is below a plane.
proof fn not_farther(
  place: Point,
  speed: Speed,
  middle: Point,
  point: Point,
  length: Int,
  slope: Slope,
  square_radius: Int,
) {
  require is_rounded(slope, place, middle, length),
    square_distance(middle, place) <= length * length
  claim if square_distance(point, middle) <= square_radius {
    travel_ms(point, place, speed) * speed * unit
      <= 1000 * ((length + square_radius / (2 * length) + 2) * unit + slope.between(middle, point))
  }

  if square_distance(point, middle) <= square_radius {
    millimetres = travel_ms(point, place, speed) * speed
    square_is_nonnegative(millimetres - 1000 * length)

    along = (middle.east - place.east) * (point.east - middle.east)
      + (middle.north - place.north) * (point.north - middle.north)
      + (middle.depth - place.depth) * (point.depth - middle.depth)

    // This is the law of cosines.
    prove square_distance(point, place)
      == square_distance(middle, place) + 2 * along + square_distance(point, middle)

    rounding_costs(middle.east - place.east, length, slope.east, point.east - middle.east)
    rounding_costs(middle.north - place.north, length, slope.north, point.north - middle.north)
    rounding_costs(middle.depth - place.depth, length, slope.down, point.depth - middle.depth)
    mul_monotonic(
      (point.east - middle.east).abs()
        + (point.north - middle.north).abs()
        + (point.depth - middle.depth).abs(),
      unit,
      length,
    )

    // The 2 metres in the claim: one for rounding the slope, and one for rounding the curve.
    prove along * unit <= length * (slope.between(middle, point) + unit)
    prove square_radius <= 2 * length * (square_radius / (2 * length) + 1)  // This is the curve.
  }
}

// All the stations

spec fn all_hold_at(views: [View], point: Point, speed: Speed, middle: Point) -> Bool {
  every seen in views { seen.holds_at(point, speed, middle) }
}

spec fn errors(views: [View], speed: Speed, point: Point, start: Int) -> Int {
  claim result >= 0

  views.sum(seen => (implied_start(seen.station, speed, point) - start).abs())
}

spec fn rise(views: [View], middle: Point, point: Point) -> Int {
  1000 * (
    views.sum(seen => seen.slope.east) * (point.east - middle.east)
      + views.sum(seen => seen.slope.north) * (point.north - middle.north)
      + views.sum(seen => seen.slope.down) * (point.depth - middle.depth)
  )
}

// A group's errors are at least what they'd be if all were late, and if all were early.
proof fn group_errors(views: [View], speed: Speed, middle: Point, point: Point, start: Int) {
  require every seen in views { seen.holds_at(point, speed, middle) }
  claim views.sum(seen => seen.earliest) * unit - rise(views, middle, point)
    <= (errors(views, speed, point, start) + views.size * start) * speed * unit
  claim (views.size * start - errors(views, speed, point, start)) * speed * unit
    <= views.sum(seen => seen.latest) * unit - rise(views, middle, point)

  if views.last() is some(last) {
    rest = views[..views.size - 1]
    group_errors(rest, speed, middle, point, start)
    error = implied_start(last.station, speed, point) - start
    prove last.holds_at(point, speed, middle)
    prove errors(views, speed, point, start) == errors(rest, speed, point, start) + error.abs()
    prove rise(views, middle, point)
      == rise(rest, middle, point) + 1000 * last.slope.between(middle, point)
  }
}

// The halves are the same size, so the start time cancels out.
proof fn halves_apart(
  views: [View],
  half: Int,
  speed: Speed,
  middle: Point,
  point: Point,
  start: Int,
) {
  require half == views.size / 2, every seen in views { seen.holds_at(point, speed, middle) }
  claim (
    views[views.size - half..].sum(seen => seen.earliest) - views[..half].sum(seen => seen.latest)
  ) * unit
      - rise(views[views.size - half..], middle, point)
      + rise(views[..half], middle, point)
    <= errors(views, speed, point, start) * speed * unit

  early = views[..half]
  odd_one = views[half..views.size - half]
  late = views[views.size - half..]
  group_errors(early, speed, middle, point, start)
  group_errors(late, speed, middle, point, start)
  prove views == early + odd_one + late
  prove errors(views, speed, point, start)
    == errors(early, speed, point, start)
      + errors(odd_one, speed, point, start)
      + errors(late, speed, point, start)
  mul_nonnegative(errors(odd_one, speed, point, start), speed)
}

proof fn same_errors(
  tremor: Survey,
  speed: Speed,
  unsorted: [View],
  views: [View],
  point: Point,
  start: Int,
) {
  require unsorted.map(seen => seen.station) == tremor.stations, is_permutation(unsorted, views)
  claim errors(views, speed, point, start) == total_error(tremor, speed, point, start)
}
