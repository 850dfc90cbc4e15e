// Random quakes, with their schools and grids, on which to compare the program with the model.
import random
import ./ground { Axis, Grid, Point, Speed, Speeds, max_metres }
import ./model { day_ms, only, travel_ms }
import ./survey { Station, Survey }

fn random_axis(edit rng: random.Rng, first: Int, step: Int) -> Axis {
  Axis { first, last: first + rng.below(9) * step, step }
}

// A quake in or near a grid of at most 9 by 9 by 9 points. The smallest scales give many ties, a
// quarter of the worlds have their schools in a line, and the clocks range from perfect to useless.
pub fn small_world(seed: u64) -> (Survey, Grid) {
  var rng = random.new(seed)
  scale = [1, 7, 500, 20_000][rng.below(4)]
  speed = [100, 3500, 6000, 20_000][rng.below(4)]
  noise = [1, 30, 1000, 1_000_000][rng.below(4)]
  is_line = rng.below(4) == 0
  source = Point {
    east: rng.below(10 * scale) - 5 * scale,
    north: rng.below(10 * scale) - 5 * scale,
    depth: rng.below(9 * scale),
  }

  var stations = List<Station>()
  for i in 0..4 + rng.below(5) {
    north = if is_line { 0 } else { rng.below(12 * scale) - 6 * scale }
    place = Point { east: (2 * i - 6) * scale + rng.below(scale), north, depth: 0 }
    stations.push(Station { place, arrival: travel_ms(source, place, speed) + rng.below(noise) })
  }

  rng.shuffle(edit stations)
  grid = Grid {
    east: random_axis(edit rng, -3 * scale - 1, scale),
    north: random_axis(edit rng, -4 * scale, scale),
    depth: random_axis(edit rng, 0, scale),
  }

  (Survey(stations, only(speed)) catch _ { panic("no two places are as far east") }, grid)
}

// Both ends are included.
pub fn between(edit rng: random.Rng, low: Int, high: Int) -> Int { low + rng.below(high - low + 1) }

pub fn one_of<T: Copy>(edit rng: random.Rng, choices: [T]) -> T { choices[rng.below(choices.size)] }

// An axis of so many points, against either edge of the map or anywhere between.
fn axis_on_map(edit rng: random.Rng, count: Int, step: Int) -> Axis {
  length = (count - 1) * step
  anywhere = between(edit rng, -max_metres, max_metres - length)
  first = one_of(edit rng, [-max_metres, max_metres - length, anywhere, anywhere, -length / 2])
  Axis { first, last: first + length, step }
}

fn near(edit rng: random.Rng, axis: Axis, reach: Int) -> Int {
  between(edit rng, max(axis.first - reach, -max_metres), min(axis.last + reach, max_metres))
}

// A box, a sheet or a needle of at most `max_points` points, with a step of up to 100 km.
pub fn wide_grid(edit rng: random.Rng, max_points: Int) -> Grid {
  side = max_points.isqrt().isqrt()
  var counts = [between(edit rng, 1, 2 * side), between(edit rng, 1, 3 * side), 0]
  room = max_points / (counts[0] * counts[1])
  counts[2] = between(edit rng, room / 4 + 1, room)
  rng.shuffle(edit counts)

  largest_step = min(one_of(edit rng, [10, 1000, 1000, 100_000]), max_metres / counts.sum())
  step = between(edit rng, 1, largest_step)
  top = one_of(edit rng, [0, step - 1])
  Grid {
    east: axis_on_map(edit rng, counts[0], step),
    north: axis_on_map(edit rng, counts[1], step),
    depth: Axis { first: top, last: top + (counts[2] - 1) * step, step },
  }
}

// What up to 60 stations saw of a quake in or just outside the grid. They're above it, around it or
// all over the map. Some share a place, and a few have clocks that are hours out.
pub fn wide_stations(edit rng: random.Rng, grid: Grid, speed: Speed) -> List<Station> {
  step = grid.east.step
  reach = one_of(edit rng, [3 * step, 30 * step, 30 * step, 2 * max_metres])
  noise = one_of(edit rng, [1, 3, 30, 1000])
  source = Point {
    east: near(edit rng, grid.east, step),
    north: near(edit rng, grid.north, step),
    depth: near(edit rng, grid.depth, 0),
  }

  most = one_of(edit rng, [4, 12, 60])
  count = between(edit rng, 4, most)
  var places = List<Point>()
  while places.size < count or Set.of(places).size < 4 {
    east = near(edit rng, grid.east, reach)
    north = near(edit rng, grid.north, reach)
    is_shared = places.size > 0 and rng.below(8) == 0
    places.push(if is_shared { one_of(edit rng, places) } else { Point { east, north, depth: 0 } })
  }

  places.map(place => {
    late = rng.below(if rng.below(30) == 0 { day_ms } else { noise })
    Station { place, arrival: min(travel_ms(source, place, speed) + late, day_ms) }
  })
}

pub fn any_speed(edit rng: random.Rng) -> Speed {
  usual = between(edit rng, 100, 20_000)
  one_of(edit rng, [100, 20_000, usual, usual, usual])
}

// Unlike a small world, this can be anywhere on the map, and has any step and speed.
pub fn wide_world(seed: u64, max_points: Int) -> (Survey, Grid) {
  var rng = random.new(seed)
  grid = wide_grid(edit rng, max_points)
  speed = any_speed(edit rng)
  stations = wide_stations(edit rng, grid, speed)
  (Survey(stations, only(speed)) catch _ { panic("there are four places") }, grid)
}

// A world of each kind, both small enough for the model to score every point.
pub fn worlds(seed: u64) -> List<(Survey, Grid)> { [small_world(seed), wide_world(seed, 200)] }

// Two to six speeds, which lie around this one or just miss it. The finest steps give many ties.
pub fn speeds_near(edit rng: random.Rng, speed: Speed) -> Speeds {
  step = one_of(edit rng, [1, 1, 30, 100, 100, 1250])
  steps = between(edit rng, 1, 5)
  first = (speed - between(edit rng, -1, steps + 1) * step).clamp(100, 20_000 - steps * step)
  Axis { first, last: first + steps * step, step }
}

// Those of the worlds that have five places, each with a range of speeds.
pub fn ranged_worlds(seed: u64) -> List<(Survey, Grid)> {
  var rng = random.new(~seed), ranged = List<(Survey, Grid)>()
  for (tremor, grid) in worlds(seed) {
    if Set.of(tremor.stations.map(station => station.place)).size < 5 { continue }
    speeds = speeds_near(edit rng, tremor.speeds.first)
    ranged.push((Survey(tremor.stations, speeds) catch _ { panic("there are five places") }, grid))
  }

  ranged
}
