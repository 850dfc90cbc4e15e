// A slow, plain model of the rules, and made-up quakes to try. It shares no arithmetic with the
// program or with the C module.
import random
import ./ground { Axis, Grid, Point, Speed }
import ./survey { Station, Survey }

pub fn square_metres(a: Point, b: Point) -> Int {
  (a.east - b.east).pow(2) + (a.north - b.north).pow(2) + (a.depth - b.depth).pow(2)
}

// This only has room for points within 3,000 km of each other.
pub fn travel_ms(from: Point, to: Point, speed: Speed) -> Int {
  (square_metres(from, to) * 1_000_000).isqrt() / speed
}

// The best start time leaves one station with no error, so this tries each station's.
pub fn score(tremor: Survey, point: Point) -> Int {
  starts =
    tremor.stations.map(station => station.arrival - travel_ms(point, station.place, tremor.speed))
  starts.map(start => starts.sum(other => (other - start).abs())).min()
    else panic("a survey has stations")
}

pub fn points(grid: Grid) -> List<Point> {
  var all = List<Point>()
  for east in grid.east.first..=grid.east.last by grid.east.step {
    for north in grid.north.first..=grid.north.last by grid.north.step {
      for depth in grid.depth.first..=grid.depth.last by grid.depth.step {
        all.push(Point { east, north, depth })
      }
    }
  }

  all
}

// What schools at these places, east and north, would see with perfect clocks.
pub fn felt_at(places: [(Int, Int)], source: Point, speed: Speed) -> Survey {
  stations = places.map(((east, north)) => {
    place = Point { east, north, depth: 0 }
    Station { place, arrival: travel_ms(source, place, speed) }
  })

  Survey(stations, speed) catch _ { panic("a test names enough places") }
}

fn random_axis(edit rng: random.Rng, first: Int, step: Int) -> Axis {
  Axis { first, last: first + rng.below(9) * step, step }
}

// A quake in or near a grid of at most 9 by 9 by 9 points. The smallest scales give many ties, a
// quarter of the worlds have their schools in a line, and the clocks range from perfect to useless.
pub fn small_world(seed: u64) -> (Survey, Grid) {
  var rng = random.new(seed)
  scale = [1, 7, 500, 20_000][rng.below(4)]
  speed = [100, 3500, 6000, 20_000][rng.below(4)]
  noise = [1, 30, 1000, 1_000_000][rng.below(4)]
  is_line = rng.below(4) == 0
  source = Point {
    east: rng.below(10 * scale) - 5 * scale,
    north: rng.below(10 * scale) - 5 * scale,
    depth: rng.below(9 * scale),
  }

  var stations = List<Station>()
  for i in 0..4 + rng.below(5) {
    north = if is_line { 0 } else { rng.below(12 * scale) - 6 * scale }
    place = Point { east: (2 * i - 6) * scale + rng.below(scale), north, depth: 0 }
    stations.push(Station { place, arrival: travel_ms(source, place, speed) + rng.below(noise) })
  }

  rng.shuffle(edit stations)
  grid = Grid {
    east: random_axis(edit rng, -3 * scale - 1, scale),
    north: random_axis(edit rng, -4 * scale, scale),
    depth: random_axis(edit rng, 0, scale),
  }

  (Survey(stations, speed) catch _ { panic("no two places are as far east") }, grid)
}
