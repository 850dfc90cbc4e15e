// A slow, plain model of the rules. It shares no arithmetic with the program or with the C module.
import ./ground { Axis, Grid, Point, Speed, Speeds }
import ./survey { Station, Survey }

pub const day_ms = 24 * 60 * 60 * 1000

pub fn square_metres(a: Point, b: Point) -> Int {
  (a.east - b.east).pow(2) + (a.north - b.north).pow(2) + (a.depth - b.depth).pow(2)
}

// Square millimetres overflow an Int, so the root's last three digits are found one at a time.
pub fn travel_ms(from: Point, to: Point, speed: Speed) -> Int {
  square = square_metres(from, to)
  var millimetres = i128(square.isqrt() * 1000)
  for digit in [100, 10, 1] {
    while (millimetres + digit) * (millimetres + digit) <= i128(square) * 1_000_000 {
      millimetres += digit
    }
  }

  Int(millimetres) / speed
}

// The best start time leaves one station with no error, so this tries each station's.
pub fn score_at(tremor: Survey, speed: Speed, point: Point) -> Int {
  starts = tremor.stations.map(station => station.arrival - travel_ms(point, station.place, speed))
  starts.map(start => starts.sum(other => (other - start).abs())).min()
    else panic("a survey has stations")
}

// A point's score is its lowest at any of the speeds.
pub fn score(tremor: Survey, point: Point) -> Int {
  each_speed(tremor.speeds).map(speed => score_at(tremor, speed, point)).min()
    else panic("a survey has speeds")
}

pub fn only(speed: Speed) -> Speeds { Axis { first: speed, last: speed, step: 100 } }

pub fn each_speed(speeds: Speeds) -> List<Speed> {
  var all = List<Speed>()
  for speed in speeds.first..=speeds.last by speeds.step { all.push(speed) }
  all
}

pub data Trial { point: Point, speed: Speed, score: Int }

// Every point at every speed.
pub fn trials(tremor: Survey, grid: Grid) -> List<Trial> {
  speeds = each_speed(tremor.speeds)
  points(grid).flat_map(point => speeds.map(speed => Trial {
    point,
    speed,
    score: score_at(tremor, speed, point),
  }))
}

pub fn is_on_face(point: Point, grid: Grid) -> Bool {
  [(point.east, grid.east), (point.north, grid.north), (point.depth, grid.depth)].any(
    ((at, axis)) => at == axis.first or at == axis.last
  )
}

pub fn is_on_side_or_bottom(point: Point, grid: Grid) -> Bool {
  [grid.east.first, grid.east.last].has(point.east)
    or [grid.north.first, grid.north.last].has(point.north)
    or point.depth == grid.depth.last
}

// The best fit has the least of these.
pub fn Trial.order(self, grid: Grid, speeds: Speeds) -> (Int, Bool, Bool, Int) {
  (@score, not is_on_face(@point, grid), speeds.first < @speed < speeds.last, @speed)
}

pub fn points(grid: Grid) -> List<Point> {
  var all = List<Point>()
  for east in grid.east.first..=grid.east.last by grid.east.step {
    for north in grid.north.first..=grid.north.last by grid.north.step {
      for depth in grid.depth.first..=grid.depth.last by grid.depth.step {
        all.push(Point { east, north, depth })
      }
    }
  }

  all
}

// What schools at these places, east and north, would see with perfect clocks.
pub fn felt_at(places: [(Int, Int)], source: Point, speed: Speed) -> Survey {
  stations = places.map(((east, north)) => {
    place = Point { east, north, depth: 0 }
    Station { place, arrival: travel_ms(source, place, speed) }
  })

  Survey(stations, only(speed)) catch _ { panic("a test names enough places") }
}
