// A slow, plain model of the rules. It shares no arithmetic with the program or with the C module.
import ./ground { Axis, Grid, Point, Speed, Speeds }
import ./survey { Station, Survey }

pub const day_ms = 24 * 60 * 60 * 1000

pub fn square_metres(a: Point, b: Point) -> Int {
  (a.east - b.east).pow(2) + (a.north - b.north).pow(2) + (a.depth - b.depth).pow(2)
}

// Square millimetres overflow an Int, so the root's last three digits are found one at a time.
pub fn travel_ms(from: Point, to: Point, speed: Speed) -> Int {
  square = square_metres(from, to)
  var millimetres = i128(square.isqrt() * 1000)
  for digit in [100, 10, 1] {
    while (millimetres + digit) * (millimetres + digit) <= i128(square) * 1_000_000 {
      millimetres += digit
    }
  }

  Int(millimetres) / speed
}

// The best start time leaves one station with no error, so this tries each station's.
pub fn score_at(tremor: Survey, speed: Speed, point: Point) -> Int {
  starts = tremor.stations.map(station => station.arrival - travel_ms(point, station.place, speed))
  starts.map(start => starts.sum(other => (other - start).abs())).min()
    else panic("a survey has stations")
}

// A point's score is its lowest at any of the speeds.
pub fn score(tremor: Survey, point: Point) -> Int {
  each_speed(tremor.speeds).map(speed => score_at(tremor, speed, point)).min()
    else panic("a survey has speeds")
}

pub fn only(speed: Speed) -> Speeds { Axis { first: speed, last: speed, step: 100 } }

pub fn each_speed(speeds: Speeds) -> List<Speed> {
  var all = List<Speed>()
  for speed in speeds.first..=speeds.last by speeds.step { all.push(speed) }
  all
}

pub fn is_range(speeds: Speeds) -> Bool { each_speed(speeds).size > 1 }

pub fn places_needed(speeds: Speeds) -> Int {
  if is_range(speeds) { 5 } else { 4 }
}

pub fn place_count(stations: [Station]) -> Int {
  Set.of(stations.map(station => station.place)).size
}

pub data Trial { point: Point, speed: Speed, score: Int }

// Every point at every speed.
pub fn trials(tremor: Survey, grid: Grid) -> List<Trial> {
  speeds = each_speed(tremor.speeds)
  points(grid).flat_map(point => speeds.map(speed => Trial {
    point,
    speed,
    score: score_at(tremor, speed, point),
  }))
}

pub fn is_on_face(point: Point, grid: Grid) -> Bool {
  [(point.east, grid.east), (point.north, grid.north), (point.depth, grid.depth)].any(
    ((at, axis)) => at == axis.first or at == axis.last
  )
}

pub fn is_on_side_or_bottom(point: Point, grid: Grid) -> Bool {
  [grid.east.first, grid.east.last].has(point.east)
    or [grid.north.first, grid.north.last].has(point.north)
    or point.depth == grid.depth.last
}

// The best fit has the least of these.
pub fn Trial.order(self, grid: Grid, speeds: Speeds) -> (Int, Bool, Bool, Int) {
  (@score, not is_on_face(@point, grid), speeds.first < @speed < speeds.last, @speed)
}

pub fn points(grid: Grid) -> List<Point> {
  var all = List<Point>()
  for east in grid.east.first..=grid.east.last by grid.east.step {
    for north in grid.north.first..=grid.north.last by grid.north.step {
      for depth in grid.depth.first..=grid.depth.last by grid.depth.step {
        all.push(Point { east, north, depth })
      }
    }
  }

  all
}

// The trials that have the least key.
fn winners<K: Ordered + Equal + Copy>(among: [Trial], key: fn(Trial) -> K) -> List<Trial> {
  least = among.map(trial => key(trial)).min()
  among.filter(trial => least == key(trial))
}

// The rules allow any of the points that tie, so this takes the one that the program named, if it's
// among them. A point is given with the slowest speed that ties.
fn choose(ties: [Trial], named: Point?) -> Trial? {
  point = try (ties.first_where(trial => named == trial.point) else ties.first())?.point
  ties.filter(trial => trial.point == point).min_by(trial => trial.speed)
}

// All that the rules say of a quake, without any of the words.
pub data Findings {
  best: Trial,
  start: Int,
  errors: List<Int>,
  is_on_boundary: Bool,
  has_end_speed: Bool,
  has_fewest_places: Bool,
  does_side_or_bottom_fit: Bool,
  rival: Trial?,
  farthest: Trial?,
  slowest: Speed,
  fastest: Speed,
}

// `named` has the program's own best, rival and farthest points, which only break ties.
pub fn findings(tremor: Survey, grid: Grid, distant: Int, margin: Int, named: [Point]) -> Findings {
  speeds = tremor.speeds
  all = trials(tremor, grid)
  best = choose(winners(all, trial => trial.order(grid, speeds)), named.get(0))
    else panic("a grid has points")
  (start, errors) = timing(tremor, best)

  fitting = all.filter(trial => trial.score <= best.score + margin * tremor.stations.size)
  fitting_speeds = fitting.map(trial => trial.speed).sorted()
  rivals = fitting.filter(trial => square_metres(trial.point, best.point) >= distant * distant)
  rival = choose(winners(rivals, trial => trial.score), named.get(1))
  Findings {
    best,
    start,
    errors,
    is_on_boundary: all.any(trial => trial.score == best.score and is_on_face(trial.point, grid)),
    has_end_speed: is_range(speeds) and not (speeds.first < best.speed < speeds.last),
    has_fewest_places: place_count(tremor.stations) == places_needed(speeds),
    does_side_or_bottom_fit: not is_on_face(best.point, grid)
      and fitting.any(trial => is_on_side_or_bottom(trial.point, grid)),
    rival,
    farthest: farthest(rivals, best, rival, named.get(2)),
    slowest: fitting_speeds[0],
    fastest: fitting_speeds[fitting_speeds.size - 1],
  }
}

// The latest start time that gives the trial its score, and each station's error from that start.
fn timing(tremor: Survey, best: Trial) -> (Int, List<Int>) {
  starts = tremor.stations.map(
    station => station.arrival - travel_ms(best.point, station.place, best.speed)
  )
  start = starts.filter(start => starts.sum(other => (other - start).abs()) == best.score).max()
    else panic("one of them gave the score")
  (start, starts.map(implied => implied - start))
}

fn farthest(rivals: [Trial], best: Trial, rival: Trial?, named: Point?) -> Trial? {
  to_beat = square_metres((try rival).point, best.point)
  beyond = rivals.filter(trial => square_metres(trial.point, best.point) > to_beat)
  choose(winners(beyond, trial => (-square_metres(trial.point, best.point), trial.score)), named)
}

// What schools at these places, east and north, would see with perfect clocks.
pub fn felt_at(places: [(Int, Int)], source: Point, speed: Speed) -> Survey {
  stations = places.map(((east, north)) => {
    place = Point { east, north, depth: 0 }
    Station { place, arrival: travel_ms(source, place, speed) }
  })

  Survey(stations, only(speed)) catch _ { panic("a test names enough places") }
}
