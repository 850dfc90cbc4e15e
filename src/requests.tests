// Made-up runs of the whole command. Nothing here calls the program's code for reading rows or
// choosing a grid.
import random
import time
import ./ground { Axis, Grid, Speeds }
import ./made_up { between, one_of }
import ./model
import ./survey { Station }

// `arguments` and `csv` are what the command is given, and the rest is what they mean.
pub data Request {
  arguments: Text,
  csv: Text,
  schools: List<Text>,
  stations: List<Station>,
  clock_ms: Int,  // The time from which the stations' arrivals count.
  speeds: Speeds,
  grid: Grid,
  distant: Int,
  margin: Int,
}

const names: List<Text> = ["Ash", "Birch, Upper", `St "Cedar"`, "École", "7", "+5 ms", "DOUBTFUL"]

pub type Km = Decimal(3)

pub fn km(metres: Int) -> Text { Km.units(metres).text().without_trailing_zeros() }

pub fn km_per_s(metres_per_s: Int) -> Text { km(metres_per_s) }

fn default_span(schools: [Int]) -> (Int, Int) {
  sorted = schools.sorted()
  var low = -10_000_000, high = 10_000_000
  while low + 51_000 <= sorted[0] { low += 1000 }
  while high - 51_000 >= sorted[sorted.size - 1] { high -= 1000 }
  (low, high)
}

fn axis_of(span: (Int, Int), step: Int) -> Axis {
  var last = span.0
  while last + step <= span.1 { last += step }
  Axis { first: span.0, last, step }
}

// In any of four time zones, and sometimes finer than a millisecond.
fn timestamp(edit rng: random.Rng, ms: Int) -> Text {
  (zone, minutes) = one_of(edit rng, [("Z", 0), ("+01:00", 60), ("-08:00", -480), ("+05:45", 345)])
  local = time.format(Moment.from_ms(ms + minutes * 60_000))
  "{local.trim_suffix("Z")}{one_of(edit rng, ["", "", "4", "999"])}{zone}"
}

// The columns are in any order, with one that the command has to ignore.
fn csv_of(edit rng: random.Rng, schools: [Text], stations: [Station], clock_ms: Int) -> Text {
  var rows: List<List<Text>> = [["school", "east_km", "north_km", "arrival", "height_km"]]
  for i, station in stations {
    rows.push([
      "\"{schools[i].replace(`"`, `""`)}\"",
      km(station.place.east),
      " {km(station.place.north)} ",
      timestamp(edit rng, clock_ms + station.arrival),
      km(rng.below(3000)),
    ])
  }

  var columns = [0, 1, 2, 3, 4]
  rng.shuffle(edit columns)
  ending = one_of(edit rng, ["\n", "\r\n"])
  lines = rows.map(row => columns.map(column => row[column]).join(","))
  lines.join(ending) + one_of(edit rng, ["", ending])
}

// An option that has its default value is left out. About one request in seven has too few places,
// or more with a range of speeds.
pub fn generate(seed: u64, is_range: Bool) -> Request {
  var rng = random.new(seed)
  area = made_up.wide_grid(edit rng, 2000)
  speed = if rng.below(3) == 0 { 6000 } else { made_up.any_speed(edit rng) }
  var stations = made_up.wide_stations(edit rng, area, speed)
  if rng.below(6) == 0 { stations.truncate(between(edit rng, 1, 4)) }

  var arguments = List<Text>(), spans = List<(Int, Int)>()
  for (name, axis, usual) in [
    ("east", area.east, default_span(stations.map(station => Int(station.place.east)))),
    ("north", area.north, default_span(stations.map(station => Int(station.place.north)))),
    ("depth", area.depth, (0, 40_000)),
  ] {
    high = min(axis.last + rng.below(axis.step), 10_000_000)
    span = if rng.below(4) == 0 { usual } else { (Int(axis.first), high) }
    if span != usual { arguments.push("--{name} {km(span.0)}:{km(span.1)}") }
    spans.push(span)
  }

  // A default span may be far longer than the one that it replaced.
  var step = if rng.below(8) == 0 { 500 } else { Int(area.east.step) }
  while point_count(spans, step) > 2000 { step += step / 4 + 1 }

  any_length = between(edit rng, 1, min(20 * step, 10_000_000))
  distant = one_of(edit rng, [10_000, min(3 * step, 10_000_000), any_length])
  margin = one_of(edit rng, [0, 3, 50, 50, 2000, model.day_ms])
  speeds = if is_range { made_up.speeds_near(edit rng, speed) } else { model.only(speed) }
  if is_range or rng.below(4) == 0 {
    high = min(speeds.last + rng.below(speeds.step), 20_000)
    arguments.push("--speed {km_per_s(speeds.first)}:{km_per_s(high)}")
  } else if speed != 6000 {
    arguments.push("--speed {km_per_s(speed)}")
  }

  if speeds.step != 100 { arguments.push("--speed-step {km_per_s(speeds.step)}") }
  if step != 500 { arguments.push("--step {km(step)}") }
  if distant != 10_000 { arguments.push("--distant {km(distant)}") }
  if margin != 50 { arguments.push("--margin {margin}") }

  schools = stations.map(_ => "{one_of(edit rng, names)}{one_of(edit rng, ["", " 1", " 2", " 3"])}")
  clock_ms = between(edit rng, -20_000, 30_000) * model.day_ms - rng.below(5000)
  Request {
    arguments: arguments.join(" "),
    csv: csv_of(edit rng, schools, stations, clock_ms),
    schools,
    stations,
    clock_ms,
    speeds,
    grid: Grid {
      east: axis_of(spans[0], step),
      north: axis_of(spans[1], step),
      depth: axis_of(spans[2], step),
    },
    distant,
    margin,
  }
}

fn point_count(spans: [(Int, Int)], step: Int) -> i128 {
  var count: i128 = 1
  for (low, high) in spans { count *= (high - low) / step + 1 }
  count
}
