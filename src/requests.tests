// Made-up runs of the whole command, and the reports that the model expects of them. Nothing here
// calls the program's code for reading rows, choosing a grid, searching or reporting.
import random
import time
import ./ground { Axis, Grid, Point, Speed, Speeds }
import ./made_up { between, one_of }
import ./model { is_on_face }
import ./survey { Station, Survey }

// `arguments` and `csv` are what the command is given, and the rest is what they mean.
pub data Request {
  arguments: Text,
  csv: Text,
  schools: List<Text>,
  stations: List<Station>,
  clock_ms: Int,  // The time from which the stations' arrivals count.
  speeds: Speeds,
  grid: Grid,
  distant: Int,
  margin: Int,
}

const names: List<Text> = ["Ash", "Birch, Upper", `St "Cedar"`, "École", "7", "+5 ms", "DOUBTFUL"]

type Km = Decimal(3)

fn km(metres: Int) -> Text { Km.units(metres).text().without_trailing_zeros() }

fn default_span(schools: [Int]) -> (Int, Int) {
  sorted = schools.sorted()
  var low = -10_000_000, high = 10_000_000
  while low + 51_000 <= sorted[0] { low += 1000 }
  while high - 51_000 >= sorted[sorted.size - 1] { high -= 1000 }
  (low, high)
}

fn axis_of(span: (Int, Int), step: Int) -> Axis {
  var last = span.0
  while last + step <= span.1 { last += step }
  Axis { first: span.0, last, step }
}

// In any of four time zones, and sometimes finer than a millisecond.
fn timestamp(edit rng: random.Rng, ms: Int) -> Text {
  (zone, minutes) = one_of(edit rng, [("Z", 0), ("+01:00", 60), ("-08:00", -480), ("+05:45", 345)])
  local = time.format(Moment.from_ms(ms + minutes * 60_000))
  "{local.trim_suffix("Z")}{one_of(edit rng, ["", "", "4", "999"])}{zone}"
}

// The columns are in any order, with one that the command has to ignore.
fn csv_of(edit rng: random.Rng, schools: [Text], stations: [Station], clock_ms: Int) -> Text {
  var rows: List<List<Text>> = [["school", "east_km", "north_km", "arrival", "height_km"]]
  for i, station in stations {
    rows.push([
      "\"{schools[i].replace(`"`, `""`)}\"",
      km(station.place.east),
      " {km(station.place.north)} ",
      timestamp(edit rng, clock_ms + station.arrival),
      km(rng.below(3000)),
    ])
  }

  var columns = [0, 1, 2, 3, 4]
  rng.shuffle(edit columns)
  ending = one_of(edit rng, ["\n", "\r\n"])
  lines = rows.map(row => columns.map(column => row[column]).join(","))
  lines.join(ending) + one_of(edit rng, ["", ending])
}

// An option that has its default value is left out. About one request in seven has too few places,
// or more with a range of speeds.
pub fn generate(seed: u64, is_range: Bool) -> Request {
  var rng = random.new(seed)
  area = made_up.wide_grid(edit rng, 2000)
  speed = if rng.below(3) == 0 { 6000 } else { made_up.any_speed(edit rng) }
  var stations = made_up.wide_stations(edit rng, area, speed)
  if rng.below(6) == 0 { stations.truncate(between(edit rng, 1, 4)) }

  var arguments = List<Text>(), spans = List<(Int, Int)>()
  for (name, axis, usual) in [
    ("east", area.east, default_span(stations.map(station => Int(station.place.east)))),
    ("north", area.north, default_span(stations.map(station => Int(station.place.north)))),
    ("depth", area.depth, (0, 40_000)),
  ] {
    high = min(axis.last + rng.below(axis.step), 10_000_000)
    span = if rng.below(4) == 0 { usual } else { (Int(axis.first), high) }
    if span != usual { arguments.push("--{name} {km(span.0)}:{km(span.1)}") }
    spans.push(span)
  }

  // A default span may be far longer than the one that it replaced.
  var step = if rng.below(8) == 0 { 500 } else { Int(area.east.step) }
  while point_count(spans, step) > 2000 { step += step / 4 + 1 }

  any_length = between(edit rng, 1, min(20 * step, 10_000_000))
  distant = one_of(edit rng, [10_000, min(3 * step, 10_000_000), any_length])
  margin = one_of(edit rng, [0, 3, 50, 50, 2000, model.day_ms])
  speeds = if is_range { made_up.speeds_near(edit rng, speed) } else { model.only(speed) }
  if is_range or rng.below(4) == 0 {
    high = min(speeds.last + rng.below(speeds.step), 20_000)
    arguments.push("--speed {km(speeds.first)}:{km(high)}")
  } else if speed != 6000 {
    arguments.push("--speed {km(speed)}")
  }

  if speeds.step != 100 { arguments.push("--speed-step {km(speeds.step)}") }
  if step != 500 { arguments.push("--step {km(step)}") }
  if distant != 10_000 { arguments.push("--distant {km(distant)}") }
  if margin != 50 { arguments.push("--margin {margin}") }

  schools = stations.map(_ => "{one_of(edit rng, names)}{one_of(edit rng, ["", " 1", " 2", " 3"])}")
  clock_ms = between(edit rng, -20_000, 30_000) * model.day_ms - rng.below(5000)
  Request {
    arguments: arguments.join(" "),
    csv: csv_of(edit rng, schools, stations, clock_ms),
    schools,
    stations,
    clock_ms,
    speeds,
    grid: Grid {
      east: axis_of(spans[0], step),
      north: axis_of(spans[1], step),
      depth: axis_of(spans[2], step),
    },
    distant,
    margin,
  }
}

// The errors that may refuse the request, one for each two rows at a place that are too far apart.
pub fn Request.two_tremors(self) -> List<Text> {
  var errors = List<Text>()
  for i, early in @stations {
    for j, late in @stations {
      if early.place == late.place and late.arrival - early.arrival > 10_000 {
        errors.push("quake: {two_tremors(@schools[i], @schools[j])}\n")
      }
    }
  }

  errors
}

pub fn two_tremors(first: Str, later: Str) -> Text {
  "the arrival at {later} is more than 10 seconds after the one at {first}, in the same place, "
    + "so the file may hold two tremors or a wrong clock"
}

fn point_count(spans: [(Int, Int)], step: Int) -> i128 {
  var count: i128 = 1
  for (low, high) in spans { count *= (high - low) / step + 1 }
  count
}

fn on_map(point: Point) -> Text { "east {km(point.east)} km, north {km(point.north)} km" }

fn best_lines(point: Point) -> Text {
  "Location  {on_map(point)}\nDepth     {km(point.depth)} km\n"
}

fn place_line(tremor: Survey, point: Point) -> Text {
  place = "{on_map(point)}, depth {km(point.depth)} km"
  speeds = model.each_speed(tremor.speeds)
  slowest = speeds.sorted_by(speed => (model.score_at(tremor, speed, point), speed))[0]
  if speeds.size == 1 { place } else { "{place}, speed {km(slowest)} km/s" }
}

// Of the points with the least score, the one that's shown, or any if none of them is.
fn winner(scored: [(Point, Int)], is_shown: fn(Point) -> Bool) -> (Point, Int)? {
  least = try scored.min_by(((_, score)) => score)
  scored.first_where(((point, score)) => score == least.1 and is_shown(point)) else least
}

// The whole report, from the score of every point. Where points tie, the command may choose any, so
// its own report, `shown`, is used to break ties and for nothing else.
pub fn Request.expected_report(self, shown: Str) -> Text {
  tremor = Survey(@stations, @speeds) catch _ { panic("a refusal has no report") }
  speed_count = model.each_speed(@speeds).size
  is_range = speed_count > 1
  trials = model.trials(tremor, @grid)
  scored = trials.chunks(speed_count)
    .map(there => (there[0].point, there.map(trial => trial.score).sorted()[0]))
  least = trials.map(trial => trial.order(@grid, @speeds)).min()
  ties = trials.filter(trial => least == trial.order(@grid, @speeds))
  chosen = ties.first_where(trial => shown.starts_with(best_lines(trial.point))) else ties[0]
  model.Trial { point: best, speed, score } = chosen

  starts = @stations.map(station => station.arrival - model.travel_ms(best, station.place, speed))
  start = starts.filter(start => starts.sum(other => (other - start).abs()) == score).max()
    else panic("one of them gave the score")
  sides = [("east", @grid.east), ("north", @grid.north), ("depth", @grid.depth)].map(
    ((name, axis)) => "{name} {km(axis.first)} to {km(axis.last)} km"
  )

  var out = best_lines(best)
  out.add("Began     {time.format(Moment.from_ms(@clock_ms + start))}\n")
  out.add("Score     {score} ms of timing error in all\n")
  out.add("Grid      {sides.join(", ")}, every {km(@grid.depth.step)} km\n")
  if is_range {
    out.add("Speed     {km(speed)} km/s, the best of {km(@speeds.first)} to {km(@speeds.last)} ")
    out.add("km/s, every {km(@speeds.step)} km/s\n")
  }

  var doubts = ""
  if scored.any(((point, other)) => other == score and is_on_face(point, @grid)) {
    doubts.add("DOUBTFUL: the best fit is on the boundary of the grid, ")
    doubts.add("so the quake may lie outside it.\n")
  }

  if is_range and not (@speeds.first < speed < @speeds.last) {
    doubts.add("DOUBTFUL: the best speed is at an end of the range, ")
    doubts.add("so the true one may lie outside it.\n")
  }

  places = Set.of(@stations.map(station => station.place)).size
  if places == (if is_range { 5 } else { 4 }) {
    doubts.add("CAUTION: only {places} places, ")
    doubts.add("so one wrong clock can move the best fit and leave its score low.\n")
  }

  does_side_or_bottom_fit = scored.any(
    ((point, other)) => model.is_on_side_or_bottom(point, @grid)
      and other <= score + @margin * @stations.size
  )
  if does_side_or_bottom_fit and not is_on_face(best, @grid) {
    doubts.add("CAUTION: a side or the bottom of the grid fits almost as well, ")
    doubts.add("so the quake may lie outside it.\n")
  }

  out.add(if doubts == "" { "\n" } else { "\n{doubts}\n" })

  rivals = scored.filter(
    ((point, other)) => model.square_metres(point, best) >= @distant * @distant
      and other <= score + @margin * @stations.size
  )
  shown_places = shown.lines().filter(line => line.starts_with("east "))
  if winner(rivals, point => shown_places.first() == place_line(tremor, point))
      is some((rival, other)) {
    away = km(model.square_metres(rival, best).isqrt())
    out.add("A location {away} km away fits almost as well, with a score of {other} ms:\n")
    out.add("{place_line(tremor, rival)}\n")
    out.add(farthest_lines(tremor, rivals, best, rival, shown_places.get(1)))
  } else {
    out.add("No distant point of the grid fits almost as well.\n")
  }

  if is_range {
    fitting = trials
      .filter(trial => trial.score <= score + @margin * @stations.size)
      .map(trial => trial.speed)
      .sorted()
    out.add("The slowest speed that fits almost as well is {km(fitting[0])} km/s, ")
    out.add("and the fastest is {km(fitting[fitting.size - 1])} km/s.\n")
  }

  "{out}\n{errors_table(@schools, starts.map(implied => implied - start))}"
}

fn farthest_lines(
  tremor: Survey,
  rivals: [(Point, Int)],
  best: Point,
  named: Point,
  shown: Str?,
) -> Text {
  most = rivals.map(((point, _)) => model.square_metres(point, best)).max()
    else panic("one of them was named")
  if most == model.square_metres(named, best) {
    return "No farther point of the grid fits almost as well.\n"
  }

  equally_far = rivals.filter(((point, _)) => model.square_metres(point, best) == most)
  (farthest, score) = winner(equally_far, point => shown == place_line(tremor, point))
    else panic("one of them is that far")
  """
    The farthest that fits almost as well is {km(most.isqrt())} km away, with a score of {score} ms:
    {place_line(tremor, farthest)}

    """
}

fn errors_table(schools: [Text], errors: [Int]) -> Text {
  var rows: List<(Text, Text)> = [("School", "Timing error")]
  for i, error in errors {
    rows.push((schools[i], if error > 0 { "+{error} ms" } else { "{error} ms" }))
  }

  left = rows.map(row => row.0.char_count()).max() else 0
  right = rows.map(row => row.1.size).max() else 0
  rows.map(((name, error)) => "{name.pad_end(left)}  {error.pad_start(right)}\n").join("")
}

// What's in the text after `opening`, up to the next `closing`.
fn copied(text: Str, opening: Str, closing: Str) -> Str {
  (_, some(rest)) = text.cut_text(opening) else panic("the report has these words")
  rest.cut_text(closing).0
}

// The line for --brief, copied out of the full report as a person would.
pub fn line_from(report: Str) -> Text {
  (findings, some(rows)) = report.cut_text("Timing error\n") else panic("a report has a table")
  var line = "{copied(findings, "Began     ", "\n")}: {copied(findings, "Location  ", "\n")}"
  line.add(", depth {copied(findings, "Depth     ", "\n")}")
  if findings.contains("\nSpeed") {
    slowest = copied(findings, "The slowest speed that fits almost as well is ", " km/s")
    fastest = copied(findings, "the fastest is ", " km/s")
    line.add(", speed {copied(findings, "Speed     ", ",")} ({slowest} to {fastest})")
  }

  line.add(", score {copied(findings, "Score     ", " of")} from {rows.count("\n")} schools")
  lines = findings.lines()
  for i, said in lines {
    if said.starts_with("DOUBTFUL") or said.starts_with("CAUTION") {
      line.add("; {said.cut(',').0}")
    }

    if not said.ends_with(" ms:") { continue }

    details = "({lines[i + 1]}, score {copied(said, "a score of ", ":")})"
    line.add(
      if said.starts_with("A location") {
        "; a location {copied(said, "A location ", ",")} {details}"
      } else {
        "; the farthest is {copied(said, " is ", ",")} {details}"
      }
    )
  }

  "{line}\n"
}
