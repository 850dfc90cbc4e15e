// What the command should print for a made-up request: the model's findings, put into words.
// Nothing here calls the program's code for searching or reporting.
import time
import ./ground { Point, Speeds }
import ./model { Findings, Trial }
import ./requests { Km, Request, km, km_per_s }
import ./survey { Survey }

pub fn two_tremors_message(first: Str, later: Str) -> Text {
  "the arrival at {later} is more than 10 seconds after the one at {first}, in the same place, "
    + "so the file may hold two tremors or a wrong clock"
}

// The errors that may refuse the request, one for each two rows at a place that are too far apart.
pub fn shared_place_errors(asked: Request) -> List<Text> {
  var errors = List<Text>()
  for i, early in asked.stations {
    for j, late in asked.stations {
      if early.place == late.place and late.arrival - early.arrival > 10_000 {
        errors.push("quake: {two_tremors_message(asked.schools[i], asked.schools[j])}\n")
      }
    }
  }

  errors
}

// Where points tie, the command may choose any. So its own report, `shown`, is used to break ties,
// and for nothing else.
pub fn report(asked: Request, shown: Str) -> Text {
  tremor = Survey(asked.stations, asked.speeds) catch _ { panic("a refusal has no report") }
  found = model.findings(tremor, asked.grid, asked.distant, asked.margin, points_named(shown))
  paragraphs = [
    summary(asked, found),
    warning_lines(asked, found),
    rival_lines(asked.speeds, found) + other_speeds_line(asked.speeds, found),
    errors_table(asked.schools, found.errors),
  ]
  paragraphs.filter(lines => lines != "").join("\n")
}

// The best fit's point, and then those of any distant locations.
fn points_named(shown: Str) -> List<Point> {
  places = [shown.replace("\nDepth     ", ", depth ")]
    + shown.lines().filter(line => line.starts_with("east ")).map(line => copy line)
  places.map(place => Point {
    east: metres_after(place, "east "),
    north: metres_after(place, "north "),
    depth: metres_after(place, "depth "),
  })
}

fn metres_after(text: Str, label: Str) -> Int {
  Km.read(copied(text, label, " km"))?.units else panic("a length is a number")
}

fn summary(asked: Request, found: Findings) -> Text {
  Request { grid, speeds, .. } = asked
  spans = [("east", grid.east), ("north", grid.north), ("depth", grid.depth)].map(
    ((name, axis)) => "{name} {km(axis.first)} to {km(axis.last)} km"
  )

  var out = "Location  {on_map(found.best.point)}\n"
  out.add("Depth     {km(found.best.point.depth)} km\n")
  out.add("Began     {time.format(Moment.from_ms(asked.clock_ms + found.start))}\n")
  out.add("Score     {found.best.score} ms of timing error in all\n")
  out.add("Grid      {spans.join(", ")}, every {km(grid.depth.step)} km\n")
  if model.is_range(speeds) {
    out.add("Speed     {km_per_s(found.best.speed)} km/s, the best of {km_per_s(speeds.first)} ")
    out.add("to {km_per_s(speeds.last)} km/s, every {km_per_s(speeds.step)} km/s\n")
  }

  out
}

fn warning_lines(asked: Request, found: Findings) -> Text {
  var out = ""
  if found.is_on_boundary {
    out.add("DOUBTFUL: the best fit is on the boundary of the grid, ")
    out.add("so the quake may lie outside it.\n")
  }

  if found.has_end_speed {
    out.add("DOUBTFUL: the best speed is at an end of the range, ")
    out.add("so the true one may lie outside it.\n")
  }

  if found.has_fewest_places {
    out.add("CAUTION: only {model.place_count(asked.stations)} places, ")
    out.add("so one wrong clock can move the best fit and leave its score low.\n")
  }

  if found.does_side_or_bottom_fit {
    out.add("CAUTION: a side or the bottom of the grid fits almost as well, ")
    out.add("so the quake may lie outside it.\n")
  }

  out
}

fn rival_lines(speeds: Speeds, found: Findings) -> Text {
  rival = found.rival else return "No distant point of the grid fits almost as well.\n"
  first =
    "A location {away(rival, found.best)} km away fits almost as well, {details(speeds, rival)}"
  far = found.farthest else return "{first}No farther point of the grid fits almost as well.\n"
  "{first}The farthest that fits almost as well is {away(far, found.best)} km away, "
    + details(speeds, far)
}

fn details(speeds: Speeds, other: Trial) -> Text {
  place = "{on_map(other.point)}, depth {km(other.point.depth)} km"
  speed = if model.is_range(speeds) { ", speed {km_per_s(other.speed)} km/s" } else { "" }
  "with a score of {other.score} ms:\n{place}{speed}\n"
}

fn away(other: Trial, best: Trial) -> Text {
  km(model.square_metres(other.point, best.point).isqrt())
}

fn on_map(point: Point) -> Text { "east {km(point.east)} km, north {km(point.north)} km" }

fn other_speeds_line(speeds: Speeds, found: Findings) -> Text {
  if not model.is_range(speeds) { return "" }
  "The slowest speed that fits almost as well is {km_per_s(found.slowest)} km/s, "
    + "and the fastest is {km_per_s(found.fastest)} km/s.\n"
}

fn errors_table(schools: [Text], errors: [Int]) -> Text {
  var rows: List<(Text, Text)> = [("School", "Timing error")]
  for i, error in errors {
    rows.push((schools[i], if error > 0 { "+{error} ms" } else { "{error} ms" }))
  }

  left = rows.map(row => row.0.char_count()).max() else 0
  right = rows.map(row => row.1.size).max() else 0
  rows.map(((name, error)) => "{name.pad_end(left)}  {error.pad_start(right)}\n").join("")
}

// What's in the text after `opening`, up to the next `closing`.
fn copied(text: Str, opening: Str, closing: Str) -> Str {
  (_, some(rest)) = text.cut_text(opening) else panic("the report has these words")
  rest.cut_text(closing).0
}

// The line for --brief, copied out of the full report as a person would.
pub fn line_from(report: Str) -> Text {
  (findings, some(rows)) = report.cut_text("Timing error\n") else panic("a report has a table")
  var line = "{copied(findings, "Began     ", "\n")}: {copied(findings, "Location  ", "\n")}"
  line.add(", depth {copied(findings, "Depth     ", "\n")}")
  if findings.contains("\nSpeed") {
    slowest = copied(findings, "The slowest speed that fits almost as well is ", " km/s")
    fastest = copied(findings, "the fastest is ", " km/s")
    line.add(", speed {copied(findings, "Speed     ", ",")} ({slowest} to {fastest})")
  }

  line.add(", score {copied(findings, "Score     ", " of")} from {rows.count("\n")} schools")
  lines = findings.lines()
  for i, said in lines {
    if said.starts_with("DOUBTFUL") or said.starts_with("CAUTION") {
      line.add("; {said.cut(',').0}")
    }

    if not said.ends_with(" ms:") { continue }

    details = "({lines[i + 1]}, score {copied(said, "a score of ", ":")})"
    line.add(
      if said.starts_with("A location") {
        "; a location {copied(said, "A location ", ",")} {details}"
      } else {
        "; the farthest is {copied(said, " is ", ",")} {details}"
      }
    )
  }

  "{line}\n"
}
