// Puts a location into words, as a report or as one line.
//
// Each is claimed to be exactly what wording.stet says. That would still hold if a warning were
// dropped from both files, so each also has claims about its warnings that don't use wording.stet.
import time
import unicode
import ./fit { Fit }
import ./ground { Axis, Grid, Point, Speeds, square_distance }
import ./readings { Readings }
import ./search { Location }
import ./survey { places_needed }
import ./wording

pub fn text(read: Readings, grid: Grid, found: Location) -> Text {
  require found.best.errors.size == read.schools.size
  proved require wording.can_show_start(read.first_arrival, found.best)

  // The library lines up the table's columns, and the proof takes that on trust.
  claim any unicode.format_table(rows, _) returned lines {
    wording.are_error_rows(rows, read.schools, found.best.errors)
      and result == wording.findings(read.first_arrival, grid, read.tremor.speeds, found) + lines
  }

  // It never makes a location look surer than it is.
  claim has_warning_sentences(result, read.tremor.speeds, found)

  speeds = read.tremor.speeds
  var out = summary(read, grid, found.best)
  if speeds.is_range() { out.add(speed_line(speeds, found.best)) }
  out.add(warning_lines(speeds, found))
  out.add("\n{rival_lines(speeds, found)}\n")
  if speeds.is_range() { out.add(other_speeds_line(found)) }
  out.add("\n")

  // Only the table is left to add.
  prove out == wording.findings(read.first_arrival, grid, read.tremor.speeds, found)
  rows = error_rows(read.schools, found.best.errors)
  out.add(unicode.format_table(rows, [:left, :right]))
  out
}

// One line in place of the report. `is_checked` says that the old search has agreed.
pub fn brief(read: Readings, found: Location, is_checked: Bool) -> Text {
  require found.best.errors.size == read.schools.size
  proved require wording.can_show_start(read.first_arrival, found.best)
  claim result
    == wording.brief(read.first_arrival, read.tremor.speeds, found, read.schools.size, is_checked)

  // However short it is, it never makes a location look surer than it is.
  claim has_warning_labels(result, found)
  claim if found.rival is not none { result.contains("fits almost as well") }

  // It adds just one line to a log.
  claim result.ends_with("\n") and not result.bytes[..result.size - 1].has('\n')

  speeds = read.tremor.speeds
  var out = "{began(read, found.best)}: {place_line(speeds, found.best)}"
  if speeds.is_range() {
    out.add(" ({km_per_s(found.slowest)} to {km_per_s(found.fastest)})")
  }

  out.add(", score {found.best.score} ms from {read.schools.size} schools")
  if is_checked { out.add(", checked") }
  out.add(brief_warnings(speeds, found))
  out.add(brief_rivals(speeds, found))
  out.add("\n")
  out
}

// A reason to distrust the best fit. The first two are doubts, and the others are cautions.
type Warning = on_boundary | end_speed | fewest_places | side_or_bottom

fn Warning.sentence(self, speeds: Speeds) -> Text {
  match self {
    :on_boundary =>
      "DOUBTFUL: the best fit is on the boundary of the grid, so the quake may lie outside it."
    :end_speed =>
      "DOUBTFUL: the best speed is at an end of the range, so the true one may lie outside it."
    :fewest_places => "CAUTION: only {places_needed(speeds)} places, "
      + "so one wrong clock can move the best fit and leave its score low."
    :side_or_bottom => "CAUTION: a side or the bottom of the grid fits almost as well, so the quake may lie outside it."
  }
}

// The fit's warnings, in order, each as `write` puts it.
fn warnings(found: Location, write: fn(Warning) -> Text) -> Text {
  var out = ""
  if found.is_on_boundary { out.add(write(:on_boundary)) }
  if found.has_end_speed { out.add(write(:end_speed)) }
  if found.has_fewest_places { out.add(write(:fewest_places)) }
  if found.does_side_or_bottom_fit { out.add(write(:side_or_bottom)) }
  out
}

// The report has them whole, in a paragraph of their own.
fn warning_lines(speeds: Speeds, found: Location) -> Text {
  claim result == wording.warning_lines(speeds, found)
  claim has_warning_sentences(result, speeds, found)

  lines = warnings(found, warning => "{warning.sentence(speeds)}\n")
  if lines.is_empty() { "" } else { "\n{lines}" }
}

spec fn has_warning_sentences(out: [u8], speeds: Speeds, found: Location) -> Bool {
  (if found.is_on_boundary { out.contains(Warning.on_boundary.sentence(speeds)) })
    and (if found.has_end_speed { out.contains(Warning.end_speed.sentence(speeds)) })
    and (if found.has_fewest_places { out.contains(Warning.fewest_places.sentence(speeds)) })
    and (if found.does_side_or_bottom_fit { out.contains(Warning.side_or_bottom.sentence(speeds)) })
}

// The line has each of them up to its comma.
fn brief_warnings(speeds: Speeds, found: Location) -> Text {
  claim result == wording.brief_warnings(speeds, found) and not result.has('\n')
  claim has_warning_labels(result, found)

  warnings(found, warning => "; {warning.sentence(speeds).cut(',').0}")
}

spec fn has_warning_labels(out: [u8], found: Location) -> Bool {
  (if found.is_on_boundary or found.has_end_speed { out.contains("DOUBTFUL") })
    and (if found.has_fewest_places or found.does_side_or_bottom_fit { out.contains("CAUTION") })
}

fn brief_rivals(speeds: Speeds, found: Location) -> Text {
  claim result == wording.brief_rivals(speeds, found) and not result.has('\n')

  var out = ""
  rival = found.rival else return out
  out.add("; a location {away(rival, found.best)} km away fits almost as well")
  out.add(in_brackets(speeds, rival))
  farthest = found.farthest else return out
  out.add("; the farthest is {away(farthest, found.best)} km away")
  out.add(in_brackets(speeds, farthest))
  out
}

fn in_brackets(speeds: Speeds, other: Fit) -> Text {
  claim result == wording.in_brackets(speeds, other) and not result.has('\n')

  " ({place_line(speeds, other)}, score {other.score} ms)"
}

fn summary(read: Readings, grid: Grid, best: Fit) -> Text {
  claim result == wording.summary(read.first_arrival, grid, best)

  """
    Location  {on_map(best.point)}
    Depth     {km(best.point.depth)} km
    Began     {began(read, best)}
    Score     {best.score} ms of timing error in all
    Grid      east {span(grid.east)}, north {span(grid.north)}, depth {span(grid.depth)}, every {km(grid.east.step)} km

    """
}

fn speed_line(speeds: Speeds, best: Fit) -> Text {
  claim result == wording.speed(speeds, best)

  tried =
    "{km_per_s(speeds.first)} to {km_per_s(speeds.last)} km/s, every {km_per_s(speeds.step)} km/s"
  "Speed     {km_per_s(best.speed)} km/s, the best of {tried}\n"
}

fn rival_lines(speeds: Speeds, found: Location) -> Text {
  claim result == wording.rival(speeds, found)

  rival = found.rival else return "No distant point of the grid fits almost as well."
  """
    A location {away(rival, found.best)} km away fits almost as well, with a score of {rival.score} ms:
    {place_line(speeds, rival)}
    {farthest_lines(speeds, found)}
    """
}

fn farthest_lines(speeds: Speeds, found: Location) -> Text {
  claim result == wording.farthest(speeds, found)

  farthest = found.farthest else return "No farther point of the grid fits almost as well."
  """
    The farthest that fits almost as well is {away(farthest, found.best)} km away, with a score of {farthest.score} ms:
    {place_line(speeds, farthest)}
    """
}

fn other_speeds_line(found: Location) -> Text {
  claim result == wording.other_speeds(found)

  """
    The slowest speed that fits almost as well is {km_per_s(found.slowest)} km/s, and the fastest is {km_per_s(found.fastest)} km/s.

    """
}

fn error_rows(schools: [Text], errors: [Int]) -> List<List<Text>> {
  require errors.size == schools.size
  claim wording.are_error_rows(result, schools, errors)

  var rows: List<List<Text>> = [["School", "Timing error"]]
  for i, error in errors {
    rows.push([schools[i], "{if error > 0 { "+" } else { "" }}{error} ms"])
  }

  rows
}

fn began(read: Readings, best: Fit) -> Text {
  claim not result.has('\n')

  time.format(read.first_arrival + Duration.from_ms(best.start))
}

fn on_map(point: Point) -> Text { "east {km(point.east)} km, north {km(point.north)} km" }

fn place_line(speeds: Speeds, other: Fit) -> Text {
  claim result == wording.place(speeds, other) and not result.has('\n')

  place = "{on_map(other.point)}, depth {km(other.point.depth)} km"
  if speeds.is_range() { "{place}, speed {km_per_s(other.speed)} km/s" } else { place }
}

fn away(other: Fit, from: Fit) -> Text { km(square_distance(other.point, from.point).isqrt()) }

fn span(axis: Axis) -> Text { "{km(axis.first)} to {km(axis.last)} km" }

fn km(metres: Int) -> Text {
  claim result == wording.km(metres) and not result.has('\n')

  thousandths(metres)
}

fn km_per_s(metres_per_s: Int) -> Text {
  claim result == wording.km_per_s(metres_per_s) and not result.has('\n')

  thousandths(metres_per_s)
}

// `without_trailing_zeros` would be shorter, but nothing can be proved of it.
fn thousandths(count: Int) -> Text {
  claim result == wording.thousandths(count) and not result.has('\n')

  var fraction = count.abs() % 1000, places = 3
  if fraction % 10 == 0 { (fraction, places) = (fraction / 10, 2) }
  if fraction % 10 == 0 { (fraction, places) = (fraction / 10, 1) }
  whole = "{if count < 0 { "-" } else { "" }}{count.abs() / 1000}"
  if fraction == 0 { whole } else { "{whole}.{fraction.zero_pad(places)}" }
}
