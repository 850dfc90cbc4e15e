// Puts a location into words.
import time
import unicode
import ./fit { Fit }
import ./ground { Axis, Grid, Point, Speeds, square_distance }
import ./readings { Readings }
import ./search { Location }
import ./survey { places_needed }
import ./wording

const doubt = """
  DOUBTFUL: the best fit is on the boundary of the grid, so the quake may lie outside it.
  """

const speed_doubt = """
  DOUBTFUL: the best speed is at an end of the range, so the true one may lie outside it.
  """

const edge_caution = """
  CAUTION: a side or the bottom of the grid fits almost as well, so the quake may lie outside it.
  """

pub fn text(read: Readings, grid: Grid, found: Location) -> Text {
  require found.best.errors.size == read.schools.size
  proved require wording.can_show_start(read.first_arrival, found.best)
  claim if found.is_on_boundary { result.contains(doubt) }
  claim if found.has_end_speed { result.contains(speed_doubt) }

  // The library lines up the table's columns, and the proof takes that on trust.
  claim any unicode.format_table(rows, _) returned lines {
    wording.are_error_rows(rows, read.schools, found.best.errors)
      and result == wording.findings(read.first_arrival, grid, read.tremor.speeds, found) + lines
  }

  speeds = read.tremor.speeds
  var out = summary(read, grid, found.best)
  if speeds.is_range() { out.add(speed_line(speeds, found.best)) }
  out.add(doubt_lines(speeds, found))
  out.add("\n{rival_lines(speeds, found)}\n")
  if speeds.is_range() { out.add(other_speeds_line(found)) }
  out.add("\n")

  // Only the table is left to add.
  prove out == wording.findings(read.first_arrival, grid, read.tremor.speeds, found)
  rows = error_rows(read.schools, found.best.errors)
  out.add(unicode.format_table(rows, [:left, :right]))
  out
}

// One line in place of the report. `is_checked` says that the old search has agreed.
pub fn brief(read: Readings, found: Location, is_checked: Bool) -> Text {
  require found.best.errors.size == read.schools.size
  proved require wording.can_show_start(read.first_arrival, found.best)
  claim result
    == wording.brief(read.first_arrival, read.tremor.speeds, found, read.schools.size, is_checked)

  // However short it is, it never makes a location look surer than the report does.
  claim if found.is_on_boundary or found.has_end_speed { result.contains("DOUBTFUL") }
  claim if found.has_fewest_places or found.is_edge_close { result.contains("CAUTION") }
  claim if found.rival is not none { result.contains("fits almost as well") }

  // It adds just one line to a log.
  claim result.ends_with("\n") and not result.bytes[..result.size - 1].has('\n')

  speeds = read.tremor.speeds
  var out = "{began(read, found.best)}: {place_line(speeds, found.best)}"
  if speeds.is_range() {
    out.add(" ({km_per_s(found.slowest)} to {km_per_s(found.fastest)})")
  }

  out.add(", score {found.best.score} ms from {read.schools.size} schools")
  if is_checked { out.add(", checked") }
  out.add(warnings(speeds, found))
  prove not out.has('\n')
  out.add("\n")
  out
}

fn warnings(speeds: Speeds, found: Location) -> Text {
  claim result == wording.warnings(speeds, found) and not result.has('\n')
  claim if found.is_on_boundary or found.has_end_speed { result.starts_with("; DOUBTFUL") }
  claim if found.has_fewest_places or found.is_edge_close { result.contains("CAUTION") }

  var out = ""
  if found.is_on_boundary {
    out.add("; DOUBTFUL: the best fit is on the boundary of the grid")
  }

  if found.has_end_speed {
    out.add("; DOUBTFUL: the best speed is at an end of the range")
  }

  if found.has_fewest_places { out.add("; {only_places(speeds)}") }
  if found.is_edge_close {
    out.add("; CAUTION: a side or the bottom of the grid fits almost as well")
  }

  rival = found.rival else return out
  out.add("; a location {away(rival, found.best)} km away fits almost as well")
  out.add(in_brackets(speeds, rival))
  farthest = found.farthest else return out
  out.add("; the farthest is {away(farthest, found.best)} km away")
  out.add(in_brackets(speeds, farthest))
  out
}

fn in_brackets(speeds: Speeds, other: Fit) -> Text {
  claim result == wording.in_brackets(speeds, other) and not result.has('\n')

  " ({place_line(speeds, other)}, score {other.score} ms)"
}

fn summary(read: Readings, grid: Grid, best: Fit) -> Text {
  claim result == wording.summary(read.first_arrival, grid, best)

  """
    Location  {on_map(best.point)}
    Depth     {km(best.point.depth)} km
    Began     {began(read, best)}
    Score     {best.score} ms of timing error in all
    Grid      east {span(grid.east)}, north {span(grid.north)}, depth {span(grid.depth)}, every {km(grid.east.step)} km

    """
}

fn speed_line(speeds: Speeds, best: Fit) -> Text {
  claim result == wording.speed(speeds, best)

  tried =
    "{km_per_s(speeds.first)} to {km_per_s(speeds.last)} km/s, every {km_per_s(speeds.step)} km/s"
  "Speed     {km_per_s(best.speed)} km/s, the best of {tried}\n"
}

fn doubt_lines(speeds: Speeds, found: Location) -> Text {
  claim result == wording.doubts(speeds, found)
  claim if found.is_on_boundary { result.contains(doubt) }
  claim if found.has_end_speed { result.contains(speed_doubt) }

  var lines = ""
  if found.is_on_boundary { lines.add("{doubt}\n") }
  if found.has_end_speed { lines.add("{speed_doubt}\n") }
  if found.has_fewest_places {
    lines.add("{only_places(speeds)}, ")
    lines.add("so one wrong clock can move the best fit and leave its score low.\n")
  }

  if found.is_edge_close { lines.add("{edge_caution}\n") }
  if lines.is_empty() { "" } else { "\n{lines}" }
}

fn only_places(speeds: Speeds) -> Text {
  claim result == wording.only_places(speeds) and not result.has('\n')

  "CAUTION: only {places_needed(speeds)} places"
}

fn rival_lines(speeds: Speeds, found: Location) -> Text {
  claim result == wording.rival(speeds, found)

  rival = found.rival else return "No distant point of the grid fits almost as well."
  """
    A location {away(rival, found.best)} km away fits almost as well, with a score of {rival.score} ms:
    {place_line(speeds, rival)}
    {farthest_lines(speeds, found)}
    """
}

fn farthest_lines(speeds: Speeds, found: Location) -> Text {
  claim result == wording.farthest(speeds, found)

  farthest = found.farthest else return "No farther point of the grid fits almost as well."
  """
    The farthest that fits almost as well is {away(farthest, found.best)} km away, with a score of {farthest.score} ms:
    {place_line(speeds, farthest)}
    """
}

fn other_speeds_line(found: Location) -> Text {
  claim result == wording.other_speeds(found)

  """
    The slowest speed that fits almost as well is {km_per_s(found.slowest)} km/s, and the fastest is {km_per_s(found.fastest)} km/s.

    """
}

fn error_rows(schools: [Text], errors: [Int]) -> List<List<Text>> {
  require errors.size == schools.size
  claim wording.are_error_rows(result, schools, errors)

  var rows: List<List<Text>> = [["School", "Timing error"]]
  for i, error in errors {
    rows.push([schools[i], "{if error > 0 { "+" } else { "" }}{error} ms"])
  }

  rows
}

fn began(read: Readings, best: Fit) -> Text {
  claim not result.has('\n')

  time.format(read.first_arrival + Duration.from_ms(best.start))
}

fn on_map(point: Point) -> Text { "east {km(point.east)} km, north {km(point.north)} km" }

fn place_line(speeds: Speeds, other: Fit) -> Text {
  claim result == wording.place(speeds, other) and not result.has('\n')

  place = "{on_map(other.point)}, depth {km(other.point.depth)} km"
  if speeds.is_range() { "{place}, speed {km_per_s(other.speed)} km/s" } else { place }
}

fn away(other: Fit, from: Fit) -> Text { km(square_distance(other.point, from.point).isqrt()) }

fn span(axis: Axis) -> Text { "{km(axis.first)} to {km(axis.last)} km" }

fn km(metres: Int) -> Text { thousandths(metres) }

fn km_per_s(metres_per_s: Int) -> Text { thousandths(metres_per_s) }

// `without_trailing_zeros` would be shorter, but nothing can be proved of it.
fn thousandths(count: Int) -> Text {
  claim result == wording.thousandths(count) and not result.has('\n')

  var fraction = count.abs() % 1000, places = 3
  if fraction % 10 == 0 { (fraction, places) = (fraction / 10, 2) }
  if fraction % 10 == 0 { (fraction, places) = (fraction / 10, 1) }
  whole = "{if count < 0 { "-" } else { "" }}{count.abs() / 1000}"
  if fraction == 0 { whole } else { "{whole}.{fraction.zero_pad(places)}" }
}
