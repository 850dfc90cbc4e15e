// What a report has to say. The code in report.stet is proved to write just this.
import time
import ./fit { Fit }
import ./geometry { square_metres }
import ./ground { Grid, Speeds }
import ./search { Location }

// Everything above the table of schools.
pub spec fn findings(first_arrival: Moment, grid: Grid, speeds: Speeds, found: Location) -> [u8] {
  summary(first_arrival, grid, found.best)
    + for_range(speeds, speed(speeds, found.best))
    + warning_lines(speeds, found)
    + ("\n" + rival(speeds, found) + "\n")
    + for_range(speeds, other_speeds(found))
    + "\n"
}

// The line that --brief prints in place of the report.
pub spec fn brief(
  first_arrival: Moment,
  speeds: Speeds,
  found: Location,
  schools: Int,
  is_checked: Bool,
) -> [u8] {
  (time.format(first_arrival + Duration.from_ms(found.best.start)) + ": ")
    + place(speeds, found.best)
    + for_range(speeds, " (" + km_per_s(found.slowest) + " to " + km_per_s(found.fastest) + ")")
    + (", score " + signed_decimal(found.best.score) + " ms from " + decimal(schools) + " schools")
    + only_if(is_checked, ", checked")
    + brief_warnings(speeds, found)
    + brief_rivals(speeds, found)
    + "\n"
}

// The doubts and then the cautions, each as `write` puts it.
spec fn warnings(speeds: Speeds, found: Location, write: fn([u8]) -> [u8]) -> [u8] {
  on_boundary: [u8] =
    "DOUBTFUL: the best fit is on the boundary of the grid, so the quake may lie outside it."
  end_speed: [u8] =
    "DOUBTFUL: the best speed is at an end of the range, so the true one may lie outside it."
  fewest_places: [u8] = if speeds.first == speeds.last {
    "CAUTION: only 4 places, so one wrong clock can move the best fit and leave its score low."
  } else {
    "CAUTION: only 5 places, so one wrong clock can move the best fit and leave its score low."
  }

  side_or_bottom: [u8] = "CAUTION: a side or the bottom of the grid fits almost as well, so the quake may lie outside it."
  only_if(found.is_on_boundary, write(on_boundary))
    + only_if(found.has_end_speed, write(end_speed))
    + only_if(found.has_fewest_places, write(fewest_places))
    + only_if(found.does_side_or_bottom_fit, write(side_or_bottom))
}

// In the report they make one paragraph, which is left out if there are none.
pub spec fn warning_lines(speeds: Speeds, found: Location) -> [u8] {
  lines = warnings(speeds, found, warning => warning + "\n")
  only_if(lines != "", "\n" + lines)
}

// The line has each of them up to its comma.
pub spec fn brief_warnings(speeds: Speeds, found: Location) -> [u8] {
  warnings(speeds, found, warning => "; " + warning.cut(',').0)
}

pub spec fn brief_rivals(speeds: Speeds, found: Location) -> [u8] {
  other = found.rival else return ""
  ("; a location " + km(square_metres(found.best.point, other.point).isqrt()) + " km away")
    + (" fits almost as well" + in_brackets(speeds, other))
    + brief_farthest(speeds, found)
}

spec fn brief_farthest(speeds: Speeds, found: Location) -> [u8] {
  other = found.farthest else return ""
  ("; the farthest is " + km(square_metres(found.best.point, other.point).isqrt()) + " km away")
    + in_brackets(speeds, other)
}

pub spec fn in_brackets(speeds: Speeds, other: Fit) -> [u8] {
  " (" + place(speeds, other) + ", score " + signed_decimal(other.score) + " ms)"
}

spec fn only_if(is_so: Bool, words: [u8]) -> [u8] {
  if is_so { words } else { "" }
}

// With just one speed, nothing is said of it.
spec fn for_range(speeds: Speeds, words: [u8]) -> [u8] {
  if speeds.first == speeds.last { "" } else { words }
}

// The start is in the years 0 to 9999. `time.format` would show any other as a different time.
pub spec fn can_show_start(first_arrival: Moment, best: Fit) -> Bool {
  -62_167_219_200_000 <= first_arrival.ms() + best.start < 253_402_300_800_000
}

pub spec fn summary(first_arrival: Moment, grid: Grid, best: Fit) -> [u8] {
  "Location  east "
    + km(best.point.east)
    + " km, north "
    + km(best.point.north)
    + " km\n"
    + ("Depth     " + km(best.point.depth) + " km\n")
    + ("Began     " + time.format(first_arrival + Duration.from_ms(best.start)) + "\n")
    + ("Score     " + signed_decimal(best.score) + " ms of timing error in all\n")
    + ("Grid      east " + km(grid.east.first) + " to " + km(grid.east.last) + " km")
    + (", north " + km(grid.north.first) + " to " + km(grid.north.last) + " km")
    + (", depth " + km(grid.depth.first) + " to " + km(grid.depth.last) + " km")
    + (", every " + km(grid.east.step) + " km\n")
}

pub spec fn speed(speeds: Speeds, best: Fit) -> [u8] {
  ("Speed     " + km_per_s(best.speed) + " km/s, the best of ")
    + (km_per_s(speeds.first) + " to " + km_per_s(speeds.last) + " km/s")
    + (", every " + km_per_s(speeds.step) + " km/s\n")
}

pub spec fn rival(speeds: Speeds, found: Location) -> [u8] {
  other = found.rival else return "No distant point of the grid fits almost as well."
  ("A location " + km(square_metres(found.best.point, other.point).isqrt()) + " km away")
    + (" fits almost as well, with a score of " + signed_decimal(other.score) + " ms:\n")
    + (place(speeds, other) + "\n")
    + farthest(speeds, found)
}

pub spec fn farthest(speeds: Speeds, found: Location) -> [u8] {
  other = found.farthest else return "No farther point of the grid fits almost as well."
  "The farthest that fits almost as well is "
    + (km(square_metres(found.best.point, other.point).isqrt()) + " km away")
    + (", with a score of " + signed_decimal(other.score) + " ms:\n")
    + place(speeds, other)
}

pub spec fn place(speeds: Speeds, other: Fit) -> [u8] {
  ("east " + km(other.point.east) + " km, north " + km(other.point.north) + " km")
    + (", depth " + km(other.point.depth) + " km")
    + for_range(speeds, ", speed " + km_per_s(other.speed) + " km/s")
}

pub spec fn other_speeds(found: Location) -> [u8] {
  ("The slowest speed that fits almost as well is " + km_per_s(found.slowest) + " km/s")
    + (", and the fastest is " + km_per_s(found.fastest) + " km/s.\n")
}

// Below the headings, each school has one row, with its name and then its own error.
pub spec fn are_error_rows(rows: [List<Text>], schools: [Text], errors: [Int]) -> Bool {
  errors.size == schools.size
    and rows.size == 1 + schools.size
    and rows[0] == ["School", "Timing error"]
    and every i, school in schools {
      rows[i + 1].size == 2
        and rows[i + 1][0] == school
        and rows[i + 1][1] == signed(errors[i]) + " ms"
    }
}

pub spec fn signed(error: Int) -> [u8] {
  claim parsed_int(result) == some(error)

  if error > 0 { "+" + decimal(error) } else { signed_decimal(error) }
}

pub spec fn km(metres: Int) -> [u8] { thousandths(metres) }

pub spec fn km_per_s(metres_per_s: Int) -> [u8] { thousandths(metres_per_s) }

// So many thousandths, to three places, less the zeros at the end.
pub spec fn thousandths(count: Int) -> [u8] {
  // Nothing else is left off, so no length or speed is rounded.
  claim any zeros in ["", "0", "00", ".000"] { result + zeros == fixed_point_text(count, 3) }

  whole = (if count < 0 { "-" } else { "" }) + decimal(count.abs() / 1000)
  rest = count.abs() % 1000
  if rest == 0 { return whole }
  if rest % 100 == 0 { return whole + "." + zero_padded(rest / 100, 1) }
  if rest % 10 == 0 { return whole + "." + zero_padded(rest / 10, 2) }
  whole + "." + zero_padded(rest, 3)
}
