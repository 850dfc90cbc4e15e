import ./csv_rows { Km }
import ./model
import ./survey { Survey }

const place = Point { east: -1500, north: 20_000, depth: 9001 }
const names: List<Text> = ["Ash", "École Birch", "Cedar", "Dale"]
const best = Fit { point: place, speed: 6000, start: -1250, errors: [0, 120, -7, 0], score: 127 }

const alone = Location {
  best,
  is_on_boundary: false,
  has_end_speed: false,
  has_fewest_places: false,
  does_side_or_bottom_fit: false,
  rival: none,
  farthest: none,
  slowest: 6000,
  fastest: 6000,
}

const rival = Fit { ..best, point: Point { ..place, north: -20_000 }, speed: 5250, score: 130 }

// A fit in a range of speeds, with both doubts and both distant locations.
const unsure = Location {
  ..alone,
  is_on_boundary: true,
  has_end_speed: true,
  rival,
  farthest: Fit { ..best, point: Point { ..place, north: -30_000 }, speed: 5750, score: 140 },
  slowest: 5000,
}

fn readings_of(schools: [Text], speeds: Speeds) -> Readings {
  stations = model.felt_at([(0, 0), (1, 0), (2, 0), (3, 0), (4, 0)], place, 6000).stations
  Readings {
    schools,
    first_arrival: Moment.from_ms(86_400_000),
    tremor: Survey(stations, speeds) catch _ { panic("there are five places") },
  }
}

fn report_of(found: Location, schools: [Text] = names, speeds: Speeds = model.only(6000)) -> Text {
  across = Axis.covering(-30_000, 30_000, 500)
  grid = Grid { east: across, north: across, depth: Axis.covering(1, 10_001, 500) }
  text(readings_of(schools, speeds), grid, found)
}

test "a report gives the location, the depth and each school's error" {
  expect report_of(alone) == """
    Location  east -1.5 km, north 20 km
    Depth     9.001 km
    Began     1970-01-01T23:59:58.750Z
    Score     127 ms of timing error in all
    Grid      east -30 to 30 km, north -30 to 30 km, depth 0.001 to 10.001 km, every 0.5 km

    No distant point of the grid fits almost as well.

    School       Timing error
    Ash                  0 ms
    École Birch       +120 ms
    Cedar               -7 ms
    Dale                 0 ms

    """
}

test "a doubt and a rival are both shown" {
  expect report_of(Location { ..alone, is_on_boundary: true, rival }).contains("""

    DOUBTFUL: the best fit is on the boundary of the grid, so the quake may lie outside it.

    A location 40 km away fits almost as well, with a score of 130 ms:
    east -1.5 km, north -20 km, depth 9.001 km
    No farther point of the grid fits almost as well.

    """)
}

test "the farthest goes below the rival, even if it's less than a metre farther" {
  farthest = Fit { ..best, point: Point { ..rival.point, east: -1250 }, score: 140 }
  expect report_of(Location { ..alone, rival, farthest }).contains("""
    A location 40 km away fits almost as well, with a score of 130 ms:
    east -1.5 km, north -20 km, depth 9.001 km
    The farthest that fits almost as well is 40 km away, with a score of 140 ms:
    east -1.25 km, north -20 km, depth 9.001 km

    School
    """)
}

test "a range adds the speed, its own doubt, each location's speed and the other speeds" {
  expect report_of(unsure, speeds: Axis.covering(4500, 6000, 250)).contains("""
    every 0.5 km
    Speed     6 km/s, the best of 4.5 to 6 km/s, every 0.25 km/s

    DOUBTFUL: the best fit is on the boundary of the grid, so the quake may lie outside it.
    DOUBTFUL: the best speed is at an end of the range, so the true one may lie outside it.

    A location 40 km away fits almost as well, with a score of 130 ms:
    east -1.5 km, north -20 km, depth 9.001 km, speed 5.25 km/s
    The farthest that fits almost as well is 50 km away, with a score of 140 ms:
    east -1.5 km, north -30 km, depth 9.001 km, speed 5.75 km/s
    The slowest speed that fits almost as well is 5 km/s, and the fastest is 6 km/s.

    School
    """)
}

test "a length is shown exactly, with no zeros at the end" (metres: i32) {
  for length in [Int(metres), Int(metres) * 10, Int(metres) * 100, Int(metres) * 1000] {
    expect km(length) == Km.units(length).text().without_trailing_zeros()
  }
}

// The proof stops where the library lays the rows out.
test "any name stays on one line with its own error" (schools: List<(Text, i32)>) {
  errors = schools.map(school => Int(school.1))
  found = Location { ..alone, best: Fit { ..best, errors } }
  lines = report_of(found, schools.map(school => school.0)).lines()
  expect lines[8].starts_with("School") and lines.size == 9 + schools.size
  for i, (name, error) in schools {
    (shown_name, shown_error) = lines[9 + i].trim_suffix(" ms").cut_last(' ')
    expect shown_error?.to_int() == Int(error)
    expect shown_name.bytes.filter(is_visible) == name.bytes.filter(is_visible)
  }
}

fn is_visible(byte: u8) -> Bool { byte is '!'..='~' }

test "a school's name can't add lines or move the cursor" {
  shown = report_of(alone, ["Ash", "École Birch", "Cedar", "a\nb\u{1b}[2J"])
  expect shown.lines().size == 13 and not shown.has(0x1b)
}

const line_start = "1970-01-01T23:59:58.750Z: east -1.5 km, north 20 km, depth 9.001 km"

test "the line gives the time, place, score and number of schools, and any check" {
  read = readings_of(names, model.only(6000))
  expect brief(read, alone, false) == "{line_start}, score 127 ms from 4 schools\n"
  expect brief(read, alone, true) == "{line_start}, score 127 ms from 4 schools, checked\n"
}

test "a range adds the speeds to the line, even if they're the same" {
  read = readings_of(names, Axis.covering(4500, 7000, 250))
  expect brief(read, Location { ..alone, slowest: 5250, fastest: 6500 }, false)
    == "{line_start}, speed 6 km/s (5.25 to 6.5), score 127 ms from 4 schools\n"
  expect brief(read, alone, false)
    == "{line_start}, speed 6 km/s (6 to 6), score 127 ms from 4 schools\n"
}

test "the line ends with any doubt or distant location" {
  read = readings_of(names, model.only(6000))
  plain = "{line_start}, score 127 ms from 4 schools"
  expect brief(read, Location { ..alone, is_on_boundary: true }, false)
    == "{plain}; DOUBTFUL: the best fit is on the boundary of the grid\n"

  expect brief(read, Location { ..alone, rival }, false)
    == "{plain}; a location 40 km away fits almost as well"
      + " (east -1.5 km, north -20 km, depth 9.001 km, score 130 ms)\n"
}

test "all of the warnings follow the check, on the same line" {
  expect brief(readings_of(names, Axis.covering(4500, 6000, 250)), unsure, true)
    == "{line_start}, speed 6 km/s (5 to 6), score 127 ms from 4 schools, checked"
      + "; DOUBTFUL: the best fit is on the boundary of the grid"
      + "; DOUBTFUL: the best speed is at an end of the range"
      + "; a location 40 km away fits almost as well"
      + " (east -1.5 km, north -20 km, depth 9.001 km, speed 5.25 km/s, score 130 ms)"
      + "; the farthest is 50 km away"
      + " (east -1.5 km, north -30 km, depth 9.001 km, speed 5.75 km/s, score 140 ms)\n"
}
