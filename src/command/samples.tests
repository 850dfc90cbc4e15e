// The files and options that the tests of the whole command share.

pub const header = "school,east_km,north_km,arrival\n"

pub const seven_schools: Str = embed "../../examples/tremor.csv"

// A quake 12 km deep, with waves of 5.3 km/s.
pub const slow_waves: Str = embed "../../examples/slow_waves.csv"

// A quake 4 km below the first school, whose waves go 5 km to each of the others.
pub const exact = """
  school,east_km,north_km,arrival
  A,0,0,2027-01-06T00:00:00.800Z
  B,3,0,2027-01-06T00:00:01Z
  C,-3,0,2027-01-06T00:00:01Z
  D,0,3,2027-01-06T00:00:01Z
  E,0,-3,2027-01-06T00:00:01Z
  """

// Five schools across a county, and how many seconds after 10:15 the tremor reached each.
pub fn county(seconds: [Str]) -> Text {
  schools = [
    "Ashford,0,0", "Birchwood,31.2,4.5", "Cedar Lane,8,-28", "Dale,-15,12", "Elm Street,20,25",
  ]
  var rows: Text = header
  for i, school in schools { rows.add("{school},2027-01-06T10:15:{seconds[i]}Z\n") }
  rows
}

// On the coarse grid, its best fit is on the surface, and deeper points fit almost as well.
pub const at_surface: Text = county(["33.235", "32.301", "35.305", "35.893", "33.998"])

pub const coarse = "--east -10:30 --north -20:20 --depth 0:30 --step 2"

// The quake is at east -17, north 7 and 10 km deep, but A's clock is 5 seconds late.
pub const late_clock = """
  school,east_km,north_km,arrival
  A,-33,7,2027-01-06T10:15:38.144Z
  B,-8,33,2027-01-06T10:15:34.879Z
  C,9,2,2027-01-06T10:15:34.716Z
  D,35,-17,2027-01-06T10:15:39.689Z
  """

pub const around_late_clock = "--east -25:15 --north 0:35 --depth 0:20"

pub fn first_schools(file: Str, count: Size) -> Text {
  file.lines().first_items(1 + count).join("\n")
}

// The first few of the seven schools, and how many seconds after 10:15 another tremor reached each.
pub fn felt_again(seconds: [Str]) -> Text {
  var rows: Text = header
  for i, arrival in seconds {
    rows.add("{seven_schools.lines()[i + 1].cut_last(':').0}:{arrival}Z\n")
  }

  rows
}

// Adds a column, which has one of the notes for each school.
pub fn with_notes(file: Str, notes: [Str]) -> Text {
  var sheet = ""
  for i, line in file.lines() {
    sheet.add("{line},{if i == 0 { "note" } else { notes[i - 1] }}\n")
  }

  sheet
}
