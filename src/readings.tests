import time
import ./model

const header = "school,east_km,north_km,arrival"

const three_schools = """
  {header}
  Ash,0,0,2027-01-06T00:00:00.250Z
  "Birch, Upper", 1.5 , -2.25 , 2027-01-05T23:59:59.9Z
  Cedar,10000,0.001,2027-01-06T01:00:01+01:00
  """

fn with_row(row: Str) -> Readings { parse("{three_schools}\n{row}\n", model.only(6000)) }

test "arrivals count from the first, across midnight and time zones" {
  read = with_row("Dale,-10000,3,2027-01-06T00:00:00.000999Z")
  expect read.schools == ["Ash", "Birch, Upper", "Cedar", "Dale"]
  expect time.format(read.first_arrival) == "2027-01-05T23:59:59.900Z"
  expect read.tremor.stations.map(station => station.arrival) == [350, 0, 1100, 100]
  expect read.tremor.stations.map(station => (station.place.east, station.place.north))
    == [(0, 0), (1500, -2250), (10_000_000, 1), (-10_000_000, 3000)]
}

test "every row is kept, in order, even one that repeats another" {
  read = with_row("Ash,0,0,2027-01-06T00:00:00.250Z\n\nAsh,7,0,2027-01-06T00:00:00Z")
  expect read.schools == ["Ash", "Birch, Upper", "Cedar", "Ash", "Ash"]
  expect read.tremor.stations.map(station => (station.place.east, station.arrival))
    == [(0, 350), (1500, 0), (10_000_000, 1100), (0, 350), (7000, 100)]
}

test "a row with no name is kept" {
  expect with_row(",1,3,2027-01-06T00:00:00Z").schools == ["Ash", "Birch, Upper", "Cedar", ""]
}

test "a blank row is skipped, but one with too few or too many cells is refused" {
  fourth = "Dale,1,3,2027-01-06T00:00:00Z"
  expect with_row("{fourth}\n,,,").schools.size == 4
  fifth = each("Elm", "Elm,1,3", "Elm,,,", "Elm,1,5,3,2027-01-06T00:00:00Z")
  expect with_row("{fourth}\n{fifth}") fails _
}

test "a line of spaces is refused, and so are two columns with one name" {
  expect with_row("Dale,1,3,2027-01-06T00:00:00Z\n  ") fails csv.ParseError {
    line: 6,
    kind: :wrong_cell_count,
  }

  expect rows_of("{header},note,note\n") fails csv.ParseError { line: 1, kind: :duplicate_column }
}

test "a leap second is read as the second after it" {
  rows = rows_of("{header}\nAsh,0,0,2016-12-31T23:59:60.5Z")
  expect time.format(rows[0].arrival) == "2017-01-01T00:00:00.500Z"
}

test "too few schools are refused" {
  expect parse(three_schools, model.only(6000)) fails survey.TooFewStations { places: 3 }
  expect parse("{header}\n", model.only(6000)) fails survey.TooFewStations { places: 0 }
}

test "a bad cell is refused with its line and column" {
  expect with_row("Dale,10000.001,3,2027-01-06T00:00:00Z") fails csv.RecordError {
    line: 5,
    column: "east_km",
    ..,
  }

  expect with_row("Dale,1,0.0001,2027-01-06T00:00:00Z") fails csv.RecordError {
    line: 5,
    column: "north_km",
    ..,
  }

  expect with_row(
    "Dale,1,3,{each("", "noon", "10:15:32", "2027-01-06T00:00:00", "2027-01-06")}"
  ) fails csv.RecordError { line: 5, column: "arrival", .. }
}

test "arrivals can be a day apart, and no more" {
  expect with_row("Dale,1,3,2027-01-06T23:59:59.900Z").tremor.stations[3].arrival == 86_400_000
  expect with_row("Dale,1,3,2027-01-06T23:59:59.901Z") fails TooFarApart {
    first: "Birch, Upper",
    later: "Dale",
  }

  expect with_row("Dale,1,3,9999-12-31T23:59:59Z") fails TooFarApart {
    first: "Birch, Upper",
    later: "Dale",
  }

  expect with_row("Dale,1,3,0001-01-01T00:00:00Z") fails TooFarApart { first: "Dale", later: "Ash" }
}

test "an arrival can be at either end of the years 1 to 9999, and no further" {
  (limit, past) = each(
    ("0001-01-01T00:00:00.000Z", "0000-12-31T23:59:59.999999Z"),
    ("9999-12-31T23:59:59.999Z", "9999-12-31T23:00:00-01:00"),
  )
  expect time.format(rows_of("{header}\nAsh,0,0,{limit}")[0].arrival) == limit
  expect rows_of("{header}\nAsh,0,0,{past}") fails csv.RecordError { column: "arrival", .. }
}

test "a name can have 500 characters in any script, and no more" {
  letter = each("x", "é", "学", "𠮷")
  expect with_row("{letter.repeat(500)},1,3,2027-01-06T00:00:00Z").schools[3] == letter.repeat(500)
  too_long = "{letter.repeat(501)},1,3,2027-01-06T00:00:00Z"
  expect with_row(too_long) fails csv.RecordError { line: 5, column: "school", .. }
}

test "rows at one place can be 10 seconds apart, counted in whole milliseconds, and no more" {
  fourth = "Dale,1,3,2027-01-06T00:00:00Z"
  near = each("2027-01-05T23:59:50.250Z", "2027-01-06T01:00:10.250999+01:00")
  expect with_row("{fourth}\nAnnex,0,0,{near}").schools.size == 5
  expect with_row("{fourth}\nAnnex,-0,0.000,2027-01-05T23:59:50.249Z") fails TwoTremors {
    first: "Annex",
    later: "Ash",
  }

  late = each("2027-01-06T00:00:10.251Z", "2027-01-08T00:00:00Z")
  expect with_row("Annex,0,0,{late}") fails TwoTremors { first: "Ash", later: "Annex" }
}

test "a school's name doesn't make a place, and nor does being a metre away" {
  place = each("0.001,0", "0,0.001")
  expect with_row("Ash,{place},2027-01-06T00:10:00Z").schools.size == 4
}

// What may be typed in a cell, and whether it's a whole cell by itself.
table Typed | text: Str           | is_whole: Bool {
  empty     | ""                  | true
  word      | "felt"              | true
  quoted    | `"felt, ""a lot"""` | true
  ditto     | `"`                 | false
  opened    | `"felt`             | false
  closed    | `felt"`             | false
}

// The header and each row have a name and a note, in the first column or the last.
test "every line of a sheet is a row, or the sheet is refused" (
  lines: [(Typed, Typed); 4],
  is_note_first: Bool,
) {
  ending = each("\n", "\r\n")
  var sheet = "", typed = List<Typed>()
  for i, (name, note) in lines {
    rest: Text = if i == 0 { header } else { "{name.text},{i},0,2027-01-06T00:00Z" }
    sheet.add(
      if is_note_first { "{note.text},{rest}{ending}" } else { "{rest},{note.text}{ending}" }
    )
    typed.extend(if i == 0 { [note, note] } else { [name, note] })
  }

  rows = rows_of(sheet) catch _ {
    expect typed.any(cell => not cell.is_whole)
    return
  }

  expect rows.map(row => row.east_km.units) == [1000, 2000, 3000]
}

test "a cell over two lines is refused with its first, wherever it is and however lines end" {
  ending = each("\n", "\r\n")
  inside = each("\n", "\r\n", "\r")
  sheet = [
    header.split(',').list() + ["note"],
    ["Ash", "0", "0", "2027-01-06T00:00Z", "felt"],
    ["", "", "", "", ""],
  ]
  row = each(0..3)
  column = each(0..5)
  var text = "\u{feff}"
  for i, cells in sheet {
    for j, cell in cells {
      text.add(if (i, j) == (row, column) { "\"{cell}{inside}\"" } else { "\"{cell}\"" })
      text.add(if j < 4 { "," } else { ending.repeat(2) })
    }
  }

  expect rows_of(text) fails CellOverLines { line: 1 + 2 * row }
}

test "a ditto mark's line is given, even if the quote that ends its cell is misplaced" {
  row = "Ash,0,0,2027-01-06T00:00Z"
  expect rows_of("{header},note\n{row},\"\n{row},\n{row},\"felt\"\n") fails CellOverLines {
    line: 2,
  }

  expect rows_of("{header},note\n{row},\"\n{row},\n") fails csv.ParseError {
    line: 2,
    kind: :unclosed_quote,
  }

  expect rows_of("{header},note\n{row},5\" tall\n{row},\"\n") fails csv.ParseError {
    line: 2,
    kind: :bare_quote,
  }
}

fn arrival_ms(cell: Str) -> Int? {
  rows = rows_of("{header}\nAsh,0,0,{cell}") catch _ { return none }
  rows[0].arrival.ms()
}

// The parts of a time as it may be written, and what it means.
data Spelling { date: Str, time_of_day: Str, zone: Str, meaning: Str }

fn spellings() -> List<Spelling> {
  [
    ("2027-01-06T", "10:15", "Z", "2027-01-06T10:15:00Z"),
    ("2027-01-06T", "10:15:34", "-08", "2027-01-06T18:15:34Z"),
    ("2027-01-06T", "10:15:34.022", "Z", "2027-01-06T10:15:34.022Z"),
    ("2027-01-06t", "10:15:34.022", "z[Europe/London]", "2027-01-06T10:15:34.022Z"),
    ("2027-01-06 ", "10:15:34.022", "+05:45", "2027-01-06T04:30:34.022Z"),
    ("2027-01-06 ", "10:15:34.0221", "UTC", "2027-01-06T10:15:34.022Z"),
    ("2027-01-06 ", "10:15:34.022", "+0100 CET", "2027-01-06T09:15:34.022Z"),
    ("+002027-01-06T", "10:15:34.022", "Z", "2027-01-06T10:15:34.022Z"),
  ].map(((date, time_of_day, zone, meaning)) => Spelling { date, time_of_day, zone, meaning })
}

// The text with a space added before any one of its characters, or in place of one.
fn spaced(text: Str) -> List<Text> {
  var all = List<Text>()
  for at in 0..text.size {
    for kept in [text.size - at, text.size - at - 1] {
      all.push("{text.first_bytes(at)} {text.last_bytes(kept)}")
    }
  }

  all
}

test "a time with stray spaces is refused, or still means what it did" {
  Spelling { date, time_of_day, zone, meaning } = each(spellings())
  meant = time.parse(meaning)?.ms()
  expect arrival_ms("{date}{time_of_day}{zone}") == meant

  // A space in place of the last digit is one before the zone, after a shorter fraction.
  shorter = arrival_ms("{date}{time_of_day.first_bytes(time_of_day.size - 1)}{zone}")
  for cell in spaced("{date}{time_of_day}{zone}").flat_map(once => [once] + spaced(once)) {
    read = arrival_ms(cell) else continue
    expect read == meant or (read == shorter and not cell.contains(time_of_day))
  }
}

test "any space within the time of day is refused" {
  Spelling { date, time_of_day, zone, .. } = each(spellings())
  gap = each("", " ")
  for damaged in spaced(time_of_day).filter(damaged => damaged.trim().has(' ')) {
    expect arrival_ms("{date}{damaged}{gap}{zone}") is none
  }
}

test "spaces between the date, the time of day and the zone are accepted" {
  cell = each(
    "2027-01-06 10:15:34.022Z",
    "2027-01-06  10:15:34.022Z",
    "2027-01-06T 10:15:34.022Z",
    "2027-01-06T10:15:34.022 Z",
    "2027-01-06 10:15:34.022 UTC",
    "2027-01-06 11:15:34.022 +01:00",
    "2027-01-06 11:15:34.022 +0100 CET",
    " 2027-01-06 13:15:34.022 +0300  +03\t",
  )
  expect arrival_ms(cell) == time.parse("2027-01-06T10:15:34.022Z")?.ms()
}

test "no space gets an afternoon read as a morning, or midnight as noon" {
  for cell in spaced(each("2027-01-06 02:15:34 +0100 PM", "2027-01-06 12:15:34 +0100 am")) {
    expect arrival_ms(cell) is none
  }
}
