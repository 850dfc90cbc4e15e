import time
import ./csv_rows { header, rows_of }

fn arrival_ms(cell: Str) -> Int? {
  rows = rows_of("{header}\nAsh,0,0,{cell}") catch _ { return none }
  rows[0].arrival.ms()
}

// The parts of a time as it may be written, and what it means.
data Spelling { date: Str, time_of_day: Str, zone: Str, meaning: Str }

fn spellings() -> List<Spelling> {
  [
    ("2027-01-06T", "10:15", "Z", "2027-01-06T10:15:00Z"),
    ("2027-01-06T", "10:15:34", "-08", "2027-01-06T18:15:34Z"),
    ("2027-01-06T", "10:15:34.022", "Z", "2027-01-06T10:15:34.022Z"),
    ("2027-01-06t", "10:15:34.022", "z[Europe/London]", "2027-01-06T10:15:34.022Z"),
    ("2027-01-06 ", "10:15:34.022", "+05:45", "2027-01-06T04:30:34.022Z"),
    ("2027-01-06 ", "10:15:34.0221", "UTC", "2027-01-06T10:15:34.022Z"),
    ("2027-01-06 ", "10:15:34.022", "+0100 CET", "2027-01-06T09:15:34.022Z"),
    ("+002027-01-06T", "10:15:34.022", "Z", "2027-01-06T10:15:34.022Z"),
  ].map(((date, time_of_day, zone, meaning)) => Spelling { date, time_of_day, zone, meaning })
}

// The text with a space added before any one of its characters, or in place of one.
fn spaced(text: Str) -> List<Text> {
  var all = List<Text>()
  for at in 0..text.size {
    for kept in [text.size - at, text.size - at - 1] {
      all.push("{text.first_bytes(at)} {text.last_bytes(kept)}")
    }
  }

  all
}

test "a time with stray spaces is refused, or still means what it did" {
  Spelling { date, time_of_day, zone, meaning } = each(spellings())
  meant = time.parse(meaning)?.ms()
  expect arrival_ms("{date}{time_of_day}{zone}") == meant

  // A space in place of the last digit is one before the zone, after a shorter fraction.
  shorter = arrival_ms("{date}{time_of_day.first_bytes(time_of_day.size - 1)}{zone}")
  for cell in spaced("{date}{time_of_day}{zone}").flat_map(once => [once] + spaced(once)) {
    read = arrival_ms(cell) else continue
    expect read == meant or (read == shorter and not cell.contains(time_of_day))
  }
}

test "any space within the time of day is refused" {
  Spelling { date, time_of_day, zone, .. } = each(spellings())
  gap = each("", " ")
  for damaged in spaced(time_of_day).filter(damaged => damaged.trim().has(' ')) {
    expect arrival_ms("{date}{damaged}{gap}{zone}") is none
  }
}

test "spaces between the date, the time of day and the zone are accepted" {
  cell = each(
    "2027-01-06 10:15:34.022Z",
    "2027-01-06  10:15:34.022Z",
    "2027-01-06T 10:15:34.022Z",
    "2027-01-06T10:15:34.022 Z",
    "2027-01-06 10:15:34.022 UTC",
    "2027-01-06 11:15:34.022 +01:00",
    "2027-01-06 11:15:34.022 +0100 CET",
    " 2027-01-06 13:15:34.022 +0300  +03\t",
  )
  expect arrival_ms(cell) == time.parse("2027-01-06T10:15:34.022Z")?.ms()
}

test "no space gets an afternoon read as a morning, or midnight as noon" {
  for cell in spaced(each("2027-01-06 02:15:34 +0100 PM", "2027-01-06 12:15:34 +0100 am")) {
    expect arrival_ms(cell) is none
  }
}

// README.md lists this among the program's limits.
test "other text after an offset is ignored as a zone's name, even if it's p.m." {
  expect arrival_ms("2027-01-06 02:15:34 +0100 p.m.") == time.parse("2027-01-06T01:15:34Z")?.ms()
}
