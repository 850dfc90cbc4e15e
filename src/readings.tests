import time
import ./model

pub const header = "school,east_km,north_km,arrival"

const three_schools = """
  {header}
  Ash,0,0,2027-01-06T00:00:00.250Z
  "Birch, Upper", 1.5 , -2.25 , 2027-01-05T23:59:59.9Z
  Cedar,10000,0.001,2027-01-06T01:00:01+01:00
  """

fn with_row(row: Str) -> Readings { parse("{three_schools}\n{row}\n", model.only(6000)) }

test "arrivals count from the first, across midnight and time zones" {
  read = with_row("Dale,-10000,3,2027-01-06T00:00:00.000999Z")
  expect read.schools == ["Ash", "Birch, Upper", "Cedar", "Dale"]
  expect time.format(read.first_arrival) == "2027-01-05T23:59:59.900Z"
  expect read.tremor.stations.map(station => station.arrival) == [350, 0, 1100, 100]
  expect read.tremor.stations.map(station => (station.place.east, station.place.north))
    == [(0, 0), (1500, -2250), (10_000_000, 1), (-10_000_000, 3000)]
}

test "every row is kept, in order, even one that repeats another" {
  read = with_row("Ash,0,0,2027-01-06T00:00:00.250Z\n\nAsh,7,0,2027-01-06T00:00:00Z")
  expect read.schools == ["Ash", "Birch, Upper", "Cedar", "Ash", "Ash"]
  expect read.tremor.stations.map(station => (station.place.east, station.arrival))
    == [(0, 350), (1500, 0), (10_000_000, 1100), (0, 350), (7000, 100)]
}

test "a row with no name is kept" {
  expect with_row(",1,3,2027-01-06T00:00:00Z").schools == ["Ash", "Birch, Upper", "Cedar", ""]
}

test "a blank row is skipped, but one with too few or too many cells is refused" {
  fourth = "Dale,1,3,2027-01-06T00:00:00Z"
  expect with_row("{fourth}\n,,,").schools.size == 4
  fifth = each("Elm", "Elm,1,3", "Elm,,,", "Elm,1,5,3,2027-01-06T00:00:00Z")
  expect with_row("{fourth}\n{fifth}") fails _
}

test "a line of spaces is refused, and so are two columns with one name" {
  expect with_row("Dale,1,3,2027-01-06T00:00:00Z\n  ") fails csv.ParseError {
    line: 6,
    kind: :wrong_cell_count,
  }

  expect rows_of("{header},note,note\n") fails csv.ParseError { line: 1, kind: :duplicate_column }
}

test "a leap second is read as the second after it" {
  rows = rows_of("{header}\nAsh,0,0,2016-12-31T23:59:60.5Z")
  expect time.format(rows[0].arrival) == "2017-01-01T00:00:00.500Z"
}

test "too few schools are refused" {
  expect parse(three_schools, model.only(6000)) fails survey.TooFewStations { places: 3 }
  expect parse("{header}\n", model.only(6000)) fails survey.TooFewStations { places: 0 }
}

test "a bad cell is refused with its line and column" {
  expect with_row("Dale,10000.001,3,2027-01-06T00:00:00Z") fails csv.RecordError {
    line: 5,
    column: "east_km",
    ..,
  }

  expect with_row("Dale,1,0.0001,2027-01-06T00:00:00Z") fails csv.RecordError {
    line: 5,
    column: "north_km",
    ..,
  }

  expect with_row(
    "Dale,1,3,{each("", "noon", "10:15:32", "2027-01-06T00:00:00", "2027-01-06")}"
  ) fails csv.RecordError { line: 5, column: "arrival", .. }
}

test "arrivals can be a day apart, and no more" {
  expect with_row("Dale,1,3,2027-01-06T23:59:59.900Z").tremor.stations[3].arrival == 86_400_000
  expect with_row("Dale,1,3,2027-01-06T23:59:59.901Z") fails TooFarApart {
    first: "Birch, Upper",
    later: "Dale",
  }

  expect with_row("Dale,1,3,9999-12-31T23:59:59Z") fails TooFarApart {
    first: "Birch, Upper",
    later: "Dale",
  }

  expect with_row("Dale,1,3,0001-01-01T00:00:00Z") fails TooFarApart { first: "Dale", later: "Ash" }
}

test "an arrival can be at either end of the years 1 to 9999, and no further" {
  (limit, past) = each(
    ("0001-01-01T00:00:00.000Z", "0000-12-31T23:59:59.999999Z"),
    ("9999-12-31T23:59:59.999Z", "9999-12-31T23:00:00-01:00"),
  )
  expect time.format(rows_of("{header}\nAsh,0,0,{limit}")[0].arrival) == limit
  expect rows_of("{header}\nAsh,0,0,{past}") fails csv.RecordError { column: "arrival", .. }
}

test "a name can have 500 characters in any script, and no more" {
  letter = each("x", "é", "学", "𠮷")
  expect with_row("{letter.repeat(500)},1,3,2027-01-06T00:00:00Z").schools[3] == letter.repeat(500)
  too_long = "{letter.repeat(501)},1,3,2027-01-06T00:00:00Z"
  expect with_row(too_long) fails csv.RecordError { line: 5, column: "school", .. }
}

test "rows at one place can be 10 seconds apart, counted in whole milliseconds, and no more" {
  fourth = "Dale,1,3,2027-01-06T00:00:00Z"
  near = each("2027-01-05T23:59:50.250Z", "2027-01-06T01:00:10.250999+01:00")
  expect with_row("{fourth}\nAnnex,0,0,{near}").schools.size == 5
  expect with_row("{fourth}\nAnnex,-0,0.000,2027-01-05T23:59:50.249Z") fails TwoTremors {
    first: "Annex",
    later: "Ash",
  }

  late = each("2027-01-06T00:00:10.251Z", "2027-01-08T00:00:00Z")
  expect with_row("Annex,0,0,{late}") fails TwoTremors { first: "Ash", later: "Annex" }
}

test "a school's name doesn't make a place, and nor does being a metre away" {
  place = each("0.001,0", "0,0.001")
  expect with_row("Ash,{place},2027-01-06T00:10:00Z").schools.size == 4
}
