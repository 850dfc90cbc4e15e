import time
import ./readings { with_row }

pub const header = "school,east_km,north_km,arrival"

test "a row with no name is kept" {
  expect with_row(",1,3,2027-01-06T00:00:00Z").schools == ["Ash", "Birch, Upper", "Cedar", ""]
}

test "a blank row is skipped, but one with too few or too many cells is refused" {
  fourth = "Dale,1,3,2027-01-06T00:00:00Z"
  expect with_row("{fourth}\n,,,").schools.size == 4
  fifth = each("Elm", "Elm,1,3", "Elm,,,", "Elm,1,5,3,2027-01-06T00:00:00Z")
  expect with_row("{fourth}\n{fifth}") fails _
}

test "a line of spaces is refused, and so are two columns with one name" {
  expect with_row("Dale,1,3,2027-01-06T00:00:00Z\n  ") fails csv.ParseError {
    line: 6,
    kind: :wrong_cell_count,
  }

  expect rows_of("{header},note,note\n") fails csv.ParseError { line: 1, kind: :duplicate_column }
}

test "a leap second is read as the second after it" {
  rows = rows_of("{header}\nAsh,0,0,2016-12-31T23:59:60.5Z")
  expect time.format(rows[0].arrival) == "2017-01-01T00:00:00.500Z"
}

test "a bad cell is refused with its line and column" {
  expect with_row("Dale,10000.001,3,2027-01-06T00:00:00Z") fails csv.RecordError {
    line: 5,
    column: "east_km",
    ..,
  }

  expect with_row("Dale,1,0.0001,2027-01-06T00:00:00Z") fails csv.RecordError {
    line: 5,
    column: "north_km",
    ..,
  }

  expect with_row(
    "Dale,1,3,{each("", "noon", "10:15:32", "2027-01-06T00:00:00", "2027-01-06")}"
  ) fails csv.RecordError { line: 5, column: "arrival", .. }
}

test "an arrival can be at either end of the years 1 to 9999, and no further" {
  (limit, past) = each(
    ("0001-01-01T00:00:00.000Z", "0000-12-31T23:59:59.999999Z"),
    ("9999-12-31T23:59:59.999Z", "9999-12-31T23:00:00-01:00"),
  )
  expect time.format(rows_of("{header}\nAsh,0,0,{limit}")[0].arrival) == limit
  expect rows_of("{header}\nAsh,0,0,{past}") fails csv.RecordError { column: "arrival", .. }
}

test "a name can have 500 characters in any script, and no more" {
  letter = each("x", "é", "学", "𠮷")
  expect with_row("{letter.repeat(500)},1,3,2027-01-06T00:00:00Z").schools[3] == letter.repeat(500)
  too_long = "{letter.repeat(501)},1,3,2027-01-06T00:00:00Z"
  expect with_row(too_long) fails csv.RecordError { line: 5, column: "school", .. }
}
