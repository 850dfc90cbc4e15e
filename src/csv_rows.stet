// Reads the rows of the file in which the schools pool their arrival times.
import csv
import ./csv_cells
import ./ground { Point }
import ./time_spelling { TypedRow }

pub type Km = Decimal(3)

// The code and its claims both take a Km's `units` to be metres.
claim every length: Km { (length == 1) == (length.units == 1000) }

pub type MapKm = Km where -10_000 <= it <= 10_000, "must be from -10000 to 10000 km"

// A date can only be written in the years 0 to 9999, and a quake may begin days before it's felt.
pub type FeltAt = Moment
  where -62_135_596_800_000 <= it.ms() < 253_402_300_800_000,
    "must be in the years 1 to 9999 in UTC"

// The report pads every name to the longest, so one without a limit could make it enormous.
pub type School = Text where it.char_count() <= 500, "must be at most 500 characters"

pub data Row { school: School, east_km: MapKm, north_km: MapKm, arrival: FeltAt }

Row is csv.Csv

// What the claims mean by a row's place. The code uses `point`, which is proved to agree.
pub spec fn Row.place(self) -> Point {
  Point { east: @east_km.units, north: @north_km.units, depth: 0 }
}

pub fn Row.point(self) -> Point {
  claim result == @place()

  Point { east: @east_km.units, north: @north_km.units, depth: 0 }
}

// The CSV library turns the text into rows, and the proofs take that on trust. It would lose or
// misread some rows without a word, so those are checked for here.
pub fn rows_of(text: Str) -> List<Row> {
  // The other claims start from these rows, so none may be dropped or changed here.
  claim before csv.decode<Row>(given, _, _) { given == text }
  claim if succeeds {
    csv.decode<Row> returned (result)
  } else {
    csv.decode<Row> failed _ or csv_cells.check(text) failed _ or csv.decode<TypedRow> failed _
  }

  // No cell has swallowed a line, and every time's spelling has been checked.
  claim if succeeds { not csv_cells.has_cell_over_lines(csv_cells.cells_in(text)) }
  claim if succeeds { csv.decode<TypedRow>(text) returned _ }

  csv_cells.check(text)
  options = csv.RecordOptions { trim_cells: true }
  rows = csv.decode<Row>(text, ',', options)
  time_spelling.check(text, options)
  rows
}
