// Reads the file in which the schools pool their arrival times.
import csv
import ./csv_cells { CellOverLines }
import ./ground { Point, Speeds }
import ./survey { Arrival, Station, Survey }
import ./time_spelling { TypedRow }

pub type Km = Decimal(3)

// The code and its claims both take a Km's `units` to be metres.
claim every length: Km { (length == 1) == (length.units == 1000) }

pub type MapKm = Km where -10_000 <= it <= 10_000, "must be from -10000 to 10000 km"

// A date can only be written in the years 0 to 9999, and a quake may begin days before it's felt.
pub type FeltAt = Moment
  where -62_135_596_800_000 <= it.ms() < 253_402_300_800_000,
    "must be in the years 1 to 9999 in UTC"

// The report pads every name to the longest, so one without a limit could make it enormous.
pub type School = Text where it.char_count() <= 500, "must be at most 500 characters"

pub data Row { school: School, east_km: MapKm, north_km: MapKm, arrival: FeltAt }

Row is csv.Csv

// `schools` has the name of each station, and the stations' arrivals count from `first_arrival`.
pub data Readings { schools: List<Text>, first_arrival: Moment, tremor: Survey }

// Either school may have the wrong date.
pub data TooFarApart { first: Text, later: Text }

// These schools are in the same place, and their arrivals are too far apart to be one tremor's.
pub data TwoTremors { first: Text, later: Text }

pub const max_seconds_at_a_place = 10

// The CSV library turns the text into rows, and the proofs take that on trust. It would lose or
// misread some rows without a word, so those are checked for here.
pub fn rows_of(text: Str) -> List<Row> {
  // The other claims start from these rows, so none may be dropped or changed here.
  claim before csv.decode<Row>(given, _, _) { given == text }
  claim if succeeds {
    csv.decode<Row> returned (result)
  } else {
    csv.decode<Row> failed _ or csv_cells.check(text) failed _ or csv.decode<TypedRow> failed _
  }

  // No cell has swallowed a line, and every time's spelling has been checked.
  claim if succeeds { not csv_cells.has_cell_over_lines(csv_cells.cells_in(text)) }
  claim if succeeds { csv.decode<TypedRow>(text) returned _ }

  csv_cells.check(text)
  options = csv.RecordOptions { trim_cells: true }
  rows = csv.decode<Row>(text, ',', options)
  time_spelling.check(text, options)
  rows
}

// There's a station for each row, in order, with that row's name, place and time.
pub spec fn Readings.are_from(self, rows: [Row]) -> Bool {
  @schools == rows.map(row => row.school)
    and @tremor.stations.map(station => station.place) == rows.map(row => row.place())
    and @tremor.stations.size == rows.size
    and every i, row in rows {
      @first_arrival.ms() + @tremor.stations[i].arrival == row.arrival.ms()
    }
}

spec fn Row.place(self) -> Point {
  Point { east: @east_km.units, north: @north_km.units, depth: 0 }
}

pub spec fn place_count(rows: [Row]) -> Int { SpecSet.of(rows.map(row => row.place())).size() }

pub spec fn are_within_a_day(rows: [Row]) -> Bool {
  every early in rows {
    every late in rows {
      late.arrival.ms() - early.arrival.ms() <= 24 * 60 * 60 * 1000
    }
  }
}

spec fn are_two_tremors(early: Row, late: Row) -> Bool {
  early.place() == late.place() and late.arrival.ms() - early.arrival.ms() > 10_000
}

spec fn has_two_tremors(rows: [Row]) -> Bool {
  any early in rows {
    any late in rows { are_two_tremors(early, late) }
  }
}

fn check_one_tremor(rows: [Row]) {
  claim fails == has_two_tremors(rows)
  claim if fails TwoTremors(named) {
    any early in rows {
      any late in rows {
        are_two_tremors(early, late) and named.first == early.school and named.later == late.school
      }
    }
  }

  // Which row is the earliest at each place.
  var earliest = Map<(Km, Km), Size>()
  for at, row in rows {
    invariant every place, i in earliest { i < at and place == (rows[i].east_km, rows[i].north_km) }
    invariant every i in 0..at {
      earliest.get((rows[i].east_km, rows[i].north_km)) is some(first)
        and rows[first].arrival.ms() <= rows[i].arrival.ms()
    }

    edit first = earliest.get_or_insert((row.east_km, row.north_km), at)
    if row.arrival.ms() < rows[first].arrival.ms() { first = at }
  }

  for row in rows {
    at = earliest.get((row.east_km, row.north_km)) else panic("every place was added")
    if row.arrival.ms() - rows[at].arrival.ms() > max_seconds_at_a_place * 1000 {
      fail TwoTremors { first: rows[at].school, later: row.school }
    }
  }
}

pub fn parse(text: Str, speeds: Speeds) -> Readings {
  claim if succeeds { rows_of(text) returns rows and result.are_from(rows) }
  claim if succeeds { result.tremor.speeds == speeds }

  // No place that's searched felt the tremor at two times that are over 10 seconds apart.
  claim if succeeds {
    every early in result.tremor.stations {
      every late in result.tremor.stations {
        if early.place == late.place { late.arrival - early.arrival <= 10_000 }
      }
    }
  }

  // Rows that can be read are only refused for these three reasons.
  claim if rows_of(text) returns rows {
    if has_two_tremors(rows) {
      fails TwoTremors
    } else if not are_within_a_day(rows) {
      fails TooFarApart
    } else if place_count(rows) < survey.least_places(speeds) {
      fails survey.TooFewStations
    } else {
      succeeds
    }
  } else {
    fails CellOverLines or fails csv.ParseError or fails csv.RecordError
  }

  rows = rows_of(text)
  check_one_tremor(rows)
  first = rows.min_by(row => row.arrival) else fail survey.TooFewStations { places: 0 }
  first_ms = first.arrival.ms()

  var stations = List<Station>()
  for at, row in rows {
    invariant stations.size == at
    invariant every i in 0..at {
      stations[i].place == rows[i].place()
        and stations[i].arrival == rows[i].arrival.ms() - first_ms
    }

    arrival = Arrival.of(row.arrival.ms() - first_ms)
      else fail TooFarApart { first: first.school, later: row.school }
    place = Point { east: row.east_km.units, north: row.north_km.units, depth: 0 }
    stations.push(Station { place, arrival })
  }

  Readings {
    schools: rows.map(row => row.school),
    first_arrival: Moment.from_ms(first_ms),
    tremor: Survey(stations, speeds),
  }
}
