// Makes the stations to search from the rows of the schools' file.
import csv
import ./csv_cells { CellOverLines }
import ./csv_rows { Row, rows_of }
import ./ground { Point, Speeds }
import ./survey { Arrival, Station, Survey }

// `schools` has the name of each station, and the stations' arrivals count from `first_arrival`.
pub data Readings { schools: List<Text>, first_arrival: Moment, tremor: Survey }

// Either school may have the wrong date.
pub data TooFarApart { first: Text, later: Text }

// These schools are in the same place, and their arrivals are too far apart to be one tremor's.
pub data TwoTremors { first: Text, later: Text }

pub const max_seconds_at_a_place = 10

// There's a station for each row, in order, with that row's name, place and time.
pub spec fn Readings.are_from(self, rows: [Row]) -> Bool {
  @schools == rows.map(row => row.school)
    and @tremor.stations.map(station => station.place) == rows.map(row => row.place())
    and @tremor.stations.size == rows.size
    and every i, row in rows {
      @first_arrival.ms() + @tremor.stations[i].arrival == row.arrival.ms()
    }
}

pub spec fn place_count(rows: [Row]) -> Int { SpecSet.of(rows.map(row => row.place())).size() }

pub spec fn are_within_a_day(rows: [Row]) -> Bool {
  every early in rows {
    every late in rows {
      late.arrival.ms() - early.arrival.ms() <= 24 * 60 * 60 * 1000
    }
  }
}

spec fn are_two_tremors(early: Row, late: Row) -> Bool {
  early.place() == late.place() and late.arrival.ms() - early.arrival.ms() > 10_000
}

spec fn has_two_tremors(rows: [Row]) -> Bool {
  any early in rows {
    any late in rows { are_two_tremors(early, late) }
  }
}

fn check_one_tremor(rows: [Row]) {
  claim fails == has_two_tremors(rows)
  claim if fails TwoTremors(named) {
    any early in rows {
      any late in rows {
        are_two_tremors(early, late) and named.first == early.school and named.later == late.school
      }
    }
  }

  // Which row is the earliest at each place.
  var earliest = Map<(csv_rows.Km, csv_rows.Km), Size>()
  for at, row in rows {
    invariant every place, i in earliest { i < at and place == (rows[i].east_km, rows[i].north_km) }
    invariant every i in 0..at {
      earliest.get((rows[i].east_km, rows[i].north_km)) is some(first)
        and rows[first].arrival.ms() <= rows[i].arrival.ms()
    }

    edit first = earliest.get_or_insert((row.east_km, row.north_km), at)
    if row.arrival.ms() < rows[first].arrival.ms() { first = at }
  }

  for row in rows {
    at = earliest.get((row.east_km, row.north_km)) else panic("every place was added")
    if row.arrival.ms() - rows[at].arrival.ms() > max_seconds_at_a_place * 1000 {
      fail TwoTremors { first: rows[at].school, later: row.school }
    }
  }
}

pub fn parse(text: Str, speeds: Speeds) -> Readings {
  claim if succeeds { rows_of(text) returns rows and result.are_from(rows) }
  claim if succeeds { result.tremor.speeds == speeds }

  // No place that's searched felt the tremor at two times that are over 10 seconds apart.
  claim if succeeds {
    every early in result.tremor.stations {
      every late in result.tremor.stations {
        if early.place == late.place { late.arrival - early.arrival <= 10_000 }
      }
    }
  }

  // Rows that can be read are only refused for these three reasons.
  claim if rows_of(text) returns rows {
    if has_two_tremors(rows) {
      fails TwoTremors
    } else if not are_within_a_day(rows) {
      fails TooFarApart
    } else if place_count(rows) < survey.least_places(speeds) {
      fails survey.TooFewStations
    } else {
      succeeds
    }
  } else {
    fails CellOverLines or fails csv.ParseError or fails csv.RecordError
  }

  rows = rows_of(text)
  check_one_tremor(rows)
  first = rows.min_by(row => row.arrival) else fail survey.TooFewStations { places: 0 }
  first_ms = first.arrival.ms()

  var stations = List<Station>()
  for at, row in rows {
    invariant stations.size == at
    invariant every i in 0..at {
      stations[i].place == rows[i].place()
        and stations[i].arrival == rows[i].arrival.ms() - first_ms
    }

    arrival = Arrival.of(row.arrival.ms() - first_ms)
      else fail TooFarApart { first: first.school, later: row.school }
    place = Point { east: row.east_km.units, north: row.north_km.units, depth: 0 }
    stations.push(Station { place, arrival })
  }

  Readings {
    schools: rows.map(row => row.school),
    first_arrival: Moment.from_ms(first_ms),
    tremor: Survey(stations, speeds),
  }
}
