// Makes the stations to search from the rows of the schools' file.
import csv
import ./arrivals { OverADayApart, TwoTremors }
import ./csv_cells { CellOverLines }
import ./csv_rows { Row, rows_of }
import ./ground { Speeds }
import ./survey { Station, Survey }

// `schools` has the name of each station, and the stations' arrivals count from `first_arrival`.
pub data Readings { schools: List<Text>, first_arrival: Moment, tremor: Survey }

// There's a station for each row, in order, with that row's name, place and time.
pub spec fn Readings.are_from(self, rows: [Row]) -> Bool {
  @schools == rows.map(row => row.school)
    and @tremor.stations.map(station => station.place) == rows.map(row => row.place())
    and @tremor.stations.size == rows.size
    and every i, row in rows {
      @first_arrival.ms() + @tremor.stations[i].arrival == row.arrival.ms()
    }
}

pub spec fn place_count(rows: [Row]) -> Int { SpecSet.of(rows.map(row => row.place())).size() }

pub fn parse(text: Str, speeds: Speeds) -> Readings {
  claim if succeeds { rows_of(text) returns rows and result.are_from(rows) }
  claim if succeeds { result.tremor.speeds == speeds }

  // No place that's searched felt the tremor at two times that are over 10 seconds apart.
  claim if succeeds {
    every early in result.tremor.stations {
      every late in result.tremor.stations {
        if early.place == late.place { late.arrival - early.arrival <= 10_000 }
      }
    }
  }

  // Rows that can be read are only refused for these three reasons.
  claim if rows_of(text) returns rows {
    if arrivals.has_two_tremors(rows) {
      fails TwoTremors
    } else if not arrivals.are_within_a_day(rows) {
      fails OverADayApart
    } else if place_count(rows) < survey.least_places(speeds) {
      fails survey.TooFewStations
    } else {
      succeeds
    }
  } else {
    fails CellOverLines or fails csv.ParseError or fails csv.RecordError
  }

  rows = rows_of(text)
  arrivals.check_one_tremor(rows)
  first = rows.min_by(row => row.arrival)
    else fail survey.TooFewStations { places: 0, needed: survey.places_needed(speeds) }
  stations = rows.map(row => Station { place: row.point(), arrival: arrivals.since(first, row) })
  Readings {
    schools: rows.map(row => row.school),
    first_arrival: Moment.from_ms(first.arrival.ms()),
    tremor: Survey(stations, speeds),
  }
}
