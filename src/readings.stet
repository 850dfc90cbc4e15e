// Reads the file in which the schools pool their arrival times.
import csv
import ./ground { Point, Speed }
import ./survey { Arrival, Station, Survey }

// Its `units` are metres.
pub type Km = Decimal(3)

pub type MapKm = Km where -10_000 <= it <= 10_000, "must be from -10000 to 10000 km"

data Row { school: Text, east_km: MapKm, north_km: MapKm, arrival: Moment }

Row is csv.Csv

// `schools` has the name of each station, and the stations' arrivals count from `first_arrival`.
pub data Readings { schools: List<Text>, first_arrival: Moment, tremor: Survey }

// Either school may have the wrong date.
pub data TooFarApart { first: Text, later: Text }

pub fn parse(text: Str, speed: Speed) -> Readings {
  rows = csv.decode<Row>(text, ',', csv.RecordOptions { trim_cells: true })
  first = rows.min_by(row => row.arrival) else fail survey.TooFewStations { places: 0 }
  first_ms = first.arrival.ms()

  var stations = List<Station>()
  for row in rows {
    arrival = Arrival.of(row.arrival.ms() - first_ms)
      else fail TooFarApart { first: first.school, later: row.school }
    place = Point { east: row.east_km.units, north: row.north_km.units, depth: 0 }
    stations.push(Station { place, arrival })
  }

  Readings {
    schools: rows.map(row => row.school),
    first_arrival: Moment.from_ms(first_ms),
    tremor: Survey(stations, speed),
  }
}
