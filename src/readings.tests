import time
import ./csv_rows { header }
import ./model

const three_schools = """
  {header}
  Ash,0,0,2027-01-06T00:00:00.250Z
  "Birch, Upper", 1.5 , -2.25 , 2027-01-05T23:59:59.9Z
  Cedar,10000,0.001,2027-01-06T01:00:01+01:00
  """

pub fn with_row(row: Str) -> Readings { parse("{three_schools}\n{row}\n", model.only(6000)) }

test "arrivals count from the first, across midnight and time zones" {
  read = with_row("Dale,-10000,3,2027-01-06T00:00:00.000999Z")
  expect read.schools == ["Ash", "Birch, Upper", "Cedar", "Dale"]
  expect time.format(read.first_arrival) == "2027-01-05T23:59:59.900Z"
  expect read.tremor.stations.map(station => station.arrival) == [350, 0, 1100, 100]
  expect read.tremor.stations.map(station => (station.place.east, station.place.north))
    == [(0, 0), (1500, -2250), (10_000_000, 1), (-10_000_000, 3000)]
}

test "every row is kept, in order, even one that repeats another" {
  read = with_row("Ash,0,0,2027-01-06T00:00:00.250Z\n\nAsh,7,0,2027-01-06T00:00:00Z")
  expect read.schools == ["Ash", "Birch, Upper", "Cedar", "Ash", "Ash"]
  expect read.tremor.stations.map(station => (station.place.east, station.arrival))
    == [(0, 350), (1500, 0), (10_000_000, 1100), (0, 350), (7000, 100)]
}

test "too few schools are refused" {
  expect parse(three_schools, model.only(6000)) fails survey.TooFewStations { places: 3, needed: 4 }
  expect parse("{header}\n", model.only(6000)) fails survey.TooFewStations { places: 0, needed: 4 }
}
