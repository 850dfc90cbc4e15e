fn stations_at(easts: [ground.Metres]) -> List<Station> {
  easts.map(east => Station { place: Point { east, north: 0, depth: 0 }, arrival: 0 })
}

test "fewer than four stations are refused" {
  expect Survey(stations_at([]), 6000) fails TooFewStations { places: 0 }
  expect Survey(stations_at([1, 2, 3]), 6000) fails TooFewStations { places: 3 }
  expect Survey(stations_at([1, 2, 3, 4]), 6000).stations.size == 4
}

test "stations in one place count once, but all are kept" {
  expect Survey(stations_at([1, 2, 3, 1, 2]), 6000) fails TooFewStations { places: 3 }
  expect Survey(stations_at([1, 2, 3, 1, 4]), 6000).stations.size == 5
}
