import ./model

fn stations_at(easts: [ground.Metres]) -> List<Station> {
  easts.map(east => Station { place: Point { east, north: 0, depth: 0 }, arrival: 0 })
}

test "fewer than four stations are refused" {
  expect Survey(stations_at([]), model.only(6000)) fails TooFewStations { places: 0, needed: 4 }
  expect Survey(stations_at([1, 2, 3]), model.only(6000)) fails TooFewStations {
    places: 3,
    needed: 4,
  }

  expect Survey(stations_at([1, 2, 3, 4]), model.only(6000)).stations.size == 4
}

test "stations in one place count once, but all are kept" {
  expect Survey(stations_at([1, 2, 3, 1, 2]), model.only(6000)) fails TooFewStations {
    places: 3,
    needed: 4,
  }

  expect Survey(stations_at([1, 2, 3, 1, 4]), model.only(6000)).stations.size == 5
}

test "a range of speeds needs a fifth place" {
  speeds = ground.Axis { first: 6000, last: 6001, step: 1 }
  expect Survey(stations_at([1, 2, 3, 4, 1]), speeds) fails TooFewStations { places: 4, needed: 5 }
  expect Survey(stations_at([1, 2, 3, 4, 5]), speeds).speeds == speeds
}
