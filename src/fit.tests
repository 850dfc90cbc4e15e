import sim
import tasks
import ./made_up
import ./model

const source = Point { east: 1000, north: 2000, depth: 3000 }
const places: List<(Int, Int)> = [(0, 0), (9000, 0), (0, 9000), (-9000, 0), (0, -9000)]

test "one late clock shows as that station's error alone" {
  var stations = model.felt_at(places, source, 6000).stations
  for edit station in stations { station.arrival += 5000 }
  stations[1].arrival += 700
  expect at(Survey(stations, model.only(6000)), 6000, source)
    == Fit { point: source, speed: 6000, start: 5000, errors: [0, 700, 0, 0, 0], score: 700 }
}

test "of the start times that tie, the latest is chosen" {
  var stations = model.felt_at(places[..4], source, 6000).stations
  for i, late in [30, 0, 70, 10] { stations[i].arrival += late }
  expect at(Survey(stations, model.only(6000)), 6000, source)
    == Fit { point: source, speed: 6000, start: 30, errors: [0, -30, 40, -20], score: 90 }
}

test "a point scores as the model says" (seed: u64) {
  (tremor, grid) = made_up.small_world(seed)
  for point in model.points(grid).first_items(20) {
    expect at(tremor, tremor.speeds.first, point).score == model.score(tremor, point)
  }
}

test "travel times come from the old predictor, and a wrong one is never used" {
  tremor = model.felt_at(places, source, 6000)
  var times = tremor.stations.map(station => old_module.TravelTime(station.arrival))
  if each(true, false) { times[each(0..5)] += each(-1, 1) } else { times.truncate(4) }

  OldModule.travel_times.answer_next([times])
  sim.allow_panics(1)
  expect tasks.isolated(() => at(tremor, tremor.speeds.first, source)) fails tasks.StopReport {
    reason: :panic,
    ..,
  }
}
