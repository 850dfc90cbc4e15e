// How well a point and a wave speed explain the arrivals.
//
// If the quake was at a given point, each station implies a start time: its arrival, less the
// travel time. The point's score says how far those times are from agreeing.
import ./ground { Point, Speed }
import ./old_module { OldModule, TravelTime, travel_ms }
import ./survey { Station, Survey }

// Times are in milliseconds, and `start` is on the same clock as the arrivals.
pub data Fit {
  point: Point,
  speed: Speed,
  start: Int,
  errors: List<Int>,  // For each station, how much later the tremor came than predicted.
  score: Int,
}

pub spec fn implied_start(station: Station, speed: Speed, point: Point) -> Int {
  station.arrival - travel_ms(point, station.place, speed)
}

// The sum of the timing errors, if a wave of this speed began at this point and time.
pub spec fn total_error(tremor: Survey, speed: Speed, point: Point, start: Int) -> Int {
  claim result >= 0

  tremor.stations.sum(station => (implied_start(station, speed, point) - start).abs())
}

// The fit's errors are the true ones for its point, speed and start time, and its score is their
// sum. Its start time is one that a station implies.
pub spec fn Fit.is_true(self, tremor: Survey) -> Bool {
  @errors == tremor.stations.map(station => implied_start(station, @speed, @point) - @start)
    and @score == @errors.sum(error => error.abs())
    and @score == total_error(tremor, @speed, @point, @start)
    and any station in tremor.stations { @start == implied_start(station, @speed, @point) }
}

// No other start time suits the fit's point better, and of those that tie, it has the latest.
pub spec fn Fit.has_best_start(self, tremor: Survey) -> Bool {
  every other: Int {
    @score + Int(other > @start) <= total_error(tremor, @speed, @point, other)
  }
}

pub fn at(tremor: Survey, speed: Speed, point: Point) -> Fit {
  claim result.point == point and result.speed == speed
  claim result.is_true(tremor) and result.has_best_start(tremor)

  at_each(tremor, speed, [point])[0]
}

// This makes one call of C, however many points there are.
pub fn at_each(tremor: Survey, speed: Speed, points: [Point]) -> List<Fit> {
  claim result.size == points.size
  claim every i, found in result {
    found.point == points[i]
      and found.speed == speed
      and found.is_true(tremor)
      and found.has_best_start(tremor)
  }

  places = tremor.stations.map(station => station.place)
  times = OldModule.travel_times(points, places, speed)
  List.filled_by(points.size, i => from_times(tremor, speed, points[i], times[i]))
}

fn from_times(tremor: Survey, speed: Speed, point: Point, times: [TravelTime]) -> Fit {
  proved require times.size == tremor.stations.size
  proved require every i, station in tremor.stations {
    times[i] == travel_ms(point, station.place, speed)
  }

  claim result.point == point and result.speed == speed
  claim result.is_true(tremor) and result.has_best_start(tremor)

  starts = List.filled_by(times.size, i => tremor.stations[i].arrival - times[i])
  prove starts == tremor.stations.map(station => implied_start(station, speed, point))
  prove every other: Int {
    spread(starts, other) == total_error(tremor, speed, point, other)
  }

  start = median(starts)
  errors = starts.map(implied => implied - start)

  // These are the parts of `is_true`. Without them, its proof takes most of a minute.
  prove errors == tremor.stations.map(station => implied_start(station, speed, point) - start)
  prove errors.sum(error => error.abs()) == spread(starts, start)
  prove any station in tremor.stations { start == implied_start(station, speed, point) }
  Fit { point, speed, start, errors, score: errors.sum(error => error.abs()) }
}

// No other time has a smaller total distance to these times, and no later one ties.
fn median(times: [Int]) -> Int {
  require times.size > 0
  claim times.has(result)
  claim every other: Int {
    spread(times, result) + Int(other > result) <= spread(times, other)
  }

  sorted = times.sorted()
  middle = sorted[times.size / 2]
  prove every other: Int {
    spread(times, middle) + Int(other > middle) <= spread(times, other)
  } by {
    middle_is_best(sorted, middle, other)
  }

  middle
}

spec fn spread(times: [Int], from: Int) -> Int { times.sum(time => (time - from).abs()) }

// No time is nearer to the two outermost together than one between them is.
proof fn middle_is_best(sorted: [Int], middle: Int, other: Int) {
  require sorted.is_sorted(), sorted.size == 0 or middle == sorted[sorted.size / 2]
  claim spread(sorted, middle) + Int(sorted.size > 0 and other > middle) <= spread(sorted, other)

  if sorted.size >= 2 {
    inner = sorted[1..sorted.size - 1]
    middle_is_best(inner, middle, other)
  }
}
