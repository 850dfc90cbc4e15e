// How well a point explains the arrivals.
//
// If the quake was at a given point, each station implies a start time: its arrival, less the
// travel time. The point's score says how far those times are from agreeing.
import ./ground { Point }
import ./old_module { OldModule, Ray }
import ./survey { Survey }

// Times are in milliseconds, and `start` is on the same clock as the arrivals.
pub data Fit {
  point: Point,
  start: Int,
  errors: List<Int>,  // For each station, how much later the tremor came than predicted.
  score: Int,
}

pub fn at(tremor: Survey, point: Point) -> Fit {
  rays = tremor.stations.map(station => Ray { from: point, to: station.place })
  times = OldModule.travel_times(rays, tremor.speed)
  starts = List.filled_by(times.size, i => tremor.stations[i].arrival - times[i])
  start = median(starts)
  errors = starts.map(implied => implied - start)
  Fit { point, start, errors, score: errors.sum(error => error.abs()) }
}

// No other time has a smaller total distance to these times.
fn median(times: [Int]) -> Int {
  require times.size > 0

  times.sorted()[times.size / 2]
}
