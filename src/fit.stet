// How well a point explains the arrivals, and how well any point in a block possibly could.
//
// If the quake was at a given point, each station implies a start time: its arrival, less the
// travel time. The point's score says how far those times are from agreeing.
import ./ground { Grid, Point }
import ./old_module { OldModule, Ray }
import ./survey { Survey }

// Times are in milliseconds, and `start` is on the same clock as the arrivals.
pub data Fit {
  point: Point,
  start: Int,
  errors: List<Int>,  // For each station, how much later the tremor came than predicted.
  score: Int,
}

pub fn at(tremor: Survey, point: Point) -> Fit {
  rays = tremor.stations.map(station => Ray { from: point, to: station.place })
  times = OldModule.travel_times(rays, tremor.speed)
  starts = List.filled_by(times.size, i => tremor.stations[i].arrival - times[i])
  start = median(starts)
  errors = starts.map(implied => implied - start)
  Fit { point, start, errors, score: errors.sum(error => error.abs()) }
}

// No point in the block scores less than this.
//
// The block's farthest and nearest places give each station a window of start times. Its error is
// at least the gap between the true start and that window, so this finds the least total of the
// gaps. Twice a gap is the distance to both ends of the window, less the window's width.
pub fn lower_bound(tremor: Survey, block: Grid) -> Int {
  stations = tremor.stations
  count = stations.size
  longest = stations.map(station => Ray { from: block.farthest(station.place), to: station.place })
  shortest = stations.map(station => Ray { from: block.nearest(station.place), to: station.place })

  // One call has both, since a call into the sandbox costs more than the predictions do.
  times = OldModule.travel_times(longest + shortest, tremor.speed)
  earliest = List.filled_by(count, i => stations[i].arrival - times[i])
  latest = List.filled_by(count, i => stations[i].arrival - times[count + i])

  ends = earliest + latest
  start = median(ends)
  (ends.sum(end => (end - start).abs()) - (latest.sum() - earliest.sum())) / 2
}

// No other time has a smaller total distance to these times.
fn median(times: [Int]) -> Int {
  require times.size > 0

  times.sorted()[times.size / 2]
}
