// The schools' old C module, which is in legacy/. old_module.c answers the port.
import ./geometry { square_metres }
import ./ground { Grid, Point, Speed, square_distance }
import ./survey { Station }

pub data Ray { from: Point, to: Point }

// Milliseconds. The slowest wave crosses the whole map in less than the limit.
pub type TravelTime = Int where 0 <= it <= 400_000_000

pub data OldFit { point: Point, score: Int }

pub port OldModule {
  // Returns a row for each source, with its time to each place. Nothing is proved about C, so each
  // time that it predicts is checked before it's believed.
  travel_times(sources: [Point], places: [Point], speed: Speed) readonly -> List<List<TravelTime>>
    guarded claim result.size == sources.size
    guarded claim every i, from in sources {
      result[i].size == places.size
        and every j, to in places { is_travel_time(result[i][j], Ray { from, to }, speed) }
    }

  // Tries every point of the grid.
  search(stations: [Station], speed: Speed, grid: Grid) readonly -> OldFit
    require stations.size > 0
}

// What the predictor has to answer: distance over speed, rounded down.
pub spec fn travel_ms(from: Point, to: Point, speed: Speed) -> Int {
  claim 0 <= result <= 400_000_000
  claim result * speed * (result * speed) <= square_metres(from, to) * 1_000_000
  claim square_metres(from, to) * 1_000_000 < (result + 1) * speed * ((result + 1) * speed)

  (square_metres(from, to) * 1_000_000 / (speed * speed)).isqrt()
}

// Whether a wave reaches the ray's end during the millisecond that begins at `ms`. A speed times a
// number of milliseconds is a number of millimetres, and comparing squares avoids a root.
pub fn is_travel_time(ms: TravelTime, ray: Ray, speed: Speed) -> Bool {
  claim result == (ms == travel_ms(ray.from, ray.to, speed))

  before = i128(ms * speed)
  after = i128((ms + 1) * speed)
  before * before <= i128(square_distance(ray.from, ray.to)) * 1_000_000 < after * after
}
