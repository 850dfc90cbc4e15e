// Finds the best fit by halving blocks of ground, and discarding those that can't win.
import ./bound
import ./fit { Fit }
import ./ground { Grid, Point, Radius, square_distance }
import ./survey { Survey }

// How much worse a fit may be for each station, in milliseconds, and still be almost as good.
pub type Margin = Int where 0 <= it <= survey.max_arrival_ms

pub data Location {
  best: Fit,
  is_doubtful: Bool,  // The best fit is on the boundary, so there may be a better one outside.
  rival: Fit?,        // The best of the distant points, if it fits almost as well.
}

// A point is distant if it's at least `distant` metres from the best fit.
pub fn locate(tremor: Survey, grid: Grid, distant: Radius, margin: Margin) -> Location {
  corner = fit.at(tremor, grid.first())
  everywhere = Region { grid, hole: corner.point, radius: 0 }
  best = best_fit(tremor, everywhere, corner.score) else panic("the corner itself would do")

  far_away = Region { grid, hole: best.point, radius: distant }
  rival = best_fit(tremor, far_away, best.score + margin * tremor.stations.size)
  Location { best, is_doubtful: grid.is_on_boundary(best.point), rival }
}

// The points of a grid, apart from those that are less than `radius` from `hole`.
data Region { grid: Grid, hole: Point, radius: Radius }

fn Region.may_overlap(self, block: Grid) -> Bool {
  square_distance(block.farthest(@hole), @hole) >= @radius * @radius
}

// Lower is better. Between equal scores the boundary comes first, so that a tie can't hide a doubt.
fn rank(score: Int, is_on_boundary: Bool) -> Int {
  2 * score + if is_on_boundary { 0 } else { 1 }
}

// The best fit so far, and the rank that a point has to beat.
data Leader { fit: Fit?, rank: Int }

// Returns none if every point of the region scores more than `max_score`.
fn best_fit(tremor: Survey, region: Region, max_score: Int) -> Fit? {
  var leader = Leader { fit: none, rank: rank(max_score + 1, true) }
  explore(tremor, region, region.grid, edit leader)
  leader.fit
}

// This goes depth first, so it needs next to no memory, however large the grid is.
fn explore(tremor: Survey, region: Region, block: Grid, edit leader: Leader) {
  if not region.may_overlap(block) { return }

  some((low, high)) = block.halves() else {
    found = fit.at(tremor, block.first())
    found_rank = rank(found.score, region.grid.is_on_boundary(found.point))
    if found_rank < leader.rank { leader = Leader { fit: found, rank: found_rank } }
    return
  }

  // The more promising half goes first, since what's found there may rule out the other.
  var first = (low, bound.least_score(tremor, low))
  var second = (high, bound.least_score(tremor, high))
  if second.1 < first.1 { swap(edit first, edit second) }

  for (half, least_score) in [first, second] {
    if rank(max(least_score, 0), region.grid.has_boundary_in(half)) < leader.rank {
      explore(tremor, region, half, edit leader)
    }
  }
}
