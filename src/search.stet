// Finds the best fit by halving blocks of ground, and discarding those that can't win.
import ./bound
import ./fit { Fit, total_error }
import ./geometry { is_in_grid, square_metres }
import ./ground { Grid, Point, Radius, square_distance }
import ./survey { Survey }

// How much worse a fit may be for each station, in milliseconds, and still be almost as good.
pub type Margin = Int where 0 <= it <= survey.max_arrival_ms

pub data Location {
  best: Fit,
  is_doubtful: Bool,  // The best fit is on the boundary, so there may be a better one outside.
  rival: Fit?,        // The best of the distant points, if it fits almost as well.
}

// A point is distant if it's at least `distant` metres from the best fit.
pub fn locate(tremor: Survey, grid: Grid, distant: Radius, margin: Margin) -> Location {
  // The best fit is a point of the grid, and no point does better, whenever the quake began.
  claim is_in_grid(result.best.point, grid) and result.best.is_true(tremor)
  claim every point: Point, start: Int {
    if is_in_grid(point, grid) { result.best.score <= total_error(tremor, point, start) }
  }

  // A fit is doubtful if it's on the boundary, and one that isn't beats the whole boundary
  // outright.
  claim result.is_doubtful == grid.can_be_left_from(result.best.point)
  claim every point: Point, start: Int {
    if not result.is_doubtful and is_in_grid(point, grid) and grid.can_be_left_from(point) {
      result.best.score < total_error(tremor, point, start)
    }
  }

  // A rival is distant and almost as good.
  claim if result.rival is some(rival) {
    is_in_grid(rival.point, grid)
      and rival.is_true(tremor)
      and square_metres(rival.point, result.best.point) >= distant * distant
      and rival.score <= result.best.score + margin * tremor.stations.size
  }

  // No distant point that's almost as good goes unreported, unless one at least as good is
  // reported.
  claim every point: Point, start: Int {
    if is_in_grid(point, grid)
        and square_metres(point, result.best.point) >= distant * distant
        and total_error(tremor, point, start) <= result.best.score + margin * tremor.stations.size {
      result.rival is some(rival) and rival.score <= total_error(tremor, point, start)
    }
  }

  corner = fit.at(tremor, grid.first())
  everywhere = Region { grid, hole: corner.point, radius: 0 }
  best = best_fit(tremor, everywhere, corner.score) else panic("the corner itself would do")

  far_away = Region { grid, hole: best.point, radius: distant }
  rival = best_fit(tremor, far_away, best.score + margin * tremor.stations.size)
  Location { best, is_doubtful: grid.is_on_boundary(best.point), rival }
}

// The points of a grid, apart from those that are less than `radius` from `hole`.
data Region { grid: Grid, hole: Point, radius: Radius }

spec fn Region.has(self, point: Point) -> Bool {
  @grid.has(point) and square_distance(point, @hole) >= @radius * @radius
}

fn Region.is_outside_hole(self, point: Point) -> Bool {
  square_distance(point, @hole) >= @radius * @radius
}

fn Region.may_overlap(self, block: Grid) -> Bool { @is_outside_hole(block.farthest(@hole)) }

// Lower is better. Between equal scores the boundary comes first, so that a tie can't hide a doubt.
fn rank(score: i128, is_on_boundary: Bool) -> i128 {
  2 * score + if is_on_boundary { 0 } else { 1 }
}

// The best fit so far, and the rank that a point has to beat.
data Leader { fit: Fit?, rank: i128 }

spec fn rank_of(tremor: Survey, region: Region, point: Point, start: Int) -> Int {
  2 * total_error(tremor, point, start) + if region.grid.is_on_boundary(point) { 0 } else { 1 }
}

// Any fit that the leader has is a true one from the region, and has the leader's rank.
spec fn Leader.is_sound(self, tremor: Survey, region: Region) -> Bool {
  if @fit is some(best) {
    region.has(best.point)
      and best.is_true(tremor)
      and @rank == rank_of(tremor, region, best.point, best.start)
  } else {
    true
  }
}

// Returns none if every point of the region scores more than `max_score`.
fn best_fit(tremor: Survey, region: Region, max_score: Int) -> Fit? {
  claim if result is some(best) {
    region.has(best.point) and best.is_true(tremor) and best.score <= max_score
  }

  claim every point: Point, start: Int {
    if region.has(point) and total_error(tremor, point, start) <= max_score {
      result is some(best)
        and rank_of(tremor, region, best.point, best.start) <= rank_of(tremor, region, point, start)
    }
  }

  var leader = Leader { fit: none, rank: rank(max_score + 1, true) }
  explore(tremor, region, region.grid, edit leader)
  leader.fit
}

// A call of C costs far more than a travel time does. So a block that needs no more than this many
// isn't halved again, and gets them all in one call.
const times_per_call = 256

// This goes depth first, so it needs next to no memory, however large the grid is.
fn explore(tremor: Survey, region: Region, block: Grid, edit leader: Leader) {
  proved require region.grid.holds(block), leader.is_sound(tremor, region)
  claim leader.is_sound(tremor, region)
  claim leader == old leader or (leader.fit is not none and leader.rank < old leader.rank)
  claim every point: Point, start: Int {
    if block.has(point) and region.has(point) {
      leader.rank <= rank_of(tremor, region, point, start)
    }
  }

  decreases block.extent()

  if not region.may_overlap(block) { return }

  is_small = block.count() * tremor.stations.size <= times_per_call
  halves = if is_small { none } else { block.halves() }
  some((low, high)) = halves else return try_every_point(tremor, region, block, edit leader)

  // The more promising half goes first, since what's found there may rule out the other.
  var first = (low, bound.least_score(tremor, low))
  var second = (high, bound.least_score(tremor, high))
  if second.1 < first.1 { swap(edit first, edit second) }

  for (half, least_score) in [first, second] {
    if rank(max(least_score, 0), region.grid.has_boundary_in(half)) < leader.rank {
      explore(tremor, region, half, edit leader)
    }
  }
}

fn try_every_point(tremor: Survey, region: Region, block: Grid, edit leader: Leader) {
  proved require region.grid.holds(block), leader.is_sound(tremor, region)
  claim leader.is_sound(tremor, region)
  claim leader == old leader or (leader.fit is not none and leader.rank < old leader.rank)
  claim every point: Point, start: Int {
    if block.has(point) and region.has(point) {
      leader.rank <= rank_of(tremor, region, point, start)
    }
  }

  fits = fit.at_each(tremor, block.points())
  for done, found in fits {
    invariant every i in 0..done {
      if region.has(fits[i].point) {
        leader.rank <= rank_of(tremor, region, fits[i].point, fits[i].start)
      }
    }

    found_rank = rank(found.score, region.grid.is_on_boundary(found.point))
    if found_rank < leader.rank and region.is_outside_hole(found.point) {
      leader = Leader { fit: found, rank: found_rank }
    }
  }
}
