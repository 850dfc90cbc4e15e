// Finds the best fit and its rivals by halving blocks of ground, and discarding any that can't win.
import ./bound
import ./fit { Fit, total_error }
import ./geometry { is_in_grid, square_metres }
import ./ground { Grid, Point, Radius, square_distance }
import ./survey { Survey }

// How much worse a fit may be for each station, in milliseconds, and still be almost as good.
pub type Margin = Int where 0 <= it <= survey.max_arrival_ms

pub data Location {
  best: Fit,
  is_doubtful: Bool,  // The best fit is on the boundary, so there may be a better one outside.
  rival: Fit?,        // The best of the distant points, if it fits almost as well.
  farthest: Fit?,     // The farthest point that fits almost as well, if it's beyond the rival.
}

// A point is distant if it's at least `distant` metres from the best fit.
pub fn locate(tremor: Survey, grid: Grid, distant: Radius, margin: Margin) -> Location {
  // The best fit is a point of the grid, and no point does better, whenever the quake began.
  claim is_in_grid(result.best.point, grid) and result.best.is_true(tremor)
  claim every point: Point, start: Int {
    if is_in_grid(point, grid) {
      result.best.score <= total_error(tremor, tremor.speed, point, start)
    }
  }

  // A fit is doubtful if it's on the boundary, and one that isn't beats the whole boundary
  // outright.
  claim result.is_doubtful == grid.can_be_left_from(result.best.point)
  claim every point: Point, start: Int {
    if not result.is_doubtful and is_in_grid(point, grid) and grid.can_be_left_from(point) {
      result.best.score < total_error(tremor, tremor.speed, point, start)
    }
  }

  // A rival is distant and almost as good.
  claim if result.rival is some(rival) {
    is_in_grid(rival.point, grid)
      and rival.is_true(tremor)
      and rival.has_best_start(tremor)
      and square_metres(rival.point, result.best.point) >= distant * distant
      and rival.score <= result.best.score + margin * tremor.stations.size
  }

  // No distant point that's almost as good goes unreported, unless one at least as good is
  // reported.
  claim every point: Point, start: Int {
    if is_in_grid(point, grid)
        and square_metres(point, result.best.point) >= distant * distant
        and total_error(tremor, tremor.speed, point, start)
          <= result.best.score + margin * tremor.stations.size {
      result.rival is some(rival) and rival.score <= total_error(tremor, tremor.speed, point, start)
    }
  }

  // The farthest is almost as good too, has its point's own score, and lies beyond a rival.
  claim if result.farthest is some(far) {
    is_in_grid(far.point, grid)
      and far.is_true(tremor)
      and far.has_best_start(tremor)
      and far.score <= result.best.score + margin * tremor.stations.size
      and result.rival is some(rival)
      and square_metres(far.point, result.best.point)
        > square_metres(rival.point, result.best.point)
  }

  // No point that's as far away has a lower score.
  claim every point: Point, start: Int {
    if result.farthest is some(far)
        and is_in_grid(point, grid)
        and square_metres(point, result.best.point) >= square_metres(far.point, result.best.point) {
      far.score <= total_error(tremor, tremor.speed, point, start)
    }
  }

  // If a distant location is named, nothing that's almost as good lies beyond the last one named.
  claim every point: Point, start: Int {
    if (result.farthest else result.rival) is some(last)
        and is_in_grid(point, grid)
        and total_error(tremor, tremor.speed, point, start)
          <= result.best.score + margin * tremor.stations.size {
      square_metres(point, result.best.point) <= square_metres(last.point, result.best.point)
    }
  }

  corner = fit.at(tremor, tremor.speed, grid.first())
  everywhere = Region { grid, hole: corner.point, radius: 0 }
  best = find(tremor, Goal { region: everywhere, max_score: corner.score })
    else panic("the corner itself would do")

  far_away = Region { grid, hole: best.point, radius: distant }
  almost_as_good = Goal { region: far_away, max_score: best.score + margin * tremor.stations.size }
  rival = find(tremor, almost_as_good)

  var farthest: Fit? = none
  if rival is some(named) {
    found = find(tremor, Goal { ..almost_as_good, prefers: :farthest })
      else panic("the rival itself would do")
    if square_distance(found.point, best.point) > square_distance(named.point, best.point) {
      farthest = found
    }
  }

  Location { best, is_doubtful: grid.is_on_boundary(best.point), rival, farthest }
}

// The points of a grid, apart from those that are less than `radius` from `hole`.
data Region { grid: Grid, hole: Point, radius: Radius }

spec fn Region.has(self, point: Point) -> Bool {
  @grid.has(point) and square_distance(point, @hole) >= @radius * @radius
}

fn Region.is_outside_hole(self, point: Point) -> Bool {
  square_distance(point, @hole) >= @radius * @radius
}

fn Region.may_overlap(self, block: Grid) -> Bool { @is_outside_hole(block.farthest(@hole)) }

// The square of the distance from the hole to the block's farthest point.
fn Region.square_reach(self, block: Grid) -> Int { square_distance(block.farthest(@hole), @hole) }

// What a search looks for, among the region's points that score at most `max_score`.
data Goal { region: Region, max_score: Int, prefers: Preference = :best }

type Preference =
  | best      // The lowest score, and then the boundary, so that a tie can't hide a doubt.
  | farthest  // The farthest from the hole, and then the lowest score.

spec fn Goal.allows(self, point: Point, score: Int) -> Bool {
  @region.has(point) and score <= @max_score
}

// This is more than any score, so a score only decides between points that are equally far.
const rank_per_square_metre: i128 = 1 << 63

// Lower is better.
fn Goal.rank(self, score: i128, square_from_hole: Int, is_on_boundary: Bool) -> i128 {
  match @prefers {
    :best => 2 * score + if is_on_boundary { 0 } else { 1 }
    :farthest => score - rank_per_square_metre * square_from_hole
  }
}

spec fn Goal.rank_of(self, point: Point, score: Int) -> Int {
  match @prefers {
    :best => 2 * score + if @region.grid.is_on_boundary(point) { 0 } else { 1 }
    :farthest => score - rank_per_square_metre * square_metres(point, @region.hole)
  }
}

// The preferred fit so far, and the rank that a point has to beat.
data Leader { fit: Fit?, rank: i128 }

// Any fit beats this.
const unranked: i128 = 1 << 65

// Any fit that the leader has is a true one that the goal allows, and has the leader's rank.
spec fn Leader.is_sound(self, tremor: Survey, goal: Goal) -> Bool {
  if @fit is some(found) {
    goal.allows(found.point, found.score)
      and found.is_true(tremor)
      and found.has_best_start(tremor)
      and @rank == goal.rank_of(found.point, found.score)
  } else {
    @rank == unranked
  }
}

// Returns none if the goal allows no point.
fn find(tremor: Survey, goal: Goal) -> Fit? {
  claim if result is some(found) {
    goal.allows(found.point, found.score) and found.is_true(tremor) and found.has_best_start(tremor)
  }

  claim every point: Point, start: Int {
    if goal.allows(point, total_error(tremor, tremor.speed, point, start)) {
      result is some(found)
        and goal.rank_of(found.point, found.score)
          <= goal.rank_of(point, total_error(tremor, tremor.speed, point, start))
    }
  }

  var leader = Leader { fit: none, rank: unranked }
  explore(tremor, goal, goal.region.grid, edit leader)
  leader.fit
}

// A call of C costs far more than a travel time does. So a block that needs no more than this many
// isn't halved again, and gets them all in one call.
const times_per_call = 256

// This goes depth first, so it needs next to no memory, however large the grid is.
fn explore(tremor: Survey, goal: Goal, block: Grid, edit leader: Leader) {
  proved require goal.region.grid.holds(block), leader.is_sound(tremor, goal)
  claim leader.is_sound(tremor, goal) and leader.rank <= old leader.rank
  claim every point: Point, start: Int {
    if block.has(point) and goal.allows(point, total_error(tremor, tremor.speed, point, start)) {
      leader.rank <= goal.rank_of(point, total_error(tremor, tremor.speed, point, start))
    }
  }

  decreases block.extent()

  region = goal.region
  if not region.may_overlap(block) { return }

  is_small = block.count() * tremor.stations.size <= times_per_call
  halves = if is_small { none } else { block.halves() }
  some((low, high)) = halves else return try_every_point(tremor, goal, block, edit leader)

  // The more promising half goes first, since what's found there may rule out the other.
  var first = (low, bound.least_score(tremor, tremor.speed, low))
  var second = (high, bound.least_score(tremor, tremor.speed, high))
  is_high_first = match goal.prefers {
    :best => second.1 < first.1
    :farthest => region.square_reach(high) > region.square_reach(low)
  }

  if is_high_first { swap(edit first, edit second) }

  for (half, least_score) in [first, second] {
    least_rank =
      goal.rank(max(least_score, 0), region.square_reach(half), region.grid.has_boundary_in(half))
    if least_score <= goal.max_score and least_rank < leader.rank {
      explore(tremor, goal, half, edit leader)
    }
  }
}

fn try_every_point(tremor: Survey, goal: Goal, block: Grid, edit leader: Leader) {
  proved require goal.region.grid.holds(block), leader.is_sound(tremor, goal)
  claim leader.is_sound(tremor, goal) and leader.rank <= old leader.rank
  claim every point: Point, start: Int {
    if block.has(point) and goal.allows(point, total_error(tremor, tremor.speed, point, start)) {
      leader.rank <= goal.rank_of(point, total_error(tremor, tremor.speed, point, start))
    }
  }

  region = goal.region
  fits = fit.at_each(tremor, tremor.speed, block.points())
  for done, found in fits {
    invariant every i in 0..done {
      if goal.allows(fits[i].point, fits[i].score) {
        leader.rank <= goal.rank_of(fits[i].point, fits[i].score)
      }
    }

    if found.score > goal.max_score or not region.is_outside_hole(found.point) { continue }

    square_from_hole = square_distance(found.point, region.hole)
    rank = goal.rank(found.score, square_from_hole, region.grid.is_on_boundary(found.point))
    if rank < leader.rank { leader = Leader { fit: found, rank } }
  }
}
