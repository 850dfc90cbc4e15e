// Finds the best fit and its rivals by halving blocks of ground, and discarding any that can't win.
// Each block keeps just the speeds at which it still could.
import ./bound
import ./fit { Fit, total_error }
import ./geometry { is_in_grid, square_metres }
import ./ground { Grid, Point, Radius, Speed, Speeds, square_distance }
import ./survey { Survey }

// How much worse a fit may be for each station, in milliseconds, and still be almost as good.
pub type Margin = Int where 0 <= it <= survey.max_arrival_ms

pub data Location {
  best: Fit,
  is_on_boundary: Bool,  // The best fit is then doubtful, since there may be a better one outside.
  has_end_speed: Bool,  // The same goes for the first or last speed of a range.
  has_fewest_places: Bool,  // A wrong clock may then move the best fit without raising its score.
  does_side_or_bottom_fit: Bool,  // The best fit is inside, but one of those is almost as good.
  rival: Fit?,  // The best of the distant points, if it fits almost as well.
  farthest: Fit?,  // The farthest point that fits almost as well, if it's beyond the rival.
  slowest: Speed,  // The slowest speed at which any point fits almost as well.
  fastest: Speed,
}

spec fn is_searched(tremor: Survey, grid: Grid, speed: Speed, point: Point) -> Bool {
  is_in_grid(point, grid) and geometry.is_on_axis(speed, tremor.speeds)
}

spec fn ends_range(speed: Speed, speeds: Speeds) -> Bool {
  speeds.first != speeds.last and (speed == speeds.first or speed == speeds.last)
}

// No speed gives the fit's point a lower score, and no slower one ties.
spec fn has_best_speed(found: Fit, tremor: Survey) -> Bool {
  every speed: Speed, start: Int {
    if geometry.is_on_axis(speed, tremor.speeds) {
      found.score + Int(speed < found.speed) <= total_error(tremor, speed, found.point, start)
    }
  }
}

// At this speed, some point of the grid scores at most `max_score`.
spec fn fits_at(tremor: Survey, grid: Grid, speed: Speed, max_score: Int) -> Bool {
  any point: Point, start: Int {
    is_searched(tremor, grid, speed, point)
      and total_error(tremor, speed, point, start) <= max_score
  }
}

// At one of the speeds, some point of a side or the bottom scores at most `max_score`.
spec fn fits_on_side_or_bottom(tremor: Survey, grid: Grid, max_score: Int) -> Bool {
  any speed: Speed, point: Point, start: Int {
    is_searched(tremor, grid, speed, point)
      and grid.is_on_side_or_bottom(point)
      and total_error(tremor, speed, point, start) <= max_score
  }
}

// A point is distant if it's at least `distant` metres from the best fit.
pub fn locate(tremor: Survey, grid: Grid, distant: Radius, margin: Margin) -> Location {
  // The best fit is a point of the grid at one of the speeds. No point does better at any of them,
  // whenever the quake began.
  claim is_searched(tremor, grid, result.best.speed, result.best.point)
  claim result.best.is_true(tremor)
  claim every speed: Speed, point: Point, start: Int {
    if is_searched(tremor, grid, speed, point) {
      result.best.score <= total_error(tremor, speed, point, start)
    }
  }

  // A fit is doubtful if it's on the boundary, and one that isn't beats the whole boundary
  // outright, at every speed.
  claim result.is_on_boundary == grid.can_be_left_from(result.best.point)
  claim every speed: Speed, point: Point, start: Int {
    if not result.is_on_boundary
        and is_searched(tremor, grid, speed, point)
        and grid.can_be_left_from(point) {
      result.best.score < total_error(tremor, speed, point, start)
    }
  }

  // Its speed is doubtful if that ends a range. Otherwise it beats every point at both ends
  // outright, except that a fit on the boundary may tie with one inside.
  claim result.has_end_speed == ends_range(result.best.speed, tremor.speeds)
  claim every speed: Speed, point: Point, start: Int {
    if not result.has_end_speed
        and is_searched(tremor, grid, speed, point)
        and ends_range(speed, tremor.speeds)
        and (not result.is_on_boundary or grid.can_be_left_from(point)) {
      result.best.score < total_error(tremor, speed, point, start)
    }
  }

  // Nothing slower ties with it, unless that's less doubtful.
  claim every speed: Speed, point: Point, start: Int {
    if is_searched(tremor, grid, speed, point)
        and speed < result.best.speed
        and grid.can_be_left_from(point) == result.is_on_boundary
        and ends_range(speed, tremor.speeds) == result.has_end_speed {
      result.best.score < total_error(tremor, speed, point, start)
    }
  }

  // It says so if there's no place to spare.
  claim result.has_fewest_places
    == (survey.place_count(tremor.stations) == survey.least_places(tremor.speeds))

  // A fit that isn't on the boundary is flagged just when a side or the bottom is almost as good.
  claim result.does_side_or_bottom_fit
    == (not grid.can_be_left_from(result.best.point)
      and fits_on_side_or_bottom(tremor, grid, result.best.score + margin * tremor.stations.size))

  // A rival is distant and almost as good.
  claim if result.rival is some(rival) {
    is_searched(tremor, grid, rival.speed, rival.point)
      and rival.is_true(tremor)
      and rival.has_best_start(tremor)
      and has_best_speed(rival, tremor)
      and square_metres(rival.point, result.best.point) >= distant * distant
      and rival.score <= result.best.score + margin * tremor.stations.size
  }

  // No distant point that's almost as good goes unreported, unless one at least as good is
  // reported.
  claim every speed: Speed, point: Point, start: Int {
    if is_searched(tremor, grid, speed, point)
        and square_metres(point, result.best.point) >= distant * distant
        and total_error(tremor, speed, point, start)
          <= result.best.score + margin * tremor.stations.size {
      result.rival is some(rival) and rival.score <= total_error(tremor, speed, point, start)
    }
  }

  // The farthest is almost as good too, has its point's own score, and lies beyond a rival.
  claim if result.farthest is some(far) {
    is_searched(tremor, grid, far.speed, far.point)
      and far.is_true(tremor)
      and far.has_best_start(tremor)
      and has_best_speed(far, tremor)
      and far.score <= result.best.score + margin * tremor.stations.size
      and result.rival is some(rival)
      and square_metres(far.point, result.best.point)
        > square_metres(rival.point, result.best.point)
  }

  // No point that's as far away has a lower score.
  claim every speed: Speed, point: Point, start: Int {
    if result.farthest is some(far)
        and is_searched(tremor, grid, speed, point)
        and square_metres(point, result.best.point) >= square_metres(far.point, result.best.point) {
      far.score <= total_error(tremor, speed, point, start)
    }
  }

  // If a distant location is named, nothing that's almost as good lies beyond the last one named.
  claim every speed: Speed, point: Point, start: Int {
    if (result.farthest else result.rival) is some(last)
        and is_searched(tremor, grid, speed, point)
        and total_error(tremor, speed, point, start)
          <= result.best.score + margin * tremor.stations.size {
      square_metres(point, result.best.point) <= square_metres(last.point, result.best.point)
    }
  }

  // The slowest and fastest speeds fit almost as well, and none that does lies outside them.
  claim fits_at(tremor, grid, result.slowest, result.best.score + margin * tremor.stations.size)
  claim fits_at(tremor, grid, result.fastest, result.best.score + margin * tremor.stations.size)
  claim every speed: Speed {
    if fits_at(tremor, grid, speed, result.best.score + margin * tremor.stations.size) {
      result.slowest <= speed <= result.fastest
    }
  }

  speeds = tremor.speeds
  best = find_best(tremor, grid)
  max_score = best.score + margin * tremor.stations.size
  far_away = Region { grid, hole: Hole { centre: best.point, radius: distant } }
  (rival, farthest) = find_rivals(tremor, far_away, max_score)
  (slowest, fastest) = find_outermost_speeds(tremor, grid, max_score)
  is_on_boundary = grid.is_on_boundary(best.point)
  Location {
    best,
    is_on_boundary,
    has_end_speed: speeds.is_range() and speeds.is_end(best.speed),
    has_fewest_places: tremor.has_fewest_places(),
    does_side_or_bottom_fit: not is_on_boundary and can_side_or_bottom_fit(tremor, grid, max_score),
    rival,
    farthest,
    slowest,
    fastest,
  }
}

fn find_best(tremor: Survey, grid: Grid) -> Fit {
  // Any point's score will do as a limit, since the best fit's is no higher.
  max_score = fit.at(tremor, tremor.speeds.first, grid.first()).score
  find(tremor, Goal { region: Region { grid }, speeds: tremor.speeds, max_score, prefers: :best })
    else panic("the corner itself would do")
}

// The region's best fit, and then its farthest from the hole, if that's farther.
fn find_rivals(tremor: Survey, region: Region, max_score: Int) -> (Fit?, Fit?) {
  goal = Goal { region, speeds: tremor.speeds, max_score, prefers: :rival }
  rival = find(tremor, goal) else return (none, none)
  farthest =
    find(tremor, Goal { ..goal, prefers: :farthest }) else panic("the rival itself would do")
  is_farther = region.square_from_hole(farthest.point) > region.square_from_hole(rival.point)
  (rival, if is_farther { farthest } else { none })
}

// The slowest and the fastest at which any point scores at most `max_score`, as the best fit does.
fn find_outermost_speeds(tremor: Survey, grid: Grid, max_score: Int) -> (Speed, Speed) {
  speeds = tremor.speeds
  if not speeds.is_range() { return (speeds.first, speeds.first) }

  goal = Goal { region: Region { grid }, speeds, max_score, prefers: :slowest }
  slowest = find(tremor, goal) else panic("the best fit itself would do")
  fastest =
    find(tremor, Goal { ..goal, prefers: :fastest }) else panic("the best fit itself would do")
  (slowest.speed, fastest.speed)
}

fn can_side_or_bottom_fit(tremor: Survey, grid: Grid, max_score: Int) -> Bool {
  claim result == fits_on_side_or_bottom(tremor, grid, max_score)

  for face in grid.sides_and_bottom() {
    region = Region { grid: face }
    goal = Goal { region, speeds: tremor.speeds, max_score, prefers: :whichever }
    if find(tremor, goal) is not none { return true }
  }

  false
}

// The points of a grid, apart from those in its hole, if it has one.
data Region { grid: Grid, hole: Hole? = none }

// The points that are less than `radius` from `centre`.
data Hole { centre: Point, radius: Radius }

spec fn Region.has(self, point: Point) -> Bool {
  @grid.has(point)
    and if @hole is some(hole) {
      square_metres(point, hole.centre) >= hole.radius * hole.radius
    }
}

fn Region.is_outside_hole(self, point: Point) -> Bool {
  hole = @hole else return true
  square_distance(point, hole.centre) >= hole.radius * hole.radius
}

fn Region.may_overlap(self, block: Grid) -> Bool {
  hole = @hole else return true
  @is_outside_hole(block.farthest(hole.centre))
}

// The square of the distance from the hole's centre. With no hole, all points tie.
fn Region.square_from_hole(self, point: Point) -> Int {
  hole = @hole else return 0
  square_distance(point, hole.centre)
}

// The same, for the block's farthest point.
fn Region.square_reach(self, block: Grid) -> Int {
  hole = @hole else return 0
  square_distance(block.farthest(hole.centre), hole.centre)
}

// What a search looks for, among the region's points and the speeds at which they score at most
// `max_score`.
data Goal { region: Region, speeds: Speeds, max_score: Int, prefers: Preference }

// What decides between two fits, in order.
type Preference =
  | best       // The lowest score, the boundary, an end speed, and then the slower speed.
  | rival      // The lowest score, the boundary, and then the slower speed.
  | farthest   // The farthest from the hole, the lowest score, and then the slower speed.
  | slowest    // The slowest speed, whatever the point and its score.
  | fastest    // The fastest, in the same way.
  | whichever  // Nothing, so the first fit that's found ends the search.

spec fn Goal.allows(self, speed: Speed, point: Point, score: Int) -> Bool {
  @region.has(point) and @speeds.has(speed) and score <= @max_score
}

// Lower is better, and each part only decides a tie in those before it.
type Rank = (Int, Int, Int, Int)

fn Goal.rank(self, speed: Speed, score: Int, square_from_hole: Int, is_on_boundary: Bool) -> Rank {
  match @prefers {
    // The doubtful fits win a tie, so that one which is just as good can't hide their doubt.
    :best => (score, Int(not is_on_boundary), Int(not @speeds.is_end(speed)), speed)
    :rival => (score, Int(not is_on_boundary), speed, 0)
    :farthest => (-square_from_hole, score, speed, 0)
    :slowest => (speed, 0, 0, 0)
    :fastest => (-speed, 0, 0, 0)
    :whichever => (0, 0, 0, 0)
  }
}

spec fn Goal.rank_of(self, speed: Speed, point: Point, score: Int) -> (Int, Int, Int, Int) {
  inside = Int(not @region.grid.is_on_boundary(point))
  square_from_hole = if @region.hole is some(hole) { square_metres(point, hole.centre) } else { 0 }
  match @prefers {
    :best => (score, inside, Int(not @speeds.is_end(speed)), speed)
    :rival => (score, inside, speed, 0)
    :farthest => (-square_from_hole, score, speed, 0)
    :slowest => (speed, 0, 0, 0)
    :fastest => (-speed, 0, 0, 0)
    :whichever => (0, 0, 0, 0)
  }
}

// The preferred fit so far, and the rank that a point has to beat.
data Leader { fit: Fit?, rank: Rank }

// Any fit beats this.
const unranked: Rank = (Int.max_value(), Int.max_value(), Int.max_value(), Int.max_value())

// Any fit that the leader has is a true one that the goal allows, and has the leader's rank.
spec fn Leader.is_sound(self, tremor: Survey, goal: Goal) -> Bool {
  if @fit is some(found) {
    goal.allows(found.speed, found.point, found.score)
      and found.is_true(tremor)
      and found.has_best_start(tremor)
      and @rank == goal.rank_of(found.speed, found.point, found.score)
  } else {
    @rank == unranked
  }
}

// The goal allows this speed, point and score, and prefers them to the leader.
spec fn Leader.loses_to(self, goal: Goal, speed: Speed, point: Point, score: Int) -> Bool {
  goal.allows(speed, point, score) and goal.rank_of(speed, point, score) < @rank
}

// Returns none if the goal allows no point.
fn find(tremor: Survey, goal: Goal) -> Fit? {
  claim if result is some(found) {
    goal.allows(found.speed, found.point, found.score)
      and found.is_true(tremor)
      and found.has_best_start(tremor)
  }

  claim every speed: Speed, point: Point, start: Int {
    if goal.allows(speed, point, total_error(tremor, speed, point, start)) {
      result is some(found)
        and goal.rank_of(found.speed, found.point, found.score)
          <= goal.rank_of(speed, point, total_error(tremor, speed, point, start))
    }
  }

  var leader = Leader { fit: none, rank: unranked }
  speeds = goal.speeds.coordinates().map(speed => Speed(speed))
  explore(tremor, goal, goal.region.grid, speeds, edit leader)
  leader.fit
}

// A call of C costs far more than a travel time does. So a block that needs no more than this many
// for each speed isn't halved again, and gets them in one call.
const times_per_call = 256

// This goes depth first, so it needs next to no memory, however large the grid is.
fn explore(tremor: Survey, goal: Goal, block: Grid, speeds: [Speed], edit leader: Leader) {
  proved require goal.region.grid.holds(block), leader.is_sound(tremor, goal)
  proved require every speed in speeds { goal.speeds.has(speed) }
  claim leader.is_sound(tremor, goal) and leader.rank <= old leader.rank
  claim every speed: Speed, point: Point, start: Int {
    if speeds.has(speed) and block.has(point) {
      not leader.loses_to(goal, speed, point, total_error(tremor, speed, point, start))
    }
  }

  decreases block.extent()

  region = goal.region
  if speeds.is_empty() or not region.may_overlap(block) { return }

  is_small = block.count() * tremor.stations.size <= times_per_call
  halves = if is_small { none } else { block.halves() }
  some((low, high)) = halves else {
    for speed in speeds { try_every_point(tremor, goal, block, speed, edit leader) }
    return
  }

  // The more promising half goes first, since what's found there may rule out the other.
  var first = Prospect(tremor, low, speeds), second = Prospect(tremor, high, speeds)
  last = speeds.size - 1
  is_high_first = match goal.prefers {
    :best | :rival | :whichever => second.least_score() < first.least_score()
    :farthest => region.square_reach(high) > region.square_reach(low)
    :slowest => second.bounds[0].least_score < first.bounds[0].least_score
    :fastest => second.bounds[last].least_score < first.bounds[last].least_score
  }

  if is_high_first { swap(edit first, edit second) }

  explore(tremor, goal, first.block, first.hopeful_speeds(goal, leader), edit leader)
  explore(tremor, goal, second.block, second.hopeful_speeds(goal, leader), edit leader)
}

// A block, and the least that it could score at each speed that's still in the running.
data Prospect { block: Grid, bounds: List<Bound> }

data Bound { speed: Speed, least_score: i128 }

fn Prospect.new(tremor: Survey, block: Grid, speeds: [Speed]) -> Prospect {
  bounds =
    speeds.map(speed => Bound { speed, least_score: bound.least_score(tremor, speed, block) })
  Prospect { block, bounds }
}

fn Prospect.least_score(self) -> i128 {
  @bounds.min_by(each => each.least_score)?.least_score else panic("a prospect has speeds")
}

// The speeds at which a point of the block might beat the leader.
fn Prospect.hopeful_speeds(self, goal: Goal, leader: Leader) -> List<Speed> {
  square_reach = goal.region.square_reach(@block)
  has_boundary = goal.region.grid.has_boundary_in(@block)
  @bounds
    .filter(
      each => each.least_score <= goal.max_score
        and goal.rank(each.speed, Int(max(each.least_score, 0)), square_reach, has_boundary)
          < leader.rank
    )
    .map(each => each.speed)
}

fn try_every_point(tremor: Survey, goal: Goal, block: Grid, speed: Speed, edit leader: Leader) {
  proved require goal.region.grid.holds(block), goal.speeds.has(speed)
  proved require leader.is_sound(tremor, goal)
  claim leader.is_sound(tremor, goal) and leader.rank <= old leader.rank
  claim every point: Point, start: Int {
    if block.has(point) {
      not leader.loses_to(goal, speed, point, total_error(tremor, speed, point, start))
    }
  }

  region = goal.region
  fits = fit.at_each(tremor, speed, block.points())
  for done, found in fits {
    invariant every i in 0..done {
      not leader.loses_to(goal, speed, fits[i].point, fits[i].score)
    }

    if found.score > goal.max_score or not region.is_outside_hole(found.point) { continue }

    square_from_hole = region.square_from_hole(found.point)
    rank = goal.rank(speed, found.score, square_from_hole, region.grid.is_on_boundary(found.point))
    if rank < leader.rank { leader = Leader { fit: found, rank } }
  }
}
