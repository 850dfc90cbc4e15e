// Finds the best fit by halving blocks of ground, and discarding those that can't win.
import ./bound
import ./fit { Fit }
import ./ground { Grid }
import ./survey { Survey }

pub fn best_fit(tremor: Survey, grid: Grid) -> Fit {
  corner = fit.at(tremor, grid.first())
  var leader = Leader { fit: corner, rank: rank(corner.score, true) }
  explore(tremor, grid, grid, edit leader)
  leader.fit
}

// Lower is better. Between equal scores the boundary comes first, so that a tie can't hide a doubt.
fn rank(score: Int, is_on_boundary: Bool) -> Int {
  2 * score + if is_on_boundary { 0 } else { 1 }
}

// The best fit so far, and the rank that a point has to beat.
data Leader { fit: Fit, rank: Int }

// This goes depth first, so it needs next to no memory, however large the grid is.
fn explore(tremor: Survey, grid: Grid, block: Grid, edit leader: Leader) {
  some((low, high)) = block.halves() else {
    found = fit.at(tremor, block.first())
    found_rank = rank(found.score, grid.is_on_boundary(found.point))
    if found_rank < leader.rank { leader = Leader { fit: found, rank: found_rank } }
    return
  }

  // The more promising half goes first, since what's found there may rule out the other.
  var first = (low, bound.least_score(tremor, low))
  var second = (high, bound.least_score(tremor, high))
  if second.1 < first.1 { swap(edit first, edit second) }

  for (half, least_score) in [first, second] {
    if rank(max(least_score, 0), grid.has_boundary_in(half)) < leader.rank {
      explore(tremor, grid, half, edit leader)
    }
  }
}
