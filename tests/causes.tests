// Reads the reasons on a board, as a marshal would.

import ../core/holds { Reason }
import ../core/plan { UnitId }
import ../parade { Board }

pub fn reason_on(board: Board, id: UnitId) -> Reason? {
  board.held.first_where(hold => hold.unit == id)?.reason
}

// Returns the unit and then each cause in turn, or none if they go round in a circle.
pub fn causes(board: Board, id: UnitId) -> List<UnitId>? {
  var chain: List<UnitId> = [id], cause = id
  for _ in 0..=board.held.size {
    some(:blocked_by(next) | :waiting_for(next) | :kept_for(next)) =
      reason_on(board, cause) else return chain
    chain.push(next)
    cause = next
  }

  none
}
