// What the examples use to play the marshals.

import ../core/holds { Reason }
import ../core/plan { Plan, UnitId }
import ../core/sketch { sketch }
import ../parade { Call, News, Parade }
import ./causes { reason_on }

// Returns a parade in which everybody is ready, apart from the given units.
pub fn lined_up(plan: Plan, absent: [Int] = []) -> Parade {
  var parade = Parade(plan)
  for id in 0..plan.units.size {
    if not absent.has(id) { parade.report(id, :ready) }
  }

  parade
}

// Returns a parade in which the given units have been withdrawn and towed away, and the rest are
// ready.
pub fn thinned(plan: Plan, gone: [Int]) -> Parade {
  var parade = lined_up(plan, absent: gone)
  for id in gone {
    parade.report(id, :withdrawn)
    if plan.units[id].kind.is_vehicle { parade.report(id, :cleared) }
  }

  parade
}

// Returns a parade in which 0 and 1 have crossed, 2 has been called, and then 1 has dropped out.
pub fn closing_up(text: Str, absent: [Int] = []) -> Parade {
  var parade = lined_up(sketch(text, stand_by: 2), absent)
  expect march(edit parade, 2) == [0, 1] and calls(edit parade) == [2]
  parade.report(1, :dropped_out)
  parade
}

// Reports something and asks for advice, as a service does. Returns the calls.
pub fn hear(edit parade: Parade, id: UnitId, news: News) -> List<Call> {
  parade.report(id, news)
  parade.advise().move_off
}

pub fn calls(edit parade: Parade) -> List<UnitId> {
  parade.advise().move_off.map(call => call.unit)
}

// Lets up to `limit` more units cross the start, and returns them.
pub fn march(edit parade: Parade, limit: Int = 1_000_000) -> List<UnitId> {
  var crossed = List<UnitId>()
  while crossed.size < limit {
    _ = parade.advise()
    id = parade.board().moving.first() else break
    parade.report(id, :past_start)
    crossed.push(id)
  }

  crossed
}

// Lets everybody go who can, and returns the route.
pub fn final_route(edit parade: Parade) -> List<UnitId> {
  _ = march(edit parade)
  parade.board().route
}

pub fn reason(parade: Parade, id: UnitId) -> Reason? { reason_on(parade.board(), id) }

// Returns the board's warnings, which advice has to give too.
pub fn warnings(parade: Parade) -> List<(UnitId, UnitId)> {
  var asked = copy parade
  expect asked.advise().too_close == parade.board().too_close
  parade.board().too_close.map(pair => (pair.ahead, pair.behind))
}
