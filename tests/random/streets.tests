// Parks random parades in another order than the published one, in which each club could go whole.

import random
import ../../core/plan { Plan, UnitId }
import ../../core/rulebook { is_safe }
import ../../core/sketch { clubs_of, runs_of }
import ../../parade { Parade }
import ./plans { parked_plan }

// Returns the clubs in any order, each in any order of its own, with the closing float last.
fn shuffled(edit rng: random.Rng, plan: Plan) -> List<UnitId> {
  closing = plan.units.size - 1
  var clubs = clubs_of(plan)
  last = clubs.size - 1
  rng.shuffle(edit clubs[..last])
  for edit club in clubs { rng.shuffle(edit club) }
  clubs.flat_map(club => club).filter(id => id != closing) + [closing]
}

// Reports the streets one at a time, in any order, as they'd stand for this line.
fn Parade.park_for(edit self, edit rng: random.Rng, plan: Plan, line: [UnitId]) {
  var names = copy plan.streets
  rng.shuffle(edit names)
  for name in names {
    parked = line.filter(id => plan.units[id].kind.is_vehicle and plan.units[id].street == name)
    @line_up(name, parked.map(id => Int(id)))
  }
}

test "no club is split if all can go whole, however the streets were reported" (seed: u32) {
  var rng = random.new(seed)
  for _ in 0..10 {
    size = 5 + rng.below(10)
    plan = parked_plan(edit rng, size)
    line = shuffled(edit rng, plan)
    if not is_safe(plan, [], [], line) { continue }

    var parade = Parade(plan)
    for id in line { parade.report(id, :ready) }
    if rng.below(2) == 0 {
      mistaken = shuffled(edit rng, plan)
      parade.park_for(edit rng, plan, mistaken)
    }

    parade.park_for(edit rng, plan, line)
    order = parade.board().running_order
    expect order.size == size and runs_of(plan, order).size == runs_of(plan, line).size
  }
}
