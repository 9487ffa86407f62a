// Parks random parades in another order than the published one, in which each club could go whole.

import random
import ../core/plan { Kind, Plan, Unit, UnitId }
import ../core/rulebook { are_too_close, is_safe }
import ../parade { Parade }

const street_names: List<Text> = ["Ring", "Wall", "Gasse"]

// Most units are floats, so that the streets decide the order.
fn parked_plan(edit rng: random.Rng, size: Size) -> Plan {
  horse_gap = rng.below(3)
  var units = List<Unit>(), club = 0
  while units.size < size {
    kind = if rng.below(3) > 0 or units.size == size - 1 {
      Kind.float
    } else {
      Kind.all[rng.below(6)]
    }

    if units.last_items(horse_gap).any(unit => are_too_close(unit.kind, kind)) { continue }
    club += rng.below(2)
    units.push(Unit { kind, club: "{club}", street: street_names[rng.below(3)] })
  }

  Plan { units, streets: street_names, horse_gap, max_moving: 1, stand_by: 2 }
}

fn clubs_of(plan: Plan, line: [UnitId]) -> List<List<UnitId>> {
  line.chunks_by(id => plan.units[id].club).map(run => copy run)
}

// Returns the clubs in any order, each in any order of its own, with the closing float last.
fn shuffled(edit rng: random.Rng, plan: Plan) -> List<UnitId> {
  closing = plan.units.size - 1
  var clubs = clubs_of(plan, List.filled_by(plan.units.size, id => id))
  last = clubs.size - 1
  rng.shuffle(edit clubs[..last])
  for edit club in clubs { rng.shuffle(edit club) }
  clubs.flat_map(club => club).filter(id => id != closing) + [closing]
}

// Reports the streets one at a time, in any order, as they'd stand for this line.
fn Parade.park_for(edit self, edit rng: random.Rng, plan: Plan, line: [UnitId]) {
  var names = copy street_names
  rng.shuffle(edit names)
  for name in names {
    parked = line.filter(id => plan.units[id].kind.is_vehicle and plan.units[id].street == name)
    @line_up(name, parked.map(id => Int(id)))
  }
}

test "no club is split if all can go whole, however the streets were reported" (seed: u32) {
  var rng = random.new(seed)
  for _ in 0..10 {
    size = 5 + rng.below(10)
    plan = parked_plan(edit rng, size)
    line = shuffled(edit rng, plan)
    if not is_safe(plan, [], [], line) { continue }

    var parade = Parade(plan)
    for id in line { parade.report(id, :ready) }
    if rng.below(2) == 0 {
      mistaken = shuffled(edit rng, plan)
      parade.park_for(edit rng, plan, mistaken)
    }

    parade.park_for(edit rng, plan, line)
    order = parade.board().running_order
    expect order.size == size and clubs_of(plan, order).size == clubs_of(plan, line).size
  }
}
