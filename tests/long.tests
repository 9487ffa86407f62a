// Runs random parades that are too long for the search to try every order, and have few spacers.

import random
import ../core/plan { Kind, Plan, Unit, UnitId }
import ../core/rulebook { are_too_close, is_safe }
import ../parade { Parade }

// Horses or bands come in long rows, with no more spacers between them than they need.
fn tight_plan(edit rng: random.Rng, size: Size) -> Plan {
  horse_gap = 1 + rng.below(3)
  club_size = 1 + rng.below(3)
  var units = List<Unit>(), club = 0, has_horses = rng.below(2) == 0
  while units.size < size {
    if rng.below(20) == 0 { has_horses = not has_horses }
    row = if has_horses {
      [Kind.riders, :riders, :carriage]
    } else {
      [Kind.band, :band, :music_float]
    }

    var kind = row[rng.below(3)]
    if units.last_items(horse_gap).any(unit => are_too_close(unit.kind, kind)) {
      kind = [Kind.walkers, :float][rng.below(2)]
    }

    if rng.below(club_size) == 0 { club += 1 }
    units.push(Unit { kind, club: "{club}", street: "{rng.below(3)}" })
  }

  units.push(Unit { kind: :float, club: "closing", street: "0" })
  streets: List<Text> = ["0", "1", "2", "spare"]
  Plan { units, streets, horse_gap, max_moving: 1 + rng.below(3), stand_by: rng.below(4) }
}

fn ids_of(plan: Plan) -> List<UnitId> { List.filled_by(plan.units.size, id => id) }

test "a club that's withdrawn is replaced by one like it, from anywhere in the order" (seed: u32) {
  set_time_limit(120s)
  var rng = random.new(seed)
  var plan = tight_plan(edit rng, 70)
  lost = rng.choice(plan.units.filter(unit => unit.kind is :walkers | :float))?.club else return
  if lost == "closing" { return }

  // Both clubs can leave at any time, so that the twin could take the other's place.
  for edit unit in plan.units {
    if unit.club == lost { unit.street = "spare" }
  }

  twin = plan.units.filter(unit => unit.club == lost).map(unit => Unit { ..unit, club: "twin" })
  plans = ids_of(plan)
    .filter(at => at == 0 or plan.units[at - 1].club != plan.units[at].club)
    .map(at => Plan { ..plan, units: plan.units[..at] + twin + plan.units[at..] })
    .filter(longer => is_safe(longer, [], [], ids_of(longer)))

  plan = rng.choice(plans) else return
  var parade = Parade(plan)
  for id, unit in plan.units {
    if unit.club != lost { continue }
    parade.report(id, :withdrawn)
    if unit.kind.is_vehicle { parade.report(id, :cleared) }
  }

  expect parade.board().held == []
}

test "lateness alone sends nobody home, however few spacers there are" (seed: u32) {
  set_time_limit(120s)
  var rng = random.new(seed)
  plan = tight_plan(edit rng, 40)
  var parade = Parade(plan), late = List<UnitId>()
  odds = 2 + rng.below(12)
  for id in ids_of(plan) {
    if rng.below(odds) == 0 { late.push(id) } else { parade.report(id, :ready) }
  }

  rng.shuffle(edit late)
  loop {
    expect parade.advise().withdrawn == []
    moving = parade.board().moving
    if moving.first() is some(id) and (late.is_empty() or rng.below(8) > 0) {
      parade.report(id, :past_start)
    } else {
      parade.report(late.pop() else break, :ready)
    }
  }

  route = parade.board().started
  expect route.sorted() == ids_of(plan)
  expect route.chunks_by(id => plan.units[id].club).size
    == plan.units.chunks_by(unit => unit.club).size
}

test "while there are spacers to spare, a latecomer holds nobody up" (seed: u32) {
  set_time_limit(120s)
  var rng = random.new(seed)
  var plan = tight_plan(edit rng, 40)
  late = rng.choice(plan.units.filter(unit => unit.kind is :band | :riders))?.club else return
  if plan.units.any(unit => unit.club == late and unit.kind is not :band | :riders) { return }
  for spare in 0..plan.horse_gap {
    plan.units.insert(40, Unit { kind: :walkers, club: "spare {spare}" })
  }

  var parade = Parade(plan)
  punctual = ids_of(plan).filter(id => plan.units[id].club != late)
  for id in punctual { parade.report(id, :ready) }
  for id in punctual.filter(id => id < 40) {
    _ = parade.advise()
    expect parade.board().moving.first() == id
    parade.report(id, :past_start)
  }
}
