// Runs random parades that are too long for the search to try every order, and have few spacers.

import random
import ../../core/plan { Plan, Unit, UnitId }
import ../../core/rulebook { is_safe }
import ../../core/sketch { clubs_of, ids_of, runs_of }
import ../../parade { Parade }
import ./plans { long_plan }

test "a club that's withdrawn is replaced by one like it, from anywhere in the order" (seed: u32) {
  set_time_limit(120s)
  var rng = random.new(seed)
  var plan = long_plan(edit rng, 70)
  lost = rng.choice(plan.units.filter(unit => unit.kind is :walkers | :float))?.club else return
  if lost == "closing" { return }

  // Both clubs can leave at any time, so that the twin could take the other's place.
  for edit unit in plan.units {
    if unit.club == lost { unit.street = "spare" }
  }

  twin = plan.units.filter(unit => unit.club == lost).map(unit => Unit { ..unit, club: "twin" })
  plans = ids_of(plan)
    .filter(at => at == 0 or plan.units[at - 1].club != plan.units[at].club)
    .map(at => Plan { ..plan, units: plan.units[..at] + twin + plan.units[at..] })
    .filter(longer => is_safe(longer, [], [], ids_of(longer)))

  plan = rng.choice(plans) else return
  var parade = Parade(plan)
  for id, unit in plan.units {
    if unit.club != lost { continue }
    parade.report(id, :withdrawn)
    if unit.kind.is_vehicle { parade.report(id, :cleared) }
  }

  expect parade.board().held == []
}

test "lateness alone sends nobody home, however few spacers there are" (seed: u32) {
  set_time_limit(120s)
  var rng = random.new(seed)
  plan = long_plan(edit rng, 40)
  var parade = Parade(plan), late = List<UnitId>()
  odds = 2 + rng.below(12)
  for id in ids_of(plan) {
    if rng.below(odds) == 0 { late.push(id) } else { parade.report(id, :ready) }
  }

  rng.shuffle(edit late)
  loop {
    expect parade.advise().withdrawn == []
    moving = parade.board().moving
    if moving.first() is some(id) and (late.is_empty() or rng.below(8) > 0) {
      parade.report(id, :past_start)
    } else {
      parade.report(late.pop() else break, :ready)
    }
  }

  route = parade.board().started
  expect route.sorted() == ids_of(plan)
  expect runs_of(plan, route).size == clubs_of(plan).size
}

test "while there are spacers to spare, a latecomer holds nobody up" (seed: u32) {
  set_time_limit(120s)
  var rng = random.new(seed)
  var plan = long_plan(edit rng, 40)
  late = rng.choice(plan.units.filter(unit => unit.kind is :band | :riders))?.club else return
  if plan.units.any(unit => unit.club == late and unit.kind is not :band | :riders) { return }
  for spare in 0..plan.horse_gap {
    plan.units.insert(40, Unit { kind: :walkers, club: "spare {spare}" })
  }

  var parade = Parade(plan)
  punctual = ids_of(plan).filter(id => plan.units[id].club != late)
  for id in punctual { parade.report(id, :ready) }
  for id in punctual.filter(id => id < 40) {
    _ = parade.advise()
    expect parade.board().moving.first() == id
    parade.report(id, :past_start)
  }
}
