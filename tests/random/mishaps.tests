// Runs random parades through random mishaps. `World` checks the rules after every step.

import random
import ../../core/plan { Plan, UnitId }
import ../../core/sketch { ids_of, street_names }
import ../../parade { News }
import ./plans { mixed_plan, pick }
import ./world { World }

fn World.suffer_mishap(edit self, edit rng: random.Rng) {
  id = rng.below(@plan.units.size)
  if @started.has(id) { return }
  match rng.below(10) {
    0 if @is_vehicle(id) => @happen(id, :cleared)
    1 if @is_vehicle(id) and not @moving.has(id) => {
      street = rng.below(street_names.size)
      first_free = @streets[street].count(vehicle => @moving.has(vehicle))
      @park(id, street, first_free + rng.below(4))
    }
    _ if @withdrawn.has(id) => {}
    2 => @happen(id, :withdrawn)
    3 => @happen(id, :excused)
    4 => @happen(id, :missing)
    5 => @happen(id, :broken_down)
    else => @arrive(id)
  }
}

fn World.suffer_on_route(edit self, edit rng: random.Rng) {
  id = rng.choice(@route) else return
  match rng.below(5) {
    0 => @happen(id, :finished)
    1 | 2 => @happen(id, :dropped_out)
    else => @rejoin(pick(edit rng, @route + @dropped_out), id)
  }
}

// Mishaps seldom leave a parade short of room, so this takes out the units that make it.
fn World.lose_spacers(edit self, edit rng: random.Rng) {
  for id in reverse ids_of(@plan) {
    if @is_gone(id) or not @is_spacer(id) or rng.below(2) == 0 { continue }
    @happen(id, :withdrawn)
    if @is_vehicle(id) { @happen(id, :cleared) }
    while rng.below(2) == 0 {
      @follow_advice()
      if @moving.first() is some(first) { @happen(first, :past_start) }
    }
  }
}

// Has some units stall and get going again, with no call in between. A place that someone else was
// given meanwhile isn't taken back, but otherwise everybody has to keep theirs.
fn World.stall(edit self, units: [UnitId]) {
  before = @with_kept_back(@parade.board())
  for id in units { @happen(id, :broken_down) }
  for id in units { @happen(id, :ready) }
  after = @with_kept_back(@parade.board())
  expect before.all(id => after.has(id)) or after.any(id => not before.has(id))
}

test "whatever goes wrong, the rules hold and the parade ends" (seed: u32) {
  var rng = random.new(seed)
  horse_gap = rng.below(4)
  var world = World(mixed_plan(edit rng, horse_gap))
  for id in ids_of(world.plan) {
    if rng.below(5) > 0 { world.happen(id, :ready) }
  }

  for _ in 0..rng.below(60) {
    if rng.below(3) > 0 { world.follow_advice() }
    if rng.below(4) == 0 and not world.moving.is_empty() {
      world.happen(pick(edit rng, world.moving), :past_start)
    } else {
      world.suffer_mishap(edit rng)
    }
  }

  world.finish()
}

test "whatever happens along the route, the rules hold and the parade ends" (seed: u32) {
  var rng = random.new(seed)
  for _ in 0..5 {
    horse_gap = rng.below(4)
    max_on_route = rng.below(2) * rng.below(8)
    var world = World(Plan { ..mixed_plan(edit rng, horse_gap), max_on_route })
    for id in ids_of(world.plan) {
      if rng.below(10) > 0 { world.happen(id, :ready) }
    }

    for _ in 0..rng.below(60) {
      if rng.below(3) > 0 { world.follow_advice() }
      match rng.below(12) {
        0 | 1 => world.suffer_mishap(edit rng)
        2 => world.slip_across(rng.below(world.plan.units.size))
        3..=6 => world.suffer_on_route(edit rng)
        else => if rng.choice(world.moving) is some(id) { world.happen(id, :past_start) }
      }
    }

    world.finish()
  }
}

test "however the streets stand and whoever is gone, the reasons lead somewhere" (seed: u32) {
  var rng = random.new(seed)
  for _ in 0..10 {
    horse_gap = 1 + rng.below(2)
    var world = World(mixed_plan(edit rng, horse_gap), allows_known_splits: true)
    var ids = ids_of(world.plan)
    rng.shuffle(edit ids)
    for id in ids {
      if world.is_vehicle(id) { world.park(id, 0, rng.below(ids.size)) }
    }

    for id in ids {
      match rng.below(8) {
        0 => world.slip_across(id)
        1 => world.happen(id, :withdrawn)
        2 => world.happen(id, :missing)
        else => world.happen(id, :ready)
      }
    }

    world.finish()
  }
}

test "a breakdown that's over before anybody moves costs no place and splits no club" (seed: u32) {
  var rng = random.new(seed)
  horse_gap = 1 + rng.below(3)
  var world = World(mixed_plan(edit rng, horse_gap))
  for id in ids_of(world.plan) { world.happen(id, :ready) }
  for next in ids_of(world.plan) {
    for id in world.parade.board().running_order.first_items(4) {
      var stalled = copy world
      for news in [News.broken_down, :ready] { stalled.happen(id, news) }
      expect stalled.parade.board().held == [] and stalled.split == []
    }

    world.follow_advice()
    world.happen(next, :past_start)
  }
}

test "a stall costs no place, however the order was repaired before" (seed: u32) {
  var rng = random.new(seed)
  for _ in 0..5 {
    horse_gap = 1 + rng.below(3)
    var world = World(mixed_plan(edit rng, horse_gap))
    for id in ids_of(world.plan) { world.happen(id, :ready) }
    world.lose_spacers(edit rng)
    order = world.parade.board().running_order
    for id in order {
      var stalled = copy world
      stalled.stall([id, pick(edit rng, order)])
    }
  }
}

test "a vehicle that stops on its way needs lining up only if it was towed" (seed: u32) {
  var rng = random.new(seed)
  horse_gap = rng.below(3)
  var world = World(mixed_plan(edit rng, horse_gap))
  for id in ids_of(world.plan) { world.happen(id, :ready) }
  for _ in ids_of(world.plan) {
    world.follow_advice()
    id = world.moving.first() else break
    for _ in 0..if world.is_vehicle(id) { rng.below(5) } else { 0 } {
      world.happen(id, pick(edit rng, [News.cleared, :broken_down, :ready]))
    }

    if world.moving.has(id) { world.happen(id, :past_start) }
  }

  world.finish()
}

test "when spacers are withdrawn, nobody is held or sent home who has a place" (seed: u32) {
  var rng = random.new(seed)
  for _ in 0..10 {
    horse_gap = 1 + rng.below(3)
    var world = World(mixed_plan(edit rng, horse_gap))
    for id in ids_of(world.plan) { world.happen(id, :ready) }
    world.lose_spacers(edit rng)
    world.finish()
  }
}

test "when spacers are withdrawn, nobody is sent home for a silent unit" (seed: u32) {
  var rng = random.new(seed)
  for _ in 0..5 {
    horse_gap = 1 + rng.below(3)
    var world = World(mixed_plan(edit rng, horse_gap))
    for id in ids_of(world.plan) {
      if rng.below(4) > 0 { world.happen(id, :ready) }
    }

    world.lose_spacers(edit rng)
    world.finish()
  }
}

test "when the closing club loses its spacers, none of it is held that has a place" (seed: u32) {
  var rng = random.new(seed)
  for _ in 0..10 {
    horse_gap = 1 + rng.below(2)
    var plan = mixed_plan(edit rng, horse_gap)
    first = max(plan.units.size - 4, 0)
    for id in first..plan.units.size { plan.units[id].club = plan.units[first].club }

    var world = World(plan)
    for id in ids_of(plan) {
      if first <= id < world.closing() and world.is_spacer(id) {
        world.happen(id, :withdrawn)
        if world.is_vehicle(id) { world.happen(id, :cleared) }
      } else {
        world.happen(id, if rng.below(3) > 0 { :ready } else { :missing })
      }
    }

    world.finish()
  }
}

test "the closing float has a place if leaving out uncalled units would give it one" (seed: u32) {
  var rng = random.new(seed)
  for _ in 0..10 {
    horse_gap = 1 + rng.below(3)
    var world = World(mixed_plan(edit rng, horse_gap))
    if world.is_spacer(world.closing()) { continue }
    for id in ids_of(world.plan) { world.happen(id, :ready) }
    for id in 0..rng.below(world.plan.units.size) {
      world.follow_advice()
      world.happen(id, :past_start)
    }

    world.lose_spacers(edit rng)
    world.finish()
  }
}

test "whoever is withdrawn and reinstated, the rules hold and the parade ends" (seed: u32) {
  var rng = random.new(seed)
  for _ in 0..5 {
    horse_gap = rng.below(4)
    max_on_route = rng.below(2) * rng.below(8)
    var world = World(Plan { ..mixed_plan(edit rng, horse_gap), max_on_route })
    for id in ids_of(world.plan) {
      if rng.below(10) > 0 { world.happen(id, :ready) }
    }

    for _ in 0..rng.below(60) {
      if rng.below(3) > 0 { world.follow_advice() }
      id = rng.below(world.plan.units.size)
      match rng.below(14) {
        0..=2 => world.suffer_mishap(edit rng)
        3 => world.slip_across(id)
        4 => world.suffer_on_route(edit rng)
        5 | 6 => if not world.started.has(id) { world.happen(id, :withdrawn) }
        7 => world.reinstate(id)
        8 | 9 => world.reinstate(rng.choice(world.withdrawn.keys()) else id)
        else => if rng.choice(world.moving) is some(next) { world.happen(next, :past_start) }
      }
    }

    world.finish()
  }
}

test "a reinstated unit costs nobody a place, however soon it's ready" (seed: u32) {
  var rng = random.new(seed)
  for _ in 0..10 {
    horse_gap = 1 + rng.below(3)
    var world = World(Plan { ..mixed_plan(edit rng, horse_gap), streets: street_names + ["Hof"] })
    for id in ids_of(world.plan) {
      world.happen(id, if id < world.closing() and rng.below(4) == 0 { :withdrawn } else { :ready })
    }

    world.lose_spacers(edit rng)
    placed = world.parade.board().running_order
    id = rng.choice(world.withdrawn.keys()) else continue

    // Otherwise somebody might have to make room for the closing float.
    if not placed.has(world.closing()) { continue }

    // Towing a wreck may cost a place too, and so may parking a vehicle in another's way.
    var without = copy world
    without.finish()
    world.reinstate(id)
    if world.is_unparked(id) { world.park(id, street_names.size, 0) }
    if rng.below(2) == 0 { world.arrive(id) }
    world.finish()
    expect placed.all(other => world.started.has(other) or not without.started.has(other))
  }
}
