// Runs random parades through a `World` in which units are late, but all come in the end.

import random
import ../../core/plan { Plan }
import ../../core/sketch { clubs_of, ids_of, runs_of, split_clubs }
import ./plans { mixed_plan }
import ./world { World }

// Runs a parade whose units all come, but in any order.
fn run_late(edit rng: random.Rng, horse_gap: Size) -> World {
  var world = World(mixed_plan(edit rng, horse_gap))
  var arrivals = ids_of(world.plan)
  rng.shuffle(edit arrivals)
  for id in arrivals {
    if not world.is_gone(id) { world.arrive(id) }
    world.follow_advice()
    world.check_kept_back()
    while rng.below(2) == 0 and world.moving.first() is some(first) {
      world.happen(first, :past_start)
      world.follow_advice()
      world.check_kept_back()
    }
  }

  world.finish()
  world
}

test "if everybody is on time, the order is the published one" (seed: u32) {
  var rng = random.new(seed)
  horse_gap = rng.below(4)
  var world = World(mixed_plan(edit rng, horse_gap))
  for id in ids_of(world.plan) { world.happen(id, :ready) }
  world.finish()
  expect world.started == ids_of(world.plan)
}

test "clubs stay together and everybody goes, however late they are" (seed: u32) {
  var rng = random.new(seed)
  for horse_gap in 0..4 {
    world = run_late(edit rng, horse_gap)
    expect world.withdrawn.is_empty()
    expect split_clubs(world.plan, world.started) == []
  }
}

// Any other club may be split as a last resort, which `check_board` judges when it happens.
test "with a gap, a club that has no horses or band stays together" (seed: u32) {
  var rng = random.new(seed)
  for _ in 0..10 {
    horse_gap = 1 + rng.below(3)
    world = run_late(edit rng, horse_gap)
    for run in runs_of(world.plan, world.started) {
      club = ids_of(world.plan).filter(id => world.club(id) == world.club(run[0]))
      if club.all(id => world.is_spacer(id)) { expect run == club }
    }
  }
}

test "lateness sends nobody home and splits no club, however short the route is" (seed: u32) {
  var rng = random.new(seed)
  for horse_gap in 1..4 {
    max_on_route = 1 + rng.below(6)
    var world = World(Plan { ..mixed_plan(edit rng, horse_gap), max_on_route })
    var arrivals = ids_of(world.plan)
    rng.shuffle(edit arrivals)
    for id in arrivals {
      world.arrive(id)
      world.follow_advice()
      while rng.below(3) > 0 {
        if world.moving.first() is some(first) {
          world.happen(first, :past_start)
        } else {
          world.happen(rng.choice(world.route) else break, :finished)
        }

        world.follow_advice()
      }
    }

    world.finish()
    expect world.withdrawn.is_empty()
    expect runs_of(world.plan, world.started).size == clubs_of(world.plan).size
  }
}

test "when spacers are late, no club waits for its excused units" (seed: u32) {
  var rng = random.new(seed)
  for _ in 0..5 {
    horse_gap = 1 + rng.below(3)
    var world = World(mixed_plan(edit rng, horse_gap))
    for id in ids_of(world.plan) {
      is_late = world.is_spacer(id) and rng.below(3) == 0
      world.happen(id, if is_late { :missing } else { :ready })
      if rng.below(3) == 0 { world.happen(id, :excused) }
    }

    world.finish()
  }
}
