// Works out the orders that a club could go in, and what each of them means for its neighbors.

import ./draft { Limits }
import ./effort { Effort }
import ./plan { Kind, UnitId }
import ./search { Block, are_blocks }

// How many more units have to go before horses may, and before a band may.
pub data Wait { horses: Size = 0, band: Size = 0 }

pub fn Wait.before(self, kind: Kind) -> Size {
  if kind.has_horses { @horses } else if kind.has_band { @band } else { 0 }
}

fn Wait.after(self, kind: Kind, gap: Size) -> Wait {
  Wait {
    horses: if kind.has_band { gap } else { max(@horses - 1, 0) },
    band: if kind.has_horses { gap } else { max(@band - 1, 0) },
  }
}

// The wait when there's a choice of two. It can be the shorter for both horses and bands, since
// only one of them will come next, and the choice can be made to suit it.
pub fn shorter(a: Wait?, b: Wait?) -> Wait? {
  one = a else return b
  other = b else return a
  Wait { horses: min(one.horses, other.horses), band: min(one.band, other.band) }
}

// All that matters about a row of units to those before and behind it.
pub data Ends {
  size: Size,
  // The first horses or band, if it has any, and how many spacers go before them.
  first: Kind,
  lead: Size,
  leaves: Wait,
}

pub fn Ends.of(limits: Limits, units: [UnitId]) -> Ends {
  proved require limits.know(units)
  claim never panics

  var leaves = Wait {}
  for id in units { leaves = leaves.after(limits.kinds[id], limits.horse_gap) }
  lead = units.find_where(id => not limits.kinds[id].is_spacer())
    else return Ends { size: units.size, first: :walkers, lead: 0, leaves }

  Ends { size: units.size, first: limits.kinds[units[lead]], lead, leaves }
}

// Returns the wait behind the row, or none if it can't go yet.
pub fn Ends.follow(self, wait: Wait) -> Wait? {
  if wait.before(@first) > @lead { return none }
  Wait {
    horses: max(wait.horses - @size, @leaves.horses),
    band: max(wait.band - @size, @leaves.band),
  }
}

// Whether a row can go wherever another order of the same units can.
fn Ends.covers(self, other: Ends) -> Bool {
  @first.has_horses == other.first.has_horses
    and @lead >= other.lead
    and @leaves.horses <= other.leaves.horses
    and @leaves.band <= other.leaves.band
}

// One order of a club's units, which is safe as far as they're concerned.
pub data Way { units: List<UnitId>, ends: Ends }

// Whether each way has only units of the plan.
pub spec fn are_ways(ways: [Way], limits: Limits) -> Bool {
  every way in ways { limits.know(way.units) }
}

// Returns the club's order as it's given, if that's safe.
pub fn given_way(limits: Limits, club: [UnitId]) -> List<Way> {
  proved require limits.know(club)
  claim never panics
  claim are_ways(result, limits)

  var wait = Wait {}
  for at, id in club {
    if wait.before(limits.kinds[id]) > 0 { return [] }
    if limits.ahead[id] is some(vehicle) and club[at..].has(vehicle) { return [] }
    if id == limits.closing() and at < club.size - 1 { return [] }
    wait = wait.after(limits.kinds[id], limits.horse_gap)
  }

  [Way { units: club, ends: Ends.of(limits, club) }]
}

// Returns the given order, if it's safe, and then enough others that the club can go wherever any
// order of it could. It leaves those out if there are too many to try.
pub fn all_ways(edit effort: Effort, limits: Limits, club: [UnitId]) -> List<Way> {
  proved require limits.know(club)
  claim never panics
  claim are_ways(result, limits)

  var ways = given_way(limits, club)
  spacers = club.count(id => limits.kinds[id].is_spacer())
  if not ways.is_empty() and (spacers == 0 or spacers == club.size) { return ways }

  for core in cores(edit effort, limits, club) {
    // The spacers that aren't needed inside go at the two ends, but none behind the closing float.
    spare = core.spare
    least = if core.units.has(limits.closing()) { spare.size } else { 0 }
    for lead in least..=max(least, min(spare.size, limits.horse_gap)) {
      effort.spend(club.size)
      units = spare[..lead] + core.units + spare[lead..]
      ends = Ends.of(limits, units)
      if not ways.any(way => way.ends.covers(ends)) { ways.push(Way { units, ends }) }
    }
  }

  ways
}

// Some of a club's units with just the spacers that have to go between them, and the spacers that
// are left and could go anywhere.
data Core { units: List<UnitId>, spare: List<UnitId> }

spec fn Core.is_known(self, limits: Limits) -> Bool { limits.know(@units) and limits.know(@spare) }

// Returns the club's safe orders, apart from its spare spacers. There's one for each pair of ends
// and number of spares.
fn cores(edit effort: Effort, limits: Limits, club: [UnitId]) -> List<Core> {
  proved require limits.know(club)
  claim never panics
  claim every core in result { core.is_known(limits) }

  closing = limits.closing()
  queued = club.filter(id => limits.is_queued(id, club))
  loose = club.filter(id => id != closing and not queued.has(id))
  groups = groups_of(limits, loose, queued)
  limit = effort.limit()
  var found: List<Core> = [
    Core { units: [], spare: loose.filter(id => limits.kinds[id].is_spacer()) },
  ]
  for _ in groups {
    invariant every core in found { core.is_known(limits) }

    var longer = Map<(List<UnitId>, Ends), Core>()
    for core in found {
      invariant every _, kept in longer { kept.is_known(limits) }

      if effort.has_reached(limit) { return [] }
      for group in groups {
        invariant every _, kept in longer { kept.is_known(limits) }

        effort.spend(1)
        if core.units.has(group[0]) { continue }
        if limits.ahead[group[0]] is some(vehicle)
            and queued.has(vehicle)
            and not core.units.has(vehicle) {
          continue
        }

        effort.spend(club.size)
        next = core.with_group(limits, group) else continue
        _ = longer.get_or_insert((next.units.sorted(), Ends.of(limits, next.units)), next)
      }
    }

    found = longer.values()
  }

  if club.has(closing) {
    found.filter_map(core => core.with_group(limits, [closing]))
  } else {
    found
  }
}

// Only the vehicles that are queued in a street have to be tried one by one. Parting the other
// bands, or the other horses, would gain nothing.
fn groups_of(limits: Limits, loose: [UnitId], queued: [UnitId]) -> List<Block> {
  proved require limits.know(loose) and limits.know(queued)
  claim never panics
  claim are_blocks(result, limits)

  horses = loose.filter(id => limits.kinds[id].has_horses)
  bands = loose.filter(id => limits.kinds[id].has_band)
  var groups = List<Block>()
  if not horses.is_empty() { groups.push(horses) }
  if not bands.is_empty() { groups.push(bands) }
  for id in queued { groups.push([id]) }
  groups
}

// Returns the core with the group at its end, or none if there aren't the spacers for that.
fn Core.with_group(self, limits: Limits, group: [UnitId]) -> Core? {
  proved require @is_known(limits) and limits.know(group)
  claim never panics
  claim if result is some(core) { core.is_known(limits) }

  needed = Ends.of(limits, @units).leaves.before(limits.kinds[try group.first()])
  if needed > @spare.size { return none }
  Core { units: @units + @spare[..needed] + group, spare: @spare[needed..] }
}
