// Cuts orders into their clubs. A run is a stretch of an order that no other club may go inside,
// and a block is a run that's safe as far as its own units are concerned.

part of repair

fn Repair.by_club(self, order: [UnitId]) -> List<Block> {
  proved require @limits.know(order)
  claim never panics
  claim are_blocks(result, @limits)

  order.chunks_by(id => @roll.clubs[id]).map(run => copy run)
}

// Cuts an order between its clubs, into what's left of the current club and the other runs.
fn Repair.runs(self, order: [UnitId]) -> (Block, List<Block>) {
  proved require @limits.know(order)
  claim are_blocks(result.1, @limits)
  claim never panics
  claim result.0.is_prefix_of(order)

  var current = Block(), others = List<Block>()
  for at, id in order {
    invariant current.is_prefix_of(order) and (current.size == at or not others.is_empty())

    if @is_between_clubs(order, at) { others.push([]) }
    if others.is_empty() { current.push(id) } else { others[others.size - 1].push(id) }
  }

  (current, others)
}

// Cuts an order between its clubs, where the current one has no more claim to go first.
fn Repair.all_runs(self, order: [UnitId]) -> List<Block> {
  proved require @limits.know(order)
  claim never panics
  claim are_blocks(result, @limits)

  (current, others) = @runs(order)
  if current.is_empty() { others } else { [current] + others }
}

// Whether another club's units could go just before `order[at]`.
fn Repair.is_between_clubs(self, order: [UnitId], at: Size) -> Bool {
  next = order.get(at) else return true

  @roll.clubs[next] != @club_before(order, at)
    or (next == @gate.closing() and @parts_closing_club())
}

// Whether others may go between the closing float and its club. There's nowhere else for them once
// that club is on its way, or if they're parked behind one of its vehicles.
fn Repair.parts_closing_club(self) -> Bool {
  club = @roll.clubs[@gate.closing()]
  club == @current_club or @gate.streets.any(street => {
    first =
      street.find_where(id => @roll.clubs[id] == club and not @gate.is_done(id)) else return false
    street[first] != @gate.closing()
      and street[first..].any(id => @roll.clubs[id] != club and @gate.stages[id] is :waiting)
  })
}

fn Repair.club_before(self, order: [UnitId], at: Size) -> UnitId? {
  if at == 0 { @current_club } else { @roll.clubs[order[at - 1]] }
}

// Returns the units that follow one of another club.
fn Repair.club_starts(self, order: [UnitId]) -> List<UnitId> {
  proved require @limits.know(order)
  claim never panics
  claim @limits.know(result)

  var starts = List<UnitId>()
  for at, id in order {
    if @roll.clubs[id] != @club_before(order, at) { starts.push(id) }
  }

  starts
}

// Whether the order has all of the units, with no club in pieces.
fn Repair.is_complete(self, order: [UnitId], units: [UnitId]) -> Bool {
  proved require @limits.know(order)
  claim never panics

  clubs = @club_starts(order).map(id => @roll.clubs[id])
  order.size == units.size
    and Set.of(clubs).size == clubs.size
    and not clubs.any(club => club == @current_club)
}

// Puts the club that's being called before the others.
fn Repair.current_first(self, units: [UnitId]) -> List<UnitId> {
  proved require @limits.know(units)
  claim never panics
  claim @limits.know(result)

  units.filter(id => @roll.clubs[id] == @current_club)
    + units.filter(id => @roll.clubs[id] != @current_club)
}

fn Repair.begins_with_current(self, order: [UnitId]) -> Bool {
  claim never panics

  order.first() is some(id) and @roll.clubs.get(id) == @current_club
}

fn Repair.with_closing_alone(self, runs: [Block]) -> List<Block> {
  proved require are_blocks(runs, @limits)
  claim are_blocks(result, @limits)
  claim never panics

  var blocks = copy runs
  closing = @gate.closing()
  if runs.last() is some(last) and last.size > 1 and last.last() == closing {
    _ = blocks[runs.size - 1].pop()
    blocks.push([closing])
  }

  blocks
}

// Makes blocks of units that are in the plan's order. The closing float comes first and alone, so
// that the others are fitted around it. Those that their clubs go without come last.
fn Repair.blocks_of(
  self,
  edit effort: Effort,
  placed: Set<UnitId>,
  units: [UnitId],
) -> List<Block> {
  proved require @limits.know(units)
  claim are_blocks(result, @limits)
  claim never panics

  closing = @gate.closing()
  stragglers = units.filter(id => id != closing and @is_left_behind(placed, id))
  others = units.filter(id => id != closing and not stragglers.has(id))
  var blocks =
    others.chunks_by(id => @roll.clubs[id]).flat_map(club => @arranged(edit effort, club))
  if units.has(closing) { blocks.insert(0, [closing]) }
  blocks + stragglers.map(id => [id])
}

// Returns what's left of each block that has excused units, if that can go in one run.
fn Repair.without_excused(self, edit effort: Effort, blocks: [Block]) -> List<Block> {
  proved require are_blocks(blocks, @limits)
  claim never panics
  claim are_blocks(result, @limits)

  var parts = List<Block>()
  for block in blocks {
    awaited = block.filter(id => @is_awaited[id]).sorted()
    if awaited.size < block.size and @arranged(edit effort, awaited) is [part] { parts.push(part) }
  }

  parts
}

// Returns a club's units as one block if some order of them is safe, and otherwise as several.
fn Repair.arranged(self, edit effort: Effort, club: [UnitId]) -> List<Block> {
  proved require @limits.know(club)
  claim are_blocks(result, @limits)
  claim never panics

  var blocks = List<Block>(), rest = copy club
  while not rest.is_empty() {
    limits = Limits.of_only(@gate, rest)
    block = best_order(edit effort, Draft(limits), rest.map(id => [id]))
    rest.retain(id => not block.has(id))
    blocks.push(block)
  }

  blocks
}
