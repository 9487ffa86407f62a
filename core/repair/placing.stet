// Finds places in an order for the blocks that have none, without taking anybody else's.

part of repair

// Returns the order with more of the blocks in it, or none if there's no room. Nobody that's in it
// is left out for them, unless it's for the closing float.
fn Repair.with_more(self, edit effort: Effort, order: [UnitId], blocks: [Block]) -> List<UnitId>? {
  proved require are_blocks(blocks, @limits)
  proved require @limits.allow(order)
  claim never panics
  claim if result is some(found) { @limits.allow(found) }

  last = blocks.first_where(block => @belongs_at_end(edit effort, order, block))
  others = blocks.filter(block => block != last)
  var longer = copy order
  for block in others {
    effort.spend(order.size)
    if @inserted(longer, block) is some(found) { longer = found }
  }

  if longer.size > order.size { return longer }
  if last is some(block) and @with_closing_club(edit effort, order, block, others) is some(found) {
    return found
  }

  @reordered(edit effort, order, others)
}

// Whether this is the rest of the closing float's club, which could be whole at the end, and which
// any other place would split.
fn Repair.belongs_at_end(self, edit effort: Effort, order: [UnitId], block: [UnitId]) -> Bool {
  proved require @limits.know(order) and not block.is_empty() and @limits.know(block)
  claim never panics

  closing = @gate.closing()
  club = @roll.clubs[closing]
  @roll.clubs[block[0]] == club
    and block[0] != closing
    and @gate.stages[closing] is :waiting
    and not @parts_closing_club()
    and order.all(id => id == closing or @roll.clubs[id] != club)
    and @arranged(edit effort, block + [closing]).size == 1
}

// Returns the order with the club and its closing float at the end, if that leaves nobody out. Any
// of the other blocks may be added too.
fn Repair.with_closing_club(
  self,
  edit effort: Effort,
  order: [UnitId],
  club: [UnitId],
  blocks: [Block],
) -> List<UnitId>? {
  proved require are_blocks(blocks, @limits)
  proved require @limits.know(club)
  proved require @limits.allow(order)
  claim never panics
  claim if result is some(found) { @limits.allow(found) }

  closing = @gate.closing()
  (current, others) = @runs(order[..order.find(closing) else order.size])
  owed = others + [club + [closing]]
  shuffled =
    @searched(edit effort, current, owed + blocks.filter(block => block != [closing]), owed.size)
  if Set.of(shuffled).has_all(Set.of(order + club)) { return shuffled }
  shuffle.find(edit effort, @limits, current, owed)
}

// Returns the order with more of the blocks in it, if moving its clubs or changing their own
// orders makes room for them.
fn Repair.reordered(self, edit effort: Effort, order: [UnitId], blocks: [Block]) -> List<UnitId>? {
  proved require are_blocks(blocks, @limits)
  proved require @limits.allow(order)
  claim never panics
  claim if result is some(found) { @limits.allow(found) }

  if blocks.is_empty() { return none }
  (current, runs) = @runs(order)

  // If the closing float's club is split anyway, its part that has a place may have to go earlier.
  closing = @gate.closing()
  is_split =
    blocks.any(block => block[0] != closing and @roll.clubs[block[0]] == @roll.clubs[closing])
  others = if is_split { @with_closing_alone(runs) } else { runs }
  shuffled = @searched(edit effort, current, others + blocks, owed: others.size)
  if shuffled != order { return shuffled }

  // This is tried first so that it has effort left, though a place inside its own club is better.
  apart = shuffle.find(edit effort, @limits, current, others, extras: blocks)
  @inside_own_club(edit effort, current, others, blocks) else apart
}

// Returns an order of the runs in which one of the blocks has joined the rest of its club.
fn Repair.inside_own_club(
  self,
  edit effort: Effort,
  current: [UnitId],
  others: [Block],
  blocks: [Block],
) -> List<UnitId>? {
  proved require @limits.know(current)
    and are_blocks(others, @limits)
    and are_blocks(blocks, @limits)
  claim never panics
  claim if result is some(found) { @limits.allow(found) }

  for block in blocks {
    club = @roll.clubs[block[0]]
    var first = copy current, runs = copy others
    if club == @current_club and not block.has(@gate.closing()) {
      first = (first + block).sorted()
    } else {
      at = runs.find_where(run => @roll.clubs[run[0]] == club) else continue
      runs[at].extend(block)
      runs[at].sort()
    }

    if shuffle.find(edit effort, @limits, first, runs) is some(found) { return found }
    if effort.is_spent() { break }
  }

  none
}

// Returns the order with a part of a block, for when none fits whole. That's only done once
// waiting can't help: no spacer is still to come, or clubs block one another's way out.
fn Repair.with_part(
  self,
  edit effort: Effort,
  order: [UnitId],
  blocks: [Block],
  awaits_news: Bool,
) -> List<UnitId>? {
  proved require are_blocks(blocks, @limits)
  proved require @limits.allow(order)
  claim never panics
  claim if result is some(found) { @limits.allow(found) }

  placed = Set.of(order)
  var pieces = List<Block>(), is_untried = false
  for block in blocks {
    club = @roll.clubs[block[0]]
    ahead = @clubs_ahead(placed, club)
    for _ in 0..=ahead.size { effort.spend(@gate.kinds.size) }
    is_deadlocked = ahead.has(club)
    if not is_deadlocked and (awaits_news or not ahead.is_empty()) {
      if not @belongs_at_end(edit effort, order, block) { pieces.push(block) }
      continue
    }

    if block.size > 1 or @belongs_at_end(edit effort, order, block) { is_untried = true }
    var part = Block()
    for id in block {
      effort.spend(order.size)
      pieces.push([id])
      part.push(id)
      if @inserted(order, part) is none { _ = part.pop() }
    }

    // Only a vehicle that's in another club's way can end a deadlock.
    if part.any(id => not is_deadlocked or @is_ahead_of_other_club(id)) {
      return @inserted(order, part)
    }
  }

  // A unit may still fit with a spacer from further back in its club, or if others are moved.
  if is_untried and not awaits_news { @reordered(edit effort, order, pieces) } else { none }
}

// Returns the order with the block in the best place that's safe, without moving anyone else.
fn Repair.inserted(self, order: [UnitId], block: [UnitId]) -> List<UnitId>? {
  proved require @limits.know(order)
  proved require not block.is_empty() and @limits.know(block)
  claim never panics
  claim if result is some(found) { @limits.allow(found) }

  var draft = Draft(@limits)
  for at in @places_for(order, block[0]) {
    // Neighboring places share most of what goes before them, so that stays in the draft.
    draft.cut_to(at)
    if draft.place(order[draft.order.size..at]) and draft.place(block) {
      if draft.place(order[at..]) { return draft.order }
      draft.cut_to(at)
    }
  }

  none
}

// Returns the places where a latecomer could go, best first. The best is beside its own club. Next
// is ahead of those that were published behind it, but behind those who are standing by. After that
// come the later places, and then the earlier ones.
fn Repair.places_for(self, order: [UnitId], late: UnitId) -> List<Size> {
  proved require @limits.know(order)
  proved require late < @gate.kinds.size
  claim every at in result { at <= order.size }
  claim never panics

  club = @roll.clubs[late]
  places = List<Size>.filled_by(order.size + 1, at => at).filter(at => {
    // Nothing can follow the closing float, so its club's run ends just before it.
    @is_between_clubs(order, at)
      or (order[at] == @gate.closing() and @roll.clubs[order[at]] == club)
  })

  beside_club = places.filter(at => {
    @club_before(order, at) == club or (at < order.size and @roll.clubs[order[at]] == club)
  })

  fair = places.find_where(at => at == order.size or (at >= @roll.standing_by and order[at] > late))
    else panic("the end of the order is a place")

  beside_club + places[fair..] + places[..fair].reversed()
}
