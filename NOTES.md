# Notes
README.md explains the words used here, and has the rules for each report and the library's limits.

## Rules that must always hold
1. A vehicle is never called while another blocks its way out, even one that has been withdrawn.
2. Horses and a band are never too close unnoticed. The warnings are exactly the pairs that are too close on the route, and after any advice no standing call can add one, in whatever order the moving units cross. Without `DroppedOut`, `Rejoin` and `CrossedAnyway`, there's never a warning or a stop.
3. Nobody is released twice, and nobody is forgotten: when the parade is over, each unit has crossed the start once or is reported as withdrawn.
4. The closing float goes last, and nobody is ever behind it on the route.
5. Only units that are ready are called, and no more are on their way to the start than the plan allows. Nobody is called while those on the route and those moving number `MaxOnRoute` or more, unless that's 0.
6. A club that's late goes later as a whole, and a latecomer never costs another unit its place in the parade, unless that makes room for the closing float. The exception is a called vehicle that stalls and is overtaken by its spacer. It's in the way, so it still goes when it's ready, even if a unit behind it then has no place. The rule is about who is called: a unit that crosses anyway is taken where it is.
7. Lateness alone sends nobody home, at any size. That's if everybody comes in the end, nobody is excused, withdrawn, stalls or goes missing after its club has set off, the streets stand as planned, and units cross as they're called and keep their places on the route.
8. Keeping room never stops the parade for good. Once every held unit has come or been withdrawn, the streets are clear and the route has room, it goes on.
9. Advice never sends home a unit that advice has stopped, even after a new call or a `Reinstated`.
10. A unit stops being withdrawn only by a `Reinstated` or `CrossedAnyway` that names it. One that's reinstated isn't called until it has reported `Ready` since.
11. A unit that's reported to have crossed ahead of the closing float joins the route and counts in the warnings, even if it was withdrawn.
12. Following the causes from any hold never leads round a circle of units.

## Other rules

### Plans and refusals
- A plan is refused unless it ends with a vehicle, lists each club in one run, keeps horses and bands apart and parks each vehicle in a listed street. `HorseGap`, `StandBy` and `MaxOnRoute` have to be from 0 to 2^56, and `MaxMoving` from 1. A `MaxMoving` of 0 is refused for letting nobody move, and any other bad count by its field and range. Names of clubs and streets are compared exactly.
- `PastStart` is refused for a unit that's yet to cross unless its call stands, even if it was reported missing or broken down by mistake. For a unit that's past the start, `Missing`, `BrokenDown` and `Withdrawn` are refused, and `Ready` is ignored.
- `Finished` is refused unless the unit is on the route or has finished, and `DroppedOut` unless it's on the route or has dropped out. `Rejoin` has to name a unit on the route to be behind, and by rule 4 the closing float can only rejoin at the end.
- A report, `LineUp` or `Rejoin` that says nothing new changes nothing, not even the running order. A second `Cleared` does say something new if the vehicle was called or stopped in between.

### Calls and the route
- Only units on the route count in the gap. So a band or horses are called only once the spacers that keep them apart are past the start, and a spacer that overtakes the horses on the way there no longer counts, which can cost a band its place.
- The finished and the dropped out still count as started, and are listed in the order that they left the route. Warnings are ordered by the place of the unit ahead, and then of the one behind.
- A unit that crosses anyway gains its club no turn, even if it had once been called. For a unit that's moving or started, `CrossedAnyway` means `PastStart`.
- A call stands until advice stops it, and the unit is then treated as if it had stalled and were ready again. A unit that stalls and never gets going is withdrawn, though it was released.
- While the route is full, no call is stopped for that, and it's nobody's turn. So if somebody would be sent home for a silent unit's sake, nobody is until that has reported or the route has room.
- Walking groups, bands and riders can pass a stuck vehicle. A vehicle that's missing, or stopped on its way, blocks its street until it's cleared. One that has left for the start blocks no street, unless it's lined up again.

### Latecomers
- A club waits for all of its units that aren't excused or withdrawn, and goes without its excused units if it has no place with them. The club that's being called goes on without a unit that's held, which follows between two later clubs. If going on would cost anybody else a place, the rest of that club is kept back like any other.
- A latecomer goes beside its own club if it can. Otherwise it goes behind those who are standing by, and no earlier than its published place. If that isn't safe it goes later, or else earlier, or else other clubs are moved.
- The running order goes back to an earlier one if that's safe, takes nobody's place, and gives a unit one or ends a split. That's the published order, with the club that's being called first, the order that was kept for when the held units came, or the order from before a mishap that's over, if nobody has been called, stopped, withdrawn or reinstated since.

### Keeping room
- Room is kept for each held unit that isn't excused, for its club to go whole. That supposes that wrecks will be towed away, that a vehicle that isn't parked will have a free way out, and that every held unit will come, even an excused spacer. So a club may go out of turn though a punctual band then needs a missing spacer, and that band is sent home if that spacer is withdrawn.
- A club that would use up the room changes its own order if that helps. Otherwise it waits while the first club that can go goes, and gets its turn back if the mishap is over before any advice. The turn is never given like this to a club that would leave the closing float needing a missing spacer, or to one that's itself held with no safe place. If no club can go, they're all shown as kept back for the same unit.

### Who gives way
If only one of two units could have a place, the first of these that applies decides. A unit that gives way to the closing float is sent home like any with no safe place. One that gives way to another held unit is shown as kept back for it, until that has the place or is withdrawn.
- The closing float has the place before a unit that hasn't been called, whichever club has set off. But while a spacer that would let both go may still come, a club that has set off goes on.
- An excused unit gives way to one that isn't, even if that's held. An excused vehicle counts as unexcused if one that isn't, other than the closing float, is parked behind it.
- A unit for which room was kept has the place, unless it's missing or broken down itself. So one that stalls doesn't get back a place that another has been given meanwhile. While nobody is late, units that a wreck holds up all count as having had room kept.
- The unit that's in the running order keeps its place. That's so even if a spacer was withdrawn while the other's club was waiting for a latecomer, and the other might have won had its club been there.

### Keeping clubs together
- A club's own order changes if it's no longer safe, or if that gives any unit a place or keeps any club whole, and moving clubs doesn't. That covers the uncalled units of a club that has set off, and doesn't wait for spacers that are missing. The club goes back to its published order as soon as that's safe.
- A club whose own units can't all go in one run is split, and not sent home. That's done at once if it can't keep its own horses from its own band, or is parked on both sides of another club. If it only fits nowhere as a whole, it's split once nobody is missing or stuck any more. No club is split to make room for another club's unit, apart from one that has set off and is kept back.
- A club that's split, or whose unit comes back, is put together as soon as it fits in one run, in its published order if that's safe. Other clubs are moved for that only if it's the club that's being called, or if no club has set off, nobody is held for news and every club can then go whole.
- The closing float's club waits until no other club's unit is held. Another unit goes between it and the closing float only if that unit was stopped on its way or reinstated after the club set off, if a vehicle is parked behind one of the club's that's still taking part, or if the club has to be split.

### Sending home
- Nobody is sent home until each unit that still has a place is ready, and one that hasn't reported by then is taken to be missing. Advice doesn't wait for anybody to finish.
- Units are sent home one at a time, beginning with one that blocks a street. The rest wait until it's cleared, since a vehicle behind it may make room for them. If advice has stopped that vehicle, it stays, and only others that block a street are sent home until it goes or is cleared.
- Only the marshals decide to stop waiting. They may withdraw the closing float too, and the parade then ends without it, until anybody is reinstated.

### Reinstating
- If advice has called, stopped and sent home nobody since the marshals withdrew a unit, `Reinstated` repairs the running order from before that withdrawal, as if the unit had been missing. That's one repair, where units that go missing one by one get one each. By rule 6, a place that was given meanwhile is only taken back once every withdrawal has been.
- A reinstated unit stays excused if the marshals excused it. Otherwise it counts as excused for as long as its club would give up a place by waiting, and the reinstated unit or one with no place would be first in line for it, unless that makes room for the closing float. That's judged again after each report.

### The board's reasons
- A vehicle behind the closing float is held until it's moved or withdrawn. The closing float is never shown as held up by it, even through other units. It's in the running order, or else has no safe place for now.
- If other reasons would go in a circle, one of those units is shown as kept back for a held unit outside it, or else as having no safe place.
