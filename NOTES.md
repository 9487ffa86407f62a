# Notes

## Rules that must always hold
1. A vehicle is never called while another blocks its way out, even one that has been withdrawn.
2. Horses and a band are never too close unnoticed. The warnings are exactly the pairs that are too close on the route, and after any advice no standing call can add one, in whatever order the moving units cross. Without `DroppedOut`, `Rejoin` and `CrossedAnyway`, there's never a warning or a stop.
3. Nobody is released twice, and nobody is forgotten: when the parade is over, each unit has crossed the start once or is reported as withdrawn.
4. The closing float goes last, and nobody is ever behind it on the route.
5. Only units that are ready are called, and no more are on their way to the start than the plan allows. Nobody is called while those on the route and those moving number `MaxOnRoute` or more, unless that's 0.
6. A club that's late goes later as a whole, and a latecomer never costs another unit its place in the parade, unless that makes room for the closing float. The exception is a called vehicle that stalls and is overtaken by its spacer. It's in the way, so it still goes when it's ready, even if a unit behind it then has no place. The rule is about who is called: a unit that crosses anyway is taken where it is.
7. Lateness alone sends nobody home, at any size. That's if everybody comes in the end, nobody is excused, withdrawn, stalls or goes missing after its club has set off, the streets stand as planned, and units cross as they're called and keep their places on the route.
8. Keeping room never stops the parade for good. Once every held unit has come or been withdrawn, the streets are clear and the route has room, it goes on.
9. Advice never sends home a unit that advice has stopped, even after a new call or a `Reinstated`.
10. A unit stops being withdrawn only by a `Reinstated` or `CrossedAnyway` that names it. One that's reinstated isn't called until it has reported `Ready` since.
11. A unit that's reported to have crossed ahead of the closing float joins the route and counts in the warnings, even if it was withdrawn.
12. Following the causes from any hold never leads round a circle of units.

## Other rules
- A plan is refused unless it ends with a vehicle, lists each club in one run, keeps horses and bands apart, parks each vehicle in a listed street and lets at least one unit move. `HorseGap`, `StandBy` and `MaxOnRoute` have to be from 0 to 2^56, and `MaxMoving` from 1. The refusal of any other count names the field and its range. Names of clubs and streets are compared exactly.
- The route is the units that are past the start and haven't finished or dropped out, from the head back. Only they count in the gap. The finished and the dropped out still count as started, and are listed in the order that they left the route.
- `Finished`, `DroppedOut`, `Rejoin` and `CrossedAnyway` state facts, so they're taken even if they break the gap or the parade is over.
- A report, `LineUp` or `Rejoin` that says nothing new changes nothing, not even the running order. A second `Cleared` does say something new if the vehicle was called or stopped in between.
- `Finished` also finishes everybody ahead on the route, and is refused unless the unit is on the route or has finished. `DroppedOut` is refused unless it's on the route or has dropped out.
- `Rejoin` puts a unit that's on the route or has dropped out directly behind another that's on the route. It's refused if anybody would then be behind the closing float, so that float itself can only rejoin at the end.
- A unit that crosses anyway leaves its street, joins the end of the route and is never called afterwards. Its club gains no turn, even if the unit had once been called. That goes for a withdrawn unit too, even while the closing float is moving. It's refused once the closing float has crossed, and for that float while anybody else has yet to cross or be withdrawn. For a unit that's moving or started, it means `PastStart`.
- Warnings are ordered by the place of the unit ahead, and then of the one behind. They hold nobody up.
- Advice stops each moving unit that would be too close if it crossed next, in the order of their calls. Until that advice, its call stands. It's then treated as if it had stalled and were ready again. With no safe place, it's held until one comes up or the marshals withdraw it, even if it has been called again in between. Other units are sent home without waiting for anybody to finish.
- While the route is full, it's nobody's turn, so nobody is taken to be missing. No call is stopped for that. If somebody would be sent home for a silent unit's sake, nobody is until it has reported or the route has room.
- A unit that stops after its call has to wait, and is later told to carry on when there's a safe place. If it never gets going, it's withdrawn, though it was released.
- `PastStart` is refused unless the unit's call stands, even if it was reported missing or broken down by mistake. `Missing`, `BrokenDown` and `Withdrawn` are refused for a unit that's past the start.
- Only the marshals decide to stop waiting. They may withdraw the closing float too, and the parade then ends without it.
- Every band counts as loud, and so does a music float. A carriage counts as horses. Walking groups, bands and riders can pass a stuck vehicle.
- A band or horses are called only once the units that keep them apart are past the start. One that overtakes the horses on the way there no longer counts, which can cost a band its place.
- A vehicle that's missing, or stopped on its way, blocks its street until it's cleared. One that has left for the start and is stuck on the way blocks no street. If it's lined up again, it stands in that street like any other.
- A club waits for all of its units that aren't excused or withdrawn. If it has no place with its excused units, it goes without them. The club that's being called goes on without one that's held, which follows between two later clubs and may lose its place. If going on would cost anybody else a place, the rest of that club is kept back like any other.
- Room is kept for each held unit that isn't excused, for its club to go whole. That supposes that wrecks will be towed away, and that a vehicle that isn't parked will have a free way out.
- If only one of two units could have a place, an excused one gives way to one that isn't, even if that's held. Otherwise a unit for which room was kept has it, unless it's missing or broken down itself, and between two of those, the one that's in the running order. While nobody is late, units that a wreck holds up all count as having had room kept. An excused vehicle counts as unexcused if one that isn't, other than the closing float, is parked behind it. The unit that gives way is shown as kept back for the other, until that has the place or is withdrawn.
- If a spacer is withdrawn while a club is waiting for a latecomer, the unit that's in the running order keeps its place, though one of that club might have won had the club been there.
- Excusing a spacer can cost a punctual unit its place, since its club then goes without it.
- A club that would use up that room changes its own order if that helps, and otherwise waits while the first club that can go goes. It gets its turn back if the mishap is over before any advice. If no club can go, they're all shown as kept back for the same unit.
- Room is worked out as if every held unit will come, even an excused walking group or float. So a club may go out of turn though a punctual band then needs a missing spacer, and that band is sent home if the spacer is withdrawn. Two kinds of club are never given the turn like this, so the parade waits instead: one that would leave the closing float needing a missing spacer, and one that's itself held with no safe place.
- A latecomer goes beside its own club if it can. Otherwise it goes behind those who are standing by, and no earlier than its published place. If that isn't safe it goes later, or else earlier, or else other clubs are moved.
- A club that's split, or whose unit comes back, is put together as soon as it fits in one run, in its published order if that's safe. Other clubs are moved for that only if it's the club that's being called, or if no club has set off, nobody is held for news and every club can then go whole.
- The running order goes back to an earlier one if that's safe, takes nobody's place, and gives a unit one or ends a split. That's the published order, with the club that's being called first, the order that was kept for when the held units came, or the order from before a mishap that's over, if nobody has been called, stopped, withdrawn or reinstated since.
- A club's own order changes if it's no longer safe, or if that gives any unit a place or keeps any club whole, and moving clubs doesn't. That covers the uncalled units of a club that has set off, and doesn't wait for spacers that are missing. The club goes back to its published order as soon as that's safe.
- No club is split to make room for another club's unit, apart from one that has set off and is kept back. So a band or horses with no safe place left are withdrawn. A club whose own units can't all go in one run is split, and not withdrawn.
- A club that can't keep its own horses from its own band is split at once, and so is one that's parked on both sides of another. One that fits nowhere as a whole is split only when nobody is missing or stuck any more.
- If either the closing float or a unit that hasn't been called can have a place, the closing float has it, whichever club has set off. The unit is withdrawn like any with no safe place. While a spacer that would let both go may still come, a club that has set off goes on.
- Nobody is withdrawn for lack of room until each unit that still has a place is ready. One that hasn't reported by then is taken to be missing.
- Units with no safe place are withdrawn one at a time, beginning with one that blocks a street. The rest wait until it's cleared, since a vehicle behind it may make room for them. If advice has stopped that vehicle, it stays, and only others that block a street are sent home until it goes or is cleared.
- The closing float's club waits until no other club's unit is held. Another unit goes between it and the closing float only if that unit was stopped on its way or reinstated after the club set off, if a vehicle is parked behind one of the club's that's still taking part, or if the club has to be split as above.
- A unit that stalls doesn't get its place back if another has been given it meanwhile.
- A vehicle behind the closing float is held until it's moved or withdrawn. The closing float is never shown as held up by it, even through other units. It's in the running order, or else has no safe place for now.
- If other reasons would go in a circle, one of those units is shown as kept back for a held unit outside it, or else as having no safe place.
- `Ready` for a unit that's past the start is ignored.
- `Reinstated` takes back a withdrawal, whether by the marshals or by advice. The unit is held as missing whatever it had reported, and is then a latecomer like any other. A vehicle is wherever the reports left it, and if it had been called, its next call has `IsResumed` set. It's refused while the closing float is moving, or once that has crossed. For a unit that isn't withdrawn it changes nothing, not even the running order.
- If advice has called, stopped and sent home nobody since the marshals withdrew a unit, `Reinstated` repairs the running order from before that withdrawal, as if the unit had been missing. That's one repair, where units that go missing one by one get one each. So with shuffled streets, excused units or other withdrawals, the two can rarely differ in who has a place or which club is split.
- While anybody else is still withdrawn, a unit keeps a place that it was given during a mistaken withdrawal, since rule 6 comes first. Once every withdrawal has been taken back in time, the places are as after `Missing`.
- A reinstated unit stays excused if the marshals excused it. Otherwise it counts as excused for as long as its club would give up a place by waiting, and the reinstated unit or one with no place would be first in line for it, unless that makes room for the closing float. That's judged again after each report.
- A parade that ended without its closing float is no longer over once anybody is reinstated.
