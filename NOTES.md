# Notes

## Open questions
SPEC.md is silent on these. Each says what the library does today.

- **Should spacers be kept back for units that are held?** They aren't: whoever can go is called, though that may use up the last walking groups and floats. So horses or a band that were on time can be withdrawn because their club, or a vehicle ahead of them, was late. With a gap of 2, take a float, a music float parked behind it, two walking groups, riders and the closing float. If the first float comes after the riders have gone, the music float is withdrawn. In random parades of 300 with a gap of 3, where one unit in ten was a little late and everybody came, about one parade in eight lost a unit like this. Keeping spacers back would instead move punctual clubs, or stop the parade, for a unit that may never come.
- **How long may a report take, to save a unit's place?** The search gives up after 20,000 dead ends, which keeps a report well under a second. So it can miss an order that needs a spacer from far ahead. With a gap of 1, take a band, walkers, 20 bands, walkers, riders and the closing float. If the second walkers are withdrawn, so are the riders, though the first could have been moved.
- **What if a unit breaks down after its call, but before the start?** It's released only once. It has to stop and wait, and is later told to *carry on* when there's a safe place. If it never gets going, it's withdrawn, though it was released.
- **Is it better to split a club, or to send a unit home?** No club is split to make room for another club's unit. So a band or horses with no safe place left are withdrawn. A club whose own units can't all go in one run is split, and not withdrawn.
- **Does the closing float also go before a unit of another club that has set off?** The ticket only names its own club. It does, since the parade would otherwise end without it, and it already goes before the clubs that haven't set off.
- **Who decides to stop waiting?** The marshals do, since the library has no clock. The closing float waits for missing units until they're withdrawn.
- **What if a unit crosses the start uncalled, or drops out along the route?** Both reports are refused. So is the crossing of a called unit that has since been reported as missing or broken down, even by mistake, and a band may then be called straight behind its horses. The marshal at the start has to hold back anyone who isn't on the board as moving, and the distance between horses and bands is counted as they cross the start.
- **What is the route's progress?** The reports of units past the start. A jam on the route stops those, and so stops the calls.
- **May the closing float be withdrawn?** Yes, but only by name. The parade then ends without it.

## Rules that must always hold
1. A vehicle is never called while another blocks its way out, even one that has been withdrawn.
2. Horses and bands always have the required number of units between them, whatever happens to the units that are on their way to the start.
3. Nobody is released twice, and nobody is forgotten: when the parade is over, each unit has crossed the start once or is reported as withdrawn.
4. The closing float goes last.
5. Only units that are ready are called, and no more are on their way to the start than the plan allows.
6. A club that's late goes later as a whole. When a latecomer turns up, nobody in the running order is left out for it, unless that makes room for the closing float. Waiting for it can cost a unit its place, which is the first open question.

## Other rules
- A plan is refused unless it ends with a vehicle, lists each club in one run, keeps horses and bands apart, parks each vehicle in a listed street and lets at least one unit move. `HorseGap` and `StandBy` have to be from 0 to 2^56, and `MaxMoving` from 1. The refusal of any other count names the field and its range. Names of clubs and streets are compared exactly.
- Every band counts as loud, and so does a music float. A carriage counts as horses. Walking groups, bands and riders can pass a stuck vehicle.
- A band or horses are called only once the units that keep them apart are past the start. One that overtakes the horses on the way there no longer counts, which can cost a band its place.
- A vehicle that's missing, or stopped on its way, blocks its street until it's cleared. One that has left for the start and is stuck on the way blocks no street. If it's lined up again, it stands in that street like any other.
- A club waits for all of its units that aren't excused or withdrawn. If it has no place with its excused units, it goes without them. The club that's being called goes on without one that drops out, which follows between two later clubs.
- A latecomer goes beside its own club if it can. Otherwise it goes behind those who are standing by, and no earlier than its published place. If that isn't safe it goes later, or else earlier, or else other clubs are moved.
- A club that's split, or whose unit comes back, is put together as soon as it fits in one run, in its published order if that's safe. Other clubs are moved for that only if it's the club that's being called.
- The running order goes back to an earlier one if that's safe, takes nobody's place, and gives a unit one or ends a split. That's the published order, with the club that's being called first, or the order from before a mishap that's over, if nobody has been called, stopped or withdrawn since.
- A club's own order changes if it's no longer safe, or if that gives any unit a place or keeps any club whole, and moving clubs doesn't. That covers the uncalled units of a club that has set off, and doesn't wait for spacers that are missing. The club goes back to its published order as soon as that's safe.
- A club that can't keep its own horses from its own band is split at once, and so is one that's parked on both sides of another. One that fits nowhere as a whole is split only when nobody is missing or stuck any more.
- If either the closing float or a unit that hasn't been called can have a place, the closing float has it. The unit is withdrawn like any with no safe place.
- Nobody is withdrawn for lack of room until each unit that still has a place is ready. One that hasn't reported by then is taken to be missing.
- Units with no safe place are withdrawn one at a time, beginning with one that blocks a street. The rest wait until it's cleared, since a vehicle behind it may make room for them.
- The closing float's club waits until no other club's unit is held. Another unit goes between it and the closing float only if that unit was stopped on its way, if a vehicle is parked behind one of the club's that's still taking part, or if the club has to be split as above.
- A unit that stalls doesn't get its place back if another has been given it meanwhile.
- A vehicle behind the closing float is held until it's moved or withdrawn.
- `Ready` for a unit that's past the start is ignored. Withdrawal is final.
