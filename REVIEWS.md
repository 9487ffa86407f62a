# Reviews

## 2027-01-09, at e1197a8
Tried through the Go package, with a caller that isn't committed: about 4 million random parades of up to 60 units. They had lateness, stalls, withdrawals that were taken back, shuffled streets, mishaps on the route and each report given twice. Where somebody was sent home after one or two mishaps, a search of all orders looked for a place. Also tried: two parades of 1,000 units (slowest call 0.7 s), counts of 2^56, odd names and numbers, eight goroutines at once, and the gaps that README.md and NOTES.md name. Nothing panicked, and no parade was found that the marshals couldn't end.

Plans below are in the tests' notation (core/sketch.tests). Unless it says otherwise, the gap is 1, one unit moves at a time, two stand by and everybody is ready at first. Once the parade is open, advice is asked after each report, and units cross as they're called.

### Bugs
**1. Two withdrawals are both taken back in time, and one of the units is still sent home.**
- Input: `W RWB F`. While 0 is moving, 1 and 2 are withdrawn. Then 1 is reinstated, 2 is reinstated and 2 reports ready. 0 crosses, and 1 reports ready.
- Right: the route ends as 0, 1, 2, 3, 4. The ticket says that a reinstated unit's club waits for it and room is kept for it. The marshals excused nobody, and with both back, waiting costs nobody a place, so NOTES.md's exception has no reason to apply. That's also the route if 2 is reinstated before 1, or if both are only `Missing`.
- Seen: 2 is called without waiting for the riders, 1. They're held with no safe place and then sent home, and the route ends as 0, 2, 3, 4. Neither the advice nor the board ever says that 1 counts as excused.

**2. A latecomer costs a punctual unit its place,** against rule 6. NOTES.md knows of both cases, and both still happen. In each, the unit that was in the running order should have kept a place.
- `BW F WM FM1 M2WWC2`, gap 2, two moving. Before the first advice, 0 is missing and 5, 9 and 1 are withdrawn. The order is 2, 6, 7, 4, 3, 8, 10. But 8 is called after 7 while 4 is kept back for 0, and then 4 has no place. 0 reports ready once 8 has crossed, and both 0 and 4 are sent home.
- `C1WF1 M2 MW WF2RRRF2`, gap 2. 0 has crossed and 1 is moving. 2 is missing, 5 to 9 are withdrawn, 7 is cleared and 1 crosses. The order is 10, 11. 2 reports ready and crosses, 3 is sent home and 4 is called. Once 4 has crossed and 3 is cleared, 10 is sent home.

**3. After a withdrawal is taken back, a club is split that could go whole.**
- Input: `F1 RC1 WBM2`. Before the first advice, 3 is withdrawn and then reinstated. It reports ready once two units have crossed.
- Right: 0, 1, 2, 3, 4, 5, as when 3 is only `Missing`. The ticket makes it a latecomer like any other, and NOTES.md splits a club that fits nowhere only when nobody is missing any more.
- Seen: the first advice calls the riders, 1, without their carriage, and the route ends as 1, 0, 2, 3, 4, 5.

**4. The board's reasons go in a circle.** The last session's closing note has a longer case, which also still happens.
- Input: `BFBB MFF W C`, gap 2, two moving, nobody standing by. Before the first advice, the street is lined up as 5, 6, 1, 4, 8. Then 5 crosses anyway, 7 is missing and 3 crosses anyway.
- Right: 6 is ready, first in its street and safe to call. Either it's called, or its hold leads to something that the marshals can mend.
- Seen: nobody is called. 6 waits for 4, 4 is blocked by 6, and every other hold but 7's leads into that circle. The parade goes on when 7 reports ready, though no hold names 7. This was found once in a million tries.

### For the owner to decide
These follow README.md or NOTES.md, but could hurt.
- **Should a unit that was sent home and crosses all the same raise a warning?** In `B W R F`, 0 crosses and 1 is withdrawn, so advice sends the riders home and calls the closing float. If they ride on directly behind the band, `CrossedAnyway` is refused and `TooClose` stays empty. To get the warning, the marshals have to report 3 as `Missing`, reinstate 2 and report it again.
- **Should one misheard number be able to end the parade?** In `W R W B F`, 0 and 1 have crossed, and 2 is withdrawn by mistake. The very next advice sends the band home and calls the closing float, and `Reinstated` is refused from then on, unless that float is stopped before it crosses. This is NOTES.md's first open question.
- **Should a club that has set off wait a moment for a unit that would otherwise be sent home?** In `RRW B F`, 1 is reported `Missing` while 0 is moving. 0 crosses, 2 is called, and 1 reports ready. It's sent home. A short stall after its call does the same. Rule 7 and README.md's "Lateness alone sends nobody home" don't mention this case of a unit that was ready and is then late.
- **Should a band be sent home because a spacer overtook the horses?** In `R W B F` with two moving, 1 crosses just before 0. The band is sent home at once, without waiting for the riders to finish or for a `Rejoin` to put them back in order.
- **Should a wrong `Finished` be possible to take back?** In `R W B F`, 0 crosses and is reported as finished by mistake, and 1 is withdrawn. The band is called directly behind the riders with no warning, and `Rejoin` is refused for them.
- **How does a drop-out come back when only the closing float is on the route?** In `W R W M`, everybody crosses, 1 drops out and 2 finishes. No `Rejoin` for 1 is taken, so riders who get in just ahead of the music float raise no warning.
- **Is a repeated report "harmless" if it changes who is called?** In `BWC F1WR RR C` with three moving, 0 and 1 are missing and 2 is withdrawn before the first advice, which calls 5, 3 and 4. After `Missing` for 5, the riders 6 and 7 are kept back for 0. If that report comes twice in a row, 6 is called. Such cases were rare, and in none did the repeat change how many were sent home.

## 2027-01-09, second review, at ddb974e
This looked where the review above didn't: `Excused` among latecomers, `MaxOnRoute`, vehicles that come late, a street or two lined up again, wrong reports that are put right, several reports to one advice, and plans built from a known answer. It went through the Go package, with a caller that isn't committed, and ran over 5 million random parades, of which about 7,000 had 200 to 300 units. The notation and the defaults are as above.

Nothing panicked, and the slowest call took 0.3 s. Lateness alone sent nobody home and split no club, with or without a limit on the route. Two processes gave the same answers for 1,500 parades. Memory stayed under 15 MB through 600,000 reads and refusals, 20,000 reports and 20,000 parades that were opened and closed.

### Bugs
**1. An excused latecomer takes the place of a punctual unit, which is sent home.** Unlike the known breaches of rule 6, this needs no withdrawal.
- Input: `R R W W B F`, gap 2. Before the first advice, 1 is missing and excused, and 2 hasn't reported. 0 and 3 cross. 1 reports ready, and 2 does once 1 has crossed.
- Right: the band, 4, takes part, and the route ends as 0, 3, 2, 4, 5. It was ready all along and isn't excused, so room is kept for it, and none for 1. By rule 6, a latecomer never costs another unit its place. That's also the route if 2 reports ready just before 1. NOTES.md gives a contested place to the unit that's in the running order, but neither was in it when 1 came.
- Seen: 1 is called at once, and the band is sent home. The route ends as 0, 3, 1, 2, 5.
- Also: `B W RF`, with 0 missing and excused before the first advice. While 1 is moving, the closing float breaks down, so its riders, 2, wait for it. 1 crosses, and 0 reports ready and is called. Once the float is ready again, the punctual riders are sent home. Without the breakdown, they go and 0 is sent home.

**2. Lining up two streets splits a club that could go whole.**
- Input: `F1F FF1 F F1 F`. Before the first advice, street 0 is lined up as 2, 1, 4, 6, and street 1 as 3, 5, 0.
- Right: 2, 3, 5, 0, 1, 4, 6, which keeps every club together, as SPEC.md asks. There are only seven plain floats, all are ready and nobody has been called. NOTES.md doesn't move other clubs to mend a split, but here no club needed splitting, and the marshals can't report both streets at once.
- Seen: the route ends as 2, 3, 1, 4, 5, 0, 6, with two other clubs between 1 and 0.
- Also: the order of the same two reports can decide it. In `F1 FF1 FFF2 F1F2 F`, street 1 stands as 6, 0, 2 and street 2 as 7, 5. If street 1 is reported first, the route is 1, 6, 7, 3, 4, 5, 0, 2, 8, which parts 1 from 2. If street 2 is, it's 6, 7, 0, 1, 2, 3, 4, 5, 8.

**3. A wrong `LineUp` that's put right at once sends most of the closing float's club to the head of the parade.** This was found once in 170,000 tries.
- Input: `RF M F1RF1 C2RC2F2M2M2`. Before the first advice, 4 is missing, and street 2 is lined up as 6, 9, 8, 10, 11 and then as planned, 6, 8, 9, 10, 11. 4 reports ready once nobody is moving.
- Right: 0 to 11 in order, as without the two `LineUp`s. NOTES.md has the closing float's club wait while another club's unit is held, and lets others go between it and that float only if it has to be split.
- Seen: the route ends as 6, 7, 8, 9, 0, 1, 2, 3, 4, 5, 10, 11.

### For the owner to decide
These follow README.md or NOTES.md, but could hurt.
- **Should a wrong `CrossedAnyway` or `PastStart` be possible to take back?** In `F F W F`, 0 is broken down and 2 is called. `CrossedAnyway` is misheard as being about 0. Once 2 has crossed, 1 is called, though 0 still stands in its way. `BrokenDown` for 0 and a `LineUp` that lists it are both refused, so 0 can't be put back in its street or ever be called.
- **Should advice say when it sends a unit home only because the search gave up?** That happens with as few as 27 units. Take `B WW R WW B WW R W W`, then 14 clubs of one band each and a closing `M`, with gap 2. Withdraw 1, 2, 4, 5, 7 and 8 before the first advice. Both riders are held with no safe place and sent home, though 3, 9, 10, 11 and then all the bands is safe. With 10 of those clubs, everybody goes.
- **Should a punctual vehicle be sent home because a latecomer parks behind it?** In `R F M F`, 1 hasn't come and is reported as cleared, and 0 crosses. 1 comes, and the street is lined up as 2, 1, 3. The very next advice sends the music float home, before 1 has even reported ready. It has to be pulled out of the street anyway, and would be safe behind 1. Rule 7 leaves out streets that don't stand as planned, but a late float can seldom get into its planned place.
- **Should excusing a spacer cost its club a punctual unit?** In `BWWC`, gap 2, 2 is late and excused. 1 is called ahead of the band, and 2 reports ready once 1 has crossed. The band is sent home, though the closing float had to wait for 2 in any case. Nothing takes an `Excused` back, not even `Ready`.
- **Should a unit be sent home while the route is full?** In `R W B F` with `MaxOnRoute` 1, 1 is withdrawn and 0 crosses. The band is sent home at once. Nobody can be called until 0 finishes, and by then the band would have been safe.
