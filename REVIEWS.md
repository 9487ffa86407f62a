# Reviews

## 2027-01-09, at e1197a8
Tried through the Go package, with a caller that isn't committed: about 4 million random parades of up to 60 units. They had lateness, stalls, withdrawals that were taken back, shuffled streets, mishaps on the route and each report given twice. Where somebody was sent home after one or two mishaps, a search of all orders looked for a place. Also tried: two parades of 1,000 units (slowest call 0.7 s), counts of 2^56, odd names and numbers, eight goroutines at once, and the gaps that README.md and NOTES.md name. Nothing panicked, and no parade was found that the marshals couldn't end.

Plans below are in the tests' notation (core/sketch.tests). Unless it says otherwise, the gap is 1, one unit moves at a time, two stand by and everybody is ready at first. Once the parade is open, advice is asked after each report, and units cross as they're called.

### Bugs
**1. Two withdrawals are both taken back in time, and one of the units is still sent home.**
- Input: `W RWB F`. While 0 is moving, 1 and 2 are withdrawn. Then 1 is reinstated, 2 is reinstated and 2 reports ready. 0 crosses, and 1 reports ready.
- Right: the route ends as 0, 1, 2, 3, 4. The ticket says that a reinstated unit's club waits for it and room is kept for it. The marshals excused nobody, and with both back, waiting costs nobody a place, so NOTES.md's exception has no reason to apply. That's also the route if 2 is reinstated before 1, or if both are only `Missing`.
- Seen: 2 is called without waiting for the riders, 1. They're held with no safe place and then sent home, and the route ends as 0, 2, 3, 4. Neither the advice nor the board ever says that 1 counts as excused.

**2. A latecomer costs a punctual unit its place,** against rule 6. NOTES.md knows of both cases, and both still happen. In each, the unit that was in the running order should have kept a place.
- `BW F WM FM1 M2WWC2`, gap 2, two moving. Before the first advice, 0 is missing and 5, 9 and 1 are withdrawn. The order is 2, 6, 7, 4, 3, 8, 10. But 8 is called after 7 while 4 is kept back for 0, and then 4 has no place. 0 reports ready once 8 has crossed, and both 0 and 4 are sent home.
- `C1WF1 M2 MW WF2RRRF2`, gap 2. 0 has crossed and 1 is moving. 2 is missing, 5 to 9 are withdrawn, 7 is cleared and 1 crosses. The order is 10, 11. 2 reports ready and crosses, 3 is sent home and 4 is called. Once 4 has crossed and 3 is cleared, 10 is sent home.

**3. After a withdrawal is taken back, a club is split that could go whole.**
- Input: `F1 RC1 WBM2`. Before the first advice, 3 is withdrawn and then reinstated. It reports ready once two units have crossed.
- Right: 0, 1, 2, 3, 4, 5, as when 3 is only `Missing`. The ticket makes it a latecomer like any other, and NOTES.md splits a club that fits nowhere only when nobody is missing any more.
- Seen: the first advice calls the riders, 1, without their carriage, and the route ends as 1, 0, 2, 3, 4, 5.

**4. The board's reasons go in a circle.** The last session's closing note has a longer case, which also still happens.
- Input: `BFBB MFF W C`, gap 2, two moving, nobody standing by. Before the first advice, the street is lined up as 5, 6, 1, 4, 8. Then 5 crosses anyway, 7 is missing and 3 crosses anyway.
- Right: 6 is ready, first in its street and safe to call. Either it's called, or its hold leads to something that the marshals can mend.
- Seen: nobody is called. 6 waits for 4, 4 is blocked by 6, and every other hold but 7's leads into that circle. The parade goes on when 7 reports ready, though no hold names 7. This was found once in a million tries.

### For the owner to decide
These follow README.md or NOTES.md, but could hurt.
- **Should a unit that was sent home and crosses all the same raise a warning?** In `B W R F`, 0 crosses and 1 is withdrawn, so advice sends the riders home and calls the closing float. If they ride on directly behind the band, `CrossedAnyway` is refused and `TooClose` stays empty. To get the warning, the marshals have to report 3 as `Missing`, reinstate 2 and report it again.
- **Should one misheard number be able to end the parade?** In `W R W B F`, 0 and 1 have crossed, and 2 is withdrawn by mistake. The very next advice sends the band home and calls the closing float, and `Reinstated` is refused from then on, unless that float is stopped before it crosses. This is NOTES.md's first open question.
- **Should a club that has set off wait a moment for a unit that would otherwise be sent home?** In `RRW B F`, 1 is reported `Missing` while 0 is moving. 0 crosses, 2 is called, and 1 reports ready. It's sent home. A short stall after its call does the same. Rule 7 and README.md's "Lateness alone sends nobody home" don't mention this case of a unit that was ready and is then late.
- **Should a band be sent home because a spacer overtook the horses?** In `R W B F` with two moving, 1 crosses just before 0. The band is sent home at once, without waiting for the riders to finish or for a `Rejoin` to put them back in order.
- **Should a wrong `Finished` be possible to take back?** In `R W B F`, 0 crosses and is reported as finished by mistake, and 1 is withdrawn. The band is called directly behind the riders with no warning, and `Rejoin` is refused for them.
- **How does a drop-out come back when only the closing float is on the route?** In `W R W M`, everybody crosses, 1 drops out and 2 finishes. No `Rejoin` for 1 is taken, so riders who get in just ahead of the music float raise no warning.
- **Is a repeated report "harmless" if it changes who is called?** In `BWC F1WR RR C` with three moving, 0 and 1 are missing and 2 is withdrawn before the first advice, which calls 5, 3 and 4. After `Missing` for 5, the riders 6 and 7 are kept back for 0. If that report comes twice in a row, 6 is called. Such cases were rare, and in none did the repeat change how many were sent home.
