package parade

import (
	"fmt"
	"math/rand"
	"slices"
	"sync"
	"testing"
	"time"
)

// Units drop out, rejoin, finish and slip across, in plans of any shape with 300 units.
func TestBadDaysOnTheRoute(t *testing.T) { eachDay(t, runBadRoute) }

func runBadRoute(t *testing.T, rng *rand.Rand) {
	plan := oddPlan(rng)
	plan.MaxOnRoute = oneOf(rng, 0, 0, 100)
	day := newBadDay(t, plan)
	day.hearAllReady()
	for id := range UnitID(1 + rng.Intn(280)) {
		day.hear(id, CrossedAnyway)
	}

	for range *rounds {
		advice := day.advise()
		board := day.board()
		expectEqual(t, advice.TooClose, closePairs(plan, board.Route))
		crossing := slices.Clone(board.Moving)
		rng.Shuffle(len(crossing), func(i, j int) { crossing[i], crossing[j] = crossing[j], crossing[i] })
		expectEqual(t, closePairs(plan, append(slices.Clone(board.Route), crossing...)), advice.TooClose)
		if len(board.Route) < 2 {
			break
		}

		// Only the end of the route matters to those who are still to come.
		last := board.Route[len(board.Route)-1]
		switch stray, choice := UnitID(rng.Intn(299)), rng.Intn(8); {
		case choice == 0:
			day.hear(oneOf(rng, board.Route...), Finished)
		case choice < 3:
			day.hear(last, DroppedOut)
		case choice < 5 && last != 299:
			unit := oneOf(rng, append(board.DroppedOut, board.Route[:len(board.Route)-1]...)...)
			if unit != 299 {
				day.call("a rejoin", func() { expectError(t, day.p.Rejoin(unit, last), nil) })
			}
		case choice < 7 && slices.Contains(board.Started, 299) && !slices.Contains(board.Started, stray):
			expectError(t, day.p.Report(stray, CrossedAnyway), ErrRefused)
		case choice < 7:
			day.hear(stray, CrossedAnyway)
		case len(crossing) > 0:
			day.hear(crossing[0], PastStart)
		}
	}
}

func TestManyAreStoppedInUnderASecond(t *testing.T) {
	for _, clubSize := range []int{1, 30, 300} {
		plan := Plan{Units: make([]Unit, 300), HorseGap: 1, MaxMoving: 300}
		for id := range 300 {
			plan.Streets = append(plan.Streets, fmt.Sprint(id))
			plan.Units[id] = Unit{[]Kind{Band, MusicFloat}[id%2], fmt.Sprint(id / clubSize), fmt.Sprint(id)}
		}
		plan.Units[0].Kind, plan.Units[1].Kind, plan.Units[299].Kind = Riders, Walkers, Float
		p := must(New(plan))
		defer p.Close()
		for id := range UnitID(300) {
			report(t, p, Ready, id)
		}
		must(p.Advise())
		report(t, p, PastStart, 0, 1)
		must(p.Advise())
		bands := must(p.Board()).Moving
		expectEqual(t, len(bands), 297)

		slowest := max(
			timed(func() { report(t, p, DroppedOut, 1) }),
			timed(func() { expectEqual(t, must(p.Advise()), Advice{Stop: bands}) }),
			timed(func() { report(t, p, Finished, 0) }),
			timed(func() { expectEqual(t, len(must(p.Advise()).MoveOff), 297) }),
		)
		if slowest > time.Second {
			t.Errorf("with clubs of %d, a call took %v", clubSize, slowest)
		}
		t.Logf("clubs of %d: slowest %v", clubSize, slowest)
	}
}

// Each radio keeps taking its own spacer out from between horses and a band, and putting it back.
func TestManyRadiosMendTheirGaps(t *testing.T) {
	const radioCount = 8
	plan := Plan{Streets: []string{"Ring"}, HorseGap: 1, MaxMoving: 1}
	for range radioCount {
		plan.Units = append(plan.Units, Unit{Kind: Riders}, Unit{}, Unit{Kind: Band}, Unit{})
	}
	plan.Units = append(plan.Units, Unit{Kind: Float, Street: "Ring"})
	p := must(New(plan))
	defer p.Close()
	for id := range UnitID(len(plan.Units)) {
		report(t, p, CrossedAnyway, id)
	}
	before := must(p.Board())

	var radios sync.WaitGroup
	for radio := range UnitID(radioCount) {
		radios.Add(1)
		go func() {
			defer radios.Done()
			riders, spacer, band := 4*radio, 4*radio+1, 4*radio+2
			for range 50 {
				report(t, p, DroppedOut, spacer)
				expectEqual(t, slices.Contains(must(p.Advise()).TooClose, Pair{riders, band}), true)
				expectError(t, p.Rejoin(spacer, riders), nil)
			}
		}()
	}
	radios.Wait()
	expectEqual(t, must(p.Board()), before)
}
