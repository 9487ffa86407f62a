package parade

import (
	"fmt"
	"math/rand"
	"slices"
	"sync"
	"testing"
	"time"
)

// Spacers and others are withdrawn and come back, in plans of any shape with 300 units.
func TestBadDaysWithReinstatements(t *testing.T) {
	for day := *firstDay; day < *firstDay+*days; day++ {
		t.Run(fmt.Sprint("day ", day), func(t *testing.T) { timeComebacks(t, rand.New(rand.NewSource(day))) })
	}
}

func timeComebacks(t *testing.T, rng *rand.Rand) {
	plan := oddPlan(rng)
	p := must(New(plan))
	defer p.Close()

	var slowest time.Duration
	call := func(what string, call func()) {
		slowest = max(slowest, timed(call))
		if slowest > time.Second {
			t.Fatalf("%s took %v", what, slowest)
		}
	}
	hear := func(id UnitID, news News) { call("a report", func() { report(t, p, news, id) }) }

	for id := range UnitID(300) {
		hear(id, Ready)
	}
	spacers := slices.DeleteFunc(rng.Perm(299), func(id int) bool {
		return plan.Units[id].Kind != Walkers && plan.Units[id].Kind != Float
	})
	for _, id := range append(rng.Perm(300)[:*rounds], spacers[:min(*rounds, len(spacers))]...) {
		hear(UnitID(id), Withdrawn)
		if isVehicle(plan.Units[id]) && rng.Intn(4) > 0 {
			hear(UnitID(id), Cleared)
		}
	}

	for range *rounds {
		board := must(p.Board())
		if slices.Contains(board.Moving, 299) {
			break
		}
		id := oneOf(rng, board.Withdrawn...)
		hear(id, Reinstated)
		expectEqual(t, slices.Contains(must(p.Board()).Held, Hold{id, IsMissing, id}), true)
		if rng.Intn(3) > 0 {
			hear(id, Ready)
		}
		if len(board.Moving) > 0 {
			hear(board.Moving[0], PastStart)
		}
		call("an advice", func() { expectEqual(t, must(p.Advise()).TooClose, nil) })
	}
	t.Logf("gap %d, %d moving, %d streets: slowest %v", plan.HorseGap, plan.MaxMoving, len(plan.Streets), slowest)
}

// Each radio keeps withdrawing its own unit and taking that back, while all of them ask for advice.
func TestManyRadiosReinstateTheirUnits(t *testing.T) {
	const radioCount = 8
	plan := Plan{Units: make([]Unit, radioCount+2), Streets: []string{"Ring"}, MaxMoving: radioCount}
	plan.Units[radioCount+1] = Unit{Kind: Float, Street: "Ring"}
	p := must(New(plan))
	defer p.Close()

	var radios sync.WaitGroup
	var released sync.Map
	for unit := range UnitID(radioCount) {
		radios.Add(1)
		go func() {
			defer radios.Done()
			for range 50 {
				report(t, p, Withdrawn, unit)
				report(t, p, Reinstated, unit)
				expectEqual(t, slices.Contains(must(p.Board()).Held, Hold{unit, IsMissing, unit}), true)
				report(t, p, Ready, unit)
				for _, call := range must(p.Advise()).MoveOff {
					if !call.IsResumed {
						_, again := released.Swap(call.Unit, true)
						expectEqual(t, again, false)
					}
				}
			}
		}()
	}
	radios.Wait()

	board := must(p.Board())
	expectEqual(t, len(board.Moving), radioCount)
	expectEqual(t, board.Withdrawn, nil)
}
