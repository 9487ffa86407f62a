package parade

import (
	"fmt"
	"math/rand"
	"slices"
	"testing"
	"time"
)

func expectNoCircle(t *testing.T, board Board) {
	t.Helper()
	causes := map[UnitID]UnitID{}
	for _, hold := range board.Held {
		if hold.Cause != hold.Unit {
			causes[hold.Unit] = hold.Cause
		}
	}
	for start := range causes {
		id, isHeldUp := start, true
		for range len(causes) + 1 {
			if id, isHeldUp = causes[id]; !isHeldUp {
				break
			}
		}
		if isHeldUp {
			t.Fatalf("the causes from unit %d go in a circle", start)
		}
	}
}

// With 300 units and too few spacers, many are late, excused or reinstated, and streets are shuffled.
func TestBadDaysWithContestedPlaces(t *testing.T) {
	for day := *firstDay; day < *firstDay+*days; day++ {
		t.Run(fmt.Sprint("day ", day), func(t *testing.T) { runCrowded(t, rand.New(rand.NewSource(day))) })
	}
}

func runCrowded(t *testing.T, rng *rand.Rand) {
	plan := oddPlan(rng)
	p := must(New(plan))
	defer p.Close()

	var slowest time.Duration
	call := func(call func()) {
		slowest = max(slowest, timed(call))
		if slowest > time.Second {
			t.Fatalf("a call took %v", slowest)
		}
		expectNoCircle(t, must(p.Board()))
	}
	hear := func(id UnitID, news ...News) {
		for _, news := range news {
			call(func() { report(t, p, news, id) })
		}
	}

	for id := range UnitID(300) {
		report(t, p, Ready, id)
	}
	var spacers, others, parked []UnitID
	for _, id := range rng.Perm(299) {
		if unit := plan.Units[id]; unit.Kind == Walkers || unit.Kind == Float {
			spacers = append(spacers, UnitID(id))
		} else {
			others = append(others, UnitID(id))
		}
		if isVehicle(plan.Units[id]) && plan.Units[id].Street == "0" {
			parked = append(parked, UnitID(id))
		}
	}
	if plan.Units[299].Street == "0" {
		parked = slices.Insert(parked, oneOf(rng, len(parked), rng.Intn(len(parked)+1)), 299)
	}
	if rng.Intn(3) == 0 {
		call(func() { expectError(t, p.LineUp("0", parked), nil) })
	}

	others = others[:min(*rounds, len(others))]
	for at, id := range others {
		hear(id, oneOf(rng, []News{Excused}, []News{Missing}, []News{Missing, Excused}, []News{Withdrawn})...)
		if at < len(spacers) {
			hear(spacers[at], Withdrawn)
			if isVehicle(plan.Units[spacers[at]]) {
				hear(spacers[at], Cleared)
			}
		}
	}
	for _, id := range others {
		hear(id, Reinstated)
	}
	for _, id := range others {
		call(func() { must(p.Advise()) })
		board := must(p.Board())
		if !slices.Contains(board.Withdrawn, id) {
			hear(id, Ready)
		}
		if len(board.Moving) > 0 {
			hear(board.Moving[0], PastStart)
		}
	}
	t.Logf("gap %d, %d moving, %d streets: slowest %v", plan.HorseGap, plan.MaxMoving, len(plan.Streets), slowest)
}

// The clubs are parked in another order than the published one, over eight streets.
func TestLargeParadeIsLinedUpWhole(t *testing.T) {
	rng := rand.New(rand.NewSource(0))
	plan := largePlan(rng)
	plan.HorseGap = 0
	closing := UnitID(len(plan.Units) - 1)
	clubs := map[string][]UnitID{}
	for id := range closing {
		plan.Units[id].Street = oneOf(rng, plan.Streets...)
		clubs[plan.Units[id].Club] = append(clubs[plan.Units[id].Club], id)
	}
	p := must(New(plan))
	defer p.Close()
	for id := range closing + 1 {
		report(t, p, Ready, id)
	}

	streets := map[string][]UnitID{}
	for _, club := range rng.Perm(len(clubs)) {
		for _, id := range clubs[fmt.Sprint(club)] {
			if unit := plan.Units[id]; isVehicle(unit) {
				streets[unit.Street] = append(streets[unit.Street], id)
			}
		}
	}
	streets[plan.Units[closing].Street] = append(streets[plan.Units[closing].Street], closing)
	for _, street := range plan.Streets {
		expectError(t, p.LineUp(street, streets[street]), nil)
	}

	order := must(p.Board()).RunningOrder
	expectEqual(t, len(order), len(plan.Units))
	runs := slices.CompactFunc(order, func(a, b UnitID) bool { return plan.Units[a].Club == plan.Units[b].Club })
	expectEqual(t, len(runs), len(clubs)+1)
}
