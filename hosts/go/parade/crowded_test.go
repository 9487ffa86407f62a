package parade

import (
	"fmt"
	"math/rand"
	"slices"
	"testing"
)

// With 300 units and too few spacers, many are late, excused or reinstated, and streets are shuffled.
func TestBadDaysWithContestedPlaces(t *testing.T) { eachDay(t, runCrowded) }

func runCrowded(t *testing.T, rng *rand.Rand) {
	plan := oddPlan(rng)
	day := newBadDay(t, plan)
	day.hearAllReady()
	var spacers, others, parked []UnitID
	for _, id := range rng.Perm(299) {
		if isSpacer(plan.Units[id]) {
			spacers = append(spacers, UnitID(id))
		} else {
			others = append(others, UnitID(id))
		}
		if isVehicle(plan.Units[id]) && plan.Units[id].Street == "0" {
			parked = append(parked, UnitID(id))
		}
	}
	if plan.Units[299].Street == "0" {
		parked = slices.Insert(parked, oneOf(rng, len(parked), rng.Intn(len(parked)+1)), 299)
	}
	if rng.Intn(3) == 0 {
		day.lineUp("0", parked)
	}

	others = others[:min(*rounds, len(others))]
	for at, id := range others {
		day.hear(id, oneOf(rng, []News{Excused}, []News{Missing}, []News{Missing, Excused}, []News{Withdrawn})...)
		if at < len(spacers) {
			day.hear(spacers[at], Withdrawn)
			if isVehicle(plan.Units[spacers[at]]) {
				day.hear(spacers[at], Cleared)
			}
		}
	}
	for _, id := range others {
		day.hear(id, Reinstated)
	}
	for _, id := range others {
		day.advise()
		board := day.board()
		if !slices.Contains(board.Withdrawn, id) {
			day.hear(id, Ready)
		}
		if len(board.Moving) > 0 {
			day.hear(board.Moving[0], PastStart)
		}
	}
}

// The clubs are parked in another order than the published one, over eight streets.
func TestLargeParadeIsLinedUpWhole(t *testing.T) {
	rng := rand.New(rand.NewSource(0))
	plan := largePlan(rng)
	plan.HorseGap = 0
	closing := UnitID(len(plan.Units) - 1)
	clubs := map[string][]UnitID{}
	for id := range closing {
		plan.Units[id].Street = oneOf(rng, plan.Streets...)
		clubs[plan.Units[id].Club] = append(clubs[plan.Units[id].Club], id)
	}
	p := must(New(plan))
	defer p.Close()
	for id := range closing + 1 {
		report(t, p, Ready, id)
	}

	streets := map[string][]UnitID{}
	for _, club := range rng.Perm(len(clubs)) {
		for _, id := range clubs[fmt.Sprint(club)] {
			if unit := plan.Units[id]; isVehicle(unit) {
				streets[unit.Street] = append(streets[unit.Street], id)
			}
		}
	}
	streets[plan.Units[closing].Street] = append(streets[plan.Units[closing].Street], closing)
	for _, street := range plan.Streets {
		expectError(t, p.LineUp(street, streets[street]), nil)
	}

	order := must(p.Board()).RunningOrder
	expectEqual(t, len(order), len(plan.Units))
	runs := slices.CompactFunc(order, func(a, b UnitID) bool { return plan.Units[a].Club == plan.Units[b].Club })
	expectEqual(t, len(runs), len(clubs)+1)
}
