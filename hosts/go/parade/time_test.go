package parade

import (
	"fmt"
	"math/rand"
	"slices"
	"testing"
	"time"
)

func TestManyAreSentHomeInUnderASecond(t *testing.T) {
	for _, clubSize := range []int{1, 30, 300} {
		plan := Plan{Units: make([]Unit, 300), HorseGap: 1, MaxMoving: 1}
		for id := range 300 {
			plan.Streets = append(plan.Streets, fmt.Sprint(id))
			plan.Units[id] = Unit{[]Kind{Band, MusicFloat}[id%2], fmt.Sprint(id / clubSize), fmt.Sprint(id)}
		}
		plan.Units[298].Kind, plan.Units[299].Kind = Walkers, Carriage
		p := must(New(plan))
		defer p.Close()
		for id := range UnitID(300) {
			report(t, p, Ready, id)
		}
		report(t, p, Withdrawn, 298)

		took := timed(func() { expectEqual(t, len(must(p.Advise()).Withdrawn), 298) })
		if took > time.Second {
			t.Errorf("with clubs of %d, the advice took %v", clubSize, took)
		}
		expectEqual(t, must(p.Board()).Moving, []UnitID{299})
	}
}

// On a bad day, any share of the units is silent, spacers are withdrawn or the streets are shuffled.
func TestEveryCallTakesUnderASecond(t *testing.T) { eachDay(t, timeBadDay) }

func timeBadDay(t *testing.T, rng *rand.Rand) {
	plan := oddPlan(rng)
	day := newBadDay(t, plan)

	silent := oneOf(rng, 0, 0.02, 0.1, 0.5, 1)
	t.Logf("%v silent", silent)
	for id := range UnitID(300) {
		if rng.Float64() >= silent {
			day.hear(id, Ready)
		}
	}
	spacers := day.shuffledSpacers(rng)
	for _, id := range spacers[:min(oneOf(rng, 0, 1, *rounds), len(spacers))] {
		day.hear(UnitID(id), Withdrawn)
	}
	for _, street := range plan.Streets[:min(oneOf(rng, 0, 0, *rounds), len(plan.Streets))] {
		var vehicles []UnitID
		for _, id := range rng.Perm(299) {
			if isVehicle(plan.Units[id]) && plan.Units[id].Street == street {
				vehicles = append(vehicles, UnitID(id))
			}
		}
		if plan.Units[299].Street == street {
			vehicles = append(vehicles, 299)
		}
		day.lineUp(street, vehicles)
	}

	for range *rounds {
		day.advise()
		board := day.board()
		held := slices.DeleteFunc(board.Held, func(hold Hold) bool { return hold.Reason != IsMissing })
		wrecks := slices.DeleteFunc(board.Withdrawn, func(id UnitID) bool { return !isVehicle(plan.Units[id]) })
		switch choice := rng.Intn(4); {
		case choice == 0 && len(wrecks) > 0:
			day.hear(oneOf(rng, wrecks...), Cleared)
		case choice > 1 && len(board.Moving) > 0:
			day.hear(board.Moving[0], PastStart)
		case len(held) > 0:
			day.hear(oneOf(rng, held...).Unit, oneOf(rng, Ready, Ready, Withdrawn))
		}
	}
}

// Each carriage is behind a float in a street of its own, so each needs a search of its own.
func TestManyDifferentUnitsLoseTheirPlacesInUnderASecond(t *testing.T) {
	for _, count := range []int{50, 70, 99} {
		plan := Plan{Units: make([]Unit, 300), HorseGap: count + 1, MaxMoving: 300}
		spacer := 298 - count
		for id := range spacer - count {
			plan.Units[id].Kind = Band
		}
		for at := range count {
			street := fmt.Sprint(at)
			plan.Streets = append(plan.Streets, street)
			plan.Units[spacer-count+at] = Unit{Kind: Float, Street: street}
			plan.Units[spacer+1+at] = Unit{Kind: Carriage, Street: street}
		}
		plan.Units[299] = Unit{Kind: Float, Street: "0"}
		p := must(New(plan))
		defer p.Close()
		for id := UnitID(1); id < 300; id++ {
			report(t, p, Ready, id)
		}

		slowest := max(
			timed(func() { report(t, p, Withdrawn, UnitID(spacer)) }),
			timed(func() { must(p.Advise()) }),
			timed(func() { report(t, p, Ready, 0) }),
		)
		if slowest > time.Second {
			t.Errorf("with %d carriages, a call took %v", count, slowest)
		}
		t.Logf("%d carriages: slowest %v", count, slowest)
	}
}
