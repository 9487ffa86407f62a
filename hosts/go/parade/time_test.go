package parade

import (
	"flag"
	"fmt"
	"math/rand"
	"slices"
	"syscall"
	"testing"
	"time"
)

// timed makes a call, and returns the processor time that it took. A busy machine doesn't add to that.
func timed(call func()) time.Duration {
	used := func() time.Duration {
		var usage syscall.Rusage
		must(0, syscall.Getrusage(syscall.RUSAGE_SELF, &usage))
		return time.Duration(usage.Utime.Nano() + usage.Stime.Nano())
	}
	before := used()
	call()
	return used() - before
}

func TestManyAreSentHomeInUnderASecond(t *testing.T) {
	for _, clubSize := range []int{1, 30, 300} {
		plan := Plan{Units: make([]Unit, 300), HorseGap: 1, MaxMoving: 1}
		for id := range 300 {
			plan.Streets = append(plan.Streets, fmt.Sprint(id))
			plan.Units[id] = Unit{[]Kind{Band, MusicFloat}[id%2], fmt.Sprint(id / clubSize), fmt.Sprint(id)}
		}
		plan.Units[298].Kind, plan.Units[299].Kind = Walkers, Carriage
		p := must(New(plan))
		defer p.Close()
		for id := range UnitID(300) {
			report(t, p, Ready, id)
		}
		report(t, p, Withdrawn, 298)

		took := timed(func() { expectEqual(t, len(must(p.Advise()).Withdrawn), 298) })
		if took > time.Second {
			t.Errorf("with clubs of %d, the advice took %v", clubSize, took)
		}
		expectEqual(t, must(p.Board()).Moving, []UnitID{299})
	}
}

var (
	firstDay = flag.Int64("day", 14, "the seed of the first bad day")
	days     = flag.Int64("days", 20, "how many bad days to time")
	rounds   = flag.Int("rounds", 12, "how many reports to time on each, once the parade has opened")
)

func oneOf[T any](rng *rand.Rand, choices ...T) T { return choices[rng.Intn(len(choices))] }

func isVehicle(unit Unit) bool {
	return unit.Kind == Float || unit.Kind == MusicFloat || unit.Kind == Carriage
}

// oddPlan has 300 units, and anything from no clubs to a single one.
func oddPlan(rng *rand.Rand) Plan {
	plan := Plan{HorseGap: oneOf(rng, 1, 2, 3, 8, 40), MaxMoving: oneOf(rng, 1, 4, 300), StandBy: 6}
	for street := range oneOf(rng, 1, 8, 100) {
		plan.Streets = append(plan.Streets, fmt.Sprint(street))
	}
	kinds := []Kind{oneOf(rng, Walkers, Float), oneOf(rng, Band, MusicFloat), oneOf(rng, Riders, Carriage)}
	for range rng.Intn(8) {
		kinds = append(kinds, Kind(rng.Intn(int(lastKind)+1)))
	}
	club, clubSize := 0, oneOf(rng, 1, 1, 2, 4, 12, 40, 300)
	rowSize := oneOf(rng, 1, 1, 10, 100) // Long rows of one kind leave few spacers.
	kind := oneOf(rng, kinds...)
	for len(plan.Units) < 300 {
		if rng.Intn(rowSize) == 0 || kind == Walkers || kind == Float {
			kind = oneOf(rng, kinds...)
		}
		unit := Unit{kind, fmt.Sprint(club), oneOf(rng, plan.Streets...)}
		if len(plan.Units) == 299 {
			unit.Kind = oneOf(rng, Float, MusicFloat, Carriage)
		}
		near := plan.Units[max(len(plan.Units)-plan.HorseGap, 0):]
		if slices.ContainsFunc(near, func(other Unit) bool { return tooClose(unit, other) }) {
			unit.Kind = oneOf(rng, kinds[0], kinds[0], Float)
			if len(plan.Units) == 299 {
				unit.Kind = Float
			}
		}
		plan.Units = append(plan.Units, unit)
		if rng.Intn(clubSize) == 0 {
			club++
		}
	}
	return plan
}

// On a bad day, any share of the units is silent, spacers are withdrawn or the streets are shuffled.
func TestEveryCallTakesUnderASecond(t *testing.T) {
	for day := *firstDay; day < *firstDay+*days; day++ {
		t.Run(fmt.Sprint("day ", day), func(t *testing.T) { timeBadDay(t, rand.New(rand.NewSource(day))) })
	}
}

func timeBadDay(t *testing.T, rng *rand.Rand) {
	plan := oddPlan(rng)
	p := must(New(plan))
	defer p.Close()

	var slowest time.Duration
	call := func(what string, call func()) {
		slowest = max(slowest, timed(call))
		if slowest > time.Second {
			t.Fatalf("%s took %v", what, slowest)
		}
	}
	hear := func(id UnitID, news News) { call("a report", func() { report(t, p, news, id) }) }

	silent := oneOf(rng, 0, 0.02, 0.1, 0.5, 1)
	for id := range UnitID(300) {
		if rng.Float64() >= silent {
			hear(id, Ready)
		}
	}
	spacers := slices.DeleteFunc(rng.Perm(299), func(id int) bool {
		return plan.Units[id].Kind != Walkers && plan.Units[id].Kind != Float
	})
	for _, id := range spacers[:min(oneOf(rng, 0, 1, *rounds), len(spacers))] {
		hear(UnitID(id), Withdrawn)
	}
	for _, street := range plan.Streets[:min(oneOf(rng, 0, 0, *rounds), len(plan.Streets))] {
		var vehicles []UnitID
		for _, id := range rng.Perm(299) {
			if isVehicle(plan.Units[id]) && plan.Units[id].Street == street {
				vehicles = append(vehicles, UnitID(id))
			}
		}
		if plan.Units[299].Street == street {
			vehicles = append(vehicles, 299)
		}
		call("a line-up", func() { expectError(t, p.LineUp(street, vehicles), nil) })
	}

	for range *rounds {
		call("an advice", func() { must(p.Advise()) })
		board := must(p.Board())
		held := slices.DeleteFunc(board.Held, func(hold Hold) bool { return hold.Reason != IsMissing })
		wrecks := slices.DeleteFunc(board.Withdrawn, func(id UnitID) bool { return !isVehicle(plan.Units[id]) })
		switch choice := rng.Intn(4); {
		case choice == 0 && len(wrecks) > 0:
			hear(oneOf(rng, wrecks...), Cleared)
		case choice > 1 && len(board.Moving) > 0:
			hear(board.Moving[0], PastStart)
		case len(held) > 0:
			hear(oneOf(rng, held...).Unit, oneOf(rng, Ready, Ready, Withdrawn))
		}
	}
	t.Logf("gap %d, %d moving, %d streets, %s clubs, %v silent: slowest %v",
		plan.HorseGap, plan.MaxMoving, len(plan.Streets), plan.Units[299].Club, silent, slowest)
}

// Each carriage is behind a float in a street of its own, so each needs a search of its own.
func TestManyDifferentUnitsLoseTheirPlacesInUnderASecond(t *testing.T) {
	for _, count := range []int{50, 70, 99} {
		plan := Plan{Units: make([]Unit, 300), HorseGap: count + 1, MaxMoving: 300}
		spacer := 298 - count
		for id := range spacer - count {
			plan.Units[id].Kind = Band
		}
		for at := range count {
			street := fmt.Sprint(at)
			plan.Streets = append(plan.Streets, street)
			plan.Units[spacer-count+at] = Unit{Kind: Float, Street: street}
			plan.Units[spacer+1+at] = Unit{Kind: Carriage, Street: street}
		}
		plan.Units[299] = Unit{Kind: Float, Street: "0"}
		p := must(New(plan))
		defer p.Close()
		for id := UnitID(1); id < 300; id++ {
			report(t, p, Ready, id)
		}

		slowest := max(
			timed(func() { report(t, p, Withdrawn, UnitID(spacer)) }),
			timed(func() { must(p.Advise()) }),
			timed(func() { report(t, p, Ready, 0) }),
		)
		if slowest > time.Second {
			t.Errorf("with %d carriages, a call took %v", count, slowest)
		}
		t.Logf("%d carriages: slowest %v", count, slowest)
	}
}
