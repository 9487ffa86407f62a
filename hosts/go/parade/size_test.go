package parade

import (
	"flag"
	"fmt"
	"math/rand"
	"slices"
	"testing"
	"time"
)

var size = flag.Int("units", 300, "the size of the large parades, by default about that of Rose Monday")

var lateParades = flag.Int64("late", 20, "how many parades to run in which everybody comes in the end")

func largePlan(rng *rand.Rand) Plan {
	plan := Plan{HorseGap: 3, MaxMoving: 4, StandBy: 6}
	for street := range 8 {
		plan.Streets = append(plan.Streets, fmt.Sprint("street ", street))
	}
	kinds := []Kind{Walkers, Walkers, Walkers, Float, Float, Band, Band, Riders, Carriage, MusicFloat}
	club := 0
	for len(plan.Units) < *size-1 {
		unit := Unit{kinds[rng.Intn(len(kinds))], fmt.Sprint(club), plan.Streets[club%8]}
		near := plan.Units[max(len(plan.Units)-plan.HorseGap, 0):]
		if !slices.ContainsFunc(near, func(other Unit) bool { return tooClose(unit, other) }) {
			plan.Units = append(plan.Units, unit)
			club += rng.Intn(4) / 3
		}
	}
	plan.Units = append(plan.Units, Unit{Kind: Float, Street: plan.Streets[0]})
	return plan
}

// One unit in ten is late, and comes at any time in the day. One in five of those never comes.
func TestLargeParades(t *testing.T) {
	for seed := range int64(5) {
		rng := rand.New(rand.NewSource(seed))
		plan := largePlan(rng)
		p := must(New(plan))
		defer p.Close()

		arrivals := make([][]UnitID, *size)
		for id := range UnitID(*size) {
			if rng.Intn(10) > 0 || id == UnitID(*size-1) {
				report(t, p, Ready, id)
			} else {
				at := rng.Intn(*size)
				arrivals[at] = append(arrivals[at], id)
			}
		}

		var slowest time.Duration
		hear := func(id UnitID, news News) {
			began := time.Now()
			report(t, p, news, id)
			expectEqual(t, must(p.Advise()).Withdrawn, nil)
			slowest = max(slowest, time.Since(began))
		}
		for tick := range 2 * *size {
			if moving := must(p.Board()).Moving; len(moving) > 0 {
				hear(moving[0], PastStart)
			}
			if tick >= *size {
				continue
			}
			for _, id := range arrivals[tick] {
				if rng.Intn(5) > 0 {
					hear(id, Ready)
					continue
				}
				hear(id, Withdrawn)
				if isVehicle(plan.Units[id]) {
					hear(id, Cleared)
				}
			}
		}

		board := must(p.Board())
		if !board.IsOver {
			t.Fatalf("seed %d: the parade is held up: %+v", seed, board.Held)
		}
		expectEqual(t, len(board.Started)+len(board.Withdrawn), *size)
		expectEqual(t, board.Started[len(board.Started)-1], UnitID(*size-1))
		expectEqual(t, closePairs(plan, board.Started), nil)

		// A club that has lost a unit may no longer be able to keep its own horses from its own band.
		hasLostUnit, hasGone := map[string]bool{}, map[string]bool{}
		for _, id := range board.Withdrawn {
			hasLostUnit[plan.Units[id].Club] = true
		}
		for at, id := range board.Started {
			club := plan.Units[id].Club
			if hasGone[club] && plan.Units[board.Started[at-1]].Club != club && !hasLostUnit[club] {
				t.Errorf("seed %d: club %s is split at unit %d", seed, club, id)
			}
			hasGone[club] = true
		}
		t.Logf("seed %d: %d withdrawn, slowest %v", seed, len(board.Withdrawn), slowest)
	}
}

// One unit in ten is a little late, and everybody comes.
func TestLatenessSendsNobodyHome(t *testing.T) {
	for seed := range *lateParades {
		rng := rand.New(rand.NewSource(seed))
		p := must(New(largePlan(rng)))
		defer p.Close()

		arrivals := map[int][]UnitID{}
		for id := range UnitID(*size) {
			if rng.Intn(10) > 0 {
				report(t, p, Ready, id)
			} else {
				at := int(id) + rng.Intn(30)
				arrivals[at] = append(arrivals[at], id)
			}
		}
		for tick := range 3 * *size {
			for _, id := range arrivals[tick] {
				report(t, p, Ready, id)
				must(p.Advise())
			}
			must(p.Advise())
			if moving := must(p.Board()).Moving; len(moving) > 0 {
				report(t, p, PastStart, moving[0])
			}
		}

		if board := must(p.Board()); len(board.Started) != *size {
			t.Errorf("seed %d: %v withdrawn, and %+v held", seed, board.Withdrawn, board.Held)
		}
	}
}

// With most spacers gone, some searches run to their limit. The parade still has to end safely.
func TestLargeParadeShortOfSpacers(t *testing.T) {
	rng := rand.New(rand.NewSource(0))
	plan := largePlan(rng)
	p := must(New(plan))
	defer p.Close()

	withdrawn := 0
	towAway := func(id UnitID) {
		withdrawn++
		if isVehicle(plan.Units[id]) {
			report(t, p, Cleared, id)
		}
	}
	for id := range UnitID(*size) {
		report(t, p, Ready, id)
	}
	for id := range UnitID(*size - 1) {
		if isSpacer(plan.Units[id]) && rng.Intn(10) < 8 {
			report(t, p, Withdrawn, id)
			towAway(id)
		}
	}

	for range 2 * *size {
		for _, id := range must(p.Advise()).Withdrawn {
			towAway(id)
		}
		if moving := must(p.Board()).Moving; len(moving) > 0 {
			report(t, p, PastStart, moving[0])
		}
	}

	board := must(p.Board())
	expectEqual(t, board.IsOver, true)
	expectEqual(t, len(board.Withdrawn), withdrawn)
	expectEqual(t, board.Started[len(board.Started)-1], UnitID(*size-1))
	expectEqual(t, closePairs(plan, board.Started), nil)
}

// The calls in one advice share its effort, and so many of them mustn't make a latecomer count more.
func TestLatecomerHoldsNobodyUpInOneLongAdvice(t *testing.T) {
	plan := Plan{Units: make([]Unit, 300), Streets: []string{"Ring"}, HorseGap: 3, MaxMoving: 300}
	plan.Units[0].Kind = Riders
	for id := 4; id < 296; id++ {
		plan.Units[id].Kind = []Kind{Band, Walkers}[id%2]
	}
	plan.Units[299] = Unit{Kind: Float, Street: "Ring"}
	p := must(New(plan))
	defer p.Close()
	for id := UnitID(1); id < 300; id++ {
		report(t, p, Ready, id)
	}

	calls := must(p.Advise()).MoveOff
	expectEqual(t, len(calls), 298)
	expectEqual(t, slices.IsSortedFunc(calls, func(a, b Call) int { return int(a.Unit - b.Unit) }), true)
}

func TestSpacerIsFetchedFromTheFarEnd(t *testing.T) {
	plan := Plan{Units: make([]Unit, 300), Streets: []string{"Ring"}, HorseGap: 1, MaxMoving: 1}
	for id := range 297 {
		plan.Units[id].Kind = Band
	}
	plan.Units[1].Kind, plan.Units[298].Kind = Walkers, Riders
	plan.Units[299] = Unit{Kind: Float, Street: "Ring"}
	p := must(New(plan))
	defer p.Close()
	report(t, p, Withdrawn, 297)

	board := must(p.Board())
	expectEqual(t, board.Held, nil)
	expectEqual(t, board.RunningOrder[295:], []UnitID{296, 1, 298, 299})
}
