package parade

import (
	"math/rand"
	"slices"
	"sync"
	"testing"
)

// Spacers and others are withdrawn and come back, in plans of any shape with 300 units.
func TestBadDaysWithReinstatements(t *testing.T) { eachDay(t, timeComebacks) }

func timeComebacks(t *testing.T, rng *rand.Rand) {
	plan := oddPlan(rng)
	day := newBadDay(t, plan)
	day.hearAllReady()
	spacers := day.shuffledSpacers(rng)
	for _, id := range append(rng.Perm(300)[:*rounds], spacers[:min(*rounds, len(spacers))]...) {
		day.hear(UnitID(id), Withdrawn)
		if isVehicle(plan.Units[id]) && rng.Intn(4) > 0 {
			day.hear(UnitID(id), Cleared)
		}
	}

	for range *rounds {
		board := day.board()
		if slices.Contains(board.Moving, 299) {
			break
		}
		id := oneOf(rng, board.Withdrawn...)
		day.hear(id, Reinstated)
		expectEqual(t, slices.Contains(day.board().Held, Hold{id, IsMissing, id}), true)
		if rng.Intn(3) > 0 {
			day.hear(id, Ready)
		}
		if len(board.Moving) > 0 {
			day.hear(board.Moving[0], PastStart)
		}
		expectEqual(t, day.advise().TooClose, nil)
	}
}

// Each radio keeps withdrawing its own unit and taking that back, while all of them ask for advice.
func TestManyRadiosReinstateTheirUnits(t *testing.T) {
	const radioCount = 8
	plan := Plan{Units: make([]Unit, radioCount+2), Streets: []string{"Ring"}, MaxMoving: radioCount}
	plan.Units[radioCount+1] = Unit{Kind: Float, Street: "Ring"}
	p := must(New(plan))
	defer p.Close()

	var radios sync.WaitGroup
	var released sync.Map
	for unit := range UnitID(radioCount) {
		radios.Add(1)
		go func() {
			defer radios.Done()
			for range 50 {
				report(t, p, Withdrawn, unit)
				report(t, p, Reinstated, unit)
				expectEqual(t, slices.Contains(must(p.Board()).Held, Hold{unit, IsMissing, unit}), true)
				report(t, p, Ready, unit)
				for _, call := range must(p.Advise()).MoveOff {
					if !call.IsResumed {
						_, again := released.Swap(call.Unit, true)
						expectEqual(t, again, false)
					}
				}
			}
		}()
	}
	radios.Wait()

	board := must(p.Board())
	expectEqual(t, len(board.Moving), radioCount)
	expectEqual(t, board.Withdrawn, nil)
}
