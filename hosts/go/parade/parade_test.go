package parade

import (
	"fmt"
	"math"
	"reflect"
	"sync"
	"testing"
)

func smallPlan() Plan {
	return Plan{
		Units: []Unit{
			{Kind: Riders, Club: "Funken"},
			{Kind: Float, Club: "Funken", Street: "Severinstraße"},
			{Kind: Band},
			{Kind: Float, Street: "Severinstraße"},
		},
		Streets:   []string{"Severinstraße"},
		HorseGap:  1,
		MaxMoving: 2,
		StandBy:   1,
	}
}

func TestAdviceAndBoard(t *testing.T) {
	p := must(New(smallPlan()))
	defer p.Close()
	report(t, p, Ready, 0, 1, 2, 3)
	expectEqual(t, must(p.Advise()), Advice{MoveOff: []Call{{Unit: 0}, {Unit: 1}}, StandBy: []UnitID{2}})

	report(t, p, PastStart, 0)
	report(t, p, BrokenDown, 1)
	report(t, p, Ready, 1)
	report(t, p, Withdrawn, 2)
	expectEqual(t, must(p.Advise()).MoveOff, []Call{{Unit: 1, IsResumed: true}})
	expectEqual(t, must(p.Board()), Board{
		Started: []UnitID{0}, Moving: []UnitID{1}, RunningOrder: []UnitID{3}, Withdrawn: []UnitID{2},
		Route: []UnitID{0},
	})
}

// marched returns a small parade in which the first few units have crossed the start.
func marched(t *testing.T, count UnitID) *Parade {
	p := must(New(smallPlan()))
	t.Cleanup(p.Close)
	report(t, p, Ready, 0, 1, 2, 3)
	for id := range count {
		must(p.Advise())
		report(t, p, PastStart, id)
	}
	return p
}

func TestReinstated(t *testing.T) {
	p := marched(t, 1)
	report(t, p, Withdrawn, 1)
	report(t, p, Reinstated, 0, 1, 1)
	board := must(p.Board())
	expectEqual(t, board.Withdrawn, nil)
	expectEqual(t, board.Held[0], Hold{Unit: 1, Reason: IsMissing, Cause: 1})
	expectEqual(t, must(p.Advise()).MoveOff, nil)
	report(t, p, Ready, 1)
	expectEqual(t, must(p.Advise()).MoveOff, []Call{{Unit: 1, IsResumed: true}})
	expectEqual(t, p.Report(4, Reinstated).Error(), "report refused: the plan has no unit 4")

	report(t, p, PastStart, 1)
	report(t, p, Withdrawn, 2)
	expectEqual(t, must(p.Advise()).MoveOff, []Call{{Unit: 3}})
	expectEqual(t, p.Report(2, Reinstated).Error(), "report refused: nobody may be behind the closing float")
}

func TestFinished(t *testing.T) {
	p := marched(t, 3)
	report(t, p, Finished, 1)
	board := must(p.Board())
	expectEqual(t, board.Finished, []UnitID{0, 1})
	expectEqual(t, board.Route, []UnitID{2})
	expectEqual(t, p.Report(3, Finished).Error(), "report refused: unit 3 isn't on the route")
}

func TestDroppedOut(t *testing.T) {
	p := marched(t, 4)
	report(t, p, DroppedOut, 1)
	warnings := []Pair{{Ahead: 0, Behind: 2}}
	expectEqual(t, must(p.Advise()), Advice{TooClose: warnings})
	expectEqual(t, must(p.Board()), Board{
		Started: []UnitID{0, 1, 2, 3}, Route: []UnitID{0, 2, 3}, DroppedOut: []UnitID{1},
		TooClose: warnings, IsOver: true,
	})
}

func TestStop(t *testing.T) {
	p := marched(t, 2)
	expectEqual(t, must(p.Advise()).MoveOff, []Call{{Unit: 2}})
	report(t, p, DroppedOut, 1)
	expectEqual(t, must(p.Advise()), Advice{Stop: []UnitID{2}, StandBy: []UnitID{3}})
}

func TestRejoin(t *testing.T) {
	p := marched(t, 4)
	report(t, p, DroppedOut, 1)
	expectError(t, p.Rejoin(1, -1), ErrRefused)
	expectEqual(t, p.Rejoin(1, 3).Error(), "report refused: nobody may be behind the closing float")
	expectError(t, p.Rejoin(1, 0), nil)
	everybody := []UnitID{0, 1, 2, 3}
	expectEqual(t, must(p.Board()), Board{Started: everybody, Route: everybody, IsOver: true})
}

func TestCrossedAnyway(t *testing.T) {
	p := marched(t, 1)
	expectError(t, p.Report(3, CrossedAnyway), ErrRefused)
	report(t, p, CrossedAnyway, 2)
	expectEqual(t, must(p.Advise()).TooClose, []Pair{{Ahead: 0, Behind: 2}})
}

func TestCrossedAnywayAfterBeingSentHome(t *testing.T) {
	p := marched(t, 1)
	report(t, p, Withdrawn, 1)
	report(t, p, Cleared, 1)
	expectEqual(t, must(p.Advise()).Withdrawn, []UnitID{2})
	report(t, p, CrossedAnyway, 2)
	expectEqual(t, must(p.Advise()).TooClose, []Pair{{Ahead: 0, Behind: 2}})
	expectEqual(t, must(p.Board()).Withdrawn, []UnitID{1})
}

func TestMaxOnRoute(t *testing.T) {
	plan := smallPlan()
	plan.MaxOnRoute = 1
	p := must(New(plan))
	defer p.Close()
	report(t, p, Ready, 0, 1, 2, 3)
	expectEqual(t, must(p.Advise()).MoveOff, []Call{{Unit: 0}})
}

func TestHolds(t *testing.T) {
	p := must(New(smallPlan()))
	defer p.Close()
	report(t, p, BrokenDown, 1)
	report(t, p, Missing, 2)
	expectEqual(t, must(p.Board()).Held, []Hold{
		{0, ClubWaits, 1}, {1, IsBrokenDown, 1}, {2, IsMissing, 2}, {3, IsBlocked, 1},
	})

	report(t, p, Excused, 1)
	expectEqual(t, must(p.Board()).RunningOrder, []UnitID{0})
}

func TestNoSafePlace(t *testing.T) {
	p := must(New(smallPlan()))
	defer p.Close()
	report(t, p, Ready, 0, 1, 2, 3)
	must(p.Advise())
	report(t, p, Withdrawn, 1)
	report(t, p, Cleared, 1)
	report(t, p, PastStart, 0)
	expectEqual(t, must(p.Board()).Held, []Hold{{2, NoSafePlace, 2}})
	expectEqual(t, must(p.Advise()), Advice{MoveOff: []Call{{Unit: 3}}, Withdrawn: []UnitID{2}})
}

func TestKeptBack(t *testing.T) {
	plan := smallPlan()
	plan.Units[0].Club = ""
	p := must(New(plan))
	defer p.Close()
	report(t, p, Ready, 1, 3)
	expectEqual(t, must(p.Advise()).MoveOff, nil)
	expectEqual(t, must(p.Board()).Held, []Hold{{0, IsMissing, 0}, {1, IsKeptBack, 0}, {2, IsMissing, 2}})
}

func TestLineUp(t *testing.T) {
	p := must(New(smallPlan()))
	defer p.Close()
	expectError(t, p.LineUp("\xff", nil), ErrRefused)
	expectError(t, p.LineUp("", nil), ErrRefused)
	expectError(t, p.LineUp("Severinstraße", nil), ErrRefused)
	expectError(t, p.LineUp("Severinstraße", []UnitID{3, 1}), nil)
	expectEqual(t, must(p.Board()).Held, []Hold{{0, ClubWaits, 1}, {1, IsBlocked, 3}})
}

func TestBadPlans(t *testing.T) {
	for _, spoil := range []func(*Plan){
		func(plan *Plan) { *plan = Plan{} },
		func(plan *Plan) { plan.HorseGap = -1 },
		func(plan *Plan) { plan.Units[0].Kind = 99 },
		func(plan *Plan) { plan.Units[0].Club = "\xff" },
	} {
		plan := smallPlan()
		spoil(&plan)
		_, err := New(plan)
		expectError(t, err, ErrBadPlan)
	}

	plan := smallPlan()
	plan.Streets = append(plan.Streets, "Severinstraße")
	_, err := New(plan)
	expectEqual(t, err.Error(), "bad plan: the street Severinstraße is listed twice")
}

func TestNegativeGapIsNamed(t *testing.T) {
	plan := smallPlan()
	plan.HorseGap = -1
	_, err := New(plan)
	expectEqual(t, err.Error(), "bad plan: HorseGap has to be from 0 to 72057594037927936")
}

func TestEveryCountIsAcceptedOrToldItsRange(t *testing.T) {
	const largest = 1 << 56
	for field, least := range map[string]int{"HorseGap": 0, "MaxMoving": 1, "StandBy": 0, "MaxOnRoute": 0} {
		for _, count := range []int{math.MinInt, -1, least, largest, largest + 1, math.MaxInt} {
			plan := Plan{Units: []Unit{{Kind: Float, Street: "Ring"}}, Streets: []string{"Ring"}, MaxMoving: 1}
			reflect.ValueOf(&plan).Elem().FieldByName(field).SetInt(int64(count))
			p, err := New(plan)
			if least <= count && count <= largest {
				report(t, must(p, err), Ready, 0)
				expectEqual(t, must(p.Advise()).MoveOff, []Call{{Unit: 0}})
				p.Close()
			} else {
				expectError(t, err, ErrBadPlan)
				expectEqual(t, err.Error(), fmt.Sprintf("bad plan: %s has to be from %d to %d", field, least, largest))
			}
		}
	}
}

func TestEveryOtherBadValueIsNamed(t *testing.T) {
	for message, spoil := range map[string]func(*Plan){
		"unit 2 has an unknown Kind":  func(plan *Plan) { plan.Units[2].Kind = Carriage + 1 },
		"unit 1's Club isn't UTF-8":   func(plan *Plan) { plan.Units[1].Club = "\xff" },
		"unit 0's Street isn't UTF-8": func(plan *Plan) { plan.Units[0].Street = "\xff" },
		"Streets[1] isn't UTF-8":      func(plan *Plan) { plan.Streets = append(plan.Streets, "\xff") },
	} {
		plan := smallPlan()
		spoil(&plan)
		_, err := New(plan)
		expectEqual(t, err.Error(), "bad plan: "+message)
	}
}

func TestBadReportsLeaveTheParadeUsable(t *testing.T) {
	p := must(New(smallPlan()))
	defer p.Close()
	before := must(p.Board())
	expectError(t, p.Report(-1, Ready), ErrRefused)
	expectError(t, p.Report(0, lastNews+1), ErrRefused)
	expectEqual(t, p.Report(2, PastStart).Error(), "report refused: unit 2 hasn't been called to the start")
	expectEqual(t, must(p.Board()), before)
}

func TestClosed(t *testing.T) {
	p := must(New(smallPlan()))
	p.Close()
	p.Close()
	expectError(t, p.Report(0, Ready), ErrClosed)
}

func TestManyRadiosReleaseEachUnitOnce(t *testing.T) {
	plan := Plan{Units: make([]Unit, 200), Streets: []string{"Ring"}, MaxMoving: 5}
	plan.Units[199] = Unit{Kind: Float, Street: "Ring"}
	p := must(New(plan))
	defer p.Close()

	const radioCount = 8
	var radios sync.WaitGroup
	var released sync.Map
	for radio := range UnitID(radioCount) {
		radios.Add(1)
		go func() {
			defer radios.Done()
			for unit := radio; unit < 200; unit += radioCount {
				report(t, p, Ready, unit)
			}
			for !must(p.Board()).IsOver && !t.Failed() {
				for _, call := range must(p.Advise()).MoveOff {
					if _, again := released.Swap(call.Unit, true); again {
						t.Errorf("unit %d was released twice", call.Unit)
					}
					report(t, p, PastStart, call.Unit)
				}
			}
		}()
	}
	radios.Wait()

	started := must(p.Board()).Started
	expectEqual(t, len(started), 200)
	expectEqual(t, started[199], 199)
}
