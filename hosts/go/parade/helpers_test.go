package parade

import (
	"errors"
	"math/rand"
	"reflect"
	"syscall"
	"testing"
	"time"
)

// must returns the value of a call that has no reason to fail.
func must[T any](value T, err error) T {
	if err != nil {
		panic(err)
	}
	return value
}

func report(t *testing.T, p *Parade, news News, units ...UnitID) {
	t.Helper()
	for _, unit := range units {
		if err := p.Report(unit, news); err != nil {
			t.Error(err)
		}
	}
}

func expectEqual[T any](t *testing.T, got, want T) {
	t.Helper()
	if !reflect.DeepEqual(got, want) {
		t.Errorf("got %+v, want %+v", got, want)
	}
}

func expectError(t *testing.T, got, want error) {
	t.Helper()
	if !errors.Is(got, want) {
		t.Errorf("got the error %v, want %v", got, want)
	}
}

func oneOf[T any](rng *rand.Rand, choices ...T) T { return choices[rng.Intn(len(choices))] }

func isVehicle(unit Unit) bool {
	return unit.Kind == Float || unit.Kind == MusicFloat || unit.Kind == Carriage
}

func isSpacer(unit Unit) bool { return unit.Kind == Walkers || unit.Kind == Float }

func tooClose(a, b Unit) bool {
	horses := func(unit Unit) bool { return unit.Kind == Riders || unit.Kind == Carriage }
	band := func(unit Unit) bool { return unit.Kind == Band || unit.Kind == MusicFloat }
	return horses(a) && band(b) || band(a) && horses(b)
}

// closePairs returns the horses and bands that have too few units between them on the route.
func closePairs(plan Plan, route []UnitID) (pairs []Pair) {
	for at, ahead := range route {
		for between, behind := range route[at+1:] {
			if between < plan.HorseGap && tooClose(plan.Units[ahead], plan.Units[behind]) {
				pairs = append(pairs, Pair{ahead, behind})
			}
		}
	}
	return pairs
}

func expectNoCircle(t *testing.T, board Board) {
	t.Helper()
	causes := map[UnitID]UnitID{}
	for _, hold := range board.Held {
		if hold.Cause != hold.Unit {
			causes[hold.Unit] = hold.Cause
		}
	}
	for start := range causes {
		id, isHeldUp := start, true
		for range len(causes) + 1 {
			if id, isHeldUp = causes[id]; !isHeldUp {
				break
			}
		}
		if isHeldUp {
			t.Fatalf("the causes from unit %d go in a circle", start)
		}
	}
}

// timed makes a call, and returns the processor time that it took. A busy machine doesn't add to that.
func timed(call func()) time.Duration {
	used := func() time.Duration {
		var usage syscall.Rusage
		must(0, syscall.Getrusage(syscall.RUSAGE_SELF, &usage))
		return time.Duration(usage.Utime.Nano() + usage.Stime.Nano())
	}
	before := used()
	call()
	return used() - before
}
