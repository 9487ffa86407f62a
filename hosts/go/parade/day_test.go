package parade

import (
	"flag"
	"fmt"
	"math/rand"
	"slices"
	"testing"
	"time"
)

var (
	firstDay = flag.Int64("day", 14, "the seed of the first bad day")
	days     = flag.Int64("days", 20, "how many bad days to time")
	rounds   = flag.Int("rounds", 12, "how many reports to time on each, once the parade has opened")
)

// badDay is a parade of 300 units, in which every call is timed and every board is checked for circles.
type badDay struct {
	t       *testing.T
	plan    Plan
	p       *Parade
	slowest time.Duration
}

// eachDay runs a subtest for each seed that the flags ask for.
func eachDay(t *testing.T, run func(*testing.T, *rand.Rand)) {
	for seed := *firstDay; seed < *firstDay+*days; seed++ {
		t.Run(fmt.Sprint("day ", seed), func(t *testing.T) { run(t, rand.New(rand.NewSource(seed))) })
	}
}

func newBadDay(t *testing.T, plan Plan) *badDay {
	day := &badDay{t: t, plan: plan, p: must(New(plan))}
	t.Cleanup(func() {
		day.p.Close()
		t.Logf("gap %d, %d moving, %d streets, %s clubs: slowest %v",
			plan.HorseGap, plan.MaxMoving, len(plan.Streets), plan.Units[299].Club, day.slowest)
	})
	return day
}

func (day *badDay) call(what string, call func()) {
	day.slowest = max(day.slowest, timed(call))
	if day.slowest > time.Second {
		day.t.Fatalf("%s took %v", what, day.slowest)
	}
	expectNoCircle(day.t, day.board())
}

func (day *badDay) hear(id UnitID, news ...News) {
	for _, news := range news {
		day.call("a report", func() { report(day.t, day.p, news, id) })
	}
}

func (day *badDay) hearAllReady() {
	for id := range UnitID(300) {
		day.hear(id, Ready)
	}
}

func (day *badDay) lineUp(street string, vehicles []UnitID) {
	day.call("a line-up", func() { expectError(day.t, day.p.LineUp(street, vehicles), nil) })
}

func (day *badDay) advise() (advice Advice) {
	day.call("an advice", func() { advice = must(day.p.Advise()) })
	return advice
}

func (day *badDay) board() Board { return must(day.p.Board()) }

// shuffledSpacers returns the spacers apart from the closing float, in any order.
func (day *badDay) shuffledSpacers(rng *rand.Rand) []int {
	return slices.DeleteFunc(rng.Perm(299), func(id int) bool { return !isSpacer(day.plan.Units[id]) })
}

// oddPlan has 300 units, and anything from no clubs to a single one.
func oddPlan(rng *rand.Rand) Plan {
	plan := Plan{HorseGap: oneOf(rng, 1, 2, 3, 8, 40), MaxMoving: oneOf(rng, 1, 4, 300), StandBy: 6}
	for street := range oneOf(rng, 1, 8, 100) {
		plan.Streets = append(plan.Streets, fmt.Sprint(street))
	}
	kinds := []Kind{oneOf(rng, Walkers, Float), oneOf(rng, Band, MusicFloat), oneOf(rng, Riders, Carriage)}
	for range rng.Intn(8) {
		kinds = append(kinds, Kind(rng.Intn(int(lastKind)+1)))
	}
	club, clubSize := 0, oneOf(rng, 1, 1, 2, 4, 12, 40, 300)
	rowSize := oneOf(rng, 1, 1, 10, 100) // Long rows of one kind leave few spacers.
	kind := oneOf(rng, kinds...)
	for len(plan.Units) < 300 {
		if rng.Intn(rowSize) == 0 || kind == Walkers || kind == Float {
			kind = oneOf(rng, kinds...)
		}
		unit := Unit{kind, fmt.Sprint(club), oneOf(rng, plan.Streets...)}
		if len(plan.Units) == 299 {
			unit.Kind = oneOf(rng, Float, MusicFloat, Carriage)
		}
		near := plan.Units[max(len(plan.Units)-plan.HorseGap, 0):]
		if slices.ContainsFunc(near, func(other Unit) bool { return tooClose(unit, other) }) {
			unit.Kind = oneOf(rng, kinds[0], kinds[0], Float)
			if len(plan.Units) == 299 {
				unit.Kind = Float
			}
		}
		plan.Units = append(plan.Units, unit)
		if rng.Intn(clubSize) == 0 {
			club++
		}
	}
	return plan
}
