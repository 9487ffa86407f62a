package parade

import (
	"syscall"
	"testing"
	"time"
)

// timed makes a call, and returns the processor time that it took. A busy machine doesn't add to that.
func timed(call func()) time.Duration {
	used := func() time.Duration {
		var usage syscall.Rusage
		must(0, syscall.Getrusage(syscall.RUSAGE_SELF, &usage))
		return time.Duration(usage.Utime.Nano() + usage.Stime.Nano())
	}
	before := used()
	call()
	return used() - before
}

func TestManyAreSentHomeInUnderASecond(t *testing.T) {
	plan := Plan{Units: make([]Unit, 300), Streets: []string{"Ring"}, HorseGap: 1, MaxMoving: 1}
	for id := range 298 {
		plan.Units[id].Kind = Band
	}
	plan.Units[299] = Unit{Kind: Carriage, Street: "Ring"}
	p := must(New(plan))
	defer p.Close()
	for id := range UnitID(300) {
		report(t, p, Ready, id)
	}
	report(t, p, Withdrawn, 298)

	took := timed(func() { expectEqual(t, len(must(p.Advise()).Withdrawn), 298) })
	if took > time.Second {
		t.Errorf("the advice took %v", took)
	}
}
