// Package parade calls the units of a carnival parade out of their side streets.
//
// It only converts values. Every decision is made in the Stet library.
package parade

// #cgo LDFLAGS: ${SRCDIR}/built/libparade.a
// #include "library.h"
import "C"

import (
	_ "embed"
	"fmt"
	"runtime"
	"sync"
	"unicode/utf8"
	"unsafe"
)

// Go's cache doesn't look at an archive in LDFLAGS, so this makes it notice each new build.
//
//go:embed built/libparade.a
var _ string

// Parade is one parade in progress. Several goroutines may use it at once.
type Parade struct {
	mutex  sync.Mutex
	heap   *C.parade_Heap // Holds all of the library's memory for this parade. It's nil once closed.
	handle C.parade_Parade
}

// New checks a plan, and returns a parade in which nobody is ready yet. Close it when it's over.
func New(plan Plan) (*Parade, error) {
	if err := checkValues(plan); err != nil {
		return nil, err
	}
	var pins runtime.Pinner
	defer pins.Unpin()
	input := planToC(&pins, plan)

	// The library keeps pointers to its heap, so that has to be in C's memory.
	p := &Parade{heap: (*C.parade_Heap)(C.calloc(1, C.sizeof_parade_Heap))}
	err := p.locked(func() error {
		var result C.parade_ParadeOrPlanError
		status := C.parade_try_Parade_new(p.heap, &input, &result)
		if err := check(status); err != nil {
			return err
		}

		value := unsafe.Pointer(&result.anon0)
		if result.kind == C.parade_ParadeOrPlanError_failed {
			var text C.parade_Text
			status := C.parade_try_plan_error_text(p.heap, (*C.parade_PlanError)(value), &text)
			return p.failure(ErrBadPlan, status, &text)
		}
		p.handle = *(*C.parade_Parade)(value)
		return nil
	})
	if err != nil {
		p.Close()
		return nil, err
	}
	return p, nil
}

// checkValues refuses what the library's types can't hold. It would stop without saying where.
func checkValues(plan Plan) error {
	for id, unit := range plan.Units {
		switch {
		case unit.Kind > lastKind:
			return fmt.Errorf("%w: unit %d has an unknown Kind", ErrBadPlan, id)
		case !utf8.ValidString(unit.Club):
			return fmt.Errorf("%w: unit %d's Club isn't UTF-8", ErrBadPlan, id)
		case !utf8.ValidString(unit.Street):
			return fmt.Errorf("%w: unit %d's Street isn't UTF-8", ErrBadPlan, id)
		}
	}
	for at, name := range plan.Streets {
		if !utf8.ValidString(name) {
			return fmt.Errorf("%w: Streets[%d] isn't UTF-8", ErrBadPlan, at)
		}
	}
	return nil
}

// Close frees the parade's memory. It's harmless to call it again.
func (p *Parade) Close() {
	p.mutex.Lock()
	defer p.mutex.Unlock()
	if p.heap != nil {
		C.parade_free_heap(p.heap)
		C.free(unsafe.Pointer(p.heap))
		p.heap = nil
	}
}

// Report takes in news of a unit. It's harmless to give the same news twice in a row.
func (p *Parade) Report(unit UnitID, news News) error {
	// The library would stop on a value that isn't a News, and the parade would be lost.
	if news > lastNews {
		return fmt.Errorf("%w: %d isn't a kind of news", ErrRefused, news)
	}
	return p.locked(func() error {
		var result C.parade_NothingOrRefusal
		status := C.parade_try_Parade_report(p.heap, &p.handle, C.int64_t(unit), C.parade_News(news), &result)
		return p.refusal(status, &result)
	})
}

// LineUp takes in all of a street's vehicles as they really stand, beginning at the way out.
func (p *Parade) LineUp(street string, vehicles []UnitID) error {
	// The library would stop on text that isn't UTF-8, and the parade would be lost.
	if !utf8.ValidString(street) {
		return fmt.Errorf("%w: the street's name isn't UTF-8", ErrRefused)
	}
	var pins runtime.Pinner
	defer pins.Unpin()
	name, ids := strToC(&pins, street), idsToC(&pins, vehicles)

	return p.locked(func() error {
		var result C.parade_NothingOrRefusal
		return p.refusal(C.parade_try_Parade_line_up(p.heap, &p.handle, name, ids, &result), &result)
	})
}

// Rejoin takes in that a unit, which is on the route or has dropped out, is now directly behind
// another that's on the route. It's harmless to repeat.
func (p *Parade) Rejoin(unit, behind UnitID) error {
	return p.locked(func() error {
		var result C.parade_NothingOrRefusal
		status := C.parade_try_Parade_rejoin(p.heap, &p.handle, C.int64_t(unit), C.int64_t(behind), &result)
		return p.refusal(status, &result)
	})
}

// Advise stops the calls that aren't safe any more, and calls everybody who can go now. The first
// advice opens the parade, and after that, ask again after every report.
func (p *Parade) Advise() (advice Advice, err error) {
	err = p.locked(func() error {
		var result C.parade_Advice
		if err := check(C.parade_try_Parade_advise(p.heap, &p.handle, &result)); err != nil {
			return err
		}
		advice = adviceFromC(result)
		return check(C.parade_try_drop_Advice(p.heap, &result))
	})
	return advice, err
}

// Board shows where everybody is, without calling anyone.
func (p *Parade) Board() (board Board, err error) {
	err = p.locked(func() error {
		var result C.parade_Board
		if err := check(C.parade_try_Parade_board(p.heap, &p.handle, &result)); err != nil {
			return err
		}
		board = boardFromC(result)
		return check(C.parade_try_drop_Board(p.heap, &result))
	})
	return board, err
}

// locked runs calls with the parade to itself. It stays on one thread, since the reason why a call
// stopped belongs to the thread.
func (p *Parade) locked(calls func() error) error {
	p.mutex.Lock()
	defer p.mutex.Unlock()
	if p.heap == nil {
		return ErrClosed
	}
	runtime.LockOSThread()
	defer runtime.UnlockOSThread()
	return calls()
}

func check(status C.parade_TryStatus) error {
	switch status {
	case C.parade_RETURNED:
		return nil
	case C.parade_HEAP_LOST:
		return fmt.Errorf("%w in an earlier call", ErrStopped)
	default:
		return fmt.Errorf("%w: %s", ErrStopped, C.GoString(C.parade_stopped()))
	}
}

// refusal returns the error, if any, of a call that reported something.
func (p *Parade) refusal(status C.parade_TryStatus, result *C.parade_NothingOrRefusal) error {
	if err := check(status); err != nil || result.kind == C.parade_NothingOrRefusal_ok {
		return err
	}
	var text C.parade_Text
	status = C.parade_try_refusal_text(p.heap, (*C.parade_Refusal)(unsafe.Pointer(&result.anon0)), &text)
	return p.failure(ErrRefused, status, &text)
}

// failure makes an error from the text that a call returned, and frees the text.
func (p *Parade) failure(kind error, status C.parade_TryStatus, text *C.parade_Text) error {
	if err := check(status); err != nil {
		return err
	}
	message := C.GoStringN(text.data, C.int(text.size))
	if err := check(C.parade_try_drop_Text(p.heap, text)); err != nil {
		return err
	}
	return fmt.Errorf("%w: %s", kind, message)
}
