package parade

// #include "library.h"
import "C"

import (
	"runtime"
	"unsafe"
)

// What goes to C points into Go's memory, which stays pinned for the call. Its capacity is left 0,
// so the library copies whatever it keeps.

func pinned[T any](pins *runtime.Pinner, items []T) (*T, C.size_t) {
	if len(items) == 0 {
		return nil, 0
	}
	pins.Pin(&items[0])
	return &items[0], C.size_t(len(items))
}

func textToC(pins *runtime.Pinner, text string) C.parade_Text {
	data, size := pinned(pins, []byte(text))
	return C.parade_Text{data: (*C.char)(unsafe.Pointer(data)), size: size}
}

func strToC(pins *runtime.Pinner, text string) C.parade_Str {
	owner := textToC(pins, text)
	return C.parade_Str{data: owner.data, size: owner.size}
}

func idsToC(pins *runtime.Pinner, ids []UnitID) C.parade_IntSlice {
	data, size := pinned(pins, convert(ids, func(id UnitID) C.int64_t { return C.int64_t(id) }))
	return C.parade_IntSlice{data: data, size: size}
}

func planToC(pins *runtime.Pinner, plan Plan) C.parade_Plan {
	units := convert(plan.Units, func(unit Unit) C.parade_Unit {
		return C.parade_Unit{
			kind:   C.parade_Kind(unit.Kind),
			club:   textToC(pins, unit.Club),
			street: textToC(pins, unit.Street),
		}
	})
	streets := convert(plan.Streets, func(name string) C.parade_Text { return textToC(pins, name) })

	result := C.parade_Plan{
		horse_gap:    C.int64_t(plan.HorseGap),
		max_moving:   C.int64_t(plan.MaxMoving),
		stand_by:     C.int64_t(plan.StandBy),
		max_on_route: C.int64_t(plan.MaxOnRoute),
	}
	result.units.data, result.units.size = pinned(pins, units)
	result.streets.data, result.streets.size = pinned(pins, streets)
	return result
}

// What comes from C is copied, so it can be freed at once.

func idsFromC(ids C.parade_IntList) []UnitID {
	return convert(unsafe.Slice(ids.data, ids.size), func(id C.int64_t) UnitID { return UnitID(id) })
}

func pairFromC(pair C.parade_Pair) Pair {
	return Pair{Ahead: UnitID(pair.ahead), Behind: UnitID(pair.behind)}
}

func adviceFromC(advice C.parade_Advice) Advice {
	calls := unsafe.Slice(advice.move_off.data, advice.move_off.size)
	return Advice{
		Stop: idsFromC(advice.stop),
		MoveOff: convert(calls, func(call C.parade_Call) Call {
			return Call{Unit: UnitID(call.unit), IsResumed: bool(call.is_resumed)}
		}),
		StandBy:   idsFromC(advice.stand_by),
		Withdrawn: idsFromC(advice.withdrawn),
		TooClose:  convert(unsafe.Slice(advice.too_close.data, advice.too_close.size), pairFromC),
	}
}

func holdFromC(hold C.parade_Hold) Hold {
	result := Hold{Unit: UnitID(hold.unit), Reason: Reason(hold.reason.kind), Cause: UnitID(hold.unit)}
	if result.Reason == IsBlocked || result.Reason == ClubWaits || result.Reason == IsKeptBack {
		result.Cause = UnitID(*(*C.int64_t)(unsafe.Pointer(&hold.reason.anon0)))
	}
	return result
}

func boardFromC(board C.parade_Board) Board {
	return Board{
		Started:      idsFromC(board.started),
		Moving:       idsFromC(board.moving),
		RunningOrder: idsFromC(board.running_order),
		Held:         convert(unsafe.Slice(board.held.data, board.held.size), holdFromC),
		Withdrawn:    idsFromC(board.withdrawn),
		Route:        idsFromC(board.route),
		Finished:     idsFromC(board.finished),
		DroppedOut:   idsFromC(board.dropped_out),
		TooClose:     convert(unsafe.Slice(board.too_close.data, board.too_close.size), pairFromC),
		IsOver:       bool(board.is_over),
	}
}

func convert[From, To any](items []From, one func(From) To) []To {
	var result []To
	for _, item := range items {
		result = append(result, one(item))
	}
	return result
}
