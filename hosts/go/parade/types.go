package parade

// #include "library.h"
import "C"

import "errors"

// UnitID is a unit's index in Plan.Units.
type UnitID int

// Kind says whether a unit is a vehicle, and whether it has horses or a band.
type Kind uint8

const (
	Walkers    Kind = C.parade_Kind_walkers
	Band       Kind = C.parade_Kind_band
	Riders     Kind = C.parade_Kind_riders
	Float      Kind = C.parade_Kind_float
	MusicFloat Kind = C.parade_Kind_music_float // A vehicle with a band.
	Carriage   Kind = C.parade_Kind_carriage    // A vehicle with horses.

	lastKind = Carriage
)

// Unit is one float, band or group.
type Unit struct {
	Kind   Kind
	Club   string // Empty for a unit that has none.
	Street string // Where a vehicle is parked. It's ignored for other units.
}

// Plan is the parade as it was published.
type Plan struct {
	// The running order, which ends with the closing float. The vehicles in each street are
	// parked in this order too.
	Units     []Unit
	Streets   []string
	HorseGap  int // How many units have to be between horses and a band.
	MaxMoving int // How many units may be on their way to the start at once.
	StandBy   int // How many units are told to stand by.
	// Nobody is called while this many units are on the route or moving. 0 means no limit.
	MaxOnRoute int
}

// News is what a marshal can radio in about a unit.
type News uint8

const (
	Ready         News = C.parade_News_ready
	Missing       News = C.parade_News_missing     // If it was called, it must wait for a new call.
	BrokenDown    News = C.parade_News_broken_down // If it was called, it must wait for a new call.
	PastStart     News = C.parade_News_past_start
	Withdrawn     News = C.parade_News_withdrawn      // A vehicle still blocks its street until it's Cleared.
	Cleared       News = C.parade_News_cleared        // It isn't in any side street. If its call stands, it has left for the start.
	Excused       News = C.parade_News_excused        // Its club needn't wait, and no room is kept. It may still follow later.
	Finished      News = C.parade_News_finished       // It has reached the end, and so has everybody ahead of it on the route.
	DroppedOut    News = C.parade_News_dropped_out    // It has left the route, and no longer counts in the gap.
	CrossedAnyway News = C.parade_News_crossed_anyway // It has crossed the start without a standing call, even if it was withdrawn.
	Reinstated    News = C.parade_News_reinstated     // It was withdrawn, but takes part after all. It's missing until it's Ready.

	lastNews = Reinstated
)

// Call is an order to go to the start.
type Call struct {
	Unit      UnitID
	IsResumed bool // The unit was released earlier and stopped on its way. It may now carry on.
}

// Pair is horses and a band that have too few units between them on the route.
type Pair struct{ Ahead, Behind UnitID }

// Advice is what to radio out.
type Advice struct {
	// Who must stop and wait for a new call, because it would now be too close if it crossed next.
	Stop    []UnitID
	MoveOff []Call   // In this order. A call isn't repeated in later advice.
	StandBy []UnitID // This replaces the list in earlier advice.
	// Who has just been withdrawn, because no safe place is left before the closing float.
	Withdrawn []UnitID
	TooClose  []Pair // Ordered by the place of the one ahead, and then of the one behind.
}

// Reason says why a unit is out of the running order.
type Reason uint8

const (
	IsMissing    Reason = C.parade_Reason_missing
	IsBrokenDown Reason = C.parade_Reason_broken_down
	IsNotParked  Reason = C.parade_Reason_not_parked    // It was Cleared with no standing call, and needs a LineUp.
	IsBlocked    Reason = C.parade_Reason_blocked_by    // Hold.Cause is ahead of it in its street.
	ClubWaits    Reason = C.parade_Reason_waiting_for   // Its club is waiting for Hold.Cause.
	NoSafePlace  Reason = C.parade_Reason_no_safe_place // It would put horses too close to a band.
	IsKeptBack   Reason = C.parade_Reason_kept_for      // Room is being kept for Hold.Cause, which is held too.
)

// Hold is a unit that's out of the running order for now.
type Hold struct {
	Unit   UnitID
	Reason Reason
	Cause  UnitID // The unit that holds it up, or else the unit itself.
}

// Board says where everybody is. Each unit is in one of its first five lists.
type Board struct {
	Started      []UnitID // In the order that they crossed the start.
	Moving       []UnitID
	RunningOrder []UnitID // Still to be called.
	Held         []Hold
	Withdrawn    []UnitID

	// Each unit that has started is in one of these too.
	Route      []UnitID // From the head back.
	Finished   []UnitID
	DroppedOut []UnitID

	TooClose []Pair // As in Advice.
	IsOver   bool
}

// Test for these with errors.Is. The error's text has the details.
var (
	ErrBadPlan = errors.New("bad plan")
	// ErrRefused is for a report that can't be right. Nothing has changed.
	ErrRefused = errors.New("report refused")
	ErrClosed  = errors.New("the parade has been closed")
	// ErrStopped means that the library panicked or ran out of memory, and the Parade is lost.
	ErrStopped = errors.New("the library stopped")
)
