// Limits how long one call to the library may work on the running order. It counts steps and not
// time, so that the same reports always give the same parade.

// The searches in one call share this many steps, which take about a tenth of a second.
const search_steps = 4_000_000

// What a search gets when the others have used everything up. It's enough for a few blocks.
const least_share = 2_000

// After this many, the call leaves whatever can wait to the next one.
const max_steps = 2 * search_steps

pub type Effort { steps: Size = 0 }

pub fn Effort.new() -> Effort { Effort {} }

pub fn Effort.spend(edit self, steps: Size) { @steps.add_capped(steps) }

// Returns the count at which a search that begins now has to give up. It gets a quarter of what's
// left, since others may follow, unless it wants less.
pub fn Effort.limit(self, wanted: Size = search_steps) -> Size {
  @steps.plus_capped(max(min((search_steps - @steps) / 4, wanted), least_share))
}

pub fn Effort.has_reached(self, limit: Size) -> Bool { @steps >= limit }

pub fn Effort.is_spent(self) -> Bool { @has_reached(max_steps) }
