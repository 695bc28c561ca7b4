// Ordering undo steps is a puzzle that can take exponential time, and other writers wait for a
// check. So a check has a fixed effort to spend, counted in undo steps tried and not in time, which
// keeps its result repeatable.

const shared_tries = 400_000
const own_tries = 500

// Each search has a few tries of its own, and may then use half of the shared ones that are left.
// The other half is `reserved` for the searches after it.
pub type Effort { shared: Int = shared_tries, own: Int = 0, reserved: Int = 0 }

pub fn Effort.new() -> Effort { Effort {} }

pub fn Effort.begin_search(edit self) {
  @own = own_tries
  @reserved = @shared - @shared / 2
}

pub fn Effort.spend(edit self, tries: Size) {
  from_own = min(tries, @own)
  @own -= from_own
  @shared -= tries - from_own
}

pub fn Effort.has_run_out(self) -> Bool { @own + @shared <= @reserved }
