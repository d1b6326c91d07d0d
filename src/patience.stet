// How much longer a command may wait, given its --wait.

// The roster's lock is usually held for a moment, which is no reason to give up. So it's waited for
// until this long after the wait has run out.
const overtime = 1s

// What each try at that lock gets even then. A command makes at most six before its long work or
// its end, so it gives up less than two seconds late.
pub const moment = 150ms

pub type Patience {
  pub readonly wait: Duration,
  began: MonotonicTime,
  has_begun_long_work: Bool = false,
}

pub fn Patience.new(wait: Duration) -> Patience { Patience { wait, began: Clock.monotonic() } }

fn Patience.spent(self) -> Duration { max(Clock.monotonic() - @began, 0s) }

pub fn Patience.for_turn(self) -> Duration { max(@wait - @spent(), 0s) }

pub fn Patience.for_roster(self) -> Duration {
  claim moment <= result <= max(@wait, 0s) + overtime

  if @has_begun_long_work or @wait >= forever { return max(@wait, overtime) }
  max(max(@wait, 0s) + overtime - @spent(), moment)
}

// A step, a save or a deletion takes as long as it takes, so from now on each wait for the roster
// starts afresh.
pub fn Patience.begin_long_work(edit self) { @has_begun_long_work = true }
