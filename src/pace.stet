// Holds a studio's comings and goings to a pace that a reader of 10 KB a second can keep up with.
// It goes by the clock and not by what anyone has read, so a slow reader delays nobody.

// The longest news of one is 156 bytes: "NAME walks in." and the roll call of a full studio, when
// all six names have 12 letters. One in each interval makes 7.8 KB a second. pace.tests measures
// it.
const interval = 20ms

const burst = 120  // This many take that reader under two seconds, so he can't miss three steps.

// `clear_at` is when those so far would all be over, if each took one interval.
pub type Pace { clear_at: MonotonicTime }

pub fn Pace.new() -> Pace { Pace { clear_at: MonotonicTime.distant_past() } }

pub fn Pace.count_one(edit self, now: MonotonicTime) { @clear_at = max(@clear_at, now) + interval }

// How long whoever caused the latest one has to wait.
pub fn Pace.delay(self, now: MonotonicTime) -> Duration {
  max(@clear_at - now - interval * burst, 0s)
}
