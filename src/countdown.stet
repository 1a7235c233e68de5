// Keeps the time that a card still has to start its answer, across any number of waits.

import ../slot { Slot }

pub type Countdown { pub readonly left: Size, updated_at: u64? = none }

pub fn Countdown.new(cycles: Size) -> Countdown { Countdown { left: cycles } }

// The first call starts it. Each later one takes off the time since the last, and at least a cycle,
// so that it runs out even on a board whose clock has stopped.
pub fn Countdown.update(edit self) {
  now = Slot.now()
  if @updated_at is some(earlier) {
    passed = max(now -% earlier, 1)
    @left = if passed < u64(@left) { @left - Int(passed) } else { 0 }
  }

  @updated_at = now
}
