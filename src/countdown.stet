// Keeps the time that a card still has to start its answer, across any number of waits.

import ../slot { Slot }

pub type Countdown { pub readonly left: Size, counted_at: u64 }

pub const over: Countdown = Countdown { left: 0, counted_at: 0 }

pub fn Countdown.start(cycles: Size) -> Countdown {
  Countdown { left: cycles, counted_at: Slot.now() }
}

// Takes off the time that has passed, and at least a cycle, so that it runs out even on a board
// whose clock has stopped.
pub fn Countdown.count(edit self) {
  claim @left < old @left or @left == 0

  now = Slot.now()
  passed = max(now -% @counted_at, 1)
  @left = if passed < u64(@left) { @left - Int(passed) } else { 0 }
  @counted_at = now
}
