// Reads frames from the line. A frame is whatever the card sends in one turn.

import ../slot { Divider, Slot, opening_divider }
import ./failures { Cause }
import ./greeting { turnaround_bits }
import ./watch as watching { Decision, Progress, Watch }

// The longest pause in a greeting or a speed exchange.
pub const opening_wait: Size = opening_divider.cycles_for(9600)

// The longest that a call which can be stopped listens at a time. A byte, the silence after a frame
// and a power-down may follow, and all of them have to fit in 400,000 cycles.
const slice_cycles = 100_000

// This much of a wait is left at each check between slices, so that a watcher which takes no longer
// doesn't let a late byte through.
const watcher_cycles = 50_000

// The largest frame that a block's length byte could describe.
const longest_frame = 3 + 255 + 2

// What a wait has brought. The board keeps a byte that comes while the watcher runs, so it may be
// as old as the wait's latest check was long. That's its `age`.
pub data Arrival { heard: Slot.receive, age: u64 }

// The latest look at the slot found this insertion, and the driver hasn't waited, listened or asked
// the watcher since.
pub spec fn has_just_seen(insertion: u64) -> Bool {
  (last Slot.insertion returned seen and seen == insertion)
    and (after Slot.wait(_) returned _ { Slot.insertion called })
    and (after watching.ask(_) returned _ { Slot.insertion called })
    and after Slot.receive(_) returned _ { Slot.insertion called }
}

// The board has dropped its unread bytes, and the driver hasn't waited or changed the data contact
// since.
pub spec fn has_just_discarded() -> Bool {
  Slot.send called
    and (after Slot.wait(_) returned _ { Slot.send called })
    and after Slot.set_data(_) returned _ { Slot.send called }
}

// These are the first bytes that the board handed over, and each had a good parity.
pub spec fn has_received(bytes: [u8]) -> Bool {
  bytes.size <= listen.calls.size
    and every at in 0..bytes.size { listen.calls[at].result?.heard == :byte(bytes[at]) }
}

// The board handed over just these bytes, and then the line was silent for 22 bits.
pub spec fn has_received_frame(bytes: [u8], divider: Divider) -> Bool {
  has_received(bytes)
    and (every at in bytes.size..listen.calls.size { listen.calls[at].result?.heard == :silence })
    and any listen(cycles: wait) returned arrival {
      arrival.heard is :silence and wait * divider.bits >= 22 * divider.cycles
    }
}

// Waits this long for a byte to start, unless the call has to stop. It runs for every byte, and is
// inline so that an age which isn't used costs nothing.
pub inline fn receive(cycles: Size, edit watch: Watch, watcher: fn(Progress) -> Decision) -> Arrival
    fails Cause {
  taken = if watch.is_due() { watch.check(watcher) } else { 0 }
  listen(rest_of(cycles, taken), edit watch, watcher, age: taken)
}

// The board keeps listening while the watcher runs, so that time is part of the card's wait.
fn rest_of(wait: Size, taken: u64) -> Size {
  if taken < u64(wait) { wait - Int(taken) } else { 0 }
}

// If the call can be stopped, a long wait is taken in slices, with a check between them. One that's
// cut short fails, so it can't be taken for silence. `age` is how long a check just before it took.
fn listen(
  cycles: Size,
  edit watch: Watch,
  watcher: fn(Progress) -> Decision,
  age: u64 = 0,
) -> Arrival fails Cause {
  // It returns the first thing that the board hands over, and silence only after the whole wait.
  claim before Slot.receive(_) { has_heard_nothing() }
  claim if succeeds { last Slot.receive returned heard and heard == result.heard }
  claim if succeeds and result.heard is :silence { cycles_waited() >= cycles }
  claim watch.is_obeyed(succeeds, fails :card_removed)
  claim before Slot.receive(wait) { watching.may_listen(wait, old watch.time_limit) }

  var left = cycles, taken = age
  while left > slice_cycles and watch.can_stop() {
    invariant watch.is_clear()

    slice = min(slice_cycles, left - watcher_cycles)
    heard = Slot.receive(slice)
    if heard is not :silence { return Arrival { heard, age: taken } }
    taken = watch.check(watcher)
    left = rest_of(left - slice, taken)
  }

  Arrival { heard: Slot.receive(left), age: taken }
}

spec fn has_heard_nothing() -> Bool {
  every Slot.receive(_) returned heard { heard is :silence }
}

spec fn cycles_waited() -> Int {
  Slot.receive.calls.sum(call => call.args.cycles)
    + Watch.check.calls.sum(call => call.result else 0)
}

// Fills `bytes`, and returns false if one is missing or has the wrong parity. It calls `on_byte` as
// each one comes.
pub fn read(
  edit bytes: [u8],
  byte_wait: Size,
  edit watch: Watch,
  watcher: fn(Progress) -> Decision,
  on_byte: fn() = untimed,
) -> Bool fails Cause {
  claim watch.is_obeyed(succeeds, fails :card_removed)
  claim if succeeds and result { listen.calls.size == bytes.size and has_received(bytes) }

  for edit byte in bytes {
    invariant watch.is_clear()

    :byte(value) = receive(byte_wait, edit watch, watcher).heard else return false
    byte = value
    on_byte()
  }

  true
}

pub fn untimed() {}

// When a block's bytes came, by the board's clock, and the longest time from one to the next.
pub type Timing { first_at: u64, latest_at: u64, longest_gap: u64 = 0 }

// Starts at a block's first byte, which came at most `age` cycles ago. Without that, the bytes that
// came with it while the watcher ran would seem quick.
pub fn Timing.start(age: u64) -> Timing {
  first_at = Slot.now() -% age
  Timing { first_at, latest_at: first_at }
}

pub fn Timing.read(
  edit self,
  edit bytes: [u8],
  byte_wait: Size,
  edit watch: Watch,
  watcher: fn(Progress) -> Decision,
) -> Bool fails Cause {
  read(edit bytes, byte_wait, edit watch, watcher, () => @note_byte())
}

fn Timing.note_byte(edit self) {
  now = Slot.now()
  @longest_gap = max(@longest_gap, now -% @latest_at)
  @latest_at = now
}

// The silence which shows that a card with an even pace has no more to send, after `count` bytes.
// Stray bytes split some gaps, so it goes by the longest. But it's at most twice the average, so
// that one long pause doesn't cost its time again.
pub fn Timing.silence_needed(self, count: Size, byte_wait: Size) -> Size {
  require count >= 2

  twice_average = (@latest_at -% @first_at) / u64(count) * 2
  Int(min(min(@longest_gap, twice_average), u64(byte_wait)))
}

// Waits out the silence that has to follow a frame. A byte in that time shows that the frame's size
// was misread, even if its checksum happens to fit. It's less than a slice, so it's never cut
// short.
pub fn stays_quiet(divider: Divider, edit watch: Watch, watcher: fn(Progress) -> Decision) -> Bool
    fails Cause {
  listen(divider.cycles_for(turnaround_bits), edit watch, watcher).heard is :silence
}

// Makes the silence that `stays_quiet` has just heard this long in all. It doesn't start with a
// check, since a slow watcher would add its time to every block.
pub fn stays_quiet_until(
  cycles: Size,
  divider: Divider,
  edit watch: Watch,
  watcher: fn(Progress) -> Decision,
) -> Bool fails Cause {
  rest = rest_of(cycles, divider.cycles_for(turnaround_bits))
  rest == 0 or listen(rest, edit watch, watcher).heard is :silence
}

// Lets the card finish a damaged frame, so that the reader doesn't talk over it. A line that never
// goes quiet is only noise, so it isn't waited for.
pub fn skip_rest(
  byte_wait: Size,
  edit watch: Watch,
  watcher: fn(Progress) -> Decision,
  divider: Divider = opening_divider,
) fails Cause {
  claim watch.is_obeyed(succeeds, fails :card_removed)

  // The frame may look damaged because the card has fallen back to the opening speed. A fixed
  // speed may be slower still.
  turnaround: Size =
    max(opening_divider.cycles_for(turnaround_bits), divider.cycles_for(turnaround_bits))
  for _ in 0..longest_frame {
    invariant watch.is_clear()

    if receive(max(byte_wait, turnaround), edit watch, watcher).heard is :silence { return }
  }

  Slot.wait(turnaround)
}
