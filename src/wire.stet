// Reads frames from the line. A frame is whatever the card sends in one turn.

import ../slot { Divider, Slot, opening_divider }
import ./greeting { turnaround_bits }

// The longest pause in a greeting or a speed exchange.
pub const opening_wait: Int = opening_divider.cycles_for(9600)

// The largest frame that a block's length byte could describe.
const longest_frame = 3 + 255 + 2

// The latest look at the slot found this insertion, and the driver hasn't waited or listened since.
pub spec fn has_just_seen(insertion: u64) -> Bool {
  (last Slot.insertion returned seen and seen == insertion)
    and (after Slot.wait(_) returned _ { Slot.insertion called })
    and after Slot.receive(_) returned _ { Slot.insertion called }
}

// The board has dropped its unread bytes, and the driver hasn't waited or changed the data contact
// since.
pub spec fn has_just_discarded() -> Bool {
  Slot.send called
    and (after Slot.wait(_) returned _ { Slot.send called })
    and after Slot.set_data(_) returned _ { Slot.send called }
}

// These are the first bytes that the board handed over, and each had a good parity.
pub spec fn has_received(bytes: [u8]) -> Bool {
  bytes.size <= Slot.receive.calls.size
    and every at in 0..bytes.size { Slot.receive.calls[at].result == :byte(bytes[at]) }
}

// The board handed over just these bytes, and then the line was silent for 22 bits.
pub spec fn has_received_frame(bytes: [u8], divider: Divider) -> Bool {
  has_received(bytes)
    and Slot.receive.calls.get(bytes.size) is some(next)
    and next.result == :silence
    and next.args.cycles * divider.bits >= 22 * divider.cycles
}

// The latest that the board handed over was these bytes, and then silence.
pub spec fn has_just_received(bytes: [u8]) -> Bool {
  calls = Slot.receive.calls
  start = calls.size - 1 - bytes.size
  start >= 0
    and calls[calls.size - 1].result == :silence
    and every at in 0..bytes.size { calls[start + at].result == :byte(bytes[at]) }
}

// Fills `bytes`, and returns false if one is missing or has the wrong parity.
pub fn read(edit bytes: [u8], byte_wait: Int) -> Bool {
  claim if result {
    Slot.receive.calls.size == bytes.size and has_received(bytes)
  }

  for edit byte in bytes {
    :byte(value) = Slot.receive(byte_wait) else return false
    byte = value
  }

  true
}

// Waits out the silence that has to follow a frame. A byte in that time shows that the frame's size
// was misread, even if its checksum happens to fit.
pub fn stays_quiet(divider: Divider) -> Bool {
  Slot.receive(divider.cycles_for(turnaround_bits)) is :silence
}

// Lets the card finish a damaged frame, so that the reader doesn't talk over it. A line that never
// goes quiet is only noise, so it isn't waited for.
pub fn skip_rest(byte_wait: Int) {
  // The frame may look damaged because the card has fallen back to the opening speed.
  turnaround: Int = opening_divider.cycles_for(turnaround_bits)
  for _ in 0..longest_frame {
    if Slot.receive(max(byte_wait, turnaround)) is :silence { return }
  }

  Slot.wait(turnaround)
}
