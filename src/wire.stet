// Reads frames from the line. A frame is whatever the card sends in one turn.

import ../slot { Divider, Slot, opening_divider }
import ./greeting { turnaround_bits }

// The longest pause in a greeting or a speed exchange.
pub const opening_wait: Int = opening_divider.cycles_for(9600)

// The largest frame that a block's length byte could describe.
const longest_frame = 3 + 255 + 2

// The latest look at the slot found this insertion, and the driver hasn't waited or listened since.
pub spec fn has_just_seen(insertion: u64) -> Bool {
  (last Slot.insertion returned seen and seen == insertion)
    and (after Slot.wait(_) returned _ { Slot.insertion called })
    and after Slot.receive(_) returned _ { Slot.insertion called }
}

// Fills `bytes`, and returns false if one is missing or has the wrong parity.
pub fn read(edit bytes: [u8], byte_wait: Int) -> Bool {
  for edit byte in bytes {
    :byte(value) = Slot.receive(byte_wait) else return false
    byte = value
  }

  true
}

// Waits out the silence that has to follow a frame. A byte in that time shows that the frame's size
// was misread, even if its checksum happens to fit.
pub fn stays_quiet(divider: Divider) -> Bool {
  Slot.receive(divider.cycles_for(turnaround_bits)) is :silence
}

// Lets the card finish a damaged frame, so that the reader doesn't talk over it. A line that never
// goes quiet is only noise, so it isn't waited for.
pub fn skip_rest(byte_wait: Int) {
  // The frame may look damaged because the card has fallen back to the opening speed.
  turnaround: Int = opening_divider.cycles_for(turnaround_bits)
  for _ in 0..longest_frame {
    if Slot.receive(max(byte_wait, turnaround)) is :silence { return }
  }

  Slot.wait(turnaround)
}
