// Stands between the driver and a slot, and notes all that the card is given, and when.

import ../slot { Slot, Voltage }

pub type Action = frame(List<u8>) | break_signal | power_up(Voltage)
pub data Event { action: Action, start: u64, end: u64 }

pub fn Event.is_grant(self) -> Bool { @action is :frame([0, 0xe3, ..]) }
pub fn Event.is_last_piece(self) -> Bool { @action is :frame([0, 0x00 | 0x40, ..]) }

// `powered_down_at` is when the latest power-down began.
pub data Recorder { events: List<Event> = [], powered_down_at: u64 = 0 }

pub Recorder is Slot {
  forward insertion, now, set_clock, set_data, supports, configure, receive, wait

  fn set_supply(edit self, voltage: Voltage?) {
    Slot.set_supply(voltage)
    if voltage is some(level) { @note(:power_up(level), Slot.now()) }
  }

  fn set_reset(edit self, is_on: Bool) {
    if not is_on { @powered_down_at = Slot.now() }
    Slot.set_reset(is_on)
  }

  fn send(edit self, bytes: [u8]) {
    start = Slot.now()
    Slot.send(bytes)
    if not bytes.is_empty() { @note(:frame(bytes), start) }
  }

  fn send_break(edit self, cycles: Int) {
    start = Slot.now()
    Slot.send_break(cycles)
    @note(:break_signal, start)
  }
}

fn Recorder.note(edit self, take action: Action, start: u64) {
  @events.push(Event { action, start, end: Slot.now() })
}

// The frames that were blocks, and not offers of a speed.
pub fn Recorder.blocks(self) -> List<Event> {
  @events.filter(event => event.action is :frame([0, _, ..]))
}
