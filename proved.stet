// This file is only here for its proofs. It has the claims that span several calls, and those that
// on the driver's own functions would refuse a program whose board may panic or allocate.

import ./slot { Divider, Line, Slot, Voltage }
import ./smartcard { Reader }
import ./src/power

// While one card stays in the slot, it never gets more than the most that it has named, however
// often it's connected.
pub fn use_one_card(edit reader: Reader, sessions: Size, command: [u8], edit reply: [u8]) {
  claim before Slot.set_supply(supply) {
    if supply is some(voltage) and power.has_same_card() { power.is_harmless(voltage) }
  }

  // From when it's put in, it gets nothing above a voltage at which it has been awake, unless its
  // own greeting, heard twice, allows it.
  claim before Slot.set_supply(supply) {
    every card: u64 {
      if supply is some(voltage) and power.has_only_seen(card) and not (old reader).has_met(card) {
        power.has_slept_below(voltage) or power.is_granted(voltage)
      }
    }
  }

  for _ in 0..sessions {
    invariant every card: u64 {
      if power.has_only_seen(card) { power.is_harmless(reader.ceiling_for(card)) }
    }

    _ = reader.connect() catch _ {}
    _ = reader.transmit(command, edit reply) catch _ {}
    reader.disconnect()
  }
}

// Every call, from any state, and with any answers from the board.
pub fn use_reader(edit reader: Reader, command: [u8], edit reply: [u8]) {
  claim never panics

  _ = (reader.is_connected(), reader.voltage(), reader.divider())
  _ = reader.transmit(command, edit reply) catch _ {}
  _ = reader.connect() catch _ {}
  reader.disconnect()
}

// A board that doesn't allocate.
pub data BareBoard { card: u64?, is_supported: Bool, heard: Slot.receive }

BareBoard is Slot {
  fn insertion(self) -> u64? { @card }
  fn set_supply(self, _voltage: Voltage?) {}
  fn set_reset(self, _is_on: Bool) {}
  fn set_clock(self, _is_on: Bool) {}
  fn set_data(self, _is_on: Bool) {}
  fn supports(self, _divider: Divider) -> Bool { @is_supported }
  fn configure(self, _line: Line) {}
  fn send(self, _bytes: [u8]) {}
  fn send_break(self, _cycles: Int) {}
  fn receive(self, _cycles: Int) -> Slot.receive { @heard }
  fn wait(self, _cycles: Int) {}
}

pub fn use_bare_board(board: BareBoard, command: [u8], edit reply: [u8]) {
  claim never allocates

  var reader = Reader.new()
  with Slot = board { use_reader(edit reader, command, edit reply) }
}
