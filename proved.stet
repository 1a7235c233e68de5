// This file is only here for its proofs. It has the claims that span several calls, and those that
// on the driver's own functions would refuse a program whose board may panic or allocate.

import ./slot { Divider, Line, Slot, Voltage }
import ./smartcard { Decision, Progress, Reader }
import ./src/power

// A watcher that may say anything at any time. The driver's claims are only proved for the watchers
// that this package passes it, so this one stands for all others.
pub port AnyWatcher {
  decide(progress: Progress) -> Decision
}

// A connect says whether the card is called old, and a command whether it's told to reconnect.
pub type Call = connect(Bool) | transmit(Bool) | disconnect

// The driver is proved again for each place that passes it a watcher, so this is the only one here.
fn make_call(edit reader: Reader, call: Call, command: [u8], edit reply: [u8], time_limit: u64?) {
  claim reader.has_kept_limits(old reader)

  match call {
    :connect(is_old_card) => {
      _ = reader.connect(is_old_card, time_limit, AnyWatcher.decide) catch _ {}
    }
    :transmit(reconnect) => {
      _ = reader.transmit(command, edit reply, time_limit, AnyWatcher.decide, reconnect) catch _ {}
    }
    :disconnect => reader.disconnect()
  }
}

// While one card stays in the slot, it never gets more than the most that it has named, however
// often it's connected or reconnected.
pub fn use_one_card(
  edit reader: Reader,
  calls: [Call],
  command: [u8],
  edit reply: [u8],
  time_limit: u64?,
) {
  claim before Slot.set_supply(supply) {
    if supply is some(voltage)
        and (last Slot.insertion returned some(card) and power.is_same_card(card)) {
      power.is_harmless(voltage)
    }
  }

  // From when it's put in, it gets nothing above a voltage at which it has been awake, unless its
  // own greeting, heard twice, allows it, or this very connect calls it old.
  claim before Slot.set_supply(supply) {
    every card: u64 {
      if supply is some(voltage)
          and power.has_only_seen(card)
          and not (old reader).limits_for(card).awake.is_confirmed {
        power.has_slept_below(voltage)
          or power.is_granted(voltage)
          or calls.get(make_call.calls.size) == :connect(true)
      }
    }
  }

  for done, call in calls {
    invariant make_call.calls.size == done
    invariant every card: u64 {
      if power.has_only_seen(card) { power.is_harmless(reader.ceiling_for(card)) }
    }

    invariant every card: u64 {
      if power.has_only_seen(card) {
        power.has_kept_up((old reader).limits_for(card).awake, reader.limits_for(card).awake)
      }
    }

    make_call(edit reader, call, command, edit reply, time_limit)
  }
}

// Every call, from any state, and with any answers from the board.
pub fn use_reader(
  edit reader: Reader,
  call: Call,
  command: [u8],
  edit reply: [u8],
  time_limit: u64?,
) {
  claim never panics

  _ = (reader.is_connected(), reader.voltage(), reader.divider())
  make_call(edit reader, call, command, edit reply, time_limit)
}

// A board and a watcher that don't allocate.
pub data BareBoard {
  card: u64?,
  clock: u64,
  is_supported: Bool,
  heard: Slot.receive,
  decision: Decision,
}

BareBoard is Slot {
  fn insertion(self) -> u64? { @card }
  fn now(self) -> u64 { @clock }
  fn set_supply(self, _voltage: Voltage?) {}
  fn set_reset(self, _is_on: Bool) {}
  fn set_clock(self, _is_on: Bool) {}
  fn set_data(self, _is_on: Bool) {}
  fn supports(self, _divider: Divider) -> Bool { @is_supported }
  fn configure(self, _line: Line) {}
  fn send(self, _bytes: [u8]) {}
  fn send_break(self, _cycles: Int) {}
  fn receive(self, _cycles: Int) -> Slot.receive { @heard }
  fn wait(self, _cycles: Int) {}
}

BareBoard is AnyWatcher {
  fn decide(self, _progress: Progress) -> Decision { @decision }
}

pub fn use_bare_board(
  board: BareBoard,
  calls: [Call],
  command: [u8],
  edit reply: [u8],
  time_limit: u64?,
) {
  claim never allocates

  var reader = Reader.new()
  with Slot, AnyWatcher = board {
    for call in calls {
      use_reader(edit reader, call, command, edit reply, time_limit)
    }
  }
}
