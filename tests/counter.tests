// Whole days at the counter, with every kind of card and fault mixed. Whatever the driver reports
// is compared with what the card really ran.

import random
import ../simulator { Fault, Model, SimulatedSlot, Wear, echo }
import ../slot { Slot }
import ../smartcard { CommandError, Reader }
import ./helpers { ask, random_fault, random_model }

data Tally { replies: Int = 0, not_run: Int = 0, unknown: Int = 0 }

// Sends one command, and returns whether the report agrees with what the card did.
fn is_reported_truly(
  edit slot: SimulatedSlot,
  edit reader: Reader,
  command: [u8],
  reconnect: Bool,
  edit tally: Tally,
) -> Bool {
  earlier = slot.commands_run.size
  var failure: CommandError? = none
  reply = with Slot = edit slot {
    ask(edit reader, command, reconnect: reconnect) catch error {
      failure = error
      List<u8>()
    }
  }

  ran = slot.commands_run[earlier..]
  ran_once = ran.size == 1 and ran[0] == command
  match failure {
    none => {
      tally.replies += 1
      ran_once and reply == echo(command)
    }
    some(:not_run(_)) => {
      tally.not_run += 1
      ran.is_empty() and slot.supply is none
    }
    some(:unknown(_)) => {
      tally.unknown += 1
      (ran.is_empty() or ran_once) and slot.supply is none
    }
    some(:reply_too_long(_)) => false
  }
}

test "every report is true, and no command runs twice" (seed: u64) {
  reconnect = each(false, true)
  var rng = random.new(seed)
  var slot = SimulatedSlot.new(seed)
  var reader = Reader.new()
  var tally = Tally {}
  for _ in 0..100 {
    rate = rng.float() * 0.6
    faults =
      List.filled_by(150, _ => if rng.chance(rate) { random_fault(edit rng) } else { Fault.intact })
    slot.insert(random_model(edit rng), faults)
    slot.wear = Wear { safe_cycles_per_bit: rng.below(100), error_rate: 0.002 }
    with Slot = edit slot {
      _ = reader.connect() catch _ {}
    }

    expect slot.voltages.map(voltage => Int(voltage)).is_sorted()

    for _ in 0..4 {
      // Small bytes are the ones that could be mistaken for a header.
      size = rng.below(80)
      command = List.filled_by(size, _ => u8(rng.below(34)))
      expect is_reported_truly(edit slot, edit reader, command, reconnect, edit tally)
    }
  }

  // A driver that always gave up would tell no lies either.
  expect tally.replies >= 100 and tally.not_run > 0 and tally.unknown > 0
}

type Script = List<Fault> where it.size <= 40

test "any bytes from a card end in a reply or a failure" (greetings: Script, answers: Script) {
  var slot = SimulatedSlot.new(), reader = Reader.new()
  slot.insert(Model { speed_code: 0x96, block_size: 254 }, greetings)
  with Slot = edit slot {
    _ = reader.connect() catch _ {}
  }

  slot.faults = answers
  with Slot = edit slot {
    _ = ask(edit reader, "read") catch _ {}
  }

  expect slot.supply == reader.voltage()
}
