import ../simulator { Fault, Model, SimulatedSlot, Wear, echo, generations, third_generation }
import ../simulator/model { decode_divider }
import ../slot { Divider, Slot, opening_divider }
import ./helpers { ask, command_of, connected, lose_session, silence }

with Slot = SimulatedSlot.new()

const bad_answer: List<Fault> = [:intact, :bad_parity(1)]
const three_bad_answers: List<Fault> = bad_answer + bad_answer + bad_answer

test "three errors in a row halve the speed, and the command carries on" {
  Slot.insert(third_generation)
  var reader = connected()
  power_ups = Slot.voltages.size
  Slot.faults = three_bad_answers
  expect ask(edit reader, "pay") == echo("pay")
  expect reader.divider() == Divider { cycles: 512, bits: 16 }
  expect Slot.commands_run.size == 1 and Slot.voltages.size == power_ups
}

test "a reconnect starts at the card's best speed again" {
  Slot.insert(third_generation)
  var reader = connected()
  expect reader.divider() == Divider { cycles: 512, bits: 32 }
  Slot.faults = three_bad_answers
  expect ask(edit reader, "pay") == echo("pay")
  expect reader.divider() == Divider { cycles: 512, bits: 16 }

  lose_session(edit reader)
  expect ask(edit reader, "read", reconnect: true) == echo("read")
  expect reader.divider() == Divider { cycles: 512, bits: 32 }
}

test "frequent errors lower the speed, and rare ones don't" {
  Slot.insert(third_generation)
  var reader = connected()
  period = each(2, 10)
  for count in 0..100 {
    if count % period == 0 { Slot.faults = bad_answer }
    expect ask(edit reader, "read") == echo("read")
  }

  expect reader.divider() == if period == 2 { opening_divider } else { third_generation.fastest() }
}

test "the speed drops until the contacts can carry it, and no further" {
  cases = [
    (30, Divider { cycles: 512, bits: 16 }),
    (100, Divider { cycles: 512, bits: 4 }),
    (372, opening_divider),
  ]
  (safe_cycles_per_bit, divider) = each(cases)
  Slot.insert(third_generation)
  var reader = connected()
  Slot.wear = Wear { safe_cycles_per_bit, fast_error_rate: 1.0 }
  expect ask(edit reader, command_of(200)) == echo(command_of(200))
  expect reader.divider() == divider and Slot.commands_run.size == 1

  // The next card starts at its own best speed.
  Slot.insert(third_generation)
  _ = reader.connect()
  expect reader.divider() == third_generation.fastest()
}

test "a card that misses some breaks is brought back into step" {
  Slot.insert(third_generation)
  var reader = connected()
  Slot.faults = three_bad_answers + silence(each(1..12))
  expect ask(edit reader, "pay") == echo("pay")
  expect reader.divider() == Slot.card_divider() and Slot.commands_run.size == 1
}

test "a fixed speed stays as it is" {
  card = Model { speed_code: 0x13, is_speed_fixed: true }
  Slot.insert(card)
  var reader = connected()
  Slot.faults = three_bad_answers
  expect ask(edit reader, "pay") == echo("pay")
  expect reader.divider() == card.fastest()
  expect Slot.send_break never called
}

test "a burst of noise that's longer than any block is overcome" {
  Slot.insert(Model {})
  var reader = connected()
  Slot.faults = [:intact, :replaced(concat([[u8(0), 0, 34], List.filled(260, u8(0))]))]
  expect ask(edit reader, "read") == echo("read")
}

test "the reader leaves its 22 bits of silence after such a burst, at every fixed speed" {
  speed_code = u8(each(0..256))
  if decode_divider(speed_code) is none { return }
  Slot.insert(Model { speed_code, is_speed_fixed: true })
  var reader = connected()
  Slot.faults = [:intact, :replaced(List.filled(300, u8(7)))]
  expect ask(edit reader, "read") == echo("read")
}

test "rare errors in a long job don't lower the speed" {
  Slot.insert(Model { ..third_generation, time_requests: 100 })
  var reader = connected()
  Slot.faults =
    List.filled_by(200, frame => if frame % 20 == 19 { Fault.lost } else { Fault.intact })
  expect ask(edit reader, "sign") == echo("sign")
  expect reader.divider() == third_generation.fastest()
}
