// Cards that ask for more time.

import ../simulator { Fault, Model, SimulatedSlot, echo, third_generation }
import ../slot { Slot }
import ../smartcard { Options, Reader }
import ./helpers { ask, command_of, connected, silence }

with Slot = SimulatedSlot.new()

test "a card gets all the time that it asks for, with no retry" {
  wait_code = u8(each(0x00, 0x45, 0x9f))
  Slot.insert(Model { wait_code, time_requests: 20, time_factor: each(0, 1, 7, 255) })
  var reader = connected()
  earlier = Slot.send.calls.size
  expect ask(edit reader, "sign") == echo("sign")
  expect Slot.send.calls.size - earlier == 1 + 20
}

test "a fault during a request for time is overcome" {
  Slot.insert(Model { time_requests: 2, time_factor: 200 })
  var reader = connected()
  fault = each(Fault.lost, :crackle, :bad_parity(3), :changed(3), :dropped(1))
  Slot.faults = List.filled(each(0..6), Fault.intact) + [fault]
  expect ask(edit reader, "sign") == echo("sign")
  expect Slot.commands_run.size == 1
}

test "scattered errors in a long job don't add up to a failure" {
  Slot.insert(Model { time_requests: 100 })
  var reader = connected()
  Slot.faults = List.filled_by(200, frame => if frame % 8 == 7 { Fault.lost } else { Fault.intact })
  expect ask(edit reader, "sign") == echo("sign")
}

test "the limit on requests for time applies to each command" {
  var reader = Reader.new(Options { max_time_requests: 3 })
  Slot.insert(Model { time_requests: 3 })
  _ = reader.connect()
  for _ in 0..2 { expect ask(edit reader, "sign") == echo("sign") }

  Slot.insert(Model { time_requests: 4 })
  _ = reader.connect()
  expect ask(edit reader, "sign") fails :unknown(:too_slow)
}

test "a request for time that's repeated counts as a new one" {
  Slot.insert(Model { time_requests: 1 })
  var reader = Reader.new(Options { max_time_requests: 1 })
  _ = reader.connect()
  expect ask(edit reader, "sign") == echo("sign")

  // The command and the request get through, and the grant is damaged.
  Slot.faults = [:intact, :intact, :bad_parity(3)]
  expect ask(edit reader, "sign") fails :unknown(:too_slow)
}

test "a card that's pulled while it works leaves the outcome unknown" {
  Slot.insert(Model { time_requests: 3 })
  var reader = connected()
  Slot.faults = List.filled(each(1..8), Fault.intact) + [:pulled(0)]
  expect ask(edit reader, "sign") fails :unknown(:card_removed)
}

test "extra time is only for the answer that it was asked for" {
  Slot.insert(Model { time_requests: 1, time_factor: 200 })
  var reader = connected()
  earlier = Slot.receive.calls.size
  Slot.faults = [:intact, :intact, :intact, :lost]
  expect ask(edit reader, "sign") == echo("sign")

  block_wait = 11 * 372 + 16 * 960 * 372
  waits = Slot.receive.calls[earlier..].map(call => call.args.cycles)
  expect waits.filter(cycles => cycles >= block_wait) == [block_wait, 200 * block_wait, block_wait]
}

test "a card may ask for more time to open its session" {
  // Frames 0 and 1 are the greetings, and 2 is the opening.
  Slot.insert(Model {}, [:intact, :intact, :intact, :replaced(Model {}.block(0xc3, [2]))])
  var reader = connected()
  expect Slot.send.calls[Slot.send.calls.size - 2].args.bytes == Model {}.block(0xe3, [2])
  expect ask(edit reader, "sign") == echo("sign")
}

test "a card may ask for more time at every step, whichever frame is then hit by a fault" {
  fault = each(Fault.intact, :lost, :crackle, :bad_parity(3), :changed(3), :dropped(1))
  faults = List.filled(each(0..34), Fault.intact) + [fault]
  Slot.insert(Model { step_time_requests: 2, time_factor: 200 }, faults)
  var reader = connected()
  expect ask(edit reader, command_of(70)) == echo(command_of(70))
  expect Slot.commands_run.size == 1
}

test "a card that restarts while it has more time to open is opened again" {
  Slot.insert(Model { step_time_requests: 1 }, List.filled(each(2..6), Fault.intact) + [:restart])
  var reader = connected()
  expect ask(edit reader, "sign") == echo("sign")
}

test "a card that never stops asking for time to open isn't connected" {
  Slot.insert(Model { step_time_requests: 3 })
  var reader = Reader.new(Options { max_time_requests: 3 })
  _ = reader.connect()

  Slot.insert(Model { step_time_requests: 4 })
  expect reader.connect() fails :no_session
}

test "an error only gives the reason if the card hasn't asked for time since" {
  Slot.insert(Model { ..third_generation, time_requests: 100, answer_delay: each(none, 1000) })
  var reader = connected()
  damaged_request: List<Fault> = [:intact, :bad_parity(3)]
  Slot.faults = damaged_request + List.filled(2 * 50, Fault.intact) + silence(200)
  expect ask(edit reader, "sign") fails :unknown(:card_silent)
  expect Slot.send.calls.count(call => call.args.bytes.get(1) == 0xe3) == 50

  Slot.faults = []
  _ = reader.connect()
  Slot.faults = damaged_request + silence(200)
  expect ask(edit reader, "sign") fails :unknown(:poor_contact)
}
