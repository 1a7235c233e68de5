// Connects and commands with a watcher.

import ../simulator { Fault, Model, SimulatedSlot, echo }
import ../slot { Slot, Voltage }
import ../smartcard { Decision, Progress, Reader, Stage }
import ./helpers { ask, command_of, connected, dawdle, eight, silence, stop_after }

with Slot = SimulatedSlot.new()

// A watcher that notes each stage, and says stop at one of them.
fn note(progress: Progress, edit stages: List<Stage>, stop_at: Stage? = none) -> Decision {
  stages.push(progress.stage)
  if progress.stage == stop_at { :stop } else { :go_on }
}

test "a watcher keeps being asked while a card is silent" {
  Slot.insert(Model {})
  var reader = connected(), stages = List<Stage>()
  Slot.faults = silence()
  (start, sent) = (Slot.clock, Slot.send.calls.size)
  expect ask(edit reader, "read", 2_000_000, told => note(told, edit stages)) fails :unknown(
    :timed_out
  )
  expect 2_000_000 <= Slot.clock - start <= 2_400_000
  expect Slot.send.calls.size - sent == 1 and Slot.supply is none
  expect stages.size >= 1 + 4
  expect stages == [Stage.sending(0)] + List.filled(stages.size - 1, Stage.waiting)
}

test "a watcher is asked once with a limit of 0, and its stop comes first" {
  Slot.insert(Model {})
  var reader = connected(), stages = List<Stage>()
  (sent, power_ups) = (Slot.send.calls.size, Slot.voltages.size)
  expect ask(edit reader, "pay", 0, told => note(told, edit stages)) fails :not_run(:timed_out)
  expect ask(
    edit reader,
    "pay",
    each(0, none),
    told => note(told, edit stages, :sending(0)),
  ) fails :not_run(:cancelled)
  expect Slot.send.calls.size == sent and reader.is_connected()
  expect ask(edit reader, "next") == echo("next")
  expect Slot.commands_run == [copy "next".bytes]

  expect reader.connect(false, 0, told => note(told, edit stages, :connecting)) fails :cancelled
  expect Slot.voltages.size == power_ups and Slot.supply is none and not reader.is_connected()
  expect stages == [:sending(0), :sending(0), :connecting]
}

test "a command can be called off just before its last piece" {
  Slot.insert(Model {})
  var reader = connected(), stages = List<Stage>()
  sent = Slot.send.calls.size
  expect ask(
    edit reader,
    command_of(100),
    watcher: told => note(told, edit stages, :sending(96)),
  ) fails :not_run(:cancelled)
  expect Slot.send.calls[sent..].map(call => call.args.bytes[1]) == [0x20, 0x60, 0x20]
  expect Slot.commands_run == [] and Slot.supply is none
}

test "a watcher is told each byte once, and may stop in the middle of a reply" {
  Slot.insert(Model { answer_delay: 1_000_000 })
  var reader = connected(), stages = List<Stage>()
  command = command_of(100)

  // Frame 7 is the reply's first piece, and frame 9 is its second.
  faults = List.filled(9, Fault.intact) + [:bad_parity(5)]
  Slot.faults = faults
  expect ask(edit reader, command, watcher: told => note(told, edit stages)) == echo(command)
  stages.dedup()
  expect stages[..5] == [:sending(0), :sending(32), :sending(64), :sending(96), :waiting]
  expect stages[5..] == [:receiving(32), :receiving(64), :receiving(96)]

  Slot.faults = faults
  expect ask(
    edit reader,
    command,
    watcher: told => note(told, edit stages, :receiving(32)),
  ) fails :unknown(:cancelled)
  expect Slot.commands_run == [command, command] and Slot.supply is none
}

test "a card that's pulled while it works is reported as removed, and not as cancelled" {
  Slot.insert(Model {})
  var reader = connected()
  limit: u64? = each(none, 1_234_567)
  Slot.pull_at = Slot.clock + 1_234_567
  expect ask(edit reader, "pay", limit, told => stop_after(told, 1_234_567)) fails :unknown(
    :card_removed
  )

  Slot.insert(Model {})
  Slot.pull_at = Slot.clock + 1_234_567
  expect reader.connect(false, limit, told => stop_after(told, 1_234_567)) fails :card_removed
}

test "nothing goes out if the card leaves while the watcher runs" {
  Slot.insert(Model {})
  var reader = connected()
  sent = Slot.send.calls.size
  Slot.pull_at = Slot.clock + 1
  expect ask(edit reader, "pay", watcher: dawdle) fails :not_run(:card_removed)

  // A connect begins with 40,000 cycles of power-down.
  Slot.insert(Model {})
  Slot.pull_at = Slot.clock + 40_001
  expect reader.connect(watcher: dawdle) fails :card_removed
  expect Slot.send.calls.size == sent and Slot.voltages == []
}

test "the watcher's own time counts toward the limit" {
  Slot.insert(Model {})
  var reader = connected()
  expect ask(edit reader, "pay", 5_000, dawdle) fails :not_run(:timed_out)
  expect reader.is_connected()
}

test "a watcher's own time doesn't change how long a card may take" {
  block_wait = (11 + 16 * 960) * 372
  pause = each(0, 1, 777, 31_000, 50_000)
  var reader = Reader.new()
  Slot.insert(Model { answer_delay: block_wait })
  _ = reader.connect(watcher: told => dawdle(told, pause))

  Slot.insert(Model { answer_delay: block_wait + 1 })
  expect reader.connect() fails :no_session
  expect reader.connect(watcher: told => dawdle(told, pause)) fails :no_session
}

test "a mark that a cancelled connect has heard limits the next one" {
  Slot.insert(Model {}, [Fault.replaced([0x3b])] + silence())
  var reader = Reader.new()
  expect reader.connect(watcher: told => stop_after(told, 40_001)) fails :cancelled
  expect reader.connect() fails :no_greeting
  expect Slot.voltages == [Voltage.v1_8] + eight(:v1_8)
}

test "a watcher that has seen enough isn't asked again, and the limit still holds" {
  Slot.insert(Model {})
  var reader = connected(), times_asked = 0
  expect ask(edit reader, "read", 2_000_000, _ => {
    times_asked += 1
    :go_on_unwatched
  }) fails :unknown(:timed_out)

  expect times_asked == 1
}
