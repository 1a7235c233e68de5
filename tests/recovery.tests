import ../simulator { Fault, Model, SimulatedSlot, echo, generations }
import ../slot { Slot }
import ../smartcard { Cause, CommandError, Options, Reader }
import ./helpers { ask, command_of, connected, silence }

with Slot = SimulatedSlot.new()

test "a lost reply is asked for again, without sending the command again" {
  Slot.insert(Model {})
  var reader = connected()
  earlier = Slot.send.calls.size
  Slot.faults = [:intact, :lost]
  expect ask(edit reader, "pay") == echo("pay")
  expect Slot.send.calls[earlier..].map(call => call.args.bytes[1]) == [0x00, 0x80]
  expect Slot.commands_run.size == 1
}

test "a command that's sent again on a false request isn't run again" {
  Slot.insert(Model {})
  var reader = connected()
  Slot.faults = [:intact, :replaced(Model {}.block(0x81, []))]
  expect ask(edit reader, "pay") == echo("pay")
  expect Slot.send.calls.count(call => call.args.bytes.contains("pay")) == 2
  expect Slot.commands_run.size == 1
}

const slips: List<Fault> = [:lost, :late, :bad_parity(1), :changed(1), :changed(2), :dropped(0)]

test "any two faults, anywhere in two chained commands, are overcome" {
  commands = [command_of(40), command_of(70)]
  card = each(generations)
  (first, second) = (each(slips), each(slips))
  for first_at in 0..16 {
    for second_at in first_at + 1..20 {
      var slot = SimulatedSlot.new()
      slot.insert(card)
      var reader = with Slot = edit slot { connected() }
      slot.faults = List.filled(20, Fault.intact)
      (slot.faults[first_at], slot.faults[second_at]) = (first, second)
      with Slot = edit slot {
        for command in commands { expect ask(edit reader, command) == echo(command) }
      }

      expect slot.commands_run == commands
    }
  }
}

test "the driver gives up with the cause, and with what became of the command" {
  cases: List<(Fault, Cause)> = [
    (:lost, :card_silent),
    (:bad_parity(2), :poor_contact),
    (:replaced(Model {}.block(0xc7, [])), :protocol_error),
    (:replaced(Model {}.block(0x40, "stale")), :protocol_error),
  ]
  (fault, cause) = each(cases)
  Slot.insert(Model {})
  var reader = connected()
  Slot.faults = List.filled(100, fault)
  size = each(32, 33)
  expected: CommandError = if size == 32 { :unknown(cause) } else { :not_run(cause) }
  expect ask(edit reader, command_of(size)) fails expected
  expect Slot.supply is none
}

test "a block gets as many tries as the options say" {
  Slot.insert(Model {})
  var reader = Reader.new(Options { block_tries: 3 })
  _ = reader.connect()
  Slot.faults = [:intact, :lost, :lost]
  expect ask(edit reader, "a") == echo("a")
  Slot.faults = [:intact] + silence(20)
  earlier = Slot.send.calls.size
  expect ask(edit reader, "b") fails :unknown(:card_silent)
  expect Slot.send.calls.size - earlier == 3
}

test "a block with bytes after it isn't trusted, though its checksum fits" {
  Slot.insert(Model {})
  var reader = connected()
  Slot.faults = [:intact, :replaced(concat([Model {}.block(0x00, "no"), "more"]))]
  expect ask(edit reader, "read") == echo("read")
}

test "nor is a CRC block, a full XOR block or a Ready, with a byte just after it" {
  // The simulator leaves the longest pauses that it may, so this card needs a short byte wait.
  card = Model { has_crc: each(true, false), wait_code: 0x43 }
  Slot.insert(card)
  var reader = connected()
  Slot.faults = [:intact, :replaced(concat([card.block(0x00, command_of(each(2, 32))), "x"]))]
  expect ask(edit reader, "read") == echo("read")

  // The card misses the first piece, and the Ready claims that it arrived.
  Slot.faults = [:bad_parity(3), :replaced(concat([card.block(0x80, []), "x"]))]
  expect ask(edit reader, command_of(40)) == echo(command_of(40))
  expect Slot.commands_run == [copy "read".bytes, command_of(40)]
}

test "a card that restarts by itself isn't given the command, or its tail, again" {
  command = command_of(each(4, 70))
  frames = if command.size == 4 { 2 } else { 10 }
  frame = each(0..frames)
  Slot.insert(Model {})
  var reader = connected()
  Slot.faults = List.filled(frame, Fault.intact) + [:restart]
  is_leading = command.size == 70 and frame < 4
  expected: CommandError = if is_leading {
    :not_run(:card_restarted)
  } else {
    :unknown(:card_restarted)
  }

  expect ask(edit reader, command) fails expected
  expect Slot.commands_run == [] or Slot.commands_run == [command]
}

test "a damaged opening is tried again" {
  Slot.insert(Model {}, List.filled(each(2, 3), Fault.intact) + [each(slips + [Fault.restart])])
  var reader = connected()
  expect ask(edit reader, "read") == echo("read")
}

test "only Opened answers an opening" {
  stray = Model {}.block(each(0x00, 0x20), "stray")
  Slot.insert(Model {}, [:intact, :intact, :bad_parity(1), :replaced(stray)])
  var reader = connected()
  expect ask(edit reader, "read") == echo("read")
}

test "a card that greets but never opens isn't connected" {
  Slot.insert(Model {}, [Fault.intact, :intact] + silence())
  var reader = Reader.new()
  expect reader.connect() fails :no_session
  expect Slot.supply is none and not reader.is_connected()
}

type Answer = silence | damaged | nonsense | complaint | more_time
type Answers = List<Answer> where it.size <= 20

test "the reason is the latest error since the last good answer, or else silence" (
  answers: Answers,
) {
  // With a fixed speed, no break or offer takes one of the faults.
  card = Model { is_speed_fixed: true, answer_delay: each(none, 1000), wait_code: 0x43 }
  Slot.insert(card)
  var reader = Reader.new(Options { block_tries: 21 })
  _ = reader.connect()
  Slot.faults = answers.flat_map(answer => [
    Fault.intact,
    match answer {
      :silence => :lost
      :damaged => :bad_parity(1)
      :nonsense => :replaced(card.block(0xc7, []))
      :complaint => :replaced(card.block(0x91, []))
      :more_time => :replaced(card.block(0xc3, [1]))
    },
  ])

  Slot.faults += silence()
  expected: Cause = match answers.filter(answer => answer is not :silence).last() {
    none | some(:silence | :more_time) => :card_silent
    some(:damaged | :complaint) => :poor_contact
    some(:nonsense) => :protocol_error
  }

  expect ask(edit reader, "pay") fails :unknown(expected)
}
