import ../simulator { Fault, Model, SimulatedSlot, echo, generations }
import ../slot { Slot }
import ../smartcard { CommandError, Reader }
import ./helpers { ask, command_of, connected, silence }

with Slot = SimulatedSlot.new()

test "commands of every size reach the card whole, and their replies come back whole" {
  Slot.insert(each(generations + [Model { block_size: 1 }]))
  var reader = connected()
  commands = List.filled_by(100, size => command_of(size))
  for command in commands { expect ask(edit reader, command) == echo(command) }
  expect Slot.commands_run == commands
}

test "an application can tell a card with only the XOR from its greeting" {
  card = each(generations)
  Slot.insert(card)
  var reader = Reader.new()
  greeting = reader.connect()
  expect (greeting.checksum is :xor) == not card.has_crc
}

test "a reply that doesn't fit is reported with its size, and the session goes on" {
  Slot.insert(Model {})
  var reader = connected(), reply = List.filled(each(0, 32, 40, 101), u8(0))
  expect reader.transmit(command_of(100), edit reply) fails :reply_too_long(102)
  expect reply == echo(command_of(100))[..reply.size]
  expect ask(edit reader, "next") == echo("next")
  expect Slot.commands_run.size == 2
}

test "a reply may have 65,538 bytes, and no more" {
  Slot.insert(Model {})
  var reader = connected()
  expect ask(edit reader, command_of(65_536)).size == 65_538
  expect ask(edit reader, command_of(65_537)) fails :unknown(:protocol_error)
}

test "the outcome depends on when the card is pulled" {
  // Frames 0 to 3 are two leading pieces and their answers. Frame 4 is the last piece, and frames 5
  // to 9 fetch the reply.
  frame = each(0..10)
  Slot.insert(Model {})
  var reader = connected()
  Slot.faults = List.filled(frame, Fault.intact) + [:pulled(each(0, 3))]
  expected: CommandError = if frame < 4 { :not_run(:card_removed) } else { :unknown(:card_removed) }
  expect ask(edit reader, command_of(70)) fails expected
  expect Slot.commands_run.size == if frame <= 4 { 0 } else { 1 }
  expect not reader.is_connected()
}

test "a command isn't sent to an empty slot, or to the next person's card" {
  Slot.insert(Model {})
  var reader = connected()
  expect reader.is_connected()
  sent = Slot.send.calls.size
  if each(true, false) { Slot.pull() } else { Slot.insert(Model {}) }
  expect not reader.is_connected()
  expect ask(edit reader, command_of(each(4, 70))) fails :not_run(:card_removed)
  expect Slot.send.calls.size == sent
}

test "a failure ends the session, and the next one starts afresh" {
  Slot.insert(Model {})
  var reader = Reader.new()
  expect ask(edit reader, "early") fails :not_run(:not_connected)

  _ = reader.connect()
  Slot.faults = [Fault.intact] + silence()
  expect ask(edit reader, command_of(70)) fails :not_run(:card_silent)
  expect Slot.supply is none
  expect ask(edit reader, "late") fails :not_run(:not_connected)

  Slot.faults = []
  _ = reader.connect()
  expect ask(edit reader, "again") == echo("again")
  expect Slot.commands_run == [copy "again".bytes]
}

test "a card that's swapped in during a command gets no more of it" {
  frame = each(0..10)
  Slot.insert(Model {})
  var reader = connected()
  earlier = Slot.send.calls.size
  Slot.faults = List.filled(frame, Fault.intact) + [:swapped(each(0, 3))]
  expected: CommandError = if frame < 4 { :not_run(:card_removed) } else { :unknown(:card_removed) }
  expect ask(edit reader, command_of(70)) fails expected
  expect Slot.send.calls.size - earlier == frame / 2 + 1
  expect Slot.voltages == [] and Slot.commands_run == []
}

test "a reply that's cut off as the card leaves isn't taken for a shorter one" {
  // Two bits of the size are flipped, from 15 to 3, and the fourth byte then passes for the XOR.
  command = concat([[u8(1), 2, 3, 3], "more data"])
  var misheard = Model {}.block(0x00, echo(command))
  misheard[2] = 3

  Slot.insert(Model {})
  var reader = connected()
  Slot.faults = [:intact, :replaced(misheard)]
  Slot.pull_after = 7
  expect ask(edit reader, command) fails :unknown(:card_removed)
}

test "nor is a line that falls low as the card leaves taken for an empty reply" {
  Slot.insert(Model {})
  var reader = connected()
  Slot.faults = [:intact, :replaced([0, 0, 0, 0])]
  Slot.pull_after = 4
  expect ask(edit reader, "pay") fails :unknown(:card_removed)
}

test "a card that leaves after any byte of its reply, even the last, leaves the outcome unknown" {
  card = each(generations)
  Slot.insert(card)
  var reader = connected()
  Slot.pull_after = each(1..=card.block(0x00, echo("pay")).size)
  expect ask(edit reader, "pay") fails :unknown(:card_removed)
}
