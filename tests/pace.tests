// Blocks that are longer than they announce, from cards that pause between their bytes.

import ../simulator { Fault, Model, Pace, SimulatedSlot, echo, first_generation, second_generation }
import ../slot { Slot }
import ./helpers { always_reply, ask, command_of, connected, reply_to }

with Slot = SimulatedSlot.new()

test "a stray byte that equals the checksum doesn't change a reply" {
  text: [u8] = "Tax owed: 1250 eur for 2026, pay in March"
  block = second_generation.block(0x20, text[..32])
  Slot.insert(second_generation)
  var reader = connected()
  Slot.faults = [:intact, :intact, :intact, :replaced(concat([block[..13], "3", block[13..]]))]
  expect ask(edit reader, text) == echo(text)
  expect Slot.commands_run.size == 1
}

test "nor does one before a block cut the reply short" {
  reply = List.filled(64, u8(0xff)) + [0x90, 0x00]
  Slot.insert(Model { ..second_generation, application: always_reply(_, reply) })
  var reader = connected()
  Slot.faults = [:intact, :replaced([0] + second_generation.block(0x20, reply[..32]))]
  expect reply_to(edit reader, "read") == reply
}

// The cycles that a command takes on a first-generation card, if the reader only waits 22 bits
// after each block, and a byte wait after the last. The card answers after `delay`.
fn least_time(command_size: Size, reply_size: Size, pace: Int, delay: Int) -> Int {
  (pieces_out, pieces_in) = (command_size.ceil_div(16), reply_size.ceil_div(32))
  turns = pieces_out + pieces_in - 1
  bits_out = (command_size + 4 * turns) * 14
  bits_in = (reply_size + 3 * turns) * pace + turns * (10 + 22) + 8203
  (bits_out + bits_in) * 372 + turns * delay
}

test "looking for a byte too many makes a long reply under 10% slower, at any pace" {
  pace: Pace = each(11, 12, 22, 33, 80, 500, 4000, 7000, 8213)
  delay = each(0, (11 + 16 * 960) * 372)
  command = command_of(each(4, 256))
  reply = command_of(258)
  Slot.insert(Model {
    ..first_generation,
    pace,
    answer_delay: delay,
    application: always_reply(_, reply),
  })

  var reader = connected()
  start = Slot.clock
  expect reply_to(edit reader, command) == reply
  expect 10 * Int(Slot.clock - start) <= 11 * least_time(command.size, 258, pace, delay)
}
