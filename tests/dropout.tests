// Contacts that drop out in blank data. Four zero bytes are a sound XOR block: an empty last piece.

import ../simulator { Fault, Model, SimulatedSlot, second_generation }
import ../slot { Slot }
import ../smartcard { Options, Reader }
import ./helpers { connected }

with Slot = SimulatedSlot.new()

const four_zeros = Fault.replaced([0, 0, 0, 0])

fn zeros(count: Size) -> List<u8> { List.filled(count, u8(0)) }
fn always_reply(_command: [u8], reply: List<u8>) -> List<u8> { reply }

fn card_replying(reply: List<u8>) -> Model {
  Model { ..second_generation, application: always_reply(_, reply) }
}

fn write_of_zeros(count: u8) -> List<u8> { [0x00, 0xd6, 0x00, 0x00, count] + zeros(count) }

fn reply_to(edit reader: Reader, command: [u8]) -> List<u8> {
  var reply = zeros(258)
  size = reader.transmit(command, edit reply)
  reply.truncate(size)
  reply
}

test "the end of a blank block isn't taken for an empty reply" {
  reply = zeros(64) + [0x90, 0x00]
  Slot.insert(card_replying(reply))
  var reader = connected()
  Slot.faults = [:intact, four_zeros]
  expect reply_to(edit reader, "read") == reply
  expect Slot.commands_run.size == 1
}

test "a reply that really is empty is asked for again, at no cost in tries or speed" {
  Slot.insert(card_replying([]))
  var reader = Reader.new(Options { block_tries: each(1, 12) })
  _ = reader.connect()
  earlier = Slot.send.calls.size
  for count in 1..=20 {
    expect reply_to(edit reader, "read") == []
    expect Slot.commands_run.size == count
  }

  // Only the replies with number 0 are four zeros.
  expect Slot.send.calls.size - earlier == 20 + 10
  expect reader.divider() == second_generation.fastest()
}

test "a card that answers half a command leaves the outcome unknown" {
  Slot.insert(second_generation)
  var reader = connected()
  Slot.faults = List.filled(4, Fault.intact) + [four_zeros]
  command = write_of_zeros(128)
  expect reply_to(edit reader, command) fails :unknown(:protocol_error)
  expect Slot.supply is none and Slot.commands_run == [copy command[..64]]
}
