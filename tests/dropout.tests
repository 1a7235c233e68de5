// Contacts that drop out in blank data. Four zero bytes are a sound XOR block: an empty last piece.

import ../simulator {
  Fault, Model, SimulatedSlot, echo, generations, second_generation, third_generation,
}
import ../slot { Slot }
import ../smartcard { Options, Reader }
import ./helpers { always_reply, ample_room, ask, command_of, connected }

with Slot = SimulatedSlot.new()

const four_zeros = Fault.replaced([0, 0, 0, 0])

fn zeros(count: Size) -> List<u8> { List.filled(count, u8(0)) }

fn card_replying(reply: List<u8>) -> Model {
  Model { ..second_generation, application: always_reply(_, reply) }
}

fn write_of_zeros(count: u8) -> List<u8> { [0x00, 0xd6, 0x00, 0x00, count] + zeros(count) }

test "the end of a blank block isn't taken for an empty reply" {
  reply = zeros(64) + [0x90, 0x00]
  Slot.insert(card_replying(reply))
  var reader = connected()
  Slot.faults = [:intact, four_zeros]
  expect ask(edit reader, "read", room: ample_room) == reply
  expect Slot.commands_run.size == 1
}

test "a reply that really is empty is asked for again, at no cost in tries or speed" {
  Slot.insert(card_replying([]))
  var reader = Reader.new(Options { block_tries: each(1, 12) })
  _ = reader.connect()
  earlier = Slot.send.calls.size
  for count in 1..=20 {
    expect ask(edit reader, "read", room: ample_room) == []
    expect Slot.commands_run.size == count
  }

  // Only the replies with number 0 are four zeros.
  expect Slot.send.calls.size - earlier == 20 + 10
  expect reader.divider() == second_generation.fastest()
}

test "with a CRC, an empty reply is believed at once" {
  Slot.insert(Model { ..third_generation, application: always_reply(_, []) })
  var reader = connected()
  earlier = Slot.send.calls.size
  for _ in 0..20 { expect ask(edit reader, "read") == [] }
  expect Slot.send.calls.size - earlier == 20
}

test "a card that answers half a command leaves the outcome unknown" {
  Slot.insert(second_generation)
  var reader = connected()
  Slot.faults = List.filled(4, Fault.intact) + [four_zeros]
  command = write_of_zeros(128)
  expect ask(edit reader, command, room: ample_room) fails :unknown(:protocol_error)
  expect Slot.supply is none and Slot.commands_run == [copy command[..64]]
}

test "so does one whose early reply starts with a piece of a size that isn't allowed" {
  Slot.insert(second_generation)
  var reader = connected()
  (control, size) = each((u8(0x00), 33), (0x20, 0))
  Slot.faults = [:intact, :replaced(second_generation.block(control, zeros(size)))]
  expect ask(edit reader, command_of(40), room: ample_room) fails :unknown(:protocol_error)
}

test "four zeros in place of any answer, even the opening's, use no try" {
  Slot.insert(Model {}, List.filled(3 + 2 * each(0..6), Fault.intact) + [four_zeros])
  var reader = Reader.new(Options { block_tries: 1 })
  _ = reader.connect()
  expect ask(edit reader, command_of(70)) == echo(command_of(70))
  expect Slot.commands_run.size == 1 and Slot.faults == []
}

test "they don't count if another answer came between the two" {
  Slot.insert(second_generation)
  var reader = connected()
  Slot.faults = [
    :intact,
    four_zeros,
    :intact,
    each(Fault.lost, :bad_parity(1)),
    :intact,
    four_zeros,
  ]
  expect ask(edit reader, "read") == echo("read")
}

test "four zeros that came only once aren't an early reply, even if the card then leaves" {
  Slot.insert(second_generation)
  var reader = connected()
  Slot.faults = [:intact, four_zeros, :pulled(0)]
  expect ask(edit reader, command_of(40)) fails :not_run(:card_removed)
  expect Slot.commands_run == [] and Slot.faults == []
}

test "a line that only gives zeros, with the wrong number, ends in a failure" {
  Slot.insert(Model {})
  var reader = connected()
  _ = ask(edit reader, "read")
  Slot.faults = List.filled(200, four_zeros)
  expect ask(edit reader, "read") fails :unknown(:protocol_error)
}

// The faults of a command in which one frame loses a stretch of its bytes, for every such stretch.
fn dropouts(frame_index: Size, frame: [u8]) -> List<List<Fault>> {
  var all = List<List<Fault>>()
  for from in 0..frame.size {
    for to in from + 1..=frame.size {
      all.push(List.filled(frame_index, Fault.intact) + [:replaced(frame[..from] + frame[to..])])
    }
  }

  all
}

test "no dropout in a blank reply changes it" {
  reply = zeros(each(0, 30, 96)) + each<List<u8>>([], [0x90, 0x00])
  card = card_replying(reply)
  index = each(0..max(reply.size.ceil_div(32), 1))
  end = min(32 * index + 32, reply.size)
  control = u8(0x40 * (index % 2) + if end < reply.size { 0x20 } else { 0 })
  for faults in dropouts(2 * index + 1, card.block(control, reply[32 * index..end])) {
    var slot = SimulatedSlot.new()
    slot.insert(card)
    var reader = with Slot = edit slot { connected() }
    slot.faults = faults
    heard = with Slot = edit slot { ask(edit reader, "read", room: ample_room) }
    expect heard == reply and slot.commands_run.size == 1
  }
}

test "after any dropout in a blank write, the card has run it whole, or the outcome is unknown" {
  card = card_replying(each<List<u8>>([], [0x90, 0x00], zeros(64)))
  command = write_of_zeros(128)
  index = each(0..4)
  control = u8(0x40 * (index % 2) + 0x20)
  for faults in dropouts(2 * index, card.block(control, command[32 * index..32 * index + 32])) {
    var slot = SimulatedSlot.new()
    slot.insert(card)
    var reader = with Slot = edit slot { connected() }
    slot.faults = faults
    _ = with Slot = edit slot { ask(edit reader, command, room: ample_room) } catch error {
      expect error == :unknown(:protocol_error) and slot.supply is none
      expect slot.commands_run == [copy command[..32 * index]]
      continue
    }

    expect slot.commands_run == [command]
  }
}

test "once an early reply has been heard, no stop can call the command not run" {
  card = Model { ..each(generations), answer_delay: 1000 }
  Slot.insert(card)
  var reader = connected()

  // An earlier command decides which number the reader expects.
  number = each(0, 1)
  if number == 1 { _ = ask(edit reader, "read") }
  payload = command_of(each(0, 2, 32))
  block = card.block(u8(0x40 * number + if payload.size == 32 { 0x20 } else { 0 }), payload)
  times = if block == [0, 0, 0, 0] { 2 } else { 1 }
  Slot.faults = List.filled(times, [Fault.intact, :replaced(block)]).flat_map(pair => pair)

  earlier = Slot.receive.calls.size
  expect ask(edit reader, command_of(100), watcher: _ => {
    bytes_heard = Slot.receive.calls[earlier..].count(call => call.result is some(:byte(_)))
    if bytes_heard >= times * block.size { :stop } else { :go_on }
  }) fails :unknown(:protocol_error)
}
