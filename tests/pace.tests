// Blocks that are longer than they announce, from cards that pause between their bytes.

import random
import ../simulator {
  Fault, Model, Pace, SimulatedSlot, Stray, echo, first_generation, second_generation,
}
import ../slot { Slot }
import ../smartcard { Reader, unwatched }
import ./helpers { always_reply, ample_room, ask, command_of, connected, dawdle }

with Slot = SimulatedSlot.new()

test "a stray byte that equals the checksum doesn't change a reply" {
  text: [u8] = "Tax owed: 1250 eur for 2026, pay in March"
  block = second_generation.block(0x20, text[..32])
  Slot.insert(second_generation)
  var reader = connected()
  Slot.faults = [:intact, :intact, :intact, :replaced(concat([block[..13], "3", block[13..]]))]
  expect ask(edit reader, text) == echo(text)
  expect Slot.commands_run.size == 1
}

test "nor does one before a block cut the reply short" {
  reply = List.filled(64, u8(0xff)) + [0x90, 0x00]
  Slot.insert(Model { ..second_generation, application: always_reply(_, reply) })
  var reader = connected()
  Slot.faults = [:intact, :replaced([0] + second_generation.block(0x20, reply[..32]))]
  expect ask(edit reader, "read", room: ample_room) == reply
}

// A card with any speed, byte wait and even pace.
fn random_card(edit rng: random.Rng) -> Model {
  byte_exponent = rng.below(14)
  Model {
    speed_code: [u8(0x11), 0x18, 0x17, 0x96, 0xd1][rng.below(5)],
    is_speed_fixed: true,
    wait_code: u8(0x40 + byte_exponent),
    pace: 11 + rng.below(11 + 2.pow(byte_exponent)),
    answer_delay: rng.below(400_000),
  }
}

// The bytes that come while a watcher runs are all read at once, which hides their pace.
fn random_pause(edit rng: random.Rng) -> Int {
  if rng.chance(0.5) { 0 } else { rng.below(200_000) }
}

// Sends "read", with a watcher that takes this long. If that's 0, it has none.
fn read_with_pause(edit reader: Reader, pause: Int) -> List<u8> {
  ask(edit reader, "read", room: ample_room, watcher: told => {
    if pause == 0 { unwatched(told) } else { dawdle(told, pause) }
  })
}

test "stray bytes among an even card's own never change its reply" (seed: u64) {
  var rng = random.new(seed)

  // With an XOR, the first block still looks sound with up to 16 zeros added anywhere.
  reply = List.filled(16, u8(0xff)) + List.filled(16, u8(0)) + [0x90, 0x00]
  for _ in 0..20 {
    card = Model { ..random_card(edit rng), application: always_reply(_, reply) }
    pause = random_pause(edit rng)
    var slot = SimulatedSlot.new()
    slot.insert(card)
    var reader = with Slot = edit slot { connected() }

    // The strays fall among the first 19 bytes, or just before them.
    pace = Int(card.fastest().cycles_for(u16(card.pace else panic("it has one"))))
    first_byte_at = Int(slot.clock)
      + pause
      + card.fastest().cycles_for(8 * 12)
      + (card.answer_delay else panic("it has one"))
    count = if rng.chance(0.5) { 1 } else { 1 + rng.below(16) }
    moments = List.filled_by(count, _ => first_byte_at - pace + rng.below(19 * pace))
    slot.strays = moments.sorted().map(at => Stray { at: u64(at), value: 0 })
    heard = with Slot = edit slot { read_with_pause(edit reader, pause) }
    expect heard == reply and slot.commands_run.size == 1
  }
}

test "no sound block is believed if another byte follows at its pace" (seed: u64) {
  var rng = random.new(seed)
  for _ in 0..20 {
    card = Model { ..random_card(edit rng), has_crc: rng.chance(0.5) }
    pause = random_pause(edit rng)
    var slot = SimulatedSlot.new()
    slot.insert(card)
    var reader = with Slot = edit slot { connected() }

    // Believing it would give a wrong reply, or end the session.
    block = if rng.chance(0.2) {
      card.block(0xc5, [])
    } else {
      card.block(0x00, command_of(rng.below(33)))
    }

    slot.faults = [:intact, :replaced(concat([block, "x"]))]
    heard = with Slot = edit slot { read_with_pause(edit reader, pause) }
    expect heard == echo("read")
  }
}

test "a watcher that ran before a block went out doesn't make its answer seem slow" {
  Slot.insert(Model {
    ..second_generation,
    has_crc: true,
    wait_code: 0x4d,
    pace: 12,
    answer_delay: 30_000,
  })

  var reader = connected()
  earlier = Slot.receive.calls.size
  expect read_with_pause(edit reader, 50_000) == echo("read")

  // It only waits for the 22 bits, which are 31 cycles each.
  silences = Slot.receive.calls[earlier..].filter(call => call.result == :silence)
  expect silences.map(call => call.args.cycles) == [22 * 31]
}

// The cycles that a command takes on a first-generation card, if the reader only waits 22 bits
// after each block, and a byte wait after the last. The card answers after `delay`.
fn least_time(command_size: Size, reply_size: Size, pace: Int, delay: Int) -> Int {
  (pieces_out, pieces_in) = (command_size.ceil_div(16), reply_size.ceil_div(32))
  turns = pieces_out + pieces_in - 1
  bits_out = (command_size + 4 * turns) * 14
  bits_in = (reply_size + 3 * turns) * pace + turns * (10 + 22) + 8203
  (bits_out + bits_in) * 372 + turns * delay
}

test "looking for a byte too many makes a long reply under 10% slower, at any pace" {
  pace: Pace = each(11, 12, 22, 33, 80, 500, 4000, 7000, 8213)
  delay = each(0, (11 + 16 * 960) * 372)
  command = command_of(each(4, 256))
  reply = command_of(258)
  Slot.insert(Model {
    ..first_generation,
    pace,
    answer_delay: delay,
    application: always_reply(_, reply),
  })

  var reader = connected()
  start = Slot.clock
  expect ask(edit reader, command, room: ample_room) == reply
  expect 10 * Int(Slot.clock - start) <= 11 * least_time(command.size, 258, pace, delay)
}
