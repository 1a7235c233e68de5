import ../simulator {
  Fault, Model, SimulatedSlot, first_generation, second_generation, third_generation,
}
import ../simulator/model { decode_divider }
import ../slot { Divider, Slot, opening_divider }
import ../smartcard { Reader }

with Slot = SimulatedSlot.new()

test "each generation runs at its best speed" {
  cases: List<(Model, Divider)> = [
    (first_generation, opening_divider),
    (second_generation, Divider { cycles: 372, bits: 12 }),
    (third_generation, Divider { cycles: 512, bits: 32 }),
  ]
  (card, divider) = each(cases)
  Slot.insert(card)
  var reader = Reader.new()
  _ = reader.connect()
  expect reader.divider() == divider and Slot.card_divider() == divider
}

fn cycles_per_bit(divider: Divider) -> F64 { F64(divider.cycles) / F64(divider.bits) }

test "the fastest divider that both sides can use is found, for every speed code" {
  card = Model { speed_code: u8(each(0..256)) }
  limit = each(1, 20, 100, 372)
  Slot.insert(card)
  Slot.least_cycles_per_bit = limit
  var reader = Reader.new()
  _ = reader.connect()

  var best = 372.0
  for code in u8(0)..=255 {
    divider = decode_divider(code) else continue
    if divider.cycles > card.fastest().cycles or divider.bits > card.fastest().bits { continue }
    if cycles_per_bit(divider) >= F64(limit) { best = min(best, cycles_per_bit(divider)) }
  }

  expect reader.divider() == Slot.card_divider()
  expect cycles_per_bit(Slot.card_divider()) == best
}

test "a refused divider is followed by the next fastest" {
  Slot.insert(Model { ..second_generation, refuses: [Divider { cycles: 372, bits: 12 }] })
  var reader = Reader.new()
  _ = reader.connect()
  expect reader.divider() == Divider { cycles: 372, bits: 8 }
}

test "a damaged offer or answer is tried again" {
  at = u8(each(0..4))
  fault = each(Fault.lost, :bad_parity(at), :changed(at), :dropped(at))
  Slot.insert(second_generation, List.filled(each(2, 3), Fault.intact) + [fault])
  var reader = Reader.new()
  _ = reader.connect()
  expect reader.divider() == second_generation.fastest()
  expect reader.divider() == Slot.card_divider()
}

test "both sides end at the opening speed if every answer is lost" {
  one_try: List<Fault> = [:intact, :lost, :intact]  // The offer, its answer and the break.
  Slot.insert(second_generation, [Fault.intact, :intact] + one_try + one_try + one_try)
  var reader = Reader.new()
  _ = reader.connect()
  expect reader.divider() == opening_divider and Slot.card_divider() == opening_divider
  expect Slot.send.calls.count(call => call.args.bytes.first() == 0xff) == 3
}

test "a sound answer that names another divider isn't an acceptance" {
  wrong = Fault.replaced([0xff, 0x11, 0x13, 0xfd])
  Slot.insert(Model { speed_code: 0x12 }, [:intact, :intact, :intact, wrong])
  var reader = Reader.new()
  _ = reader.connect()
  expect Slot.send.calls.count(call => call.args.bytes.first() == 0xff) == 2
  expect reader.divider() == Slot.card_divider()
}

test "bytes are as close together as the greeting allows" {
  (extra_guard_bits, byte_bits) = each((u8(0), 12), (254, 266), (255, 11))
  Slot.insert(Model { extra_guard_bits })
  var reader = Reader.new()
  _ = reader.connect()
  expect Slot.configure.calls.last()?.args.line.byte_bits == byte_bits
}

test "a fixed speed is used without an offer, if the board supports it" {
  Slot.insert(Model { speed_code: 0x13, is_speed_fixed: true })
  var reader = Reader.new()
  _ = reader.connect()
  expect reader.divider() == Divider { cycles: 372, bits: 4 }

  // Those are the empty sends before the two greetings, and the Open block.
  expect Slot.send.calls.map(call => call.args.bytes.get(1)) == [none, none, 0xc1]

  Slot.least_cycles_per_bit = 100
  expect reader.connect() fails :no_common_speed
  expect Slot.supply is none and reader.divider() is none
}

test "a card that leaves during an offer is reported as removed" {
  Slot.insert(second_generation, List.filled(each(2, 3), Fault.intact) + [:pulled(2)])
  var reader = Reader.new()
  expect reader.connect() fails :card_removed
}
