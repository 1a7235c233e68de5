import ../simulator {
  Fault, Model, SimulatedSlot, first_generation, generations, second_generation, third_generation,
}
import ../simulator/model { plain_xor }
import ../slot { Slot, Voltage }
import ../smartcard { Options, Reader }
import ./helpers { ask, eight, silence, spoiled }

with Slot = SimulatedSlot.new()

const two_tries = Options { greeting_tries: 2 }

test "each generation gets the lowest voltage that wakes it" {
  cases: List<(Model, List<Voltage>)> = [
    (third_generation, [:v1_8, :v1_8]),
    (second_generation, [:v1_8, :v1_8, :v3, :v3]),
    (first_generation, [:v1_8, :v1_8, :v3, :v3, :v5, :v5]),
  ]
  (model, voltages) = each(cases)
  Slot.insert(model)
  var reader = Reader.new(two_tries)
  greeting = reader.connect()
  expect greeting.label() == model.label.bytes and greeting.convention == model.convention
  expect Slot.voltages == voltages
  expect reader.voltage() == voltages.last() and Slot.supply == voltages.last()

  reader.disconnect()
  expect reader.voltage() is none and Slot.supply is none
}

test "a damaged greeting is tried again at the same voltage" {
  at = u8(each(0..third_generation.greeting().size))
  fault = each(Fault.lost, :bad_parity(at), :changed(at), :dropped(at))
  Slot.insert(third_generation, List.filled(each(0, 1), Fault.intact) + [fault])
  var reader = Reader.new()
  expect reader.connect().label() == "ID 3".bytes
  expect Slot.voltages == [:v1_8, :v1_8, :v1_8]
}

test "a greeting that has lost a byte isn't believed, though its checksum fits" {
  card = Model {
    ..first_generation,
    wakes_at: :v1_8,
    speed_code: 0xfb,
    extra_guard_bits: 0x25,
    is_speed_fixed: true,
    block_size: 0x15,
    wait_code: 0x4c,
  }

  Slot.insert(card, [:dropped(2)])
  var reader = Reader.new()

  // Its real greeting fixes the speed at a reserved code.
  expect reader.connect() fails :unsupported_card
}

test "a card that has greeted once gets no more voltage" {
  Slot.insert(Model {}, [:intact, :bad_parity(1)])
  var reader = Reader.new(two_tries)
  expect reader.connect(is_old_card: each(false, true)) fails :damaged_greeting
  expect Slot.voltages == [:v1_8, :v1_8]
}

test "a card that asks for 5 V gets it next" {
  Slot.insert(Model { voltages: [:v5] })
  var reader = Reader.new(two_tries)
  _ = reader.connect(is_old_card: each(false, true))
  expect Slot.voltages == [:v1_8, :v1_8, :v5, :v5]
}

test "a card never gets a voltage that it has ruled out" {
  Slot.insert(Model { voltages: [:v1_8] }, [:lost, :lost])
  var reader = Reader.new(two_tries)
  expect reader.connect(is_old_card: each(false, true)) fails :no_common_voltage
  expect Slot.voltages == [:v1_8, :v1_8, :v3] and Slot.supply is none
}

test "one sound greeting among damaged ones is enough to rule a voltage out" {
  var faults = spoiled(24, at: 1)
  faults[8] = :intact
  Slot.insert(Model { voltages: [:v1_8] }, faults)
  var reader = Reader.new()
  expect reader.connect(is_old_card: true) fails :no_common_voltage
  expect Slot.voltages == eight(:v1_8) + [:v3] and Slot.supply is none
}

test "a voltage that one greeting has ruled out is skipped" {
  Slot.insert(Model { voltages: [:v5] }, [:intact, :bad_parity(1)])
  var reader = Reader.new(two_tries)
  _ = reader.connect(is_old_card: true)
  expect Slot.voltages == [:v1_8, :v1_8, :v5, :v5]
}

test "a card that's silent at the voltage that it asked for has no common one" {
  Slot.insert(Model { voltages: [:v3] }, [:intact, :intact, :lost, :lost])
  var reader = Reader.new(two_tries)
  expect reader.connect() fails :no_common_voltage
  expect Slot.voltages == [:v1_8, :v1_8, :v3, :v3]
}

fn naming(voltages: List<Voltage>) -> Fault { :replaced(Model { voltages }.greeting()) }

test "a later greeting doesn't undo an earlier one" {
  cases: List<(List<Fault>, List<Voltage>)> = [
    // The first greeting accepts 1.8 V, or rules out 5 V, and the later ones ask for 5 V.
    ([naming([:v1_8, :v5]), naming([:v5])], [:v1_8, :v1_8]),
    ([naming([:v3]), naming([:v5])], [:v1_8, :v1_8]),
    ([naming([:v3]), naming([:v3]), naming([:v5]), naming([:v5])], [:v1_8, :v1_8, :v3, :v3]),
  ]
  (faults, voltages) = each(cases)
  Slot.insert(Model {}, faults)
  var reader = Reader.new(two_tries)
  expect reader.connect(is_old_card: each(false, true)) fails _
  expect Slot.voltages == voltages
}

test "one misheard greeting that asks for 5 V doesn't get it" {
  Slot.insert(third_generation, [naming([:v5])])
  var reader = Reader.new()
  expect reader.connect(is_old_card: each(false, true)).label() == "ID 3".bytes
  expect Slot.voltages == [:v1_8, :v1_8, :v1_8]
}

test "a card that has been heard once never gets more than the most that it names" {
  choices: List<List<Voltage>> = [[:v1_8], [:v3], [:v1_8, :v3], [:v1_8, :v5], [:v3, :v5], [:v5]]
  card = Model { voltages: each(choices), wakes_at: each(Voltage.all) }
  most = card.voltages.map(voltage => Int(voltage)).max() else panic("it names one")
  silent_tries = 2 * Int(card.wakes_at)
  is_old_card = each(false, true)
  for pattern in 0..64 {
    faults = List.filled_by(6, at => if (pattern >> at) % 2 == 1 { Fault.intact } else { :lost })
    Slot.insert(card, faults)
    var reader = Reader.new(two_tries)
    _ = reader.connect(is_old_card) catch _ {}
    first_heard = silent_tries + (faults.find(:intact) else 6)
    for at, voltage in Slot.voltages { expect at <= first_heard or Int(voltage) <= most }
  }
}

test "a silent card is told apart from an unreadable one" {
  Slot.insert(Model {}, silence(6))
  var reader = Reader.new(two_tries)
  expect reader.connect() fails :no_greeting
  expect Slot.voltages == [:v1_8, :v1_8, :v3, :v3, :v5, :v5] and Slot.supply is none

  Slot.faults = spoiled(6)
  expect reader.connect() fails :damaged_greeting
  expect Slot.supply is none
}

test "a greeting that never ends is unreadable" {
  endless = concat([[u8(0x3b)], List.filled(300, u8(0x81))])
  Slot.insert(Model {}, List.filled(6, Fault.replaced(endless)))
  var reader = Reader.new(two_tries)
  expect reader.connect() fails :damaged_greeting
}

test "a card with another protocol gets no more voltage" {
  Slot.insert(Model {}, List.filled(2, Fault.replaced([0x3b, 0x02, 0x14, 0x50])))
  var reader = Reader.new(two_tries)
  expect reader.connect(is_old_card: each(false, true)) fails :unsupported_card
  expect Slot.voltages == [:v1_8, :v1_8] and Slot.supply is none
}

test "nor does one whose unsupported greeting is only heard once" {
  card = Model { voltages: [:v1_8], wait_code: 0xa0 }
  Slot.insert(card, [Fault.intact] + spoiled(5, at: 1))
  var reader = Reader.new(two_tries)
  expect reader.connect(is_old_card: each(false, true)) fails :damaged_greeting
  expect Slot.voltages == [:v1_8, :v1_8] and Slot.supply is none
}

test "two sound greetings that agree outweigh one of an unsupported kind" {
  var faults = List.filled(2, Fault.intact)
  faults.insert(each(0, 1), :replaced([0x3b, 0x02, 0x14, 0x50]))
  Slot.insert(Model { voltages: [:v3] }, faults)
  var reader = Reader.new()
  _ = reader.connect(is_old_card: each(false, true))
  expect Slot.voltages == [:v1_8, :v1_8, :v1_8, :v3, :v3]
}

test "an empty slot isn't powered" {
  var reader = Reader.new()
  expect reader.connect() fails :no_card
  expect Slot.voltages == []
}

test "the search stops when the card leaves" {
  earlier = each(0..6)
  Slot.insert(Model {}, silence(earlier) + [:pulled(each(0, 3))])
  var reader = Reader.new(two_tries)
  expect reader.connect() fails :card_removed
  expect Slot.voltages.size == earlier + 1 and Slot.supply is none
}

test "a card that's swapped in during the search gets no power, until a search of its own" {
  earlier = each(0..6)
  Slot.insert(Model {}, silence(earlier) + [:swapped(each(0, 3))])
  var reader = Reader.new(two_tries)
  expect reader.connect() fails :card_removed
  expect Slot.voltages == [] and Slot.supply is none

  _ = reader.connect()
  expect Slot.voltages == [:v1_8, :v1_8]
}

test "a card that's swapped in after the greeting doesn't get the session" {
  // Frames 0 and 1 are the greetings. The offer, the opening and their answers follow.
  Slot.insert(second_generation, List.filled(each(1..6), Fault.intact) + [:swapped(each(0, 3))])
  var reader = Reader.new()
  expect reader.connect() fails :card_removed
  expect Slot.voltages == [] and not reader.is_connected()
}

// Two bits of the second group's topic are flipped, and the checksum shows it.
fn with_wrong_topic(card: Model) -> Fault {
  var bytes = card.greeting()
  bytes[4] ^= 0x03
  :replaced(bytes)
}

test "a scratched card isn't said to be of an unsupported kind" {
  // The second fault makes the greeting announce fewer bytes than it has.
  fault = each(with_wrong_topic(third_generation), Fault.changed(1))
  Slot.insert(third_generation, List.filled(6, fault))
  var reader = Reader.new(two_tries)
  expect reader.connect() fails :damaged_greeting
}

test "a card that garbles its greeting when it's short of power gets its voltage if it's called old" {
  card = Model { ..first_generation, wakes_at: :v3 }
  fault = each(with_wrong_topic(card), Fault.dropped(1))
  Slot.insert(card, [fault, :lost])
  var reader = Reader.new(two_tries)
  _ = reader.connect(is_old_card: true)
  expect reader.voltage() == :v5
}

// Whether the bytes are just one greeting, as PROTOCOL.md lays it out, whatever its topics.
fn is_whole_greeting(bytes: [u8]) -> Bool {
  var at = 1, has_checksum = false
  while bytes.get(at) is some(flags) {
    if at > 1 and flags % 16 != 0 { has_checksum = true }
    at += 1 + [u8(0x10), 0x20, 0x40].count(bit => (flags & bit) != 0)
    if flags >= 0x80 { continue }

    end = at + Int(bytes[1] % 16)
    if not has_checksum { return bytes.size == end }
    return bytes.size == end + 1 and plain_xor(bytes[1..]) == 0
  }

  false
}

test "whichever byte is changed or lost, only a whole greeting is called unsupported" {
  card = Model { ..each(generations), wakes_at: :v1_8 }
  at = each(1..card.greeting().size)
  for mask in u8(0)..=255 {
    var bytes = card.greeting()
    if mask == 0 { _ = bytes.remove(at) } else { bytes[at] ^= mask }
    var slot = SimulatedSlot.new(), reader = Reader.new(two_tries)
    slot.insert(card, List.filled(6, Fault.replaced(bytes)))
    with Slot = edit slot {
      _ = reader.connect() catch error {
        expect error != :unsupported_card or is_whole_greeting(bytes)
      }
    }
  }
}

test "bytes that came before a power-up aren't taken for the card's greeting" {
  Slot.insert(third_generation)
  Slot.unread = each(List.filled(16, u8(0)), List.filled(5000, 0xff), second_generation.greeting())
  var reader = Reader.new()
  expect reader.connect().label() == "ID 3".bytes
  expect Slot.voltages == [:v1_8, :v1_8]
}

test "a card that has named its voltages doesn't get more when it's connected again" {
  Slot.insert(third_generation)
  var reader = Reader.new(two_tries)
  _ = reader.connect()

  // Its contacts fail, which ends the session and makes its next greetings unreadable.
  Slot.faults = spoiled(1000, at: 1)
  expect ask(edit reader, "pay") fails :unknown(:poor_contact)
  expect reader.connect(is_old_card: each(false, true)) fails :damaged_greeting
  expect Slot.voltages == [:v1_8, :v1_8, :v1_8, :v1_8, :v3, :v3]
}

test "a card that names no voltages isn't taken above the one at which it has answered" {
  Slot.insert(Model { wakes_at: :v3 })
  var reader = Reader.new(two_tries)
  _ = reader.connect()
  Slot.faults = silence(4)
  expect reader.connect(is_old_card: each(false, true)) fails :no_greeting
  expect not Slot.voltages.has(:v5)
}

test "a card's limit doesn't hold back the next card, or itself" {
  var reader = Reader.new(two_tries)
  Slot.insert(each(generations))
  _ = reader.connect()

  card = each(generations + [Model { voltages: [:v5] }])
  Slot.insert(card)
  for _ in 0..2 { expect reader.connect().label() == card.label.bytes }
}

test "a misheard limit lasts until the card is put in again" {
  card = Model { wakes_at: :v5 }
  Slot.insert(card, [naming([:v3])])
  var reader = Reader.new(two_tries)
  expect reader.connect() fails :no_common_voltage
  expect reader.connect(is_old_card: each(false, true)) fails :no_greeting

  Slot.insert(card)
  _ = reader.connect()
  expect reader.voltage() == :v5
}
