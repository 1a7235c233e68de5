// The limit on the voltage of a card that has shown that it's awake.

import ../simulator { Fault, Model, SimulatedSlot }
import ../slot { Slot, Voltage }
import ../smartcard { Reader }
import ./helpers { eight, silence, spoiled }

with Slot = SimulatedSlot.new()

test "a scratched 1.8 V card gets no more for being hard to read" {
  Slot.insert(Model { voltages: [:v1_8] }, spoiled(24))
  var reader = Reader.new()
  expect reader.connect() fails :damaged_greeting
  expect Slot.voltages == eight(:v1_8) and Slot.supply is none
}

test "nor does a scratched 3 V card" {
  Slot.insert(Model { wakes_at: :v3, voltages: [:v3] }, spoiled(24))
  var reader = Reader.new()
  expect reader.connect() fails :damaged_greeting
  expect Slot.voltages == eight(:v1_8) + eight(:v3)
}

test "the limit outlasts a disconnect, and doesn't hold back the next card" {
  Slot.insert(Model { voltages: [:v1_8] }, spoiled(8) + silence(24))
  var reader = Reader.new()
  expect reader.connect() fails :damaged_greeting
  reader.disconnect()
  expect reader.connect() fails :no_greeting
  expect Slot.voltages == eight(:v1_8) + eight(:v1_8)

  Slot.insert(Model { wakes_at: :v5 })
  _ = reader.connect()
  expect reader.voltage() == :v5
}

test "a first byte that isn't a mark doesn't show that a card is awake" {
  noise = each(Fault.replaced([0x55]), :bad_parity(0), :changed(0), :dropped(0))
  Slot.insert(Model { convention: each(:direct, :inverse) }, List.filled(16, noise))
  var reader = Reader.new()
  _ = reader.connect()
  expect reader.voltage() == :v5
}

test "a greeting that's heard twice raises the limit, for as long as the card stays" {
  Slot.insert(Model { voltages: [:v3, :v5] })
  var reader = Reader.new()
  _ = reader.connect()
  first_search: List<Voltage> = [:v1_8, :v1_8, :v3, :v3]
  expect Slot.voltages == first_search

  Slot.faults = spoiled(8)
  _ = reader.connect()
  expect Slot.voltages == first_search + eight(:v1_8) + [:v3, :v3] and reader.voltage() == :v3

  // The same card is put in afresh, and its greeting is only heard once.
  Slot.insert(Model { voltages: [:v3, :v5] }, [Fault.intact] + spoiled(7))
  expect reader.connect() fails :damaged_greeting
  expect Slot.voltages == eight(:v1_8)
}

test "a card that garbles its greeting is turned away, until it's called old" {
  card = Model { convention: :inverse }
  Slot.insert(card, spoiled(8))
  var reader = Reader.new()
  expect reader.connect() fails :damaged_greeting
  expect Slot.voltages == eight(:v1_8)

  whole_search = eight(:v1_8) + eight(:v3) + [:v5, :v5]
  Slot.faults = spoiled(16)
  _ = reader.connect(is_old_card: true)
  expect Slot.voltages == eight(:v1_8) + whole_search

  // It has now greeted twice at 5 V, so a plain connect takes it there too.
  Slot.faults = spoiled(16)
  _ = reader.connect()
  expect Slot.voltages == eight(:v1_8) + whole_search + whole_search

  Slot.insert(card, spoiled(16))
  expect reader.connect() fails :damaged_greeting
  expect Slot.voltages == eight(:v1_8)
}

test "a mark that's heard while a card is called old limits the next plain connect" {
  Slot.insert(Model { wakes_at: :v3 }, spoiled(16) + silence(16))
  var reader = Reader.new()
  expect reader.connect(is_old_card: true) fails :damaged_greeting
  expect reader.connect() fails :no_greeting
  expect Slot.voltages == eight(:v1_8) + eight(:v3) + eight(:v5) + eight(:v1_8) + eight(:v3)
}

test "calling a card old doesn't give it more than it has named" {
  Slot.insert(Model { wakes_at: :v3, voltages: [:v3] })
  var reader = Reader.new()
  _ = reader.connect()
  earlier = Slot.voltages.size
  Slot.faults = spoiled(24)
  expect reader.connect(is_old_card: true) fails :damaged_greeting
  expect Slot.voltages[earlier..] == eight(:v1_8) + eight(:v3)
}
