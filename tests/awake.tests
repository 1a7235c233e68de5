// The limit on the voltage of a card that has shown that it's awake.

import ../simulator { Fault, Model, SimulatedSlot }
import ../slot { Slot, Voltage }
import ../smartcard { Reader }

with Slot = SimulatedSlot.new()

// Greetings whose fourth byte has bad parity.
fn spoiled(count: Size) -> List<Fault> { List.filled(count, Fault.bad_parity(3)) }

// Every try that the default options allow at one voltage.
fn eight(voltage: Voltage) -> List<Voltage> { List.filled(8, voltage) }

test "a scratched 1.8 V card gets no more for being hard to read" {
  Slot.insert(Model { voltages: [:v1_8] }, spoiled(24))
  var reader = Reader.new()
  expect reader.connect() fails :damaged_greeting
  expect Slot.voltages == eight(:v1_8) and Slot.supply is none
}

test "nor does a scratched 3 V card" {
  Slot.insert(Model { wakes_at: :v3, voltages: [:v3] }, spoiled(24))
  var reader = Reader.new()
  expect reader.connect() fails :damaged_greeting
  expect Slot.voltages == eight(:v1_8) + eight(:v3)
}
