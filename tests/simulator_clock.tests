// The simulator's clock, which the tests of time limits rely on.

import ../simulator { Model, SimulatedSlot, Stray }
import ../slot { Slot }
import ./helpers { ask, connected }

with Slot = SimulatedSlot.new()

// It leaves 19 bits between its bytes.
const card = Model { has_crc: true, wait_code: 0x43, answer_delay: 1_000_000 }

test "the clock counts a command's bytes, the card's work, its reply and the silence after it" {
  Slot.insert(card)
  var reader = connected()
  start = Slot.clock
  _ = ask(edit reader, "read")
  expect Slot.clock - start == 9 * 12 * 372 + 1_000_000 + (11 * 10 + 10 * 19 + 22) * 372
  expect Slot.now() == Slot.clock
}

test "the clock runs with the slot empty, though listening to it takes no time" {
  Slot.wait(500)
  Slot.send_break(100)
  expect Slot.receive(1_000_000) == :silence
  expect Slot.clock == 700
}

test "bytes that come while nobody listens are kept, and take no more time to read" {
  Slot.insert(card)
  _ = connected()
  Slot.send(card.block(0x00, []))
  expect Slot.receive(0) == :silence
  Slot.wait(2_000_000)
  start = Slot.clock
  for byte in card.block(0x00, [0x90, 0x00]) { expect Slot.receive(0) == :byte(byte) }
  expect Slot.clock == start
}

test "a late card takes half as long again, even if that's within its block wait" {
  Slot.insert(card)
  _ = connected()
  Slot.faults = [:late]
  Slot.send(card.block(0x00, []))
  expect Slot.receive(1_499_999) == :silence
  expect Slot.receive(1) == :byte(0)
}

test "a card with a pace of its own starts its bytes that far apart" {
  Slot.insert(Model { ..card, pace: 12 })
  _ = connected()
  Slot.send(card.block(0x00, []))
  _ = Slot.receive(1_000_000)
  start = Slot.clock
  expect Slot.receive(1_000_000) is :byte(_) and Slot.clock - start == 12 * 372
}

test "stray bytes come at their own times, and don't hold up a card that's working" {
  Slot.insert(card)
  _ = connected()
  Slot.send(card.block(0x00, []))
  start = Slot.clock
  Slot.strays = [
    Stray { at: start + 500 },
    Stray { at: start + 600 },
    Stray { at: start + 1_005_000, value: 7 },
  ]
  expect Slot.receive(499) == :silence
  expect Slot.receive(1) is :bad_parity(_)

  // This discards the second, and the card doesn't hear it.
  Slot.send(card.block(0x80, []))
  expect Slot.receive(1_000_000) == :byte(0) and Slot.clock - start == 1_000_000 + 10 * 372
  expect Slot.receive(1_000_000) == :byte(7) and Slot.clock - start == 1_005_000
}
