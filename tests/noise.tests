// Stray bytes that come while a card is working.

import ../simulator { Fault, Model, SimulatedSlot, Stray, echo, first_generation }
import ../slot { Slot }
import ./helpers { ask, connected }

with Slot = SimulatedSlot.new()

const second: u64 = 4_000_000

// It asks for 364 seconds, and answers 60 seconds after the grant.
const slow_card = Model {
  ..first_generation,
  time_requests: 1,
  time_factor: 255,
  answer_delay: 941_177,
}

// From the start of "sign" to the end of the grant: 8 bytes out, 5 in, the silence and 5 out.
const grant_time: u64 = 941_177 + (8 * 14 + 5 * 10 + 5 * 8203 + 5 * 14) * 372

fn strays_every_two_seconds(start: u64, count: Size) -> List<Stray> {
  List.filled_by(count, index => Stray { at: start + 2 * second * u64(index + 1) })
}

test "stray bytes don't cut the power to a card that's working in its granted time" {
  Slot.insert(slow_card)
  var reader = connected()
  Slot.strays = strays_every_two_seconds(Slot.clock + grant_time, 29)
  expect ask(edit reader, "sign") == echo("sign")
  expect Slot.commands_run.size == 1 and Slot.strays == []
}

test "a time limit still does" {
  Slot.insert(slow_card)
  var reader = connected()
  start = Slot.clock
  Slot.strays = strays_every_two_seconds(start + grant_time, 29)
  expect ask(edit reader, "sign", 160_000_000) fails :unknown(:timed_out)
  expect 160_000_000 <= Slot.clock - start <= 160_400_000
}

test "a card that never answers fails after its time, though the noise goes on" {
  Slot.insert(slow_card)
  var reader = connected()
  granted_at = Slot.clock + grant_time
  Slot.faults = [Fault.intact, :intact, :intact] + List.filled(1000, Fault.lost)
  Slot.strays = strays_every_two_seconds(granted_at, 1000)
  expect ask(edit reader, "sign") fails :unknown(:poor_contact)
  expect 364 * second <= Slot.clock - granted_at <= 400 * second
}
