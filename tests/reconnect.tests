// Commands that are told to get a lost session back.

import ../simulator { Fault, Model, SimulatedSlot, echo, generations, third_generation }
import ../slot { Slot, Voltage }
import ../smartcard { Cause, Options, Progress, Reader, Stage }
import ./helpers { ask, command_of, connected, eight, lose_session, silence, spoiled }

with Slot = SimulatedSlot.new()

const low_voltage_card = Model { voltages: [:v1_8] }

fn frames_since(count: Size) -> List<List<u8>> {
  Slot.send.calls[count..].map(call => call.args.bytes)
}

test "only a command that's told to reconnect gets a lost session back" {
  Slot.insert(low_voltage_card)
  var reader = connected()
  Slot.faults = silence()
  expect ask(edit reader, "lost") fails :unknown(:card_silent)
  Slot.faults = []
  power_ups = Slot.voltages.size
  expect ask(edit reader, "read") fails :not_run(:not_connected)
  expect Slot.voltages.size == power_ups

  expect ask(edit reader, "what", reconnect: true) == echo("what")
  expect Slot.voltages[power_ups..] == [:v1_8, :v1_8]
  expect Slot.commands_run == [copy "what".bytes]

  expect ask(edit reader, "next") == echo("next")
  expect Slot.voltages.size == power_ups + 2

  // It was told for that one call.
  lose_session(edit reader)
  expect ask(edit reader, "read") fails :not_run(:not_connected)
}

test "with a live session, being told changes nothing" {
  Slot.insert(low_voltage_card)
  var reader = connected()
  var sent = Slot.send.calls.size
  _ = ask(edit reader, "read")
  plain_frames = frames_since(sent)

  reader = connected()
  sent = Slot.send.calls.size
  power_ups = Slot.voltages.size
  expect ask(edit reader, "read", reconnect: true) == echo("read")
  expect frames_since(sent) == plain_frames

  Slot.faults = silence()
  expect ask(edit reader, "read", reconnect: true) fails :unknown(:card_silent)
  expect Slot.voltages.size == power_ups
}

test "there's nothing to get back before a connect, or after a disconnect" {
  Slot.insert(low_voltage_card)
  var reader = Reader.new()
  expect ask(edit reader, "read", reconnect: true) fails :not_run(:not_connected)
  expect Slot.voltages == []

  _ = reader.connect()
  if each(true, false) {
    Slot.faults = silence()
    expect ask(edit reader, "lost") fails :unknown(:card_silent)
    Slot.faults = []
  }

  reader.disconnect()
  expect ask(edit reader, "read", reconnect: true) fails :not_run(:not_connected)
  expect Slot.voltages == [:v1_8, :v1_8]
}

test "nor after the application's own connect has failed" {
  Slot.insert(low_voltage_card)
  var reader = connected()
  if each(true, false) { lose_session(edit reader) }
  match each(0..3) {
    0 => {
      Slot.faults = silence()
      expect reader.connect() fails :no_greeting
      Slot.faults = []
    }
    1 => expect reader.connect(time_limit: 0) fails :timed_out
    else => {
      Slot.pull()
      expect reader.connect() fails :no_card
    }
  }

  power_ups = Slot.voltages.size
  expect ask(edit reader, "read", reconnect: true) fails :not_run(:not_connected)
  expect Slot.voltages.size == power_ups
}

test "a reconnect that fails leaves the card powered down, and can be tried again" {
  Slot.insert(low_voltage_card)
  var reader = connected()
  Slot.faults = silence()
  expect ask(edit reader, "lost") fails :unknown(:card_silent)
  power_ups = Slot.voltages.size
  expect ask(edit reader, "read", reconnect: true) fails :not_run(:no_greeting)
  expect Slot.voltages[power_ups..] == eight(:v1_8)
  expect Slot.supply is none and not reader.is_connected()

  Slot.faults = []
  expect ask(edit reader, "read", reconnect: true) == echo("read")
  expect Slot.commands_run == [copy "read".bytes]
}

fn greetings_of(take greeting: List<u8>) -> List<Fault> { List.filled(8, Fault.replaced(greeting)) }

test "it fails for the reason that a connect would" {
  Slot.insert(low_voltage_card)
  var reader = connected()
  lose_session(edit reader)
  (faults, cause) = each<(List<Fault>, Cause)>(
    (spoiled(8), :damaged_greeting),
    (greetings_of([0x3b, 0x00]), :unsupported_card),
    (greetings_of(Model { voltages: [:v5] }.greeting()), :no_common_voltage),
    (greetings_of(Model { speed_code: 0x18, is_speed_fixed: true }.greeting()), :no_common_speed),
    ([Fault.intact, :intact] + silence(), :no_session),
    ([Fault.pulled(3)], :card_removed),
    ([Fault.intact, :intact, :swapped(0)], :card_removed),
  )
  (Slot.faults, Slot.least_cycles_per_bit) = (faults, 100)
  expect ask(edit reader, "read", reconnect: true) fails :not_run(cause)
  expect Slot.commands_run == [] and Slot.supply is none and reader.voltage() is none
}

test "a command that fails after its reconnect isn't sent again" {
  Slot.insert(low_voltage_card)
  var reader = connected()
  lose_session(edit reader)
  power_ups = Slot.voltages.size

  // Two greetings, the opening, its answer and the command get through. Then the card restarts.
  Slot.faults = List.filled(5, Fault.intact) + [:restart]
  expect ask(edit reader, "pay", reconnect: true) fails :unknown(:card_restarted)
  expect Slot.commands_run == [copy "pay".bytes] and Slot.voltages.size == power_ups + 2
  expect ask(edit reader, "what", reconnect: true) == echo("what")
}

test "a command never reconnects the next person's card" {
  Slot.insert(low_voltage_card)
  var reader = connected()
  match each(0..3) {
    0 => lose_session(edit reader)
    1 => {
      Slot.faults = [:intact, :pulled(0)]
      expect ask(edit reader, "pay") fails :unknown(:card_removed)
    }
    else => {
      Slot.insert(low_voltage_card)
      expect ask(edit reader, "pay", reconnect: true) fails :not_run(:card_removed)
    }
  }

  Slot.pull()
  expect ask(edit reader, "pay", reconnect: true) fails :not_run(:no_card)
  Slot.insert(low_voltage_card)
  for _ in 0..2 {
    expect ask(edit reader, "pay", reconnect: true) fails :not_run(:card_removed)
  }

  expect Slot.voltages == [] and Slot.commands_run == []

  // Once the application has connected it, it's that card's turn.
  _ = reader.connect()
  lose_session(edit reader)
  expect ask(edit reader, "read", reconnect: true) == echo("read")
}

test "a reconnect finds the voltage and the speed that the connect did" {
  Slot.insert(each(generations))
  var reader = connected()
  (voltages, divider) = (copy Slot.voltages, reader.divider())
  lose_session(edit reader)
  expect ask(edit reader, "read", reconnect: true) == echo("read")
  expect Slot.voltages == voltages + voltages and reader.divider() == divider
}

test "an old card that garbles its greeting when it's short of power gets its voltage again" {
  garbled = spoiled(16)
  Slot.insert(Model {}, garbled)
  var reader = Reader.new()
  _ = reader.connect(is_old_card: true)
  lose_session(edit reader)
  Slot.faults = garbled
  expect ask(edit reader, "read", reconnect: true) == echo("read")
  expect reader.voltage() == :v5
}

test "one watcher follows the reconnect and the command" {
  Slot.insert(Model { wakes_at: :v5 })
  var reader = connected(), reports = List<Progress>()
  expect ask(edit reader, command_of(100), watcher: told => if told.stage == :sending(32) {
    :stop
  } else {
    :go_on
  }) fails :not_run(:cancelled)

  power_ups = Slot.voltages.size
  reply = ask(edit reader, "read", reconnect: true, watcher: told => {
    reports.push(told)
    :go_on
  })

  expect reply == echo("read") and Slot.commands_run == [copy "read".bytes]
  expect Slot.voltages[power_ups..] == eight(:v1_8) + eight(:v3) + [:v5, :v5]

  var stages = reports.map(told => told.stage)
  stages.dedup()
  expect stages == [:connecting, :sending(0), :waiting]
  expect reports.map(told => told.cycles_used).is_sorted()
}

test "one time limit covers both" {
  // The simulator's own greetings take too long, so this card gives the shortest one. Its delay
  // makes a connect take 30,000,000 cycles, and a command nearly 20,000,000.
  greetings = List.filled(2, Fault.replaced([0x3b, 0x80, 0x01, 0x81]))
  card = Model { wait_code: 0x40, answer_delay: 4_115_976, step_time_requests: 1, time_requests: 2 }
  Slot.insert(card, greetings)
  var start = Slot.clock, reader = connected()
  expect Slot.clock - start == 30_000_000
  start = Slot.clock
  _ = ask(edit reader, "read")
  expect 19_500_000 <= Slot.clock - start <= 20_000_000
  lose_session(edit reader)

  Slot.faults = greetings
  expect ask(edit reader, "read", 10_000_000, reconnect: true) fails :not_run(:timed_out)
  expect not reader.is_connected() and Slot.supply is none

  (Slot.faults, start) = (greetings, Slot.clock)
  expect ask(edit reader, "read", 40_000_000, reconnect: true) fails :unknown(:timed_out)
  expect 40_000_000 <= Slot.clock - start <= 40_400_000

  Slot.faults = greetings
  expect ask(edit reader, "read", 60_000_000, reconnect: true) == echo("read")
}

test "a reconnect that's stopped at once powers nothing up" {
  Slot.insert(low_voltage_card)
  var reader = connected(), stages = List<Stage>()
  lose_session(edit reader)
  power_ups = Slot.voltages.size
  expect ask(edit reader, "read", 0, reconnect: true) fails :not_run(:timed_out)
  expect ask(edit reader, "read", reconnect: true, watcher: told => {
    stages.push(told.stage)
    :stop
  }) fails :not_run(:cancelled)

  expect stages == [:connecting] and Slot.voltages.size == power_ups
  expect ask(edit reader, "read", reconnect: true) == echo("read")
}

test "a command that's stopped before it goes out keeps the session that it got back" {
  Slot.insert(low_voltage_card)
  var reader = connected()
  lose_session(edit reader)
  expect ask(
    edit reader,
    "pay",
    watcher: told => if told.stage is :connecting { :go_on } else { :stop },
    reconnect: true,
  ) fails :not_run(:cancelled)
  expect ask(edit reader, "next") == echo("next")
  expect Slot.commands_run == [copy "next".bytes]
}

test "a watcher that has seen enough of the reconnect isn't asked about the command" {
  Slot.insert(low_voltage_card)
  var reader = connected(), times_asked = 0
  lose_session(edit reader)
  _ = ask(edit reader, "read", reconnect: true, watcher: _ => {
    times_asked += 1
    :go_on_unwatched
  })

  expect times_asked == 1
}

test "a reconnect that hears only spoiled greetings stops at the most that the card has named" {
  Slot.insert(third_generation)
  var reader = connected()
  lose_session(edit reader)
  power_ups = Slot.voltages.size
  Slot.faults = spoiled(24)
  expect ask(edit reader, "read", reconnect: true) fails :not_run(:damaged_greeting)
  expect Slot.voltages[power_ups..] == eight(:v1_8) + eight(:v3)
}

test "the reconnect and the command each have the limit on requests for time to themselves" {
  Slot.insert(Model { ..third_generation, step_time_requests: 3 })
  var reader = Reader.new(Options { max_time_requests: 3 })
  _ = reader.connect()
  lose_session(edit reader)
  sent = Slot.send.calls.size
  expect ask(edit reader, "read", reconnect: true) == echo("read")
  expect frames_since(sent).count(frame => frame.get(1) == 0xe3) == 6
}

test "a reply that doesn't fit keeps the session that its command got back" {
  Slot.insert(third_generation)
  var reader = connected(), reply = [u8(0); 3]
  lose_session(edit reader)
  expect reader.transmit("read", edit reply, reconnect: true) fails :reply_too_long(6)
  expect reply[..] == "rea".bytes

  power_ups = Slot.voltages.size
  expect ask(edit reader, "next") == echo("next")
  expect Slot.voltages.size == power_ups
  expect Slot.commands_run == [copy "read".bytes, copy "next".bytes]
}
