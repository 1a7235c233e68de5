// Connects and commands with a time limit.

import ../simulator { Fault, Model, SimulatedSlot, echo, first_generation }
import ../slot { Slot, Voltage }
import ../smartcard { Reader }
import ./helpers { ask, command_of, connected, eight, silence }

with Slot = SimulatedSlot.new()

test "a silent card only holds a command until its limit" {
  Slot.insert(Model {})
  var reader = connected()
  Slot.faults = silence()
  (start, sent) = (Slot.clock, Slot.send.calls.size)
  expect ask(edit reader, "read", 2_000_000) fails :unknown(:timed_out)
  expect 2_000_000 <= Slot.clock - start <= 2_400_000
  expect Slot.send.calls.size - sent == 1 and Slot.supply is none
}

// A board whose clock wraps around to 0 when the simulator's reaches `wraps_at`.
data WrappingBoard { wraps_at: u64 }

WrappingBoard is Slot {
  forward insertion,
    set_supply,
    set_reset,
    set_clock,
    set_data,
    supports,
    configure,
    send,
    send_break,
    receive,
    wait

  fn now(self) -> u64 { Slot.now() -% @wraps_at }
}

test "the limit holds while the board's clock wraps around" {
  Slot.insert(first_generation)
  var reader = connected()
  Slot.faults = silence()
  start = Slot.clock
  with Slot = WrappingBoard { wraps_at: start + 1_000_000 } {
    expect ask(edit reader, "read", 2_000_000) fails :unknown(:timed_out)
  }

  expect 2_000_000 <= Slot.clock - start <= 2_400_000
}

test "a card's requests for time don't extend the limit" {
  Slot.insert(Model { time_requests: 1 << 50, time_factor: 255, answer_delay: each(none, 100) })
  var reader = connected()
  start = Slot.clock
  expect ask(edit reader, "sign", 40_000_000) fails :unknown(:timed_out)
  expect 40_000_000 <= Slot.clock - start <= 40_400_000
}

test "each command has its limit to itself" {
  Slot.insert(Model { time_requests: 2, has_crc: true, wait_code: 0x53, answer_delay: 9_884_928 })
  var reader = connected()
  for _ in 0..2 {
    start = Slot.clock
    expect ask(edit reader, "sign", 40_000_000) == echo("sign")
    expect Slot.clock - start == 30_000_000
  }
}

test "a limit of 0 sends nothing, and only a connect ends the session" {
  Slot.insert(Model {})
  var reader = connected()
  (sent, power_ups) = (Slot.send.calls.size, Slot.voltages.size)
  expect ask(edit reader, command_of(each(0, 4, 100)), 0) fails :not_run(:timed_out)
  expect Slot.send.calls.size == sent and reader.is_connected()
  expect ask(edit reader, "next") == echo("next")
  expect Slot.commands_run == [copy "next".bytes]

  expect reader.connect(time_limit: 0) fails :timed_out
  expect Slot.voltages.size == power_ups and Slot.supply is none and not reader.is_connected()
}

test "a missing card or session comes before the limit" {
  var reader = Reader.new()
  expect reader.connect(time_limit: 0) fails :no_card
  expect ask(edit reader, "read", 0) fails :not_run(:not_connected)

  Slot.insert(Model {})
  _ = reader.connect()
  Slot.pull()
  expect ask(edit reader, "read", 0) fails :not_run(:card_removed)
  expect reader.voltage() is none
}

test "an XOR reply only counts if the byte wait after it is over" {
  Slot.insert(Model {})
  var reader = connected()

  // Eight bytes go out, and ten come back after the block wait.
  byte_wait: u64 = (11 + 8192) * 372
  last_byte = 8 * 12 * 372 + (11 + 16 * 960) * 372 + 10 * 10 * 372 + 9 * byte_wait
  start = Slot.clock
  expect ask(edit reader, "read", last_byte + 4_000_000) == echo("read")
  expect Slot.clock - start == last_byte + 22 * 372 + byte_wait
  expect ask(edit reader, "read", last_byte + 1_000_000) fails :unknown(:timed_out)
}

test "a command whose checks are done succeeds, though its limit has just passed" {
  Slot.insert(Model { has_crc: each(true, false) })
  var reader = connected()
  start = Slot.clock
  _ = ask(edit reader, "read")
  expect ask(edit reader, "read", Slot.clock - start - 1) == echo("read")
}

test "a mark that a stopped connect has heard limits the next one" {
  (convention, mark) = each((Model {}.convention, u8(0x3b)), (:inverse, 0x3f))
  Slot.insert(Model { convention }, [Fault.replaced([mark])] + silence())
  var reader = Reader.new()
  expect reader.connect(each(false, true), time_limit: 1_000_000) fails :timed_out
  expect Slot.voltages == [:v1_8] and Slot.supply is none
  expect reader.connect() fails :no_greeting
  expect Slot.voltages == [Voltage.v1_8] + eight(:v1_8)
}

test "so does a greeting that it has heard once, even if the card is then called old" {
  Slot.insert(Model { voltages: [:v1_8] }, [Fault.intact] + silence())
  var reader = Reader.new()

  // The limit falls in the greeting's last byte.
  size = u64(Model { voltages: [:v1_8] }.greeting().size)
  expect reader.connect(time_limit: 80_400 + (size - 1) * 9610 * 372) fails :timed_out
  expect reader.connect(is_old_card: true) fails :no_greeting
  expect Slot.voltages == [Voltage.v1_8] + eight(:v1_8)
}

test "a connect that's stopped before any mark doesn't hold a sleeping card back" {
  Slot.insert(Model { wakes_at: :v5 })
  var reader = Reader.new()
  expect reader.connect(time_limit: each(50_000, 700_000)) fails :timed_out
  _ = reader.connect()
  expect reader.voltage() == :v5
}

test "a search that runs out of tries and of time together is timed out" {
  Slot.insert(Model {}, silence())
  var reader = Reader.new()
  expect reader.connect(time_limit: 24 * 80_400) fails :timed_out
  expect reader.connect(time_limit: 24 * 80_400 + 1) fails :no_greeting
}
