// Powers a card up and down, and finds the voltage at which it greets.

import ../slot { Line, Slot, Voltage, opening_divider }
import ./failures { ConnectError }
import ./greeting { Greeting, GreetingError, direct_mark, inverse_mark, parse, size_needed }
import ./wire

// This is 10 ms at the fastest clock, which lets the card's supply drain away.
pub const drain_cycles: Int = 40_000
const reset_cycles = 400
const greeting_wait = 40_000

// What the inverse mark looks like, with the wrong parity, on a line that's still set to direct.
const inverse_mark_as_direct: u8 = 0x03

pub data Powered { voltage: Voltage, greeting: Greeting }

// Every contact and the supply are off, and the card has had 10 ms to drain since then.
pub spec fn is_fully_down() -> Bool {
  (last Slot.set_reset(is_on) returned _ and not is_on)
    and (last Slot.set_clock(is_on) returned _ and not is_on)
    and (last Slot.set_data(is_on) returned _ and not is_on)
    and (last Slot.set_supply(supply) returned _ and supply is none)
    and after Slot.set_supply(_) returned _ { Slot.wait(40_000) returned _ }
}

// The search began at the lowest voltage, and hasn't been above this one.
pub spec fn may_follow(voltage: Voltage) -> Bool {
  (voltage == :v1_8 or any Slot.set_supply(supply) returned _ { supply == :v1_8 })
    and every Slot.set_supply(supply) returned _ {
      if supply is some(earlier) { Int(earlier) <= Int(voltage) }
    }
}

pub fn down() {
  Slot.set_reset(false)
  Slot.set_clock(false)
  Slot.set_data(false)
  Slot.set_supply(none)
  Slot.wait(drain_cycles)
}

// For each voltage, whether the search may still move up to it.
type Candidates = [Bool; 3]

// Tries each voltage, lowest first. The card may still be powered if this fails.
pub fn find_voltage(edit buffer: [u8], insertion: u64, tries: Int) -> Powered fails ConnectError {
  require buffer.size >= 2

  var problem = ConnectError.no_greeting, candidates: Candidates = [true; 3]
  for voltage in Voltage.all {
    if not candidates[Int(voltage)] { continue }
    match try_voltage(edit buffer, insertion, voltage, tries, edit candidates) {
      :greeting(greeting) => {
        if greeting.accepts(voltage) { return Powered { voltage, greeting } }
        problem = :no_common_voltage
      }
      // This card is awake, and more voltage wouldn't change what it says.
      :bad(:unsupported) => fail :unsupported_card
      :bad(:damaged) => problem = :damaged_greeting
      :silence => {}
    }
  }

  fail problem
}

// Powers the card until it has given the same greeting twice, or else returns the most telling
// thing that was heard. One lost byte can turn a greeting into a shorter one whose XOR still fits,
// and that names other voltages and speeds. One sound greeting is enough to withhold a voltage,
// though, since that mistake only costs another `connect`.
fn try_voltage(
  edit buffer: [u8],
  insertion: u64,
  voltage: Voltage,
  tries: Int,
  edit candidates: Candidates,
) -> Heard fails ConnectError {
  require buffer.size >= 2

  var unconfirmed: Greeting? = none, problem = Heard.silence, unsupported_count = 0
  for _ in 0..tries {
    down()
    if Slot.insertion() != insertion { fail :card_removed }
    up(voltage)
    match read_greeting(edit buffer) {
      :greeting(greeting) => {
        if is_too_high(voltage, greeting) { fail :no_common_voltage }
        narrow(edit candidates, greeting, voltage)
        if greeting == unconfirmed { return :greeting(greeting) }
        unconfirmed = greeting
      }
      :bad(:unsupported) => unsupported_count += 1
      :bad(:damaged) => {}
      :silence => continue
    }

    problem = :bad(:damaged)
  }

  // Damage can look like another protocol, so that's only believed once every try is used.
  if unsupported_count >= 2 { return :bad(:unsupported) }

  // A greeting that couldn't be parsed may have ruled out the next voltage.
  if unsupported_count == 1 { fail :damaged_greeting }
  problem
}

fn is_too_high(voltage: Voltage, greeting: Greeting) -> Bool {
  not Voltage.all.any(other => Int(other) >= Int(voltage) and greeting.accepts(other))
}

fn narrow(edit candidates: Candidates, greeting: Greeting, present: Voltage) {
  for voltage in Voltage.all {
    // A card that has greeted soundly at a voltage that it accepts isn't short of power.
    if greeting.accepts(present) or not greeting.accepts(voltage) {
      candidates[Int(voltage)] = false
    }
  }
}

fn up(voltage: Voltage) {
  Slot.configure(Line {})
  Slot.set_supply(voltage)
  Slot.set_data(true)
  Slot.set_clock(true)
  Slot.wait(reset_cycles)
  Slot.set_reset(true)
}

type Heard = greeting(Greeting) | bad(GreetingError) | silence

fn read_greeting(edit buffer: [u8]) -> Heard {
  require buffer.size >= 2

  match Slot.receive(greeting_wait) {
    :silence => return :silence
    :byte(mark) if mark == direct_mark => buffer[0] = direct_mark
    :bad_parity(mark) if mark == inverse_mark_as_direct => {
      buffer[0] = inverse_mark
      Slot.configure(Line { convention: :inverse })
    }
    else => return :bad(:damaged)
  }

  var size = 1, needed = 2
  while size < needed {
    decreases buffer.size - size

    if needed > buffer.size { return :bad(:damaged) }
    if not wire.read(edit buffer[size..needed], wire.opening_wait) { return :bad(:damaged) }
    size = needed
    needed = size_needed(buffer[..size])
  }

  if not wire.stays_quiet(opening_divider) { return :bad(:damaged) }
  :greeting(parse(buffer[..size]) catch error { return :bad(error) })
}
