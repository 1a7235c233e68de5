// The reader's hardware, as the driver sees it.

pub module

// A board provides this port. The card's clock runs at a fixed rate from 1 to 4 MHz, and all times
// are in its cycles, even while its contact is off.
pub port Slot {
  // Returns none if the slot is empty, and otherwise a number that's new for each insertion. That's
  // how the driver notices a card that was swapped while it wasn't looking.
  insertion() readonly -> u64?

  // The cycles that have passed since any fixed moment. It counts all the time, whatever the driver
  // or the card is doing, and only wraps around at 2^64.
  now() readonly -> u64

  // None turns the supply off. The board must also turn off the supply and the contacts by itself
  // when a card leaves, since the driver may not run again before the next card arrives.
  set_supply(voltage: Voltage?)

  // A contact that's off is held low, so the card is in reset until `set_reset(true)`.
  set_reset(is_on: Bool)
  set_clock(is_on: Bool)
  set_data(is_on: Bool)

  // Whether the board can run the line at this speed.
  supports(divider: Divider) readonly -> Bool
  configure(line: Line)

  // Discards whatever was received and not read, and returns once the last byte has gone out.
  // With no bytes it only discards, which the driver asks for while the card is in reset.
  send(bytes: [u8])

  // Holds the line low for this long, and then leaves it idle for as long again.
  send_break(cycles: Int)

  // Waits this long for a byte to start. It returns `silence` as soon as the card leaves.
  // A byte that starts between two calls is kept for the next, even if that waits for 0 cycles.
  receive(cycles: Int) -> byte(u8) | bad_parity(u8) | silence

  wait(cycles: Int)
}

// `byte_bits` is the least time from the start of one byte that's sent to the start of the next.
pub data Line {
  divider: Divider = opening_divider,
  convention: Convention = :direct,
  byte_bits: Int = 12,
}

// The supply voltages, from lowest to highest.
pub table Voltage | label: Str {
  v1_8            | "1.8 V"
  v3              | "3 V"
  v5              | "5 V"
}

// How a byte is put on the line. `inverse` sends the highest bit first, with the levels swapped.
pub type Convention = direct | inverse

pub type DividerCycles = Int where 372 <= it <= 2048
pub type DividerBits = Int where 1 <= it <= 64

// A speed, at which `bits` bits take `cycles` cycles of the card's clock.
pub data Divider { cycles: DividerCycles, bits: DividerBits }

// Every card greets at this speed, and every reader has to support it.
pub const opening_divider: Divider = Divider { cycles: 372, bits: 1 }

// Returns how many cycles some bits take, rounded up.
pub fn Divider.cycles_for(self, bits: u16) -> u32 { u32((Int(bits) * @cycles).ceil_div(@bits)) }

pub fn Divider.is_faster_than(self, other: Divider) -> Bool {
  @cycles * other.bits < other.cycles * @bits
}
