// The reader's hardware, as the driver sees it.

pub module

// The supply voltages, from lowest to highest.
pub table Voltage | label: Str {
  v1_8            | "1.8 V"
  v3              | "3 V"
  v5              | "5 V"
}

// How a byte is put on the line. `inverse` sends the highest bit first, with the levels swapped.
pub type Convention = direct | inverse

pub type DividerCycles = Int where 372 <= it <= 2048
pub type DividerBits = Int where 1 <= it <= 64

// A speed, at which `bits` bits take `cycles` cycles of the card's clock.
pub data Divider { cycles: DividerCycles, bits: DividerBits }

// Every card greets at this speed, and every reader has to support it.
pub const opening_divider: Divider = Divider { cycles: 372, bits: 1 }
