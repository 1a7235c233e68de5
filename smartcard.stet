// A driver for contact smart cards. A program provides the port `Slot`, and keeps one Reader for
// it.

pub module

must not panic

import ./slot { Slot, Voltage }
import ./src/checksum
import ./src/failures
import ./src/greeting
import ./src/power

pub type ConnectError = failures.ConnectError

pub type Greeting = greeting.Greeting
pub type BlockSize = greeting.BlockSize
pub type BlockWaitExponent = greeting.BlockWaitExponent
pub type Nibble = greeting.Nibble
pub type Checksum = checksum.Checksum

pub type Tries = Int where it >= 1

pub data Options {
  // How often a card is powered at one voltage before it gets the next.
  greeting_tries: Tries = 4,
}

pub unique type Reader {
  options: Options,
  incoming: [u8; greeting.max_size] = [0; greeting.max_size],
  powered: power.Powered? = none,
}

pub fn Reader.new(options: Options = Options {}) -> Reader { Reader { options } }

// Starts a session with the card in the slot, and ends any earlier one.
pub fn Reader.connect(edit self) -> Greeting fails ConnectError uses slot.Slot {
  @powered = none
  insertion = Slot.insertion() else {
    power.down()
    fail :no_card
  }

  powered = power.find_voltage(edit @incoming, insertion, @options.greeting_tries) catch error {
    power.down()
    fail if Slot.insertion() == insertion { error } else { ConnectError.card_removed }
  }

  @powered = powered
  powered.greeting
}

// Ends the session, and powers the card down.
pub fn Reader.disconnect(edit self) uses slot.Slot {
  @powered = none
  power.down()
}

// The session's voltage, or none if there's no session.
pub fn Reader.voltage(self) -> Voltage? { @powered?.voltage }
