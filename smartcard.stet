// A driver for contact smart cards. A program provides the port `Slot`, and keeps one Reader for
// it.

pub module

must not panic

import ./slot { Divider, Slot, Voltage }
import ./src/checksum
import ./src/failures
import ./src/greeting
import ./src/power
import ./src/speed

pub type ConnectError = failures.ConnectError

pub type Greeting = greeting.Greeting
pub type BlockSize = greeting.BlockSize
pub type BlockWaitExponent = greeting.BlockWaitExponent
pub type Nibble = greeting.Nibble
pub type Checksum = checksum.Checksum

pub type Tries = Int where it >= 1

pub data Options {
  // How often a card is powered at one voltage before it gets the next.
  greeting_tries: Tries = 4,
}

data Session { voltage: Voltage, divider: Divider }

pub unique type Reader {
  options: Options,
  incoming: [u8; greeting.max_size] = [0; greeting.max_size],
  session: Session? = none,
}

pub fn Reader.new(options: Options = Options {}) -> Reader { Reader { options } }

// Starts a session with the card in the slot, and ends any earlier one.
pub fn Reader.connect(edit self) -> Greeting fails ConnectError uses slot.Slot {
  insertion = Slot.insertion() else {
    @disconnect()
    fail :no_card
  }

  @start_session(insertion) catch error {
    @disconnect()
    fail if Slot.insertion() == insertion { error } else { ConnectError.card_removed }
  }
}

fn Reader.start_session(edit self, insertion: u64) -> Greeting fails ConnectError {
  powered = power.find_voltage(edit @incoming, insertion, @options.greeting_tries)
  divider = speed.start(powered.greeting) else fail :no_common_speed
  if Slot.insertion() != insertion { fail :card_removed }
  @session = Session { voltage: powered.voltage, divider }
  powered.greeting
}

// Ends the session, and powers the card down.
pub fn Reader.disconnect(edit self) uses slot.Slot {
  @session = none
  power.down()
}

// The session's voltage, or none if there's no session.
pub fn Reader.voltage(self) -> Voltage? { @session?.voltage }

// The session's current speed, or none if there's no session.
pub fn Reader.divider(self) -> Divider? { @session?.divider }
