// How patient the driver is.

pub type Tries = Int where it >= 1

pub data Options {
  // How often a card is powered at one voltage before it gets the next.
  greeting_tries: Tries = 4,

  // How many tries in a row may fail before a command does.
  block_tries: Tries = 12,
}
