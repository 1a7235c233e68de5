// How patient the driver is.

pub type Tries = Int where it >= 1

pub type GreetingTries = Int where it >= 2

pub data Options {
  // How often a card is powered at one voltage before it may get the next. Two sound greetings
  // have to agree, with no other sound one between them.
  greeting_tries: GreetingTries = 8,

  // How many tries in a row may fail at one speed before a command does. A block that's lost on
  // its way to the card costs two, since the card is asked about it before it's sent again. Noise
  // costs none until the card's block wait or its granted time is over.
  block_tries: Tries = 12,

  // How often a card may ask for more time in one command or `connect`, so that a stuck card can't
  // keep the reader forever. With the usual block wait, the default allows for over four hours.
  // A request that's repeated because of a fault counts too.
  max_time_requests: Size = 12_000,
}
