// A driver for contact smart cards.

pub module

import ./src/greeting
import ./src/checksum

pub type Checksum = checksum.Checksum

pub type Nibble = greeting.Nibble

pub type BlockWaitExponent = greeting.BlockWaitExponent

pub type BlockSize = greeting.BlockSize

pub type Greeting = greeting.Greeting
