// The two checksums that cards use.

must not panic

import crc

// `size` is how many bytes it takes at the end of a block.
pub table Checksum | size: Int {
  xor              | 1
  crc              | 2
}

const x25 = crc.Crc.of(0x8408)

pub fn xor_of(bytes: [u8]) -> u8 {
  var sum: u8 = 0
  for byte in bytes { sum ^= byte }
  sum
}

// CRC-16/X.25.
pub fn crc_of(bytes: [u8]) -> u16 { ~u16.wrap(x25.update_raw(0xffff, bytes)) }

expect xor_of([0x0f, 0xf1, 0x02]) == 0xfc
expect crc_of("123456789") == 0x906e  // The published check value.
