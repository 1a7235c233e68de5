// What PROTOCOL.md says about the bytes of a frame, for the claims to use. None of it runs. It
// shares only the checksums with the driver, so that it can judge it.

import ../slot { Divider }
import ./checksum { Checksum, crc_of, xor_of }

// A block of the size that it announces, with a good checksum.
pub spec fn is_sound(bytes: [u8], checksum: Checksum) -> Bool {
  if bytes.size < 4 or bytes.size > 37 or bytes[0] != 0 { return false }
  end = 3 + Int(bytes[2])
  match checksum {
    :xor => bytes.size == end + 1 and bytes[end] == xor_of(bytes[..end])
    :crc => bytes.size == end + 2 and bytes.le16(end) == crc_of(bytes[..end])
  }
}

// What a frame means, if it's sound. A data block has its number, and a Ready the one that it
// names.
pub spec type Meaning = data(Int, Piece) | ready(Int) | opening | other
pub spec data Piece { payload: List<u8>, has_more: Bool }

pub spec fn meaning_of(bytes: [u8]) -> Meaning {
  if bytes.size < 4 or bytes[0] != 0 or bytes.size < 4 + bytes[2] { return :other }
  meaning(bytes[1], bytes[3..3 + Int(bytes[2])])
}

pub spec fn meaning(control: u8, payload: [u8]) -> Meaning {
  match control {
    0x00 => :data(0, Piece { payload, has_more: false })
    0x20 => :data(0, Piece { payload, has_more: true })
    0x40 => :data(1, Piece { payload, has_more: false })
    0x60 => :data(1, Piece { payload, has_more: true })
    0x80..=0x82 => :ready(0)
    0x90..=0x92 => :ready(1)
    0xc1 => :opening
    else => :other
  }
}

pub spec fn is_offer(bytes: [u8]) -> Bool {
  bytes.size == 4 and bytes[0] == 0xff and bytes[1] == 0x11
}

pub spec fn is_offer_of(bytes: [u8], divider: Divider) -> Bool {
  is_offer(bytes) and is_code_of(bytes[2], divider) and bytes[3] == (0xff ^ 0x11 ^ bytes[2])
}

pub spec fn is_code_of(code: u8, divider: Divider) -> Bool {
  cycles = [372, 372, 558, 744, 1116, 1488, 1860, 0, 0, 512, 768, 1024, 1536, 2048, 0, 0]
  bits = [0, 1, 2, 4, 8, 16, 32, 64, 12, 20, 0, 0, 0, 0, 0, 0]
  divider.cycles == cycles[code / 16] and divider.bits == bits[code % 16]
}
