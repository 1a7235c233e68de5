// Writes the reader's blocks and parses the card's. PROTOCOL.md has the format.

must not panic

import ./checksum { Checksum, crc_of, xor_of }
import ./protocol { is_sound, meaning_of }

pub const header_size: Int = 3
pub const max_payload: Int = 32
pub const max_size: Int = header_size + max_payload + 2

pub type Buffer = [u8; max_size]
pub type PayloadSize = Int where 0 <= it <= max_payload

// Each side numbers its data blocks 0, 1, 0 and so on.
pub type Number = u8 where it <= 1

// Describes a data block, which holds one piece of a command or a reply.
pub data Piece { number: Number, has_more: Bool, size: PayloadSize }

// A block from the card. `ready` names the data block that the card expects next. `unknown` has a
// good checksum, but means nothing in this protocol. `doubtful` is sound too, but doesn't count
// until the card gives it again.
pub type Block =
  | piece(Piece)
  | ready(Number)
  | more_time(u8)
  | opened
  | closed
  | unknown
  | doubtful
  | damaged

// With an XOR, this block is four zero bytes. So is the end of a blank one, or a line that's low.
pub fn Block.is_four_zeros(self, checksum: Checksum) -> Bool {
  checksum is :xor and self == :piece(Piece { number: 0, has_more: false, size: 0 })
}

// Whether it may have come while the card was silent, and still working.
pub fn Block.may_be_noise(self, checksum: Checksum) -> Bool {
  self is :doubtful | :damaged or @is_four_zeros(checksum)
}

pub const open_control: u8 = 0xc1
pub const grant_control: u8 = 0xe3

pub fn piece_control(number: Number, has_more: Bool) -> u8 {
  (number << 6) | if has_more { 0x20 } else { 0 }
}

pub fn ready_control(expected: Number) -> u8 { 0x80 | (expected << 4) }

// Returns the block's size.
pub fn write(edit buffer: Buffer, checksum: Checksum, control: u8, payload: [u8]) -> Size {
  require payload.size <= max_payload
  claim result == header_size + payload.size + checksum.size
  claim is_sound(buffer[..result], checksum)
  claim buffer[1] == control
    and buffer[2] == payload.size
    and buffer[3..3 + payload.size] == payload

  end = header_size + payload.size
  buffer[0] = 0
  buffer[1] = control
  buffer[2] = u8(payload.size)
  buffer[header_size..end].copy_from(payload)
  match checksum {
    :xor => buffer[end] = xor_of(buffer[..end])
    :crc => buffer.store_le16(end, crc_of(buffer[..end]))
  }

  end + checksum.size
}

// The bytes are sound, and they're that block.
pub spec fn is_read_as(bytes: [u8], checksum: Checksum, block: Block) -> Bool {
  is_sound(bytes, checksum) and match block {
    :piece(piece) => meaning_of(bytes) is :data(number, sent)
      and number == piece.number
      and sent.has_more == piece.has_more
      and sent.payload.size == piece.size
      and (piece.size > 0 or not piece.has_more)
    :ready(expected) => meaning_of(bytes) is :ready(number) and number == expected
    :more_time(factor) => bytes[1] == 0xc3 and bytes[3] == factor
    :opened => bytes[1] == 0xe1
    :closed => bytes[1] == 0xc5
    :unknown | :doubtful | :damaged => true
  }
}

pub fn parse(bytes: [u8], checksum: Checksum) -> Block {
  claim if bytes.size <= max_size and result is not :damaged { is_read_as(bytes, checksum, result) }
  claim if is_sound(bytes, checksum) { result is not :doubtful | :damaged }

  [address, control, length, ..] = bytes else return :damaged
  end = header_size + Int(length)
  if bytes.size != end + checksum.size { return :damaged }

  is_intact = match checksum {
    :xor => bytes[end] == xor_of(bytes[..end])
    :crc => bytes.le16(end) == crc_of(bytes[..end])
  }

  if address != 0 or not is_intact { return :damaged }
  size = PayloadSize.of(length) else return :unknown
  match control {
    0x00 | 0x40 => :piece(Piece { number: control >> 6, has_more: false, size })
    // A chain of empty blocks would never end.
    0x20 | 0x60 if size > 0 => :piece(Piece { number: control >> 6, has_more: true, size })
    0x80..=0x82 if size == 0 => :ready(0)
    0x90..=0x92 if size == 0 => :ready(1)
    0xc3 if size == 1 => :more_time(bytes[header_size])
    0xe1 if size == 1 and bytes[header_size] == max_payload => :opened
    0xc5 if size == 0 => :closed
    else => :unknown
  }
}
