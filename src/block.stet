// Writes the reader's blocks and parses the card's. PROTOCOL.md has the format.

must not panic

import ./checksum { Checksum, crc_of, xor_of }
import ./protocol { is_sound, meaning_of }

pub const header_size: Int = 3
pub const max_payload: Int = 32
pub const max_size: Int = header_size + max_payload + 2

pub type Buffer = [u8; max_size]
pub type PayloadSize = Int where 0 <= it <= max_payload

// Each side numbers its data blocks 0, 1, 0 and so on.
pub type Number = u8 where it <= 1

// Describes a data block, which holds one piece of a command or a reply.
pub data Piece { number: Number, has_more: Bool, size: PayloadSize }

// A sound block from the card.
pub type Block =
  | piece(Piece)
  | misfit(Number)  // A data block of a size that isn't allowed.
  | ready(Number)   // It names the data block that the card expects next.
  | more_time(u8)
  | opened
  | closed
  | unknown  // It means nothing in this protocol.

// With an XOR, this block is four zero bytes. So is the end of a blank one, or a line that's low.
pub fn Block.is_four_zeros(self, checksum: Checksum) -> Bool {
  checksum is :xor and self == :piece(Piece { number: 0, has_more: false, size: 0 })
}

// The number of a data block, even one whose size isn't allowed.
pub fn Block.piece_number(self) -> Number? {
  match self {
    :piece(piece) => piece.number
    :misfit(number) => number
    :ready(_) | :more_time(_) | :opened | :closed | :unknown => none
  }
}

pub const open_control: u8 = 0xc1
pub const grant_control: u8 = 0xe3

pub fn piece_control(number: Number, has_more: Bool) -> u8 {
  (number << 6) | if has_more { 0x20 } else { 0 }
}

pub fn ready_control(expected: Number) -> u8 { 0x80 | (expected << 4) }

// Returns the block's size.
pub fn write(edit buffer: Buffer, checksum: Checksum, control: u8, payload: [u8]) -> Size {
  require payload.size <= max_payload
  claim result == header_size + payload.size + checksum.size
  claim is_sound(buffer[..result], checksum)
  claim buffer[1] == control
    and buffer[2] == payload.size
    and buffer[3..3 + payload.size] == payload

  end = header_size + payload.size
  buffer[0] = 0
  buffer[1] = control
  buffer[2] = u8(payload.size)
  buffer[header_size..end].copy_from(payload)
  match checksum {
    :xor => buffer[end] = xor_of(buffer[..end])
    :crc => buffer.store_le16(end, crc_of(buffer[..end]))
  }

  end + checksum.size
}

// The bytes are sound, and they're that block.
pub spec fn is_read_as(bytes: [u8], checksum: Checksum, block: Block) -> Bool {
  is_sound(bytes, checksum) and match block {
    :piece(piece) => meaning_of(bytes) is :data(number, sent)
      and number == piece.number
      and sent.has_more == piece.has_more
      and sent.payload.size == piece.size
      and (piece.size > 0 or not piece.has_more)
    :misfit(number) => meaning_of(bytes) is :data(sent, _) and sent == number
    :ready(expected) => meaning_of(bytes) is :ready(number) and number == expected
    :more_time(factor) => bytes[1] == 0xc3 and bytes[3] == factor
    :opened => bytes[1] == 0xe1
    :closed => bytes[1] == 0xc5
    :unknown => meaning_of(bytes) is not :data(_, _)
  }
}

// Returns none if the bytes are damaged.
pub fn parse(bytes: [u8], checksum: Checksum) -> Block? {
  claim if bytes.size <= max_size and result is some(block) { is_read_as(bytes, checksum, block) }
  claim if is_sound(bytes, checksum) { result is not none }

  [address, control, length, ..] = bytes else return none
  end = header_size + Int(length)
  if bytes.size != end + checksum.size { return none }

  is_intact = match checksum {
    :xor => bytes[end] == xor_of(bytes[..end])
    :crc => bytes.le16(end) == crc_of(bytes[..end])
  }

  if address != 0 or not is_intact { return none }
  match control {
    0x00 | 0x20 | 0x40 | 0x60 => data_block(control >> 6, (control & 0x20) != 0, length)
    0x80..=0x82 if length == 0 => :ready(0)
    0x90..=0x92 if length == 0 => :ready(1)
    0xc3 if length == 1 => :more_time(bytes[header_size])
    0xe1 if length == 1 and bytes[header_size] == max_payload => :opened
    0xc5 if length == 0 => :closed
    else => :unknown
  }
}

fn data_block(number: Number, has_more: Bool, length: u8) -> Block {
  size = PayloadSize.of(length) else return :misfit(number)

  // A chain of empty blocks would never end.
  if has_more and size == 0 { :misfit(number) } else { :piece(Piece { number, has_more, size }) }
}
