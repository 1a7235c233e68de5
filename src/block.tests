import ../simulator/model { Model }

type Payload = List<u8> where 1 <= it.size <= max_payload

fn written(checksum: Checksum, control: u8, payload: [u8]) -> List<u8> {
  require payload.size <= max_payload

  var buffer: Buffer = [0; max_size]
  size = write(edit buffer, checksum, control, payload)
  copy buffer[..size]
}

expect written(:xor, piece_control(1, true), [0xa4, 0x01]) == [0x00, 0x60, 0x02, 0xa4, 0x01, 0xc7]
expect written(:xor, ready_control(1), []) == [0x00, 0x90, 0x00, 0x90]

test parse {
  [0x00, 0x40, 0x00, 0x40], :xor       => :piece(Piece { number: 1, has_more: false, size: 0 })
  [0x00, 0x81, 0x00, 0x81], :xor       => :ready(0)
  [0x00, 0x90, 0x00, 0x90], :xor       => :ready(1)
  [0x00, 0x82, 0x00, 0x82], :xor       => :ready(0)
  [0x00, 0x92, 0x00, 0x92], :xor       => :ready(1)
  [0x00, 0xe1, 0x01, 0x20, 0xc0], :xor => :opened
  [0x00, 0xe1, 0x01, 0x10, 0xf0], :xor => :unknown
  [0x00, 0x20, 0x00, 0x20], :xor       => :misfit(0)
  [0x00, 0x60, 0x00, 0x60], :xor       => :misfit(1)
  [0x00, 0x80, 0x01, 0x07, 0x86], :xor => :unknown
  [0x01, 0x80, 0x00, 0x81], :xor       => none
  [0x00, 0x80, 0x00, 0x80], :crc       => none
  [], :xor                             => none
}

test "a block is what the simulator's plain code writes" (
  has_crc: Bool,
  control: u8,
  payload: Payload,
) {
  checksum: Checksum = if has_crc { :crc } else { :xor }
  expect written(checksum, control, payload) == Model { has_crc }.block(control, payload)
}

test "a data block reads back" (
  checksum: Checksum,
  number: Number,
  has_more: Bool,
  payload: Payload,
) {
  bytes = written(checksum, piece_control(number, has_more), payload)
  expect parse(bytes, checksum) == :piece(Piece { number, has_more, size: payload.size })
}

test "any change to one byte is noticed" {
  for checksum in Checksum.all {
    var bytes = written(checksum, 0x40, List.filled_by(max_payload, at => u8(at)))
    for at in 0..bytes.size {
      for mask in u8(1)..=255 {
        bytes[at] ^= mask
        expect parse(bytes, checksum) is none
        bytes[at] ^= mask
      }
    }
  }
}
