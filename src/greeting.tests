import ../simulator/model { Model }

// Adds the opening mark and the checksum.
fn sealed(body: [u8]) -> List<u8> { concat([[direct_mark], body, [xor_of(body)]]) }

const full: List<u8> = [
  0x3b, 0xd3, 0x96, 0x02, 0x81, 0xf1, 0xfe, 0x45, 0x01, 0x1f, 0xc6, 'I', 'D', '3', 0x6a,
]

test "a greeting with every part is read" {
  greeting = parse(full)
  expect greeting.fastest == Divider { cycles: 512, bits: 32 } and not greeting.is_speed_fixed
  expect greeting.extra_guard_bits == 2
  expect greeting.block_size == 254 and greeting.checksum == :crc
  expect greeting.block_wait_exponent == 4 and greeting.byte_wait_exponent == 5
  expect Voltage.all.filter(voltage => greeting.accepts(voltage)) == [:v1_8, :v3]
  expect greeting.label() == "ID3".bytes
}

test "the shortest greeting gets the defaults" {
  expect parse(sealed([0x80, 0x01])) == Greeting {}
  expect parse([0x3f, 0x80, 0x01, 0x81]) == Greeting { convention: :inverse }
  expect Voltage.all.all(voltage => Greeting {}.accepts(voltage))
}

test "a reader is led to the end of a greeting, and never past it" {
  size = each(0..full.size)
  expect size < size_needed(full[..size]) <= full.size
  expect parse(full[..size]) fails :damaged
}

test "a greeting with any one bit changed is refused" {
  var bytes = copy full
  bytes[each(1..full.size)] ^= u8(1) << each(0..8)
  expect parse(bytes) fails _
}

test "a greeting may have 33 bytes, and no more" {
  label = List.filled(15, u8('x'))
  longest = sealed(concat([[u8(0x8f)], List.filled(14, u8(0x81)), [u8(0x01)], label]))
  expect longest.size == 33 and parse(longest).label() == label
  too_long = sealed(concat([[u8(0x8f)], List.filled(15, u8(0x81)), [u8(0x01)], label]))
  expect parse(too_long) fails :damaged
}

test "an unknown speed only matters if it's fixed" {
  expect parse(sealed([0x90, 0x7f, 0x01])).fastest == opening_divider
  expect parse(sealed([0x90, 0x7f, 0x11, 0x01])) fails :unsupported
  expect parse(sealed([0x90, 0x13, 0x11, 0x01])).is_speed_fixed
}

test "other protocols and reserved values are unsupported" {
  expect parse([0x3b, 0x02, 0x14, 0x50]) fails :unsupported
  expect parse(sealed([0x80, 0x0e])) fails :unsupported
  expect parse(sealed([0x80, 0x11, 0x00])) fails :unsupported
  expect parse(sealed([0x80, 0x81, 0x11, each(0x00, 0xff)])) fails :unsupported
  expect parse(sealed([0x80, 0x81, 0x21, 0xa0])) fails :unsupported
}

test "a greeting needs one of the two marks" {
  expect parse([each(0x00, 0x03, 0x3a), 0x80, 0x01, 0x81]) fails :damaged
}

// The claims on voltages and speeds take the parser's word for what a greeting says.
test "every greeting that the simulator writes reads back" (
  voltages: List<Voltage>,
  convention: Convention,
  speed_code: u8,
  is_speed_fixed: Bool,
  extra_guard_bits: u8,
  block_size: BlockSize,
  waits: (BlockWaitExponent, Nibble),
  has_crc: Bool,
  label_size: Nibble,
) {
  (block_wait, byte_wait) = waits
  card = Model {
    label: "x".repeat(label_size),
    voltages,
    convention,
    speed_code,
    is_speed_fixed,
    extra_guard_bits,
    block_size: u8(block_size),
    wait_code: u8(block_wait * 16 + byte_wait),
    has_crc,
  }

  if is_speed_fixed and model.decode_divider(speed_code) is none {
    expect parse(card.greeting()) fails :unsupported
    return
  }

  greeting = parse(card.greeting())
  for voltage in Voltage.all {
    expect greeting.accepts(voltage) == (voltages.is_empty() or voltages.has(voltage))
  }

  expect greeting.fastest == card.fastest() and greeting.is_speed_fixed == is_speed_fixed
  expect greeting.convention == convention and greeting.extra_guard_bits == extra_guard_bits
  expect greeting.block_size == block_size and (greeting.checksum == :crc) == has_crc
  expect (greeting.block_wait_exponent, greeting.byte_wait_exponent) == waits
  expect greeting.label() == card.label.bytes
}
