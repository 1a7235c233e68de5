// What distinguishes one simulated card from another. Like the rest of the simulator, this is
// written from PROTOCOL.md and shares no logic with the driver, so that it can judge it.

import ../slot { Convention, Divider, Voltage, opening_divider }

// The bits from the start of one byte to the start of the next.
pub type Pace = Int where it >= 11

pub data Model {
  label: Text = "",  // This has at most 15 bytes.
  wakes_at: Voltage = :v1_8,
  voltages: List<Voltage> = [],  // The ones that its greeting names.
  convention: Convention = :direct,
  speed_code: u8 = 0x11,
  is_speed_fixed: Bool = false,
  refuses: List<Divider> = [],
  extra_guard_bits: u8 = 0,
  block_size: u8 = 32,
  wait_code: u8 = 0x4d,
  has_crc: Bool = false,
  time_requests: Size = 0,       // How often it asks for more time in each command.
  step_time_requests: Size = 0,  // And how often before it opens, or takes or gives any piece.
  time_factor: u8 = 1,
  answer_delay: Size? = none,  // The cycles that it takes to start a block, in place of its wait.
  pace: Pace? = none,  // It sends a block's bytes this far apart, and not as slowly as it may.
  application: fn([u8]) -> List<u8> = echo,  // This turns a command into its reply.
}

// Replies with the command, and then the status 90 00.
pub fn echo(command: [u8]) -> List<u8> { concat([command, [u8(0x90), 0x00]]) }

pub const first_generation: Model = Model {
  label: "ID 1",
  wakes_at: :v5,
  convention: :inverse,
  extra_guard_bits: 2,
  block_size: 16,
}

pub const second_generation: Model = Model {
  label: "ID 2",
  wakes_at: :v3,
  voltages: [:v3, :v5],
  speed_code: 0x18,
  wait_code: 0x45,
}

pub const third_generation: Model = Model {
  label: "ID 3",
  voltages: [:v1_8, :v3],
  speed_code: 0x96,
  refuses: [Divider { cycles: 372, bits: 32 }],
  extra_guard_bits: 255,
  block_size: 254,
  wait_code: 0x23,
  has_crc: true,
}

// Leaves out the groups that would only repeat the defaults, so that greetings differ in shape.
pub fn Model.greeting(self) -> List<u8> {
  require @label.size <= 15

  var bytes: List<u8> = [if @convention is :direct { 0x3b } else { 0x3f }]
  bytes.extend([0xd0 | u8(@label.size), @speed_code, @extra_guard_bits])
  var last_group = bytes.size
  if @is_speed_fixed { bytes.extend([0x11, 0x01]) } else { bytes.push(0x01) }

  if @block_size != 32 or @wait_code != 0x4d or @has_crc {
    bytes[last_group] |= 0x80
    last_group = bytes.size
    bytes.extend([0x71, @block_size, @wait_code, if @has_crc { 1 } else { 0 }])
  }

  if not @voltages.is_empty() {
    var flags: u8 = 0
    for voltage in @voltages { flags |= u8(4) >> Int(voltage) }
    bytes[last_group] |= 0x80
    bytes.extend([0x1f, flags])
  }

  bytes.extend(@label)
  bytes.push(plain_xor(bytes[1..]))
  bytes
}

pub fn Model.fastest(self) -> Divider { decode_divider(@speed_code) else opening_divider }

pub fn Model.byte_bits(self) -> Int {
  if @extra_guard_bits == 255 { 11 } else { 12 + Int(@extra_guard_bits) }
}

const cycles_by_half = [
  372, 372, 558, 744, 1116, 1488, 1860, 0, 0, 512, 768, 1024, 1536, 2048, 0, 0,
]

const bits_by_half = [0, 1, 2, 4, 8, 16, 32, 64, 12, 20, 0, 0, 0, 0, 0, 0]

pub fn decode_divider(code: u8) -> Divider? {
  (cycles, bits) = (cycles_by_half[code / 16], bits_by_half[code % 16])
  if cycles == 0 or bits == 0 { none } else { Divider { cycles, bits } }
}

pub fn plain_xor(bytes: [u8]) -> u8 {
  var sum: u8 = 0
  for byte in bytes { sum ^= byte }
  sum
}

pub fn Model.block(self, control: u8, payload: [u8]) -> List<u8> {
  require payload.size <= 255

  var bytes = concat([[0, control, u8(payload.size)], payload])
  if @has_crc { bytes.put_le16(plain_crc(bytes)) } else { bytes.push(plain_xor(bytes)) }
  bytes
}

fn plain_crc(bytes: [u8]) -> u16 {
  var sum: u16 = 0xffff
  for byte in bytes {
    sum ^= u16(byte)
    for _ in 0..8 {
      sum = if sum % 2 == 1 { (sum / 2) ^ 0x8408 } else { sum / 2 }
    }
  }

  ~sum
}
