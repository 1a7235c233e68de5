// Parses the greeting that a card sends after a reset. PROTOCOL.md has the format.

must not panic

import ../slot { Convention, Divider, DividerBits, DividerCycles, Voltage, opening_divider }
import ./checksum { Checksum, xor_of }
import ./protocol

const max_size = 33
pub const direct_mark: u8 = 0x3b
pub const inverse_mark: u8 = 0x3f

// Every card needs this much silence after it has sent, before it can listen.
pub const turnaround_bits: u16 = 22

// The topics that a group of parameters can have.
const block_protocol: u8 = 1
const electrical: u8 = 15

pub type BlockSize = Int where 1 <= it <= 254
pub type BlockWaitExponent = Int where 0 <= it <= 9
pub type Nibble = Int where 0 <= it <= 15

// What a card says about itself. The defaults stand for whatever it leaves out.
pub data Greeting {
  convention: Convention = :direct,
  fastest: Divider = opening_divider,
  is_speed_fixed: Bool = false,
  extra_guard_bits: u8 = 0,
  voltage_flags: u8? = none,
  block_size: BlockSize = 32,
  block_wait_exponent: BlockWaitExponent = 4,
  byte_wait_exponent: Nibble = 13,
  checksum: Checksum = :xor,
  label_bytes: [u8; 15] = [0; 15],
  label_size: Nibble = 0,
}

// `unsupported` is a sound greeting, from a card that this driver can't talk to.
pub type GreetingError = damaged | unsupported

// The issuer's free-form bytes, which usually name the card's generation.
pub fn Greeting.label(self) -> [u8] { @label_bytes[..@label_size] }

// A card that names no voltages accepts the one at which it answered.
pub fn Greeting.accepts(self, voltage: Voltage) -> Bool {
  flags = @voltage_flags else return true
  (flags & voltage_flag(voltage)) != 0
}

// Whether the card may be offered this divider.
pub fn Greeting.allows(self, divider: Divider) -> Bool {
  not @is_speed_fixed and divider.cycles <= @fastest.cycles and divider.bits <= @fastest.bits
}

// How many cycles the card may take to start a block.
pub fn Greeting.block_wait(self, divider: Divider) -> u32 {
  divider.cycles_for(11) + (u32(960 * 372) << @block_wait_exponent)
}

// How many cycles of silence show that the card has stopped sending, and is ready to listen.
pub fn Greeting.byte_wait(self, divider: Divider) -> u32 {
  divider.cycles_for(max(11 + (u16(1) << @byte_wait_exponent), turnaround_bits))
}

// Returns the least size of a greeting that starts with `bytes`. A greeting announces its size a
// group at a time, so a reader asks again until it has that many.
pub fn size_needed(bytes: [u8]) -> Size { outline_of(bytes).size }

// What a greeting has announced so far.
data Outline { size: Size, has_checksum: Bool }

fn outline_of(bytes: [u8]) -> Outline {
  if bytes.size < 2 { return Outline { size: 2, has_checksum: false } }

  label_size = Int(bytes[1] & 0x0f)
  var at = 1, has_checksum = false
  while at < bytes.size {
    decreases bytes.size - at

    flags = bytes[at]
    if at > 1 and (flags & 0x0f) != 0 { has_checksum = true }
    end = at + 1 + Int((flags & 0x70).count_ones())
    if (flags & 0x80) == 0 {
      size = end + label_size + if has_checksum { 1 } else { 0 }
      return Outline { size, has_checksum }
    }

    at = end
  }

  Outline { size: at + 1, has_checksum }
}

pub fn parse(bytes: [u8]) -> Greeting fails GreetingError {
  claim if succeeds and result.voltage_flags is some(flags) { 1 <= flags <= 7 }

  outline = outline_of(bytes)
  if not (2 <= bytes.size <= max_size) or bytes.size != outline.size { fail :damaged }
  if bytes[0] != direct_mark and bytes[0] != inverse_mark { fail :damaged }
  if outline.has_checksum and xor_of(bytes[1..]) != 0 { fail :damaged }

  first = group_at(bytes, 1)
  second = group_at(bytes, first.next else fail :unsupported)
  if second.topic != block_protocol { fail :unsupported }

  var greeting = Greeting {}
  if bytes[0] == inverse_mark { greeting.convention = :inverse }
  if first.c is some(bits) { greeting.extra_guard_bits = bits }
  greeting.set_speed(first.a, second.a)
  if find_group(bytes, second.next, block_protocol) is some(group) { greeting.set_blocks(group) }
  if find_group(bytes, second.next, electrical) is some(group) and group.a is some(flags) {
    if (flags & 0x07) != 0 { greeting.voltage_flags = flags & 0x07 }
  }

  size = Int(bytes[1] & 0x0f)
  label = bytes.slice(bytes.size - 1 - size, bytes.size - 1) else fail :damaged
  greeting.label_bytes[..size].copy_from(label)
  greeting.label_size = size
  greeting
}

// Up to three parameters on one topic, and where the next group starts.
data Group { topic: u8, a: u8?, b: u8?, c: u8?, next: Size? }

fn group_at(bytes: [u8], start: Size) -> Group fails GreetingError {
  claim if succeeds and result.next is some(next) { start < bytes.size and start < next }

  flags = bytes.get(start) else fail :damaged
  var values: [u8?; 3] = [none; 3], at = start + 1
  for index in 0..3 {
    if (flags & (0x10 << index)) == 0 { continue }
    value = bytes.get(at) else fail :damaged
    values[index] = value
    at += 1
  }

  next: Size? = if (flags & 0x80) != 0 { at } else { none }
  Group { topic: flags & 0x0f, a: values[0], b: values[1], c: values[2], next }
}

fn find_group(bytes: [u8], start: Size?, topic: u8) -> Group? fails GreetingError {
  var at = try start
  while at < bytes.size {
    decreases bytes.size - at

    group = group_at(bytes, at)
    if group.topic == topic { return group }
    at = try group.next
  }

  fail :damaged
}

fn Greeting.set_speed(edit self, code: u8?, fixed_mode: u8?) fails GreetingError {
  if fixed_mode is some(mode) {
    if (mode & 0x1f) != block_protocol { fail :unsupported }
    @is_speed_fixed = true
  }

  // A later generation's code may be unknown here. That card still works at the opening speed,
  // unless its speed is fixed.
  match divider_of(code else return) {
    some(divider) => @fastest = divider
    none => if @is_speed_fixed { fail :unsupported }
  }
}

fn Greeting.set_blocks(edit self, group: Group) fails GreetingError {
  if group.a is some(size) { @block_size = BlockSize.of(size) else fail :unsupported }
  if group.b is some(waits) {
    @block_wait_exponent = BlockWaitExponent.of(waits >> 4) else fail :unsupported
    @byte_wait_exponent = Int(waits & 0x0f)
  }

  if group.c is some(kind) and (kind & 1) != 0 { @checksum = :crc }
}

// Returns none if either half of the code is reserved.
pub fn divider_of(code: u8) -> Divider? {
  claim if result is some(divider) { protocol.is_code_of(code, divider) }

  Divider { cycles: try cycles_of(code >> 4), bits: try bits_of(code & 0x0f) }
}

table cycles_of(nibble: u8) -> DividerCycles? {
  0 or 1 => 372
  2      => 558
  3      => 744
  4      => 1116
  5      => 1488
  6      => 1860
  9      => 512
  10     => 768
  11     => 1024
  12     => 1536
  13     => 2048
  else   => none
}

table bits_of(nibble: u8) -> DividerBits? {
  1    => 1
  2    => 2
  3    => 4
  4    => 8
  5    => 16
  6    => 32
  7    => 64
  8    => 12
  9    => 20
  else => none
}

table voltage_flag(voltage: Voltage) -> u8 {
  :v1_8 => 0x04
  :v3   => 0x02
  :v5   => 0x01
}
