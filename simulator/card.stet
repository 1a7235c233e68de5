// The chip in a simulated card, from one reset to the next.

import ../slot { Divider, opening_divider }
import ./model { Model, decode_divider, plain_xor }

// A start bit, eight of data and the parity.
pub const received_byte_bits: Int = 10

// A frame that the card sends, and the cycles before its first byte and between its bytes.
pub data Answer {
  frame: List<u8>,
  divider: Divider = opening_divider,
  delay: Int = 9600 * 372,
  gap: Int = 9600 * 372,
}

pub type Card {
  model: Model,
  pub readonly divider: Divider,
  is_open: Bool = false,
  send_number: u8 = 0,
  receive_number: u8 = 0,
  command: List<u8> = [],  // The pieces so far.
  reply: List<u8> = [],
  reply_sent: Size = 0,
  time_requests_left: Size = 0,
  held_answer: List<u8> = [],  // What it will send once it has had all its time.
  latest_piece: List<u8>? = none,
}

pub fn Card.new(model: Model) -> Card {
  Card { model, divider: if model.is_speed_fixed { model.fastest() } else { opening_divider } }
}

pub fn Card.hear_break(edit self) {
  if not @model.is_speed_fixed { @divider = opening_divider }
}

// `is_sound` is false if any of the frame's bytes was unreadable.
pub fn Card.hear(
  edit self,
  frame: [u8],
  is_sound: Bool,
  edit commands_run: List<List<u8>>,
) -> Answer? {
  if frame.first() == 0xff {
    return if is_sound { @hear_offer(frame) } else { none }
  }

  if is_sound and @unwrap(frame) is some((control, payload)) {
    if @time_requests_left > 0 { return @hear_grant(control, payload) }
    return @timed(@hear_block(control, payload, edit commands_run))
  }

  @timed(@complaint())
}

fn Card.hear_grant(edit self, control: u8, payload: [u8]) -> Answer {
  require @time_requests_left > 0

  if control != 0xe3 or payload != [@model.time_factor] { return @timed(@complaint()) }
  @time_requests_left -= 1
  frame = @work()
  var answer = @timed(frame)
  answer.delay *= max(@model.time_factor, 1)
  answer
}

fn Card.start_work(edit self, take answer: List<u8>, extra_requests: Size = 0) -> List<u8> {
  @held_answer = answer
  @time_requests_left = @model.step_time_requests + extra_requests
  @work()
}

// Gives the answer, unless the card needs more time first.
fn Card.work(edit self) -> List<u8> {
  if @time_requests_left > 0 { @time_request() } else { replace(edit @held_answer, []) }
}

fn Card.time_request(self) -> List<u8> { @model.block(0xc3, [@model.time_factor]) }

// Returns a block's control byte and payload, or none if it's damaged.
fn Card.unwrap(self, frame: [u8]) -> (u8, List<u8>)? {
  [_, control, size, ..] = frame else return none
  payload = try frame.slice(3, 3 + Int(size))
  if frame == @model.block(control, payload) { (control, copy payload) } else { none }
}

fn Card.timed(self, take frame: List<u8>) -> Answer {
  block_wait = 2.pow(@model.wait_code / 16) * 960 * 372 + 11 * @divider.cycles / @divider.bits
  gap_bits = if @model.pace is some(pace) {
    pace - received_byte_bits
  } else {
    11 + 2.pow(@model.wait_code % 16)
  }

  gap = gap_bits * @divider.cycles / @divider.bits
  Answer { frame, divider: @divider, delay: @model.answer_delay else block_wait, gap }
}

fn Card.hear_block(
  edit self,
  control: u8,
  payload: [u8],
  edit commands_run: List<List<u8>>,
) -> List<u8> {
  if payload.size > @model.block_size { panic("the block is too large for this card") }
  is_replying = @reply_sent < @reply.size
  match control {
    0xc1 if payload == [32] => {
      @is_open = true
      @start_work(@model.block(0xe1, payload))
    }
    _ if not @is_open => @model.block(0xc5, [])
    0x00 | 0x20 | 0x40 | 0x60 if control / 0x40 == @receive_number and not is_replying => {
      @receive_number = 1 - @receive_number
      @latest_piece = none
      @command.extend(payload)
      if (control & 0x20) != 0 { return @start_work(@ready_block()) }

      (@reply, @reply_sent) = (@model.application(@command), 0)
      commands_run.push(replace(edit @command, []))
      first_piece = @next_reply_block()
      @start_work(first_piece, @model.time_requests)
    }
    0x80 | 0x90 if control / 0x10 % 2 == @send_number and is_replying => {
      piece = @next_reply_block()
      @start_work(piece)
    }
    0x80 | 0x90 if control / 0x10 % 2 != @send_number => @latest_piece else @complaint()
    else => @complaint()
  }
}

fn Card.ready_block(self) -> List<u8> { @model.block(0x80 + 0x10 * @receive_number, []) }

// The answer to a frame that the card can't use.
fn Card.complaint(self) -> List<u8> {
  if @time_requests_left > 0 { return @time_request() }
  @model.block(0x81 + 0x10 * @receive_number, [])
}

fn Card.next_reply_block(edit self) -> List<u8> {
  end = min(@reply_sent + 32, @reply.size)
  control = 0x40 * @send_number + if end < @reply.size { 0x20 } else { 0 }
  frame = @model.block(control, @reply[@reply_sent..end])
  @reply_sent = end
  @latest_piece = frame
  @send_number = 1 - @send_number
  frame
}

fn Card.hear_offer(edit self, frame: [u8]) -> Answer? {
  [0xff, 0x11, code, _] = frame else return none
  if plain_xor(frame) != 0 or @model.is_speed_fixed or @divider != opening_divider { return none }
  divider = try decode_divider(code)
  fastest = @model.fastest()
  if divider.cycles > fastest.cycles or divider.bits > fastest.bits or @model.refuses.has(divider) {
    return Answer { frame: [0xff, 0x01, 0xfe] }
  }

  @divider = divider
  Answer { frame }
}
