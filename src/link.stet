// Carries commands to a powered card, a block at a time.

import ../slot { Divider, Slot, Voltage }
import ./answer { Answer, Listener }
import ./any_card { Fates, Frame, card_after, is_heard_truly }
import ./block { Block, Buffer, Number, Piece, header_size, max_payload }
import ./countdown { Countdown }
import ./delivery { Turn, has_answered, has_run_at_most, has_run_no_more_than, has_run_nothing }
import ./failures { Cause, CommandError }
import ./greeting { Greeting }
import ./options { Options }
import ./power { Powered }
import ./protocol { Meaning, is_sound, meaning, meaning_of }
import ./speed
import ./tries { TryCount }
import ./watch {
  Decision, Progress, Watch, has_said_stop_while_sending, may_listen, may_send, may_start,
  may_still_start,
}
import ./wire

// The most that a card may send: 65,536 bytes of data and two of status.
pub const max_reply_size: Int = 65_538

// An error adds to a link's strain, and a good step takes 1 away. So the speed drops after three
// errors in a row, or if more than a fifth of the tries keep failing.
const error_strain = 4
const strain_limit = 12

type Strain = Int where 0 <= it < strain_limit

pub data Buffers {
  outgoing: Buffer = [0; block.max_size],
  incoming: Buffer = [0; block.max_size],

  // Every block that the latest session sent, and every sound one that it heard.
  frames: ProofOnly<List<Frame>> = proof_only([]),
}

spec fn Buffers.content_of(self, piece: Piece) -> protocol.Piece {
  protocol.Piece {
    payload: @incoming[header_size..header_size + piece.size],
    has_more: piece.has_more,
  }
}

// One session. After a command fails with a Cause, the two sides may disagree on the block numbers,
// so the link mustn't be used again.
pub type Link {
  options: Options,
  pub readonly insertion: u64,
  pub readonly card: Greeting,
  pub readonly voltage: Voltage,
  pub readonly divider: Divider,
  send_number: Number = 0,
  receive_number: Number = 0,
  time_requests_left: Size = 0,
  strain: Strain = 0,
}

pub fn Link.new(options: Options, insertion: u64, powered: Powered, divider: Divider) -> Link {
  Link { options, insertion, card: powered.greeting, voltage: powered.voltage, divider }
}

// The card agrees with this link on both block numbers, and holds just this much of a command.
pub spec fn Link.is_in_step(self, frames: [Frame], command: [u8]) -> Bool {
  delivery.is_waiting(command, @send_number, @receive_number, frames)
}

// Since this link's frames were `was`, the reader has heard the card start its next reply.
pub spec fn Link.has_heard_reply(self, was: [Frame], now: [Frame]) -> Bool {
  delivery.has_heard_piece(@receive_number, was, now)
}

// This link runs on a greeting that was heard twice, at a voltage that it accepts, and at the speed
// that the board is set to.
pub spec fn Link.is_settled(self) -> Bool {
  power.is_settled(@card, @voltage) and speed.is_set_to(@divider)
}

// This is the same session as `was`. It's no faster, and its speed is still the board's.
pub spec fn Link.continues(self, was: Link) -> Bool {
  @insertion == was.insertion and @card == was.card and speed.has_kept_up(was.divider, @divider)
}

pub fn Link.has_card(self) -> Bool { Slot.insertion() == @insertion }

// The card refuses commands until this is done, and again if it restarts. Opening it a second time
// would hide a restart, and could have a command run twice.
pub fn Link.open(
  edit self,
  edit buffers: Buffers,
  edit watch: Watch,
  watcher: fn(Progress) -> Decision,
) fails Cause {
  proved require watch.insertion == @insertion
  proved require @send_number == 0 and @receive_number == 0
  claim if succeeds { @is_in_step(buffers.frames, []) and has_heard_opened() }
  claim has_sent_no_data() and has_run_nothing([], buffers.frames)
  claim watch.is_obeyed(succeeds, fails :card_removed)
  claim before Slot.configure(line) { speed.may_run_at(old @card, line.divider) }
  claim before Slot.send(bytes) {
    protocol.is_offer(bytes) or wire.has_just_seen(old @insertion)
  }

  claim before Slot.send(_) { has_sent_no_data() }

  buffers.frames = proof_only([])
  @time_requests_left = @options.max_time_requests
  watch.check(watcher)
  _ = @exchange(edit buffers, :open, [u8(max_payload)], edit watch, watcher)
  proof delivery.opening_leaves_a_fresh_card(buffers.frames)
}

pub spec fn has_heard_opened() -> Bool { last block.parse returned some(:opened) }

// These read the bytes on the line as PROTOCOL.md does, without the code that wrote them.
spec fn is_data(bytes: [u8]) -> Bool { bytes.size > 3 and bytes[0] == 0 and bytes[1] < 0x80 }
spec fn is_last_piece(bytes: [u8]) -> Bool { is_data(bytes) and (bytes[1] & 0x20) == 0 }
spec fn is_opening(bytes: [u8]) -> Bool { bytes.size > 3 and bytes[1] == 0xc1 }

pub spec fn has_sent_last_piece() -> Bool {
  any Slot.send(bytes) returned _ { is_last_piece(bytes) }
}

pub spec fn has_sent_no_data() -> Bool {
  every Slot.send(bytes) returned _ { not is_data(bytes) }
}

spec fn only_sent_data_as(control: u8) -> Bool {
  every Slot.send(bytes) returned _ {
    if is_data(bytes) { bytes[1] == control }
  }
}

// These bytes aren't an opening, or the empty send of a power-up. After a command's last piece, the
// only data block that may follow has the same control byte, and so the same number.
pub spec fn cannot_start_again(bytes: [u8]) -> Bool {
  not is_opening(bytes)
    and not bytes.is_empty()
    and every Slot.send(earlier) returned _ {
      if is_last_piece(earlier) and is_data(bytes) { bytes[1] == earlier[1] }
    }
}

// Returns the reply's size. `Reader.transmit` checks the watch before the first block, and says
// what these claims mean.
pub fn Link.transmit(
  edit self,
  edit buffers: Buffers,
  command: [u8],
  edit reply: [u8],
  edit watch: Watch,
  watcher: fn(Progress) -> Decision,
) -> Size fails CommandError {
  proved require @is_in_step(buffers.frames, [])
  proved require watch.insertion == @insertion
  claim if succeeds or fails :reply_too_long(_) { @is_in_step(buffers.frames, []) }
  claim has_run_no_more_than(
    if fails :not_run(_) { 0 } else { 1 },
    old buffers.frames,
    buffers.frames,
  )
  claim has_run_at_most(command, old buffers.frames, buffers.frames)
  claim if succeeds {
    has_answered(command, reply, result, old buffers.frames, buffers.frames)
  }

  claim if fails :reply_too_long(size) {
    has_answered(command, reply, size, old buffers.frames, buffers.frames)
  }

  claim before Slot.send(bytes) {
    protocol.is_offer(bytes) or wire.has_just_seen(old @insertion)
  }

  claim before Slot.send(_) { may_still_start(old watch.time_limit) }
  claim before Slot.send_break(_) { may_start(old watch.time_limit) }
  claim before Slot.receive(wait) { may_listen(wait, old watch.time_limit) }
  claim before Slot.send(bytes) { cannot_start_again(bytes) }
  claim before Slot.configure(line) { speed.may_run_at(old @card, line.divider) }
  claim if succeeds or fails :reply_too_long(_) { speed.has_kept_up(old @divider, @divider) }
  claim if fails :not_run(_) { not has_sent_last_piece() }
  claim if fails :not_run(_) {
    not (old self).has_heard_reply(old buffers.frames, buffers.frames)
  }

  claim if has_said_stop_while_sending() { fails :not_run(_) }
  claim if fails :not_run(:cancelled) or fails :not_run(:timed_out) { Slot.send called }
  claim if succeeds or fails :reply_too_long(_) { has_sent_last_piece() }
  claim if succeeds or fails :reply_too_long(_) { wire.has_just_seen(@insertion) }
  claim (fails :not_run(:card_removed) or fails :unknown(:card_removed))
    == not power.has_only_seen(@insertion)
  claim if succeeds or fails :reply_too_long(_) {
    delivery.has_heard_last_piece(old buffers.frames, buffers.frames)
  }

  @time_requests_left = @options.max_time_requests
  last_piece = @send_leading_pieces(edit buffers, command, edit watch, watcher)
  if not @has_card() { fail :not_run(:card_removed) }

  leading: ProofOnly<List<u8>> = proof_only(command[..command.size - last_piece.size])
  size = @finish_command(
    edit buffers,
    leading,
    last_piece,
    edit reply,
    edit watch,
    watcher,
  ) catch cause {
    fail :unknown(cause)
  }

  if size > reply.size { fail :reply_too_long(size) }
  size
}

// Sends all of a command but its last piece, which it returns. The check before that piece is made
// here, since the command can still be called off. The card runs nothing until it has that piece,
// or damage has made another look like it.
fn Link.send_leading_pieces(
  edit self,
  edit buffers: Buffers,
  command: [u8],
  edit watch: Watch,
  watcher: fn(Progress) -> Decision,
) -> [u8] fails CommandError {
  proved require @is_in_step(buffers.frames, [])
  proved require watch.insertion == @insertion
  claim if fails and not fails :not_run(_) {
    fails :unknown(:protocol_error) and not has_said_stop_while_sending()
  }

  claim if succeeds { result.size <= max_payload }
  claim if succeeds {
    result.size <= command.size
      and result == command[command.size - result.size..]
      and @is_in_step(buffers.frames, command[..command.size - result.size])
  }

  claim if fails :not_run(:cancelled) or fails :not_run(:timed_out) { Slot.send called }
  claim if succeeds { watch.is_clear() }
  claim has_run_nothing(old buffers.frames, buffers.frames) and not has_sent_last_piece()
  claim if succeeds or fails :not_run(_) {
    not @has_heard_reply(old buffers.frames, buffers.frames)
  }

  claim buffers.frames.size >= old buffers.frames.size
  claim if succeeds { speed.has_kept_up(old @divider, @divider) }
  claim (fails :not_run(:card_removed)) == not power.has_only_seen(@insertion)

  size = min(@card.block_size, max_payload)
  var rest = command
  while rest.size > size {
    invariant not has_sent_last_piece() and watch.is_clear()
    invariant buffers.frames.size >= old buffers.frames.size
      and speed.has_kept_up(old @divider, @divider)
    invariant rest.size <= command.size and rest == command[command.size - rest.size..]
    invariant @is_in_step(buffers.frames, command[..command.size - rest.size])
    invariant may_still_start(watch.time_limit)
    invariant has_run_nothing(old buffers.frames, buffers.frames)
    invariant not @has_heard_reply(old buffers.frames, buffers.frames)

    outcome = @exchange(
      edit buffers,
      :leading_piece,
      rest[..size],
      edit watch,
      watcher,
    ) catch cause {
      fail :not_run(cause)
    }

    if outcome is :early_reply { fail :unknown(:protocol_error) }
    @send_number = 1 - @send_number
    rest = rest[size..]
    watch.stage = :sending(command.size - rest.size)
    watch.check(watcher) catch cause { fail :not_run(cause) }
  }

  rest
}

// Sends the last piece, and returns the reply's full size. What doesn't fit in `reply` is still
// read, to keep the session in step.
fn Link.finish_command(
  edit self,
  edit buffers: Buffers,
  leading: ProofOnly<List<u8>>,
  last_piece: [u8],
  edit reply: [u8],
  edit watch: Watch,
  watcher: fn(Progress) -> Decision,
) -> Size fails Cause {
  spec command = leading + last_piece
  proved require watch.insertion == @insertion
  proved require last_piece.size <= max_payload
  proved require @is_in_step(buffers.frames, leading)
  claim has_run_at_most(command, old buffers.frames, buffers.frames)
  claim if succeeds {
    has_answered(command, reply, result, old buffers.frames, buffers.frames)
      and @is_in_step(buffers.frames, [])
  }

  claim not has_said_stop_while_sending()
  claim has_run_no_more_than(1, old buffers.frames, buffers.frames)
  claim if succeeds { speed.has_kept_up(old @divider, @divider) }
  claim if succeeds {
    has_sent_last_piece() and delivery.has_heard_last_piece(old buffers.frames, buffers.frames)
  }

  claim if succeeds { wire.has_just_seen(@insertion) }
  claim (fails :card_removed) == not power.has_only_seen(@insertion)

  watch.stage = :waiting
  var piece = @exchange(edit buffers, :last_piece, last_piece, edit watch, watcher).piece()
  var size = 0
  @send_number = 1 - @send_number
  loop {
    invariant 0 <= size <= max_reply_size and (piece.size > 0 or not piece.has_more)
    invariant watch.is_clear() and buffers.frames.size > old buffers.frames.size
    invariant buffers.frames.last() is some(:heard(:data(_, heard)))
      and heard.has_more == piece.has_more
    invariant speed.has_kept_up(old @divider, @divider)
    invariant has_sent_last_piece() and has_run_no_more_than(1, old buffers.frames, buffers.frames)
    invariant every fates: Fates {
      card = card_after(buffers.frames, fates)
      if is_heard_truly(buffers.frames, fates) {
        card.commands_run == card_after(old buffers.frames, fates).commands_run + [command]
          and card.state is some(state)
          and state.command == []
          and state.receive_number == @send_number
          and state.send_number == 1 - @receive_number
          and state.latest_piece == buffers.content_of(piece)
          and state.reply.size == size + piece.size
          and state.reply[size..] == buffers.content_of(piece).payload
          and delivery.holds_start(reply, state.reply, size)
      }
    }

    decreases max_reply_size - size

    @receive_number = 1 - @receive_number
    if size < reply.size {
      kept = min(piece.size, reply.size - size)
      reply[size..size + kept].copy_from(buffers.incoming[header_size..header_size + kept])
    }

    size += piece.size
    if size > max_reply_size { fail :protocol_error }
    if not piece.has_more { break }
    watch.stage = :receiving(size)
    watch.check(watcher)
    piece = @exchange(edit buffers, :next_reply_piece, [], edit watch, watcher).piece()
  }

  // If the card has left, the silence after its last block doesn't show that the block was whole.
  if not @has_card() { fail :card_removed }
  size
}

// What the reader sends to move the session forward.
type Step = open | leading_piece | last_piece | next_reply_piece

// How a step has ended. Only a leading piece can get an early reply.
type Outcome = done(Piece) | early_reply

fn Outcome.piece(self) -> Piece fails Cause {
  :done(piece) = self else fail :protocol_error
  piece
}

// This stands for the piece in a step whose answer carries no part of a reply.
const no_piece = Piece { number: 0, has_more: false, size: 0 }

spec fn Link.turn(self, step: Step, payload: [u8], was: [Frame], now: [Frame]) -> Turn {
  sent: Meaning = match step {
    :open => :opening
    :leading_piece => :data(@send_number, protocol.Piece { payload, has_more: true })
    :last_piece => :data(@send_number, protocol.Piece { payload, has_more: false })
    :next_reply_piece => :ready(@receive_number)
  }

  Turn { was, now, block: sent, expected: @receive_number }
}

// Takes one step. Any piece of the reply that it brings is left in the incoming buffer. The caller
// checks the watch before the step's first block.
fn Link.exchange(
  edit self,
  edit buffers: Buffers,
  step: Step,
  payload: [u8],
  edit watch: Watch,
  watcher: fn(Progress) -> Decision,
) -> Outcome fails Cause {
  proved require payload.size <= max_payload
  proved require watch.insertion == @insertion
  claim only_sent_data_as((old self).control_for(step))
  claim before Slot.send(bytes) {
    not bytes.is_empty() and only_sent_data_as((old self).control_for(step))
  }

  claim before Slot.configure(line) { speed.may_run_at(old @card, line.divider) }
  claim if succeeds { speed.has_kept_up(old @divider, @divider) }
  claim if not fails :card_removed { Slot.send called }
  claim if succeeds and step is :open { has_heard_opened() }
  claim if succeeds and step is :last_piece { has_sent_last_piece() }
  claim if succeeds and result is :done(piece) and piece.has_more { piece.size > 0 }
  claim if succeeds and result is :early_reply { step is :leading_piece }
  claim if step is :leading_piece and (fails or result is :done(_)) {
    not @has_heard_reply(old buffers.frames, buffers.frames)
  }

  claim if succeeds { buffers.frames.size > old buffers.frames.size }
  claim before Slot.send(_) { may_still_start(old watch.time_limit) }
  claim before Slot.send_break(_) { may_start(old watch.time_limit) }
  claim before Slot.receive(wait) { may_listen(wait, old watch.time_limit) }
  claim watch.is_obeyed(succeeds, fails :card_removed)
  claim before Slot.send(bytes) {
    protocol.is_offer(bytes) or wire.has_just_seen(old @insertion)
  }

  // A repeated block has the same number and the same payload, and the step only succeeds on the
  // answer that shows that the card has taken it.
  claim @turn(step, payload, old buffers.frames, buffers.frames).only_repeats()
  claim if succeeds and step is not :open and result is :done(piece) {
    @turn(step, payload, old buffers.frames, buffers.frames).is_answered(buffers.content_of(piece))
  }

  claim @turn(step, payload, old buffers.frames, buffers.frames).is_harmless() by {
    delivery.turn_is_harmless(@turn(step, payload, old buffers.frames, buffers.frames))
  }

  claim if succeeds and step is not :open and result is :done(piece) {
    @turn(step, payload, old buffers.frames, buffers.frames).has_arrived(buffers.content_of(piece))
  } by {
    turn = @turn(step, payload, old buffers.frames, buffers.frames)
    if result is :done(next) {
      delivery.answer_shows_arrival(turn, buffers.content_of(next))
    }
  }

  var request = Request.step, tries = TryCount.new(@options.block_tries)
  var listener = Listener.new(if step is :leading_piece { @receive_number } else { none })
  while @has_card() {
    invariant only_sent_data_as((old self).control_for(step))
    invariant @turn(step, payload, old buffers.frames, buffers.frames).only_repeats()
    invariant watch.is_clear() and speed.has_kept_up(old @divider, @divider)
    invariant may_still_start(watch.time_limit)
    invariant step is not :leading_piece or not @has_heard_reply(old buffers.frames, buffers.frames)
    invariant tries.cause is not :card_removed | :cancelled | :timed_out
    invariant request is :step or step is not :last_piece or has_sent_last_piece()
    decreases (
      @time_requests_left,
      speed.rank(@divider),
      tries.left,
      if listener.previous.may_be_noise(@card.checksum) { 0 } else { 1 },
      listener.card_time.left,
      if listener.previous is :doubtful { 0 } else { 1 },
    )

    if tries.are_all_used() { fail tries.cause }
    match request {
      :step => @send(edit buffers, @control_for(step), payload)
      :ask_again => @send(edit buffers, block.ready_control(@receive_number), [])
      :grant(factor) => @send(edit buffers, block.grant_control, [factor])
    }

    spec earlier = listener
    wait = listener.start_wait(@card, @divider)
    answer = @await_answer(edit buffers, listener, wait, tries.is_on_last(), edit watch, watcher)
    listener.end_wait(answer)
    prove if earlier.previous.may_be_noise(@card.checksum) {
      listener.card_time.left < earlier.card_time.left or listener.card_time.left == 0
    }

    prove if answer is :doubtful { earlier.previous is not :doubtful }
    match @judge(step, answer) {
      :end(outcome) => {
        @note_success()
        return outcome
      }
      :confirm(next) => request = next
      :grant(factor) => {
        if @time_requests_left == 0 { fail :too_slow }
        @time_requests_left -= 1
        @note_success()
        request = :grant(factor)
        tries = TryCount.new(@options.block_tries)
      }
      :retry(next, reason) => {
        request = next
        tries.note_cause(reason)

        // Noise uses no try while the card may still be working, since its answer may need them.
        if not listener.may_still_answer(@card.checksum) { tries.use_one() }
        has_slowed = @note_error(edit watch, watcher)
        if has_slowed { tries.refill() }
      }
    }

    watch.check(watcher)
  }

  fail :card_removed
}

fn Link.note_success(edit self) { @strain = max(@strain - 1, 0) }

// Returns whether the speed has dropped.
fn Link.note_error(edit self, edit watch: Watch, watcher: fn(Progress) -> Decision) -> Bool
    fails Cause {
  claim every Slot.send(bytes) returned _ { not is_data(bytes) }

  if @strain + error_strain < strain_limit {
    @strain += error_strain
    return false
  }

  @strain = 0
  previous = @divider
  @divider = speed.lower(@card, previous, edit watch, watcher)
  @divider != previous
}

fn Link.control_for(self, step: Step) -> u8 {
  match step {
    :open => block.open_control
    :leading_piece => block.piece_control(@send_number, true)
    :last_piece => block.piece_control(@send_number, false)
    :next_reply_piece => block.ready_control(@receive_number)
  }
}

type Request = step | ask_again | grant(u8)
type Verdict = end(Outcome) | confirm(Request) | grant(u8) | retry(Request, Cause)

// Decides what the card's answer to a step means.
fn Link.judge(self, step: Step, answer: Answer) -> Verdict fails Cause {
  // A card that hasn't opened yet doesn't understand Ready.
  again: Request = if step is :open { :step } else { :ask_again }
  wants_piece = step is :last_piece | :next_reply_piece
  heard = match answer {
    :block(sound) => sound
    :early_reply => return :end(:early_reply)
    :doubtful => return :confirm(again)
    :damaged => return :retry(again, :poor_contact)
    :silence => return :retry(again, :card_silent)
  }

  match heard {
    :opened if step is :open => :end(:done(no_piece))
    :more_time(factor) => :grant(factor)
    :closed if step is :open => :retry(:step, :card_restarted)
    :closed => fail :card_restarted
    :piece(piece) if wants_piece and piece.number == @receive_number => :end(:done(piece))
    :ready(expected) if expected == @send_number => :retry(:step, :poor_contact)
    :ready(_) if step is :leading_piece => :end(:done(no_piece))
    :ready(_) => :retry(again, :poor_contact)
    :piece(_) | :misfit(_) | :opened | :unknown => :retry(again, :protocol_error)
  }
}

fn Link.send(self, edit buffers: Buffers, control: u8, payload: [u8]) {
  proved require payload.size <= max_payload

  // `frames` records just what goes out.
  claim buffers.frames == old buffers.frames + [:sent(meaning(control, payload))]
  claim Slot.send.calls.size == 1
  claim every Slot.send(bytes) returned _ {
    is_sound(bytes, @card.checksum)
      and bytes.size > 3
      and bytes[0] == 0
      and bytes[1] == control
      and meaning_of(bytes) == meaning(control, payload)
  }

  size = block.write(edit buffers.outgoing, @card.checksum, control, payload)
  Slot.send(buffers.outgoing[..size])
  buffers.frames = proof_only(buffers.frames + [:sent(meaning_of(buffers.outgoing[..size]))])
}

// The card is powered down if its last try fails, so noise doesn't end that try's wait.
fn Link.await_answer(
  self,
  edit buffers: Buffers,
  listener: Listener,
  wait: Size,
  is_last_try: Bool,
  edit watch: Watch,
  watcher: fn(Progress) -> Decision,
) -> Answer fails Cause {
  claim if succeeds and result.is_believed() {
    frame = @frame_in(buffers.incoming)
    listener.is_read_as(frame, @card.checksum, result)
      and buffers.frames == old buffers.frames + [:heard(meaning_of(frame))]
  } else {
    buffers.frames == old buffers.frames
  }

  claim if succeeds and result == :block(:opened) { has_heard_opened() }
  claim if succeeds and listener.previous is :doubtful { result is not :doubtful }
  claim watch.is_obeyed(succeeds, fails :card_removed)

  var time = Countdown.start(wait), has_heard_noise = false
  loop {
    invariant watch.is_clear() and buffers.frames == old buffers.frames
    decreases time.left

    answer = @receive(edit buffers, listener, time.left, edit watch, watcher)
    if answer is :silence {
      return if has_heard_noise { :damaged } else { :silence }
    }

    time.count()
    if answer is not :damaged or not is_last_try or time.left == 0 { return answer }
    has_heard_noise = true
  }
}

// Reads one frame, unless the card stays silent for `wait` cycles.
fn Link.receive(
  self,
  edit buffers: Buffers,
  listener: Listener,
  wait: Size,
  edit watch: Watch,
  watcher: fn(Progress) -> Decision,
) -> Answer fails Cause {
  // It only believes a sound block that came in whole, with silence after it. `frames` records just
  // those.
  claim if succeeds and result.is_believed() {
    frame = @frame_in(buffers.incoming)
    wire.has_received_frame(frame, @divider)
      and listener.is_read_as(frame, @card.checksum, result)
      and buffers.frames == old buffers.frames + [:heard(meaning_of(frame))]
  } else {
    buffers.frames == old buffers.frames
  }

  claim never uses Slot.receive except [wire.listen]

  arrival = wire.receive(wait, edit watch, watcher)
  reading: Reading? = match arrival.heard {
    :silence => return :silence
    :bad_parity(_) => none
    :byte(first) => {
      buffers.incoming[0] = first
      @read_block(edit buffers.incoming, arrival.age, edit watch, watcher)
    }
  }

  if reading is some(sound) {
    answer = listener.interpret(sound.heard, @card.checksum)

    // An early reply is never read, so it needn't be whole. A stop in a longer wait would hide it.
    if answer is :early_reply or @has_ended(sound, edit watch, watcher) {
      if answer is not :doubtful {
        spec frame = @frame_in(buffers.incoming)
        buffers.frames = proof_only(buffers.frames + [:heard(meaning_of(frame))])
      }

      return answer
    }
  }

  wire.skip_rest(@card.byte_wait(@divider), edit watch, watcher, @divider)
  :damaged
}

spec fn Link.frame_in(self, buffer: Buffer) -> [u8] {
  buffer[..min(header_size + buffer[2] + @card.checksum.size, buffer.size)]
}

// A sound block, and the silence which would show by its pace that the card has no more to send.
data Reading { heard: Block, silence_needed: Size }

// Reads a block and the 22 bits after it, or returns none if it's damaged. Its first byte is
// already in the buffer, and came at most `age` cycles ago.
fn Link.read_block(
  self,
  edit buffer: Buffer,
  age: u64,
  edit watch: Watch,
  watcher: fn(Progress) -> Decision,
) -> Reading? fails Cause {
  byte_wait = @card.byte_wait(@divider)
  var timing = wire.Timing.start(age)
  if not timing.read(edit buffer[1..header_size], byte_wait, edit watch, watcher) { return none }
  size = header_size + Int(buffer[2]) + @card.checksum.size
  if size > buffer.size { return none }
  if not timing.read(edit buffer[header_size..size], byte_wait, edit watch, watcher) { return none }
  if not wire.stays_quiet(@divider, edit watch, watcher) { return none }
  heard = try block.parse(buffer[..size], @card.checksum)
  Reading { heard, silence_needed: timing.silence_needed(size, byte_wait) }
}

// Listens for a byte too many. If a data block's size is misread as a smaller one, an XOR still
// fits one time in 256. Only a full byte wait shows that a slow card had no more to send. A stray
// byte can make any block too long, but that wait would slow a long reply down, so the others go by
// their pace.
fn Link.has_ended(
  self,
  reading: Reading,
  edit watch: Watch,
  watcher: fn(Progress) -> Decision,
) -> Bool fails Cause {
  may_be_cut =
    @card.checksum is :xor and reading.heard is :piece(piece) and piece.size < max_payload
  if may_be_cut {
    wire.receive(@card.byte_wait(@divider), edit watch, watcher).heard is :silence
  } else {
    wire.stays_quiet_until(reading.silence_needed, @divider, edit watch, watcher)
  }
}
