// A driver for contact smart cards. A program provides the port `Slot`, and keeps one Reader for
// it.
//
// The claims on `Reader` and its `pub` functions are the promises, which README.md puts in words.
// Those on the private functions at the end, and on what they call in src/, are steps of the
// proofs.

pub module

import ./slot { Divider, Slot, Voltage }
import ./src/any_card { Frame }
import ./src/checksum
import ./src/delivery { has_answered, has_run_at_most, has_run_no_more_than }
import ./src/failures
import ./src/greeting
import ./src/link { Buffers, Link }
import ./src/options as settings
import ./src/power { Limits }
import ./src/protocol
import ./src/speed
import ./src/watch as watching { Watch, may_listen, may_send, may_start }
import ./src/wire

pub type Options = settings.Options
pub type Tries = settings.Tries
pub type GreetingTries = settings.GreetingTries

pub type ConnectError = failures.ConnectError
pub type CommandError = failures.CommandError
pub type Cause = failures.Cause

pub type Progress = watching.Progress
pub type Stage = watching.Stage
pub type Decision = watching.Decision

pub type Greeting = greeting.Greeting
pub type BlockSize = greeting.BlockSize
pub type BlockWaitExponent = greeting.BlockWaitExponent
pub type Nibble = greeting.Nibble
pub type Checksum = checksum.Checksum

// A buffer of this size holds any reply.
pub const max_reply_size: Int = link.max_reply_size

// This stands for no watcher, so that a plain call doesn't have to break up its waits.
pub fn unwatched(_progress: Progress) -> Decision { :go_on_unwatched }

// It can't be copied, since a copy would go on with stale block numbers.
pub unique type Reader {
  options: Options,
  buffers: Buffers = Buffers {},
  session: Link? = none,

  // The insertion that the application has connected, until it disconnects or connects again. It
  // outlives a session that a command loses, and is the only card that a command may reconnect.
  connected_card: u64? = none,

  // These are for the latest card, and outlive its sessions.
  limits: Limits = Limits { insertion: 0 },
}
  // Between two commands, both sides agree on the block numbers, so a new block never looks like a
  // repeat, nor a repeat like a new one.
  claim if @session is some(session) { session.is_in_step(@buffers.frames, []) }
  claim if @session is some(session) { @connected_card == session.insertion }

pub fn Reader.new(options: Options = Options {}) -> Reader { Reader { options } }

// The most that `connect` would give this card, even if it's called old.
pub spec fn Reader.ceiling_for(self, insertion: u64) -> Voltage { @limits_for(insertion).ceiling }

// A card that the Reader hasn't met starts afresh.
internal spec fn Reader.limits_for(self, insertion: u64) -> Limits {
  if @limits.insertion == insertion { @limits } else { Limits { insertion } }
}

// For as long as one card stays in the slot, what any search hears counts for the later ones.
internal spec fn Reader.has_kept_limits(self, was: Reader) -> Bool {
  every card: u64 {
    if power.has_only_seen(card) { @limits_for(card).has_kept_up(was.limits_for(card)) }
  }
}

// Starts a session with the card in the slot, and ends any earlier one. A card that has shown that
// it's awake gets no more voltage until its greeting allows it. `is_old_card` lifts that limit for
// this call, and can burn a scratched card that isn't old. `time_limit` is in the card's cycles.
// `watcher` is often asked whether to go on. It has to answer quickly, and leave the slot alone.
pub fn Reader.connect(
  edit self,
  is_old_card: Bool = false,
  time_limit: u64? = none,
  watcher: fn(Progress) -> Decision = unwatched,
) -> Greeting fails ConnectError uses Slot {
  claim terminates

  // Each power-up keeps the rules on voltages, with the limits that this card has earned so far.
  claim @has_kept_limits(old self)
  claim before Slot.set_supply(supply) {
    if supply is some(voltage) {
      last Slot.insertion returned some(card)
        and (old self).limits_for(card).may_supply(voltage, is_old_card)
    }
  }

  // Nothing that the board received earlier can be taken for the greeting.
  claim before Slot.set_reset(is_on) { not is_on or wire.has_just_discarded() }

  // The line only runs at a speed that both sides can use.
  claim before Slot.configure(line) { speed.may_connect_at(line.divider) }

  // Once it's cancelled or out of time, it doesn't send, listen or ask again.
  claim before Slot.send(bytes) { may_send(bytes, time_limit) }
  claim before Slot.send_break(_) { may_start(time_limit) }
  claim before Slot.receive(wait) { may_listen(wait, time_limit) }
  claim before watching.ask(_) { not watching.has_said_stop() }

  // It only succeeds with the card that it began with, once that has said that its session is open.
  claim if succeeds {
    @session is some(session)
      and session.card == result
      and session.is_settled()
      and power.has_only_seen(session.insertion)
      and link.has_heard_opened()
  }

  // A failure leaves no session, and none that a command could get back.
  claim if fails {
    power.is_fully_down() and @session is none and @connected_card is none
  }

  insertion = Slot.insertion() else {
    @disconnect()
    fail :no_card
  }

  var watch = Watch.start(insertion, :connecting, time_limit)
  @connect_card(is_old_card, edit watch, watcher) catch error {
    @connected_card = none
    fail error
  }
}

// Whether a command may power, reset or open its card at this moment.
spec fn may_restart(is_reconnecting: Bool) -> Bool { is_reconnecting and link.has_sent_no_data() }

// Has the card run a command, puts its reply at the start of `reply`, and returns the reply's size.
// Any failure but `reply_too_long` ends the session, unless the call is stopped before anything has
// gone out. `time_limit` and `watcher` are as for `connect`. With `reconnect`, it first gets back a
// session that an earlier command lost, though the card will have forgotten its PIN.
pub fn Reader.transmit(
  edit self,
  command: [u8],
  edit reply: [u8],
  time_limit: u64? = none,
  watcher: fn(Progress) -> Decision = unwatched,
  reconnect: Bool = false,
) -> Size fails CommandError uses Slot {
  spec is_reconnecting = reconnect and old @session is none and old @connected_card is not none
  spec has_reply = succeeds or fails :reply_too_long(_)
  spec is_called_off = fails :not_run(:cancelled | :timed_out)

  // The session's frames before this call. A card that's powered up again starts afresh.
  spec earlier = if is_reconnecting { List<Frame>() } else { old @buffers.frames }
  claim terminates

  // Whichever blocks are lost, even if the card restarts, and whatever the reader hears, the card
  // runs at most one command. Unless it's misheard, that's this very command.
  claim has_run_no_more_than(if fails :not_run(_) { 0 } else { 1 }, earlier, @buffers.frames)
  claim has_run_at_most(command, earlier, @buffers.frames)

  // A reply means that it has run it, and is what the card gave: every piece, once and in order.
  claim if succeeds {
    result <= reply.size and has_answered(command, reply, result, earlier, @buffers.frames)
  }

  claim if fails :reply_too_long(size) {
    size > reply.size and has_answered(command, reply, size, earlier, @buffers.frames)
  }

  // "Not run" means that the command's last piece never went out. Damage can have the card run a
  // command sooner, so it also means that no reply was heard. `Link.transmit` claims that too, for
  // a session that has just been got back.
  claim if fails :not_run(_) { not link.has_sent_last_piece() }
  claim if fails :not_run(_) and old @session is some(session) {
    not session.has_heard_reply(earlier, @buffers.frames)
  }

  // Otherwise the outcome is unknown, unless that piece went out, the reply's own last piece was
  // heard, and the card was still there after it. A card that has left is silent too.
  claim if has_reply {
    link.has_sent_last_piece()
      and delivery.has_heard_last_piece(earlier, @buffers.frames)
      and old @connected_card is some(card)
      and wire.has_just_seen(card)
  }

  // A card that's seen to have left is reported as removed, and no other is.
  claim if old @session is some(session) {
    (fails :not_run(:card_removed) or fails :unknown(:card_removed))
      == not power.has_only_seen(session.insertion)
  }

  // A block only goes out if the card that the application connected has just been seen in the
  // slot. Whatever becomes of the command, a later one may reconnect that card, and no other.
  claim @connected_card == old @connected_card
  claim before Slot.send(bytes) {
    old @connected_card is some(card)
      and (bytes.is_empty() or protocol.is_offer(bytes) or wire.has_just_seen(card))
  }

  // Nothing makes a repeated block look new: not a new number, an opening or a reset. Only a
  // reconnect opens or powers the card, at most once, and before any of the command goes out.
  claim before Slot.send(bytes) {
    link.cannot_start_again(bytes) or may_restart(is_reconnecting)
  }

  claim before Slot.set_reset(is_on) { not is_on or may_restart(is_reconnecting) }
  claim before Slot.set_supply(supply) { supply is none or may_restart(is_reconnecting) }
  claim Reader.connect_card.calls.size <= 1

  // The card gets nothing that `frames` leaves out, except for offers of a speed, and the empty
  // send of a power-up.
  claim never uses Slot.send except [Link.send, speed.lower, speed.start, power.up]

  // A reconnect keeps the rules of a plain `connect`, for the card that the application connected.
  claim @has_kept_limits(old self)
  claim before Slot.set_reset(is_on) { not is_on or wire.has_just_discarded() }
  claim before Slot.set_supply(supply) {
    if supply is some(voltage) {
      old @connected_card is some(card) and (old self).limits_for(card).may_supply(voltage, false)
    }
  }

  // The line only runs at a speed that both sides can use.
  claim before Slot.configure(line) {
    if old @session is some(session) {
      speed.may_run_at(session.card, line.divider)
    } else {
      is_reconnecting and speed.may_connect_at(line.divider)
    }
  }

  // Once it's cancelled or out of time, it doesn't send, listen or ask again. If the watcher is
  // told `sending` and says stop, the command hasn't run.
  claim before Slot.send(bytes) { may_send(bytes, time_limit) }
  claim before Slot.send_break(_) { may_start(time_limit) }
  claim before Slot.receive(wait) { may_listen(wait, time_limit) }
  claim before watching.ask(_) { not watching.has_said_stop() }
  claim if watching.has_said_stop_while_sending() { fails :not_run(_) }

  // What's left of the session depends on how the call began. A live one goes on as it was, or
  // slower. A failure ends it, unless the call is stopped before anything has gone out.
  claim if succeeds { @session is not none }
  claim if old @session is some(was) {
    speed.start never called
      and if @session is some(now) {
        now.continues(was) and Slot.set_supply never called and Slot.set_reset never called
      } else {
        power.is_fully_down()
      }
  }

  claim if old @session is not none and not has_reply {
    (@session is not none) == (is_called_off and Slot.send never called)
  }

  // One that's got back is as sound as a `connect`'s. A failure ends it too, unless the call is
  // stopped before its first piece.
  claim if is_reconnecting {
    if @session is some(session) {
      session.is_settled() and (has_reply or (is_called_off and link.has_sent_no_data()))
    } else {
      power.is_fully_down()
    }
  }

  // If there's no session and none to get back, nothing goes out.
  claim if old @session is none and not is_reconnecting {
    fails :not_run(:not_connected)
      and @session is none
      and Slot.send never called
      and speed.start never called
  }

  insertion = @connected_card else fail :not_run(:not_connected)
  var watch = Watch.start(insertion, :connecting, time_limit)
  if reconnect and @session is none {
    @buffers.frames = proof_only([])

    // Even the same card, once it has been out, can't be told from the next person's.
    seen = Slot.insertion()
    if seen != insertion {
      power.down()
      fail :not_run(if seen is none { :no_card } else { :card_removed })
    }

    _ = @connect_card(false, edit watch, watcher) catch error { fail :not_run(cause_for(error)) }
  }

  edit session = @session else fail :not_run(:not_connected)
  watch.stage = :sending(0)
  watch.check(watcher) catch cause {
    if cause is :card_removed { @end_session() }
    fail :not_run(cause)
  }

  session.transmit(edit @buffers, command, edit reply, edit watch, watcher) catch error {
    // The link may be out of step, so it's dropped before any method sees the Reader.
    if error is not :reply_too_long(_) {
      @session = none
      power.down()
    }

    fail error
  }
}

// Whether there's a session, and its card is still in the slot.
pub fn Reader.is_connected(self) -> Bool uses Slot {
  @session is some(session) and session.has_card()
}

// Ends the session, and powers the card down. No command can get that session back.
pub fn Reader.disconnect(edit self) uses Slot {
  claim @session is none and power.is_fully_down()
  claim @connected_card is none
  claim every Slot.set_supply(supply) returned _ { supply is none }

  @end_session()
  @connected_card = none
}

// The session's voltage, or none if there's no session.
pub fn Reader.voltage(self) -> Voltage? { @session?.voltage }

// The session's current speed, or none if there's no session.
pub fn Reader.divider(self) -> Divider? { @session?.divider }

// Starts a session with the watch's own card, or else powers the slot down. Its claims are steps
// toward those of `connect` and `transmit`, which would otherwise each be proved from all the code
// below.
fn Reader.connect_card(
  edit self,
  is_old_card: Bool,
  edit watch: Watch,
  watcher: fn(Progress) -> Decision,
) -> Greeting fails ConnectError {
  spec known = (old self).limits_for((old watch).insertion)
  claim @limits_for(watch.insertion).has_kept_up(known)
  claim before Slot.set_supply(supply) {
    if supply is some(voltage) { known.may_supply(voltage, is_old_card) }
  }

  claim link.has_sent_no_data()
  claim before Slot.set_supply(_) { link.has_sent_no_data() }
  claim before Slot.set_reset(_) { link.has_sent_no_data() }
  claim before Slot.send(_) { link.has_sent_no_data() }
  claim before Slot.send(bytes) { may_send(bytes, old watch.time_limit) }
  claim before Slot.send_break(_) { may_start(old watch.time_limit) }
  claim before Slot.receive(wait) { may_listen(wait, old watch.time_limit) }
  claim before Slot.send(bytes) {
    bytes.is_empty() or protocol.is_offer(bytes) or wire.has_just_seen(old watch.insertion)
  }

  claim not watching.has_said_stop_while_sending() or old watch.stage is :sending(_)
  claim if (old @buffers.frames).is_empty() { delivery.has_run_nothing([], @buffers.frames) }
  claim if succeeds { watch.is_clear() and @connected_card == watch.insertion }
  claim if succeeds { @session is some(session) and session.is_settled() }
  claim if fails {
    @session is none and @connected_card == old @connected_card and power.is_fully_down()
  }

  @start_session(is_old_card, edit watch, watcher) catch failure {
    @end_session()
    if Slot.insertion() != watch.insertion { fail :card_removed }
    match failure {
      ConnectError(error) => fail error
      Cause(cause) => fail connect_error_for(cause)
    }
  }
}

table connect_error_for(cause: Cause) -> ConnectError {
  :card_removed => :card_removed
  :cancelled    => :cancelled
  :timed_out    => :timed_out
  else          => :no_session
}

fn Reader.start_session(
  edit self,
  is_old_card: Bool,
  edit watch: Watch,
  watcher: fn(Progress) -> Decision,
) -> Greeting fails ConnectError | Cause {
  claim @limits_for(watch.insertion).has_kept_up((old self).limits_for(watch.insertion))

  insertion = watch.insertion
  @session = none
  if @limits.insertion != insertion { @limits = Limits { insertion } }
  powered = power.find_voltage(
    edit @buffers.incoming,
    @options.greeting_tries,
    is_old_card,
    edit @limits,
    edit watch,
    watcher,
  )
  divider =
    speed.start(powered.greeting, edit watch, watcher) else fail ConnectError.no_common_speed
  var session = Link.new(@options, insertion, powered, divider)
  prove power.was_last_heard(session.card)
  session.open(edit @buffers, edit watch, watcher)
  (@session, @connected_card) = (session, insertion)
  powered.greeting
}

fn Reader.end_session(edit self) {
  claim @session is none and power.is_fully_down()
  claim @connected_card == old @connected_card and @limits == old @limits
  claim every Slot.set_supply(supply) returned _ { supply is none }

  @session = none
  power.down()
}

table cause_for(error: ConnectError) -> Cause {
  :no_card           => :no_card
  :card_removed      => :card_removed
  :no_greeting       => :no_greeting
  :damaged_greeting  => :damaged_greeting
  :unsupported_card  => :unsupported_card
  :no_common_voltage => :no_common_voltage
  :no_common_speed   => :no_common_speed
  :no_session        => :no_session
  :cancelled         => :cancelled
  :timed_out         => :timed_out
}

expect ConnectError.all.all(error => cause_for(error).name == error.name)
