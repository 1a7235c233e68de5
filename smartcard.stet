// A driver for contact smart cards. A program provides the port `Slot`, and keeps one Reader for
// it.

pub module

import ./slot { Divider, Slot, Voltage, opening_divider }
import ./src/any_card { Frame }
import ./src/checksum
import ./src/delivery { has_answered, has_run_at_most, has_run_no_more_than }
import ./src/failures
import ./src/greeting
import ./src/link { Buffers, Link }
import ./src/options as settings
import ./src/power { Limits }
import ./src/protocol
import ./src/speed
import ./src/watch as watching { Watch, may_listen, may_send, may_start }
import ./src/wire

pub type Options = settings.Options
pub type Tries = settings.Tries
pub type GreetingTries = settings.GreetingTries

pub type ConnectError = failures.ConnectError
pub type CommandError = failures.CommandError
pub type Cause = failures.Cause

pub type Progress = watching.Progress
pub type Stage = watching.Stage
pub type Decision = watching.Decision

pub type Greeting = greeting.Greeting
pub type BlockSize = greeting.BlockSize
pub type BlockWaitExponent = greeting.BlockWaitExponent
pub type Nibble = greeting.Nibble
pub type Checksum = checksum.Checksum

// A buffer of this size holds any reply.
pub const max_reply_size: Int = link.max_reply_size

// This stands for no watcher, so that a plain call doesn't have to break up its waits.
pub fn unwatched(_progress: Progress) -> Decision { :go_on_unwatched }

// It can't be copied, since a copy would go on with stale block numbers.
pub unique type Reader {
  options: Options,
  buffers: Buffers = Buffers {},
  session: Link? = none,

  // The insertion that the application has connected, until it disconnects or connects again. It
  // outlives a session that a command loses, and is the only card that a command may reconnect.
  connected_card: u64? = none,

  // These are for the latest card, and outlive its sessions.
  limits: Limits = Limits { insertion: 0 },
}
  // Between two commands, both sides agree on the block numbers, so a new block never looks like a
  // repeat, nor a repeat like a new one.
  claim if @session is some(session) { session.is_in_step(@buffers.frames, []) }
  claim if @session is some(session) { @connected_card == session.insertion }

pub fn Reader.new(options: Options = Options {}) -> Reader { Reader { options } }

// The most that `connect` would give this card, even if it's called old.
pub spec fn Reader.ceiling_for(self, insertion: u64) -> Voltage { @limits_for(insertion).ceiling }

// A card that the Reader hasn't met starts afresh.
internal spec fn Reader.limits_for(self, insertion: u64) -> Limits {
  if @limits.insertion == insertion { @limits } else { Limits { insertion } }
}

// Starts a session with the card in the slot, and ends any earlier one. A card that has shown that
// it's awake gets no more voltage until its greeting allows it. `is_old_card` lifts that limit for
// this call, and can burn a scratched card that isn't old. `time_limit` is in the card's cycles.
// `watcher` is often asked whether to go on. It has to answer quickly, and leave the slot alone.
pub fn Reader.connect(
  edit self,
  is_old_card: Bool = false,
  time_limit: u64? = none,
  watcher: fn(Progress) -> Decision = unwatched,
) -> Greeting fails ConnectError uses Slot {
  claim terminates
  claim before Slot.set_supply(supply) {
    if supply is some(voltage) { power.may_follow(voltage) }
  }

  claim before Slot.set_supply(supply) {
    if supply is not none { power.is_fully_down() and power.has_rested_contacts() }
  }

  // Once a sound greeting has been heard, the card never gets more than the most that it names, and
  // the search never moves to a voltage that it rules out.
  claim before Slot.set_supply(supply) {
    if supply is some(voltage) { power.is_harmless(voltage) }
  }

  claim before Slot.set_supply(supply) {
    if supply is some(voltage) { power.is_allowed(voltage) or power.has_been_tried(voltage) }
  }

  // That limit is kept for as long as the card stays in the slot.
  claim before Slot.set_supply(supply) {
    if supply is some(voltage) {
      last Slot.insertion returned some(card) and Int(voltage) <= Int((old self).ceiling_for(card))
    }
  }

  claim every card: u64 {
    if power.has_only_seen(card) {
      power.has_lowered((old self).ceiling_for(card), @ceiling_for(card))
    }
  }

  // The card gets nothing above a voltage at which it has been awake, in this search or an earlier
  // one, unless a greeting that was heard twice allows it, or it's called old.
  claim before Slot.set_supply(supply) {
    if supply is some(voltage) and not is_old_card {
      last Slot.insertion returned some(card) and (old self).limits_for(card).awake.allows(voltage)
    }
  }

  // What either kind of search hears counts for the later ones.
  claim every card: u64 {
    if power.has_only_seen(card) {
      power.has_kept_up((old self).limits_for(card).awake, @limits_for(card).awake)
    }
  }

  // Nothing that the board received earlier can be taken for the greeting.
  claim before Slot.set_reset(is_on) {
    if is_on { wire.has_just_discarded() }
  }

  // A card that's swapped in doesn't inherit the search, or the session.
  claim before Slot.set_supply(supply) {
    if supply is not none { power.has_same_card() }
  }

  claim if succeeds {
    @session is some(session) and power.has_only_seen(session.insertion)
  }

  // A session runs on a greeting that was heard twice, and at a voltage that it accepts.
  claim if succeeds {
    power.times_heard(result) >= 2
      and @voltage() is some(voltage)
      and power.is_supplied(voltage)
      and not power.rules_out(result, voltage)
  }

  // Any speed but the opening one suits the board and the card's greeting. The card has just
  // accepted it, unless the greeting fixes it.
  claim before Slot.configure(line) {
    line.divider == opening_divider
      or (last greeting.parse returned card and speed.may_run_at(card, line.divider))
  }

  claim if succeeds {
    @session is some(session)
      and session.card == result
      and speed.is_set_to(session.divider)
      and power.was_last_heard(result)
  }

  // Once it's cancelled or out of time, it doesn't send or listen again. With a limit, it never
  // listens for long at a time.
  claim before Slot.send(bytes) { may_send(bytes, time_limit) }

  claim before Slot.send_break(_) { may_start(time_limit) }
  claim before Slot.receive(wait) { may_listen(wait, time_limit) }
  claim before watching.ask(_) { not watching.has_said_stop() }

  // The card has said that its session is open.
  claim if succeeds { link.has_heard_opened() }
  claim if fails { power.is_fully_down() and @session is none }

  // No command can get back the session before a connect that failed.
  claim if fails { @connected_card is none }

  insertion = Slot.insertion() else {
    @disconnect()
    fail :no_card
  }

  var watch = Watch.start(insertion, :connecting, time_limit)
  @connect_card(is_old_card, edit watch, watcher) catch error {
    @connected_card = none
    fail error
  }
}

// Starts a session with the watch's own card, or else powers the slot down. `connect` and
// `transmit` say what its claims mean.
fn Reader.connect_card(
  edit self,
  is_old_card: Bool,
  edit watch: Watch,
  watcher: fn(Progress) -> Decision,
) -> Greeting fails ConnectError {
  claim link.has_sent_no_data()
  claim before Slot.set_supply(_) { link.has_sent_no_data() }
  claim before Slot.set_reset(_) { link.has_sent_no_data() }
  claim before Slot.send(bytes) { may_send(bytes, old watch.time_limit) }
  claim before Slot.send_break(_) { may_start(old watch.time_limit) }
  claim before Slot.receive(wait) { may_listen(wait, old watch.time_limit) }
  claim before Slot.send(bytes) {
    bytes.is_empty() or protocol.is_offer(bytes) or wire.has_just_seen(old watch.insertion)
  }

  claim before Slot.send(_) { link.has_sent_no_data() }
  claim if succeeds { watch.is_clear() and @connected_card == watch.insertion }
  claim if fails {
    @session is none and @connected_card == old @connected_card and power.is_fully_down()
  }

  claim not watching.has_said_stop_while_sending() or old watch.stage is :sending(_)
  claim if (old @buffers.frames).is_empty() { delivery.has_run_nothing([], @buffers.frames) }
  claim power.has_lowered((old self).ceiling_for(watch.insertion), @ceiling_for(watch.insertion))
  claim power.has_kept_up(
    (old self).limits_for(watch.insertion).awake,
    @limits_for(watch.insertion).awake,
  )
  claim if succeeds {
    @session is some(session)
      and power.times_heard(session.card) >= 2
      and power.was_last_heard(session.card)
      and power.is_supplied(session.voltage)
      and not power.rules_out(session.card, session.voltage)
      and speed.is_set_to(session.divider)
  }

  @start_session(is_old_card, edit watch, watcher) catch failure {
    @end_session()
    if Slot.insertion() != watch.insertion { fail :card_removed }
    match failure {
      ConnectError(error) => fail error
      Cause(cause) => fail connect_error_for(cause)
    }
  }
}

table connect_error_for(cause: Cause) -> ConnectError {
  :card_removed => :card_removed
  :cancelled    => :cancelled
  :timed_out    => :timed_out
  else          => :no_session
}

fn Reader.start_session(
  edit self,
  is_old_card: Bool,
  edit watch: Watch,
  watcher: fn(Progress) -> Decision,
) -> Greeting fails ConnectError | Cause {
  claim power.has_kept_up(
    (old self).limits_for(watch.insertion).awake,
    @limits_for(watch.insertion).awake,
  )
  claim before Slot.send(bytes) { may_send(bytes, old watch.time_limit) }

  insertion = watch.insertion
  @session = none
  if @limits.insertion != insertion { @limits = Limits { insertion } }
  powered = power.find_voltage(
    edit @buffers.incoming,
    @options.greeting_tries,
    is_old_card,
    edit @limits,
    edit watch,
    watcher,
  )
  divider =
    speed.start(powered.greeting, edit watch, watcher) else fail ConnectError.no_common_speed
  var session = Link.new(@options, insertion, powered, divider)
  prove power.was_last_heard(session.card)
  session.open(edit @buffers, edit watch, watcher)
  (@session, @connected_card) = (session, insertion)
  powered.greeting
}

// Has the card run a command, puts its reply at the start of `reply`, and returns the reply's size.
// Any failure but `reply_too_long` ends the session, unless the call is stopped before anything has
// gone out. `time_limit` and `watcher` are as for `connect`. With `reconnect`, it first gets back a
// session that an earlier command lost, though the card will have forgotten its PIN.
pub fn Reader.transmit(
  edit self,
  command: [u8],
  edit reply: [u8],
  time_limit: u64? = none,
  watcher: fn(Progress) -> Decision = unwatched,
  reconnect: Bool = false,
) -> Size fails CommandError uses Slot {
  spec is_reconnecting = reconnect and old @session is none and old @connected_card is not none

  // The session's frames before this call. A card that's powered up again starts afresh.
  spec earlier = if is_reconnecting { List<Frame>() } else { old @buffers.frames }
  claim terminates

  // "Not run" means that the command's last piece never went out, and any other result but
  // "unknown" means that it did.
  claim if fails :not_run(_) { not link.has_sent_last_piece() }
  claim if succeeds or fails :reply_too_long(_) { link.has_sent_last_piece() }

  // Damage can have the card run a command before that piece. So "not run" also means that no reply
  // was heard. `Link.transmit` claims the same after a reconnect.
  claim if fails :not_run(_) and old @session is some(session) {
    not session.has_heard_reply(earlier, @buffers.frames)
  }

  // Once that piece has gone out, the outcome is unknown unless the reply's own last piece is
  // heard.
  claim if link.has_sent_last_piece()
      and not delivery.has_heard_last_piece(earlier, @buffers.frames) {
    fails :unknown(_)
  }

  // A card that has left is silent too. So the silence that ends a reply only counts if the card is
  // still there after it.
  claim if succeeds or fails :reply_too_long(_) {
    old @connected_card is some(card) and wire.has_just_seen(card)
  }

  // A card that's seen to have left is reported as removed, and no other is.
  claim if old @session is some(session) {
    (fails :not_run(:card_removed) or fails :unknown(:card_removed))
      == not power.has_only_seen(session.insertion)
  }

  // A block only goes out if the card that the application connected has just been seen in the
  // slot.
  claim before Slot.send(bytes) {
    old @connected_card is some(card)
      and (protocol.is_offer(bytes)
        or wire.has_just_seen(card)
        or (is_reconnecting and bytes.is_empty()))
  }

  // Any new speed suits the board and the session's greeting, and is the opening one or one that
  // the card has just accepted.
  claim before Slot.configure(line) {
    if is_reconnecting {
      line.divider == opening_divider
        or (last greeting.parse returned card and speed.may_run_at(card, line.divider))
    } else {
      old @session is some(session) and speed.may_run_at(session.card, line.divider)
    }
  }

  // Nothing makes a repeated block look new: not a new number, an opening or a reset. Only a
  // reconnect opens or powers the card, and that's over before any of the command goes out.
  claim before Slot.send(bytes) {
    link.cannot_start_again(bytes) or (is_reconnecting and link.has_sent_no_data())
  }

  claim before Slot.set_reset(is_on) { not is_on or (is_reconnecting and link.has_sent_no_data()) }
  claim before Slot.set_supply(supply) {
    supply is none or (is_reconnecting and link.has_sent_no_data())
  }

  claim if not is_reconnecting {
    every Slot.set_supply(supply) returned _ { supply is none }
  }

  claim Reader.connect_card.calls.size <= 1

  // Whichever blocks are lost, even if the card restarts, and whatever the reader hears, the card
  // runs at most one command. If the outcome is "not run", it runs none.
  claim has_run_no_more_than(1, earlier, @buffers.frames)
  claim if fails :not_run(_) { has_run_no_more_than(0, earlier, @buffers.frames) }

  // Unless the card is misheard, what it runs is this very command. A reply means that it has run
  // it, and is what the card gave: every piece of it, once and in order.
  claim has_run_at_most(command, earlier, @buffers.frames)
  claim if succeeds {
    has_answered(command, reply, result, earlier, @buffers.frames)
  }

  claim if fails :reply_too_long(size) {
    size > reply.size and has_answered(command, reply, size, earlier, @buffers.frames)
  }

  // The card gets nothing that `frames` leaves out, except for offers of a speed. A reconnect also
  // sends no bytes at each power-up, to discard what the board has received.
  claim never uses Slot.send except [Link.send, speed.lower, speed.start, power.up]
  claim if not is_reconnecting { speed.start never called and power.up never called }

  // Once it's cancelled or out of time, it doesn't send or listen again. With a limit, it never
  // listens for long at a time.
  claim before Slot.send(bytes) {
    may_start(time_limit) or (is_reconnecting and bytes.is_empty())
  }

  claim before Slot.send_break(_) { may_start(time_limit) }
  claim before Slot.receive(wait) { may_listen(wait, time_limit) }
  claim before watching.ask(_) { not watching.has_said_stop() }

  // If the watcher is told `sending` and says stop, the card runs nothing.
  claim if watching.has_said_stop_while_sending() {
    fails :not_run(_) and has_run_no_more_than(0, earlier, @buffers.frames)
  }

  // A failure only leaves a session if the call was stopped before anything went out.
  claim if not is_reconnecting and (fails :not_run(_) or fails :unknown(_)) {
    (@session is not none)
      == ((fails :not_run(:cancelled) or fails :not_run(:timed_out)) and Slot.send never called)
  }

  claim if not is_reconnecting and @session is not none {
    Slot.set_supply never called and Slot.set_reset never called
  }

  claim if old @session is not none and @session is none { power.is_fully_down() }
  claim if not is_reconnecting and @session is some(now) {
    old @session is some(was)
      and now.insertion == was.insertion
      and now.card == was.card
      and speed.has_kept_up(was.divider, now.divider)
  }

  claim if succeeds { result <= reply.size and @session is not none }

  // Whatever becomes of a command, a later one may reconnect the same card, and no other.
  claim @connected_card == old @connected_card

  // If there's no session and none to get back, nothing goes out.
  claim if old @session is none and not is_reconnecting {
    fails :not_run(:not_connected) and Slot.send never called
  }

  // A reconnect only powers the card that the application connected, and keeps every rule on
  // voltages that a plain `connect` does.
  claim before Slot.set_supply(supply) {
    if supply is not none {
      old @connected_card is some(card) and wire.has_just_seen(card) and power.has_only_seen(card)
    }
  }

  claim before Slot.set_supply(supply) {
    if supply is some(voltage) { power.is_safe_step(voltage) }
  }

  claim before Slot.set_supply(supply) {
    if supply is some(voltage) {
      old @connected_card is some(card)
        and Int(voltage) <= Int((old self).ceiling_for(card))
        and (old self).limits_for(card).awake.allows(voltage)
    }
  }

  claim every card: u64 {
    if power.has_only_seen(card) {
      power.has_lowered((old self).ceiling_for(card), @ceiling_for(card))
    }
  }

  claim every card: u64 {
    if power.has_only_seen(card) {
      power.has_kept_up((old self).limits_for(card).awake, @limits_for(card).awake)
    }
  }

  claim before Slot.set_reset(is_on) {
    if is_on { wire.has_just_discarded() }
  }

  // A command that has to reconnect and fails leaves no session, unless it was stopped between the
  // reconnect and its first piece.
  claim if is_reconnecting and @session is none { power.is_fully_down() }
  claim if is_reconnecting and @session is not none and (fails :not_run(_) or fails :unknown(_)) {
    (fails :not_run(:cancelled) or fails :not_run(:timed_out)) and link.has_sent_no_data()
  }

  // The new session runs on a greeting that was heard twice, and at a voltage that it accepts.
  claim if is_reconnecting and @session is some(session) {
    power.times_heard(session.card) >= 2
      and power.is_supplied(session.voltage)
      and not power.rules_out(session.card, session.voltage)
      and speed.is_set_to(session.divider)
  }

  insertion = @connected_card else fail :not_run(:not_connected)
  var watch = Watch.start(insertion, :connecting, time_limit)
  if reconnect and @session is none {
    @buffers.frames = proof_only([])

    // Even the same card, once it has been out, can't be told from the next person's.
    seen = Slot.insertion()
    if seen != insertion {
      power.down()
      fail :not_run(if seen is none { :no_card } else { :card_removed })
    }

    _ = @connect_card(false, edit watch, watcher) catch error { fail :not_run(cause_for(error)) }
  }

  edit session = @session else fail :not_run(:not_connected)
  watch.stage = :sending(0)
  watch.check(watcher) catch cause {
    if cause is :card_removed { @end_session() }
    fail :not_run(cause)
  }

  session.transmit(edit @buffers, command, edit reply, edit watch, watcher) catch error {
    // The link may be out of step, so it's dropped before any method sees the Reader.
    if error is not :reply_too_long(_) {
      @session = none
      power.down()
    }

    fail error
  }
}

table cause_for(error: ConnectError) -> Cause {
  :no_card           => :no_card
  :card_removed      => :card_removed
  :no_greeting       => :no_greeting
  :damaged_greeting  => :damaged_greeting
  :unsupported_card  => :unsupported_card
  :no_common_voltage => :no_common_voltage
  :no_common_speed   => :no_common_speed
  :no_session        => :no_session
  :cancelled         => :cancelled
  :timed_out         => :timed_out
}

expect ConnectError.all.all(error => cause_for(error).name == error.name)

// Whether there's a session, and its card is still in the slot.
pub fn Reader.is_connected(self) -> Bool uses Slot {
  @session is some(session) and session.has_card()
}

// Ends the session, and powers the card down. No command can get that session back.
pub fn Reader.disconnect(edit self) uses Slot {
  claim @session is none and power.is_fully_down()
  claim @connected_card is none
  claim every Slot.set_supply(supply) returned _ { supply is none }

  @end_session()
  @connected_card = none
}

fn Reader.end_session(edit self) {
  claim @session is none and power.is_fully_down()
  claim @connected_card == old @connected_card and @limits == old @limits
  claim every Slot.set_supply(supply) returned _ { supply is none }

  @session = none
  power.down()
}

// The session's voltage, or none if there's no session.
pub fn Reader.voltage(self) -> Voltage? { @session?.voltage }

// The session's current speed, or none if there's no session.
pub fn Reader.divider(self) -> Divider? { @session?.divider }
