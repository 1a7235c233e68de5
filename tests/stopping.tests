// Stops calls at random moments, on every kind of card and fault, and compares each with the same
// call when it's left alone. All times are the board's, and not what the driver says they are.

import random
import ../simulator { Fault, SimulatedSlot, echo }
import ../simulator/model { decode_divider }
import ../slot { Slot }
import ../smartcard { Cause, CommandError, ConnectError, Decision, Progress, Reader, unwatched }
import ./helpers { ask, command_of, connected, lose_session, random_fault, random_model }
import ./recorder { Event, Recorder }

// A connect if it has no command. `pause` is how long its watcher takes.
data Call {
  slot: SimulatedSlot,
  faults: List<Fault>,
  command: List<u8>?,
  pause: u64,
  recovery: Recovery = :not_needed,
}

// How a command that finds its session lost gets it back.
type Recovery = not_needed | reconnect | connect_first

type Outcome = done | connect_failed(ConnectError) | command_failed(CommandError)
data Question { at: u64, told: Progress }

data Run {
  outcome: Outcome = :done,
  start: u64,
  end: u64 = 0,
  events: List<Event> = [],
  questions: List<Question> = [],
  commands_run: Size = 0,
  is_powered: Bool = false,
  has_session: Bool = false,
}

fn random_call(edit rng: random.Rng) -> Call {
  var slot = SimulatedSlot.new(), card = random_model(edit rng)

  // The longest block waits would only add thousands more slices of the same wait.
  card.wait_code %= 0x50
  if rng.chance(0.5) { card.answer_delay = rng.below(300_000) }
  slot.insert(card)

  rate = rng.float()
  faults = List.filled_by(60, _ => {
    if not rng.chance(rate) { return Fault.intact }
    if rng.chance(0.05) { :replaced(List.filled(300, u8(7))) } else { random_fault(edit rng) }
  })

  // A speed that's fixed at a reserved code is unsupported, so that card can't be given a command.
  is_supported = not card.is_speed_fixed or decode_divider(card.speed_code) is not none
  has_command = is_supported and rng.chance(0.7)
  command: List<u8>? = if has_command { command_of(rng.below(80)) } else { none }
  Call { slot, faults, command, pause: if rng.chance(0.5) { 0 } else { u64(rng.below(100_001)) } }
}

// The call has a watcher if it has a time to say stop.
fn Call.run(self, time_limit: u64?, stop_at: u64?) -> Run {
  var slot = copy @slot, reader = Reader.new(), recorder = Recorder {}
  if @command is not none {
    reader = with Slot = edit slot { connected() }
    if @recovery is not :not_needed {
      with Slot = edit slot { lose_session(edit reader) }
    }
  }

  slot.faults = @faults
  var run = Run { start: slot.clock }
  with Slot = edit slot, Slot = edit recorder {
    run.outcome = attempt(edit reader, @command, @recovery, time_limit, told => {
      cycles = stop_at else return unwatched(told)
      run.questions.push(Question { at: Slot.now(), told })
      Slot.wait(Int(@pause))
      if told.cycles_used >= cycles { :stop } else { :go_on }
    })
  }

  (run.end, run.events, run.commands_run) = (slot.clock, recorder.events, slot.commands_run.size)
  (run.is_powered, run.has_session) = (slot.supply is not none, reader.voltage() is not none)
  run
}

fn attempt(
  edit reader: Reader,
  command: List<u8>?,
  recovery: Recovery,
  time_limit: u64?,
  watcher: fn(Progress) -> Decision,
) -> Outcome {
  if command is some(bytes) {
    reply = (if recovery is :connect_first {
      connect_and_ask(edit reader, bytes, time_limit, watcher)
    } else {
      ask(edit reader, bytes, time_limit, watcher, reconnect: recovery is :reconnect)
    }) catch error {
      return :command_failed(error)
    }

    if reply != echo(bytes) { panic("the reply is wrong") }
  } else {
    _ = reader.connect(false, time_limit, watcher) catch error { return :connect_failed(error) }
  }

  :done
}

// A plain model of a command that reconnects: two calls, with the time split between them by hand.
fn connect_and_ask(
  edit reader: Reader,
  command: [u8],
  time_limit: u64?,
  watcher: fn(Progress) -> Decision,
) -> List<u8> {
  start = Slot.now()
  _ = reader.connect(false, time_limit, watcher) catch error {
    fail CommandError.not_run(Cause.from_name(error.name) else panic("a reason is missing"))
  }

  used = Slot.now() - start
  rest = time_limit.map(limit => limit.saturating_sub(used))
  ask(edit reader, command, rest, told => watcher(Progress {
    ..told,
    cycles_used: used + told.cycles_used,
  }))
}

// The cycles between two moments in which no frame was going out.
fn Run.idle_cycles(self, from: u64, to: u64) -> Int {
  busy = @events.sum(event => max(Int(min(event.end, to)) - Int(max(event.start, from)), 0))
  Int(to) - Int(from) - busy
}

// What a call that's stopped for this reason has to report, going by what went out.
fn Run.expected(self, call: Call, is_cancelled: Bool) -> Outcome {
  if call.command is none {
    return :connect_failed(if is_cancelled { :cancelled } else { :timed_out })
  }

  cause: Cause = if is_cancelled { :cancelled } else { :timed_out }
  :command_failed(if @events.any(Event.is_last_piece) { :unknown(cause) } else { :not_run(cause) })
}

fn Run.is_removed(self) -> Bool {
  @outcome is :connect_failed(:card_removed)
    | :command_failed(:not_run(:card_removed) | :unknown(:card_removed))
}

fn Run.is_left_rightly(self, call: Call) -> Bool {
  stays = call.command is not none and @events.is_empty()
  most_run = if @outcome is :command_failed(:unknown(_)) { 1 } else { 0 }
  @has_session == stays and @is_powered == stays and @commands_run <= most_run
}

const forever = u64.max_value()

test "a call that isn't stopped does what a plain one does, at the same moments" (seed: u64) {
  var rng = random.new(seed)
  for _ in 0..5 {
    call = Call { ..random_call(edit rng), pause: 0 }
    plain = call.run(none, none)
    for run in [call.run(plain.end - plain.start + 1, none), call.run(forever, forever)] {
      // A call that can be stopped looks at the slot more often, so it sees sooner that it's empty.
      end = if plain.is_removed() { min(run.end, plain.end) } else { plain.end }
      expect Run { ..run, questions: [] } == Run { ..plain, end }
    }
  }
}

test "a watcher is asked often enough, and told the truth" (seed: u64) {
  var rng = random.new(seed)
  for _ in 0..3 {
    call = random_call(edit rng)
    run = call.run(none, forever)
    last_piece_at = run.events.first_where(Event.is_last_piece)?.start else forever
    var previous = run.start
    for question in run.questions {
      expect question.at - previous <= 400_000 or run.idle_cycles(previous, question.at) <= 400_000
      expect question.told.cycles_used == question.at - run.start
      expect (question.told.stage is :connecting) == (call.command is none)
      expect (question.told.stage is :waiting | :receiving(_)) == (question.at > last_piece_at)
      previous = question.at
    }

    expect run.idle_cycles(previous, run.end) <= 400_000
    answered_at = Set.of(run.questions.map(question => question.at + call.pause))
    expect run.events.all(event => answered_at.has(event.start))
  }
}

// Half of these are just before or after something goes out.
fn Run.random_time(self, edit rng: random.Rng) -> u64 {
  if rng.chance(0.5) { return u64(rng.below(Int(@end - @start) + 1)) }
  event = @events[rng.below(@events.size)]
  u64(max(Int(event.start - @start) + rng.below(3) - 1, 0))
}

test "a call that's out of time starts nothing more, and comes back promptly" (seed: u64) {
  var rng = random.new(seed)
  call = random_call(edit rng)
  stop_at: u64? = if rng.chance(0.5) { forever } else { none }
  whole = call.run(none, stop_at)
  for _ in 0..10 {
    limit = whole.random_time(edit rng)
    run = call.run(limit, stop_at)
    deadline = run.start + limit
    expect run.events == whole.events.filter(event => event.start < deadline)
    expect run.idle_cycles(deadline, run.end) <= 400_000
    if run.outcome == whole.outcome and run.end == whole.end { continue }

    // A call with a limit looks at the slot more often, so it may see sooner that it's empty.
    is_removed = run.is_removed() and whole.is_removed()
    expect is_removed or (run.end >= deadline and run.outcome == run.expected(call, false))
    expect run.is_left_rightly(call)
  }
}

test "nor does one that's cancelled, and it doesn't ask again" (seed: u64) {
  var rng = random.new(seed)
  call = random_call(edit rng)
  whole = call.run(none, forever)
  for _ in 0..10 {
    stop_at = whole.random_time(edit rng)
    run = call.run(none, stop_at)
    stop = whole.questions.first_where(question => question.told.cycles_used >= stop_at) else {
      expect run == whole
      continue
    }

    expect run.questions.last() == stop and run.end - stop.at <= 400_000
    expect run.events == whole.events.filter(event => event.start < stop.at)
    expect run.is_left_rightly(call)
    expect run.outcome == run.expected(call, true) or (run.is_removed() and whole.is_removed())
    if stop.told.stage is :sending(_) { expect run.commands_run == 0 }
  }
}

test "a reconnecting command does just what a connect and a command do, and stops as promptly" (
  seed: u64,
) {
  var rng = random.new(seed)
  call = Call { ..random_call(edit rng), recovery: :reconnect }
  if call.command is none { return }
  model = Call { ..call, recovery: :connect_first }
  whole = call.run(none, forever)
  expect whole == model.run(none, forever) and call.run(none, none) == model.run(none, none)
  for _ in 0..3 {
    moment = whole.random_time(edit rng)
    deadline = whole.start + moment
    stop_at: u64? = if rng.chance(0.5) { forever } else { none }
    limited = call.run(moment, stop_at)
    expect limited == model.run(moment, stop_at)
    expect limited.events.all(event => event.start < deadline)
    expect limited.idle_cycles(deadline, limited.end) <= 400_000

    cancelled = call.run(none, moment)
    expect cancelled == model.run(none, moment)
    if cancelled.questions.first_where(question => question.at >= deadline) is some(stop) {
      expect cancelled.questions.last() == stop and cancelled.end - stop.at <= 400_000
      expect cancelled.idle_cycles(deadline, stop.at) <= 400_000
    }
  }
}
