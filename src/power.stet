// Powers a card up and down, and finds the voltage at which it greets.

import ../slot { Line, Slot, Voltage, opening_divider }
import ./failures { Cause, ConnectError }
import ./greeting { Greeting, GreetingError, direct_mark, inverse_mark, parse, size_needed }
import ./options { GreetingTries }
import ./watch { Decision, Progress, Watch, has_said_stop_while_sending, may_listen }
import ./wire

// This is 10 ms at the fastest clock, which lets the card's supply drain away.
pub const drain_cycles: Int = 40_000
const reset_cycles = 400
const greeting_wait = 40_000

// What the inverse mark looks like, with the wrong parity, on a line that's still set to direct.
const inverse_mark_as_direct: u8 = 0x03

pub data Powered { voltage: Voltage, greeting: Greeting }

// What's remembered of one card's voltages, while it stays in the slot.
pub data Limits {
  insertion: u64,

  // The most that it may be given, even if it's called old, by what its sound greetings have said.
  ceiling: Voltage = :v5,
  awake: AwakeLimit = AwakeLimit {},
}

// The lowest voltage at which a card has been awake. Once it has confirmed a greeting by giving it
// twice, it's the most that this greeting names.
pub data AwakeLimit { voltage: Voltage = :v5, is_confirmed: Bool = false }

fn AwakeLimit.note_awake(edit self, present: Voltage) {
  if not @is_confirmed and Int(present) < Int(@voltage) { @voltage = present }
}

// Every contact is off, and the supply has been off for 10 ms.
pub spec fn is_fully_down() -> Bool {
  (last Slot.set_reset(is_on) returned _ and not is_on)
    and (last Slot.set_clock(is_on) returned _ and not is_on)
    and (last Slot.set_data(is_on) returned _ and not is_on)
    and (last Slot.set_supply(supply) returned _ and supply is none)
    and after Slot.set_supply(_) returned _ { Slot.wait(40_000) returned _ }
}

// A contact that's on can feed the card too, so the 10 ms only count once every one is off.
spec fn has_rested_contacts() -> Bool {
  (after Slot.set_reset(_) returned _ { Slot.wait(40_000) returned _ })
    and (after Slot.set_clock(_) returned _ { Slot.wait(40_000) returned _ })
    and after Slot.set_data(_) returned _ { Slot.wait(40_000) returned _ }
}

// The search began at the lowest voltage, has only skipped one that a greeting rules out, and
// hasn't been above this one.
spec fn may_follow(voltage: Voltage) -> Bool {
  (voltage == :v1_8 or has_been_tried(:v1_8))
    and (voltage != :v5 or has_been_tried(:v3) or not is_allowed(:v3))
    and every Slot.set_supply(supply) returned _ {
      if supply is some(earlier) { Int(earlier) <= Int(voltage) }
    }
}

spec fn has_been_tried(voltage: Voltage) -> Bool {
  any Slot.set_supply(supply) returned _ { supply == voltage }
}

// No sound greeting so far rules this voltage out.
spec fn is_allowed(voltage: Voltage) -> Bool {
  every parse(_) returned greeting { not rules_out(greeting, voltage) }
}

// Every sound greeting so far accepts this voltage or a higher one.
pub spec fn is_harmless(voltage: Voltage) -> Bool {
  every parse(_) returned greeting { reaches(greeting, voltage) }
}

spec fn reaches(greeting: Greeting, voltage: Voltage) -> Bool {
  not rules_out(greeting, :v5)
    or (voltage != :v5 and not rules_out(greeting, :v3))
    or (voltage == :v1_8 and not rules_out(greeting, :v1_8))
}

// This reads the flags as PROTOCOL.md does, without `Greeting.accepts`.
spec fn rules_out(greeting: Greeting, voltage: Voltage) -> Bool {
  flag: u8 = if voltage == :v1_8 { 0x04 } else if voltage == :v3 { 0x02 } else { 0x01 }
  greeting.voltage_flags is some(flags) and (flags & flag) == 0
}

// The card hasn't been awake at any voltage below this one.
pub spec fn has_slept_below(voltage: Voltage) -> Bool {
  (voltage == :v1_8 or has_slept_at(:v1_8)) and (voltage != :v5 or has_slept_at(:v3))
}

// Each time that the card got this voltage, the first thing that the board handed over wasn't a
// mark.
spec fn has_slept_at(voltage: Voltage) -> Bool {
  after Slot.set_supply(supply) returned _ {
    if supply == voltage {
      Slot.receive.calls.get(0) is some(first) and not is_mark(first.result)
    }
  }
}

// The line is direct after a reset, so the inverse mark arrives as 03 with the wrong parity.
spec fn is_mark(heard: Slot.receive?) -> Bool { heard == :byte(0x3b) or heard == :bad_parity(0x03) }

// A greeting that was heard twice names this voltage or a higher one.
pub spec fn is_granted(voltage: Voltage) -> Bool {
  is_named(:v5) or (voltage != :v5 and is_named(:v3)) or (voltage == :v1_8 and is_named(:v1_8))
}

// A greeting that was heard twice names this voltage, or names none and was given at it.
// `try_voltage` claims that it only confirms a greeting that it heard twice.
spec fn is_named(voltage: Voltage) -> Bool {
  any try_voltage(voltage: present) returned Trial { finding: :confirmed(greeting), .. } {
    if greeting.voltage_flags is none {
      voltage == present
    } else {
      not rules_out(greeting, voltage)
    }
  }
}

spec fn times_heard(greeting: Greeting) -> Int {
  parse.calls.count(call => call.result == greeting)
}

pub spec fn was_last_heard(greeting: Greeting) -> Bool {
  last parse returned heard and heard == greeting
}

spec fn is_supplied(voltage: Voltage) -> Bool {
  last Slot.set_supply(supply) returned _ and supply == voltage
}

// The latest greeting was heard twice, and the card is at a voltage that it accepts.
pub spec fn is_settled(greeting: Greeting, voltage: Voltage) -> Bool {
  times_heard(greeting) >= 2
    and was_last_heard(greeting)
    and is_supplied(voltage)
    and not rules_out(greeting, voltage)
}

pub spec fn has_only_seen(insertion: u64) -> Bool {
  every Slot.insertion returned seen { seen == insertion }
}

// The driver has just looked at the slot, and every look has found this card.
pub spec fn is_same_card(insertion: u64) -> Bool {
  wire.has_just_seen(insertion) and has_only_seen(insertion)
}

// Once a sound greeting has been heard, the card never gets more than the most that it names, and
// the search never moves to a voltage that it rules out.
spec fn suits_greetings(voltage: Voltage) -> Bool {
  is_harmless(voltage) and (is_allowed(voltage) or has_been_tried(voltage))
}

// Every rule on a power-up, in a search that began with these limits.
pub spec fn Limits.may_supply(self, voltage: Voltage, is_old_card: Bool) -> Bool {
  // A card that's swapped in doesn't inherit the search.
  is_same_card(@insertion)
    // The voltages go from lowest to highest, with a full power-down before each try.
    and may_follow(voltage)
    and is_fully_down()
    and has_rested_contacts()
    // The card's greetings hold it back, in this search and while it stays in the slot.
    and suits_greetings(voltage)
    and Int(voltage) <= Int(@ceiling)
    // It gets nothing above a voltage at which it has been awake, unless a greeting that was heard
    // twice allows it, or it's called old.
    and (is_old_card or @awake.allows(voltage))
}

// The only sends were the empty ones that discard what the board has received.
spec fn has_sent_nothing() -> Bool {
  every Slot.send(bytes) returned _ { bytes.is_empty() }
}

pub fn down() {
  Slot.set_reset(false)
  Slot.set_clock(false)
  Slot.set_data(false)
  Slot.set_supply(none)
  Slot.wait(drain_cycles)
}

// The limits have taken in all that has been heard since they were `was`.
pub spec fn Limits.has_kept_up(self, was: Limits) -> Bool {
  @insertion == was.insertion
    and has_lowered(was.ceiling, @ceiling)
    and has_kept_up(was.awake, @awake)
}

// A ceiling hasn't risen, and allows nothing above the most that any sound greeting names.
spec fn has_lowered(was: Voltage, now: Voltage) -> Bool {
  Int(now) <= Int(was) and is_harmless(now)
}

// This limit, and what has been heard since it was set, allow the voltage.
pub spec fn AwakeLimit.allows(self, voltage: Voltage) -> Bool {
  is_granted(voltage)
    or (Int(voltage) <= Int(@voltage) and (@is_confirmed or has_slept_below(voltage)))
}

// A limit has taken in every mark, and has only been raised or confirmed by a greeting that was
// heard twice.
pub spec fn has_kept_up(was: AwakeLimit, now: AwakeLimit) -> Bool {
  is_granted(now.voltage) or (now.is_confirmed == was.is_confirmed and was.allows(now.voltage))
}

// The voltages that a search may still move up to.
data Candidates { v1_8: Bool = true, v3: Bool = true, v5: Bool = true }

fn Candidates.has(self, voltage: Voltage) -> Bool {
  match voltage {
    :v1_8 => @v1_8
    :v3 => @v3
    :v5 => @v5
  }
}

fn Candidates.keep_only(edit self, other: Candidates) {
  self = Candidates { v1_8: @v1_8 and other.v1_8, v3: @v3 and other.v3, v5: @v5 and other.v5 }
}

// The voltages that a greeting asks for, in place of the one at which it was given.
fn candidates_for(greeting: Greeting, present: Voltage) -> Candidates {
  claim every voltage: Voltage {
    result.has(voltage) == (rules_out(greeting, present) and not rules_out(greeting, voltage))
  }

  // A card that has greeted soundly at a voltage that it accepts isn't short of power.
  if greeting.accepts(present) { return Candidates { v1_8: false, v3: false, v5: false } }
  Candidates { v1_8: greeting.accepts(:v1_8), v3: greeting.accepts(:v3), v5: greeting.accepts(:v5) }
}

// No sound greeting rules a candidate out. If 5 V is one, then 3 V has only been dropped for being
// ruled out.
spec fn Candidates.follow_greetings(self) -> Bool {
  (not @v1_8 or is_allowed(:v1_8))
    and (not @v3 or is_allowed(:v3))
    and (not @v5 or is_allowed(:v5))
    and (@v3 or not @v5 or not is_allowed(:v3))
}

// What all the tries at one voltage come to. `unreadable` is anything else that isn't silence, such
// as noise with no mark, a damaged greeting, or a sound one that never came twice.
type Finding = confirmed(Greeting) | unsupported | unreadable | silence

// `candidates` are the voltages that every sound greeting among those tries has asked for.
data Trial { finding: Finding, candidates: Candidates }

// Tries each voltage up to the ceiling and the awake limit, lowest first, and moves both by what it
// hears. An old card is taken past the awake limit. The card may still be powered if this fails.
pub fn find_voltage(
  edit buffer: [u8],
  tries: GreetingTries,
  is_old_card: Bool,
  edit limits: Limits,
  edit watch: Watch,
  watcher: fn(Progress) -> Decision,
) -> Powered fails ConnectError | Cause {
  require buffer.size >= 2
  proved require limits.insertion == watch.insertion
  claim limits.has_kept_up(old limits)
  claim before Slot.set_supply(supply) {
    if supply is some(voltage) { (old limits).may_supply(voltage, is_old_card) }
  }

  claim before Slot.set_supply(_) { has_sent_nothing() }
  claim before Slot.configure(line) { line.divider == opening_divider }
  claim has_sent_nothing()
  claim watch.stage is :sending(_) or not has_said_stop_while_sending()
  claim before Slot.receive(wait) { may_listen(wait, old watch.time_limit) }
  claim if succeeds {
    watch.is_clear() and is_settled(result.greeting, result.voltage)
  }

  var problem = ConnectError.no_greeting, candidates = Candidates {}
  for at, voltage in Voltage.all {
    invariant watch.is_clear()
    invariant has_sent_nothing()
    invariant if at == 0 { candidates.v1_8 } else { has_been_tried(:v1_8) }
    invariant every Slot.set_supply(supply) returned _ {
      if supply is some(earlier) { Int(earlier) < at }
    }

    invariant candidates.follow_greetings()
    invariant limits.has_kept_up(old limits)
    invariant if at > 1 and candidates.v5 and limits.ceiling == :v5 and is_allowed(:v3) {
      has_been_tried(:v3)
    }

    if Int(voltage) > Int(limits.awake.voltage) and not is_old_card { break }
    if not candidates.has(voltage) or Int(voltage) > Int(limits.ceiling) { continue }
    trial = try_voltage(edit buffer, voltage, tries, edit limits, edit watch, watcher)
    candidates.keep_only(trial.candidates)
    match trial.finding {
      :confirmed(greeting) => {
        limits.awake = AwakeLimit { voltage: most_for(greeting, voltage), is_confirmed: true }
        if greeting.accepts(voltage) { return Powered { voltage, greeting } }
        problem = :no_common_voltage
      }
      // This card is awake, and more voltage wouldn't change what it says.
      :unsupported => fail ConnectError.unsupported_card
      :unreadable => problem = :damaged_greeting
      :silence => {}
    }
  }

  fail problem
}

// Powers the card until it has given the same greeting twice, or else returns the most telling
// thing that was heard. One lost byte can turn a greeting into a shorter one whose XOR still fits,
// and that names other voltages and speeds. One sound greeting is enough to withhold a voltage,
// though, since that mistake only costs putting the card in again.
fn try_voltage(
  edit buffer: [u8],
  voltage: Voltage,
  tries: GreetingTries,
  edit limits: Limits,
  edit watch: Watch,
  watcher: fn(Progress) -> Decision,
) -> Trial fails ConnectError | Cause {
  spec insertion = (old watch).insertion
  require buffer.size >= 2
  claim limits.has_kept_up(old limits)
  claim if succeeds { watch.is_clear() and result.candidates.follow_greetings() }
  claim if succeeds { has_been_tried(voltage) }
  claim watch.stage is :sending(_) or not has_said_stop_while_sending()
  claim has_sent_nothing()
  claim every Slot.set_supply(supply) returned _ { supply is none or supply == voltage }
  claim if succeeds and result.finding is :confirmed(greeting) {
    times_heard(greeting) >= 2 and was_last_heard(greeting) and is_supplied(voltage)
  }

  claim before Slot.set_supply(supply) {
    supply is none or (supply == voltage and is_same_card(insertion) and suits_greetings(voltage))
  }

  var unconfirmed: Greeting? = none, unsupported_count = 0
  var finding = Finding.silence, candidates = Candidates {}
  for done in 0..tries {
    invariant watch.is_clear() and candidates.follow_greetings() and is_harmless(voltage)
    invariant finding is :silence | :unreadable
    invariant limits.has_kept_up(old limits)
    invariant has_sent_nothing()
    invariant if unconfirmed is some(greeting) { times_heard(greeting) >= 1 }
    invariant if done == 0 { is_allowed(voltage) } else { has_been_tried(voltage) }
    invariant every Slot.set_supply(supply) returned _ { supply is none or supply == voltage }

    down()
    watch.check(watcher)
    up(voltage)
    heard = read_greeting(edit buffer, edit watch, watcher) catch cause {
      limits.awake.note_awake(voltage)
      fail cause
    }

    // A mark shows that the card is awake, whatever follows it.
    if heard is :greeting(_) | :bad(_) { limits.awake.note_awake(voltage) }
    match heard {
      :greeting(greeting) => {
        most = most_for(greeting, voltage)
        if Int(most) < Int(limits.ceiling) { limits.ceiling = most }
        if Int(most) < Int(voltage) { fail ConnectError.no_common_voltage }
        candidates.keep_only(candidates_for(greeting, voltage))
        if greeting == unconfirmed { return Trial { finding: :confirmed(greeting), candidates } }
        unconfirmed = greeting
      }
      :bad(:unsupported) => unsupported_count += 1
      :bad(:damaged) | :noise => {}
      :silence => continue
    }

    finding = :unreadable
  }

  if watch.is_due() { watch.check(watcher) }

  // Damage can look like another protocol, so that's only believed once every try is used.
  if unsupported_count >= 2 { finding = :unsupported }

  // A greeting that couldn't be parsed may have ruled out the next voltage.
  if unsupported_count == 1 { fail ConnectError.damaged_greeting }
  Trial { finding, candidates }
}

// The highest voltage that a greeting names, or else the one at which it was given.
fn most_for(greeting: Greeting, present: Voltage) -> Voltage {
  if greeting.voltage_flags is none { return present }
  if greeting.accepts(:v5) { :v5 } else if greeting.accepts(:v3) { :v3 } else { :v1_8 }
}

fn up(voltage: Voltage) {
  Slot.configure(Line {})
  Slot.set_supply(voltage)
  Slot.set_data(true)
  Slot.set_clock(true)
  Slot.wait(reset_cycles)

  // This sends nothing, but drops whatever the board picked up before the card could speak.
  Slot.send([])
  Slot.set_reset(true)
}

// What one reset brings. It's `noise` if the first byte isn't a mark, and `bad` for a fault after
// one.
type Heard = greeting(Greeting) | bad(GreetingError) | noise | silence

// The wait for the mark is never cut short, so this only fails if the card is awake.
fn read_greeting(edit buffer: [u8], edit watch: Watch, watcher: fn(Progress) -> Decision) -> Heard
    fails Cause {
  require buffer.size >= 2
  claim if succeeds { watch.is_clear() }
  claim every parse(_) returned greeting { succeeds and result == :greeting(greeting) }
  claim if succeeds and result is :greeting(greeting) {
    times_heard(greeting) >= 1 and was_last_heard(greeting)
  }

  match Slot.receive(greeting_wait) {
    :silence => return :silence
    :byte(mark) if mark == direct_mark => buffer[0] = direct_mark
    :bad_parity(mark) if mark == inverse_mark_as_direct => {
      buffer[0] = inverse_mark
      Slot.configure(Line { convention: :inverse })
    }
    else => return :noise
  }

  var size = 1, needed = 2
  while size < needed {
    invariant watch.is_clear()
    decreases buffer.size - size

    if needed > buffer.size { return :bad(:damaged) }
    if not wire.read(edit buffer[size..needed], wire.opening_wait, edit watch, watcher) {
      return :bad(:damaged)
    }

    size = needed
    needed = size_needed(buffer[..size])
  }

  if not wire.stays_quiet(opening_divider, edit watch, watcher) { return :bad(:damaged) }
  greeting = parse(buffer[..size]) catch error {
    // Another kind of greeting may have no checksum, so only a full wait shows that it has ended.
    is_cut = error is :unsupported
      and wire.receive(wire.opening_wait, edit watch, watcher).heard is not :silence
    return :bad(if is_cut { :damaged } else { error })
  }

  :greeting(greeting)
}
