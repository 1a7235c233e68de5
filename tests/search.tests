// Compares the search for a voltage with a plain model of the rules in README.md and NOTES.md, over
// many connects.

import random
import ../simulator { Fault, Model, SimulatedSlot }
import ../slot { Convention, Slot, Voltage }
import ../smartcard { ConnectError, Options, Reader }

const tries = 3

// What one reset brings. A sound greeting holds the voltages that it names.
type Answer = silence | noise | spoiled | unsupported | sound(List<Voltage>)

// A sound greeting, and the voltage at which it was given.
data Said { named: List<Voltage>, at: Voltage }

fn Said.most(self) -> Int { @named.map(voltage => Int(voltage)).max() else Int(@at) }
fn Said.accepts(self, voltage: Voltage) -> Bool { @named.is_empty() or @named.has(voltage) }

// All that has happened since the card was put in.
data History {
  given: List<Voltage> = [],
  awake_at: List<Voltage> = [],
  said: List<Said> = [],
  said_twice: Said? = none,
}

fn History.limit(self) -> Int {
  if @said_twice is some(said) { return said.most() }
  @awake_at.map(voltage => Int(voltage)).min() else Int(Voltage.v5)
}

// Returns why the connect fails, or none if it succeeds. Each reset takes the next answer.
fn History.connect(edit self, answers: [Answer], is_old_card: Bool) -> ConnectError? {
  (earlier_resets, earlier_greetings) = (@given.size, @said.size)
  var problem = ConnectError.no_greeting
  for voltage in Voltage.all {
    if Int(voltage) > @limit() and not is_old_card { continue }
    if @said.any(said => said.most() < Int(voltage)) { continue }
    if @said[earlier_greetings..].any(said => said.accepts(said.at) or not said.accepts(voltage)) {
      continue
    }

    var previous: Said? = none, unsupported_count = 0
    for _ in 0..tries {
      answer = answers[@given.size - earlier_resets]
      @given.push(voltage)
      if answer is :silence { continue }
      problem = :damaged_greeting
      if answer is not :noise { @awake_at.push(voltage) }
      if answer is :unsupported { unsupported_count += 1 }
      :sound(named) = answer else continue

      said = Said { named, at: voltage }
      @said.push(said)
      if said.most() < Int(voltage) { return :no_common_voltage }
      if said == previous {
        @said_twice = said
        if said.accepts(voltage) { return none }
        (problem, unsupported_count) = (:no_common_voltage, 0)
        break
      }

      previous = said
    }

    if unsupported_count > 0 {
      return if unsupported_count > 1 { :unsupported_card } else { problem }
    }
  }

  problem
}

fn fault_for(answer: Answer, convention: Convention) -> Fault {
  match answer {
    :silence => :lost
    :noise => :bad_parity(0)
    :spoiled => :bad_parity(3)
    :unsupported => :replaced(Model { convention, wait_code: 0xa0 }.greeting())
    :sound(voltages) => :replaced(Model { convention, voltages }.greeting())
  }
}

fn random_voltages(edit rng: random.Rng) -> List<Voltage> {
  Voltage.all.filter(_ => rng.chance(0.5))
}

// A sound greeting mostly names the card's own voltages, and is sometimes misheard.
fn random_answer(edit rng: random.Rng, named: List<Voltage>) -> Answer {
  match rng.below(20) {
    0..=4 => :silence
    5..=8 => :noise
    9..=11 => :spoiled
    12 => :unsupported
    13 => :sound(random_voltages(edit rng))
    else => :sound(named)
  }
}

test "every search gives the model's voltages, and ends as the model's does" (seed: u64) {
  var rng = random.new(seed), slot = SimulatedSlot.new()
  var reader = Reader.new(Options { greeting_tries: tries })
  for _ in 0..30 {
    convention: Convention = if rng.chance(0.5) { :direct } else { :inverse }
    named = random_voltages(edit rng)
    slot.insert(Model { convention })
    var history = History {}
    for _ in 0..4 {
      answers = List.filled_by(3 * tries, _ => random_answer(edit rng, named))
      is_old_card = rng.chance(0.3)
      expected = history.connect(answers, is_old_card)

      // Only the greetings get faults, so a session opens if the search succeeds.
      resets = history.given.size - slot.voltages.size
      slot.faults = answers[..resets].map(answer => fault_for(answer, convention))
      var failure: ConnectError? = none
      with Slot = edit slot {
        _ = reader.connect(is_old_card) catch error { failure = error }
        if rng.chance(0.5) { reader.disconnect() }
      }

      expect slot.voltages == history.given and failure == expected
    }
  }
}
