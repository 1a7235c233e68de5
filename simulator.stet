// A simulated slot, for trying the driver and its applications without hardware. Its card answers
// at the last moment that the protocol allows, unless its model says otherwise. It panics if the
// driver breaks an electrical or a timing rule.

pub module

import random
import ./simulator/card { Answer, Card, received_byte_bits }
import ./simulator/model as models
import ./slot { Divider, Line, Slot, Voltage, opening_divider }

pub type Model = models.Model
pub type Pace = models.Pace

pub const first_generation: Model = models.first_generation
pub const second_generation: Model = models.second_generation
pub const third_generation: Model = models.third_generation
pub const generations: List<Model> = [first_generation, second_generation, third_generation]

// What a card replies, unless its model has an application of its own.
pub fn echo(command: [u8]) -> List<u8> { models.echo(command) }

// What happens to one frame, in either direction. A position is taken modulo the frame's size.
// A break counts as a frame, which the card misses if the fault damages it.
pub type Fault =
  | intact
  | lost
  // The card takes half as long again to start its answer, and hears nothing until it has given it.
  // So it misses its deadline, unless its model has an `answer_delay` that's short enough.
  | late
  | crackle  // The reader hears a stray byte while the card is still working on its answer.
  | bad_parity(u8)
  | changed(u8)  // Two bits of this byte are flipped, which its parity doesn't show.
  | dropped(u8)  // This byte is missing.
  | replaced(List<u8>)
  | restart      // The card loses power for a moment. The frame and the new greeting are lost.
  | pulled(u8)   // The card leaves just before this byte.
  | swapped(u8)  // The same, and another card of its model takes its place at once.

// Scratched contacts. Each rate is the chance that a byte is damaged, from 0 to 1. The fast one
// applies when a bit takes fewer than `safe_cycles_per_bit`.
pub data Wear { error_rate: F64 = 0.0, safe_cycles_per_bit: Int = 0, fast_error_rate: F64 = 0.1 }

// A byte of noise, which the board has at this moment of its clock. Its parity is bad if it has no
// value. It takes no time, and doesn't disturb the card's own bytes.
pub data Stray { at: u64, value: u8? = none }

data Symbol { value: u8, has_good_parity: Bool = true }

// What faults and noise have done to the card's pending answer. It's forgotten with that answer.
data Upset {
  // The card hears no frame until it has sent the whole answer, and a break doesn't cancel that.
  // Otherwise it drops the answer as soon as the reader speaks.
  is_deaf: Bool = false,

  // The answer starts after one and a half times its usual delay.
  is_late: Bool = false,

  // The board has a byte with bad parity to hand over before the answer.
  has_crackle: Bool = false,
}

// Each of these may have the reader speak while the card is still working, so each makes it deaf.
fn Upset.note_stray(edit self) { @is_deaf = true }
fn Upset.note_late(edit self) { (@is_deaf, @is_late) = (true, true) }
fn Upset.note_crackle(edit self) { (@is_deaf, @has_crackle) = (true, true) }

// Returns whether there was a crackle to hand over.
fn Upset.take_crackle(edit self) -> Bool { replace(edit @has_crackle, false) }

pub type SimulatedSlot {
  // Each frame takes the first of these, and is intact if there's none.
  pub faults: List<Fault> = [],
  pub wear: Wear = Wear {},
  rng: random.Rng,

  // These have to be in order of time. A card whose answer one interrupts hears nothing until it
  // has given that answer.
  pub strays: List<Stray> = [],

  // The card is pulled once this many more of its bytes have been read, whatever their faults.
  pub pull_after: Size? = none,

  // The card is pulled once the clock reaches this.
  pub pull_at: u64? = none,

  // Bytes that the board has received and nobody has read, such as the noise of a card going in.
  // They come before anything that the card sends, and only `send` discards them.
  pub unread: List<u8> = [],

  // The board's own speed limit.
  pub least_cycles_per_bit: Int = 1,

  // The cycles that have passed in this slot's waits, frames and breaks.
  pub readonly clock: u64 = 0,

  // Each voltage that the latest card has been given, in order.
  pub readonly voltages: List<Voltage> = [],

  // Each command that the latest card has run, in order.
  pub readonly commands_run: List<List<u8>> = [],
  pub readonly supply: Voltage? = none,
  model: Model = Model {},
  card: Card = Card.new(Model {}),
  is_occupied: Bool = false,
  insertions: u64 = 0,
  is_reset_on: Bool = false,
  is_clock_on: Bool = false,
  is_data_on: Bool = false,
  line: Line = Line {},

  // Cycles since the supply or a contact last changed.
  steady_for: Int = 0,

  // What the card has yet to send, its speed, and the cycles until and between its bytes.
  // The delay is negative if the next byte started while nobody was listening.
  pending: Deque<Symbol> = Deque(),
  pending_divider: Divider = opening_divider,
  delay: Int = 0,
  gap: Int = 0,
  upset: Upset = Upset {},

  // Cycles until the card is ready to listen, after the last byte that it sent.
  turnaround: Int = 0,
}

// The seed decides which bytes the wear damages.
pub fn SimulatedSlot.new(seed: u64 = 0) -> SimulatedSlot { SimulatedSlot { rng: random.new(seed) } }

// Puts in an unworn card, in place of any that's there.
pub fn SimulatedSlot.insert(edit self, model: Model, take faults: List<Fault> = []) {
  @pull()
  @faults = faults
  @wear = Wear {}
  @model = model
  @voltages.clear()
  @commands_run.clear()
  @is_occupied = true
  @insertions += 1
}

pub fn SimulatedSlot.pull(edit self) {
  @is_occupied = false
  (@pull_after, @pull_at) = (none, none)
  @supply = none
  (@is_reset_on, @is_clock_on, @is_data_on) = (false, false, false)
  @pending.clear()
}

pub fn SimulatedSlot.card_divider(self) -> Divider { @card.divider }

pub SimulatedSlot is Slot {
  fn insertion(self) -> u64? {
    if @is_occupied { @insertions } else { none }
  }

  fn now(self) -> u64 { @clock }

  fn set_supply(edit self, voltage: Voltage?) {
    if @is_reset_on or @is_clock_on or @is_data_on { panic("the supply changed under a contact") }
    if voltage is some(level) {
      if @supply is not none or @steady_for < 40_000 { panic("the card wasn't fully powered down") }
      @voltages.push(level)
    }

    @supply = voltage
    @steady_for = 0
  }

  fn set_reset(edit self, is_on: Bool) {
    @is_reset_on = is_on
    @forget_pending()
    if not is_on or not @is_occupied { return }
    if not @is_clock_on or @steady_for < 400 { panic("the reset was too short") }
    @card = Card.new(@model)
    if @is_awake() { @emit(Answer { frame: @model.greeting(), delay: 40_000 }) }
  }

  fn set_clock(edit self, is_on: Bool) {
    if @is_reset_on or (is_on and not @is_data_on) { panic("the clock changed out of order") }
    @is_clock_on = is_on
    @steady_for = 0
  }

  fn set_data(edit self, is_on: Bool) {
    if is_on and @supply is none { panic("a contact was turned on without a supply") }
    @is_data_on = is_on
    @steady_for = 0
  }

  fn supports(self, divider: Divider) -> Bool { @can_run_at(divider) }

  fn configure(edit self, line: Line) {
    if not @can_run_at(line.divider) { panic("the board doesn't support that divider") }
    @line = line
  }

  fn send(edit self, bytes: [u8]) {
    @unread.clear()
    if @is_awake() and @turnaround > 0 { panic("the reader answered too soon") }
    @pass(bytes.size * @line.byte_bits * @line.divider.cycles / @line.divider.bits)
    @strays.retain(stray => stray.at > @clock)
    if not @is_awake() { return }
    if @line.byte_bits < @model.byte_bits() { panic("the bytes are too close together") }
    if @is_busy() { return }

    @forget_pending()
    symbols = @carry(bytes)
    if symbols.is_empty() or not @is_awake() { return }

    is_in_step = @line.divider == @card.divider and @line.convention == @model.convention
    is_sound = is_in_step and symbols.all(symbol => symbol.has_good_parity)
    frame = symbols.map(symbol => symbol.value)
    if @card.hear(frame, is_sound, edit @commands_run) is some(answer) { @emit(answer) }
  }

  fn send_break(edit self, cycles: Int) {
    @pass(2 * cycles)
    if not @is_awake() { return }
    if cycles < 24 * 372 { panic("the break was too short") }
    if not @is_busy() { @forget_pending() }
    if @carry([0]) == [Symbol { value: 0 }] { @card.hear_break() }
  }

  fn receive(edit self, cycles: Int) -> Slot.receive {
    if not @unread.is_empty() { return :byte(@unread.remove(0)) }
    if @upset.take_crackle() { return :bad_parity(0xff) }
    wait = if @pull_at is some(moment) {
      (Int(moment) - Int(@clock)).clamp(0, cycles)
    } else {
      cycles
    }

    if @take_stray(wait) is some(stray) {
      return if stray.value is some(value) { :byte(value) } else { :bad_parity(0xff) }
    }

    if @pending.is_empty() or @delay > wait {
      if @is_occupied { @pass(wait) }
      return :silence
    }

    symbol = @pending.pop_front() else panic("a byte is pending")
    byte_cycles = received_byte_bits * @pending_divider.cycles / @pending_divider.bits
    @pass(max(@delay + byte_cycles, 0))
    @delay += byte_cycles + @gap
    @turnaround = 22 * @pending_divider.cycles / @pending_divider.bits
    if @pull_after is some(count) {
      if count > 1 { @pull_after = count - 1 } else { @pull() }
    }

    if @line.divider != @pending_divider { return :bad_parity(0) }
    if @line.convention != @model.convention {
      // Swapping the levels turns the parity over too, so it's a damaged byte that looks good.
      value = ~symbol.value.reverse_bits()
      return if symbol.has_good_parity { :bad_parity(value) } else { :byte(value) }
    }

    if symbol.has_good_parity { :byte(symbol.value) } else { :bad_parity(symbol.value) }
  }

  fn wait(edit self, cycles: Int) { @pass(cycles) }
}

fn SimulatedSlot.can_run_at(self, divider: Divider) -> Bool {
  divider == opening_divider or divider.cycles >= @least_cycles_per_bit * divider.bits
}

fn SimulatedSlot.is_awake(self) -> Bool {
  @is_occupied and @is_reset_on and @supply is some(level) and Int(level) >= Int(@model.wakes_at)
}

fn SimulatedSlot.is_busy(self) -> Bool { @upset.is_deaf and not @pending.is_empty() }

// Waits for the next stray byte, if that comes within `wait` and before the card's next one.
fn SimulatedSlot.take_stray(edit self, wait: Int) -> Stray? {
  stray = try @strays.first()
  delay = i128(stray.at) - i128(@clock)
  if not @is_occupied or delay > wait or (not @pending.is_empty() and @delay <= delay) {
    return none
  }

  @pass(Int(max(delay, 0)))
  @upset.note_stray()
  @strays.remove(0)
}

fn SimulatedSlot.forget_pending(edit self) {
  @pending.clear()
  @upset = Upset {}
}

fn SimulatedSlot.pass(edit self, cycles: Int) {
  @clock += u64(cycles)
  @steady_for += cycles
  @delay -= cycles
  @turnaround = max(@turnaround - cycles, 0)
  if @pull_at is some(moment) and @clock >= moment { @pull() }
}

fn SimulatedSlot.emit(edit self, answer: Answer) {
  for symbol in @carry(answer.frame) { @pending.push_back(symbol) }
  (@pending_divider, @delay, @gap) = (answer.divider, answer.delay, answer.gap)
  if @upset.is_late { @delay += answer.delay / 2 }
}

// Returns what's left of a frame once it has crossed the contacts.
fn SimulatedSlot.carry(edit self, frame: [u8]) -> List<Symbol> {
  var symbols = frame.map(value => Symbol { value })
  is_too_fast = @line.divider.cycles < @wear.safe_cycles_per_bit * @line.divider.bits
  rate = if is_too_fast { @wear.fast_error_rate } else { @wear.error_rate }
  for edit symbol in symbols {
    if @rng.chance(rate) {
      symbol = Symbol { value: symbol.value ^ 1, has_good_parity: false }
    }
  }

  if @faults.is_empty() or frame.is_empty() { return symbols }
  match @faults.remove(0) {
    :intact => {}
    :lost => symbols.clear()
    :late => @upset.note_late()
    :crackle => @upset.note_crackle()
    :bad_parity(at) => symbols[at % frame.size].has_good_parity = false
    :changed(at) => symbols[at % frame.size].value ^= 0x50
    :dropped(at) => _ = symbols.remove(at % frame.size)
    :replaced(bytes) => symbols = bytes.map(value => Symbol { value })
    :restart => {
      @card = Card.new(@model)
      symbols.clear()
    }
    :pulled(at) => {
      @pull()
      symbols.truncate(at % frame.size)
    }
    :swapped(at) => {
      @insert(@model)
      symbols.truncate(at % frame.size)
    }
  }

  symbols
}
