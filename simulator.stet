// A simulated slot, for trying the driver and its applications without hardware. Its card always
// answers at the last moment that the protocol allows. It panics if the driver breaks an electrical
// or a timing rule.

pub module

import ./simulator/model as models
import ./slot { Divider, Line, Slot, Voltage, opening_divider }

pub type Model = models.Model

pub const first_generation: Model = models.first_generation
pub const second_generation: Model = models.second_generation
pub const third_generation: Model = models.third_generation

// What happens to one frame, in either direction. A position is taken modulo the frame's size.
pub type Fault =
  | intact
  | lost
  | bad_parity(u8)
  | changed(u8)  // Two bits of this byte are flipped, which its parity doesn't show.
  | dropped(u8)  // This byte is missing.
  | replaced(List<u8>)
  | pulled(u8)  // The card leaves just before this byte.

data Symbol { value: u8, has_good_parity: Bool = true }

pub type SimulatedSlot {
  // Each frame takes the first of these, and is intact if there's none.
  pub faults: List<Fault> = [],

  // Each voltage that the latest card has been given, in order.
  pub readonly voltages: List<Voltage> = [],
  pub readonly supply: Voltage? = none,
  model: Model = Model {},
  is_occupied: Bool = false,
  insertions: u64 = 0,
  is_reset_on: Bool = false,
  is_clock_on: Bool = false,
  is_data_on: Bool = false,
  line: Line = Line {},

  // Cycles since the supply or a contact last changed.
  steady_for: Int = 0,

  // What the card has yet to send, and the cycles until the first of it.
  pending: Deque<Symbol> = Deque(),
  delay: Int = 0,
}

pub fn SimulatedSlot.new() -> SimulatedSlot { SimulatedSlot {} }

// Puts in a new card, in place of any that's there.
pub fn SimulatedSlot.insert(edit self, model: Model, take faults: List<Fault> = []) {
  @pull()
  @faults = faults
  @model = model
  @voltages.clear()
  @is_occupied = true
  @insertions += 1
}

pub fn SimulatedSlot.pull(edit self) {
  @is_occupied = false
  @supply = none
  (@is_reset_on, @is_clock_on, @is_data_on) = (false, false, false)
  @pending.clear()
}

pub SimulatedSlot is Slot {
  fn insertion(self) -> u64? {
    if @is_occupied { @insertions } else { none }
  }

  fn set_supply(edit self, voltage: Voltage?) {
    if @is_reset_on or @is_clock_on or @is_data_on { panic("the supply changed under a contact") }
    if voltage is some(level) {
      if @supply is not none or @steady_for < 40_000 { panic("the card wasn't fully powered down") }
      @voltages.push(level)
    }

    @supply = voltage
    @steady_for = 0
  }

  fn set_reset(edit self, is_on: Bool) {
    @is_reset_on = is_on
    @pending.clear()
    if not is_on { return }
    if not @is_clock_on or @steady_for < 400 { panic("the reset was too short") }
    if @is_awake() { @emit(@model.greeting(), 40_000) }
  }

  fn set_clock(edit self, is_on: Bool) {
    if @is_reset_on or (is_on and not @is_data_on) { panic("the clock changed out of order") }
    @is_clock_on = is_on
    @steady_for = 0
  }

  fn set_data(edit self, is_on: Bool) {
    if is_on and @supply is none { panic("a contact was turned on without a supply") }
    @is_data_on = is_on
    @steady_for = 0
  }

  fn supports(self, _divider: Divider) -> Bool { true }
  fn configure(edit self, line: Line) { @line = line }
  fn send(edit self, _bytes: [u8]) { @pending.clear() }

  fn receive(edit self, cycles: Int) -> Slot.receive {
    if @pending.is_empty() or @delay > cycles {
      @pass(cycles)
      return :silence
    }

    symbol = @pending.pop_front() else panic("a byte is pending")
    @delay = 9600 * 372
    if @line.convention != @model.convention { return :bad_parity(~symbol.value.reverse_bits()) }
    if symbol.has_good_parity { :byte(symbol.value) } else { :bad_parity(symbol.value) }
  }

  fn wait(edit self, cycles: Int) { @pass(cycles) }
}

fn SimulatedSlot.is_awake(self) -> Bool {
  @is_occupied and @is_reset_on and @supply is some(level) and Int(level) >= Int(@model.wakes_at)
}

fn SimulatedSlot.pass(edit self, cycles: Int) {
  @steady_for += cycles
  @delay = max(@delay - cycles, 0)
}

// Has the card send a frame after a delay.
fn SimulatedSlot.emit(edit self, frame: [u8], delay: Int) {
  for symbol in @carry(frame) { @pending.push_back(symbol) }
  @delay = delay
}

// Returns what's left of a frame once it has crossed the contacts.
fn SimulatedSlot.carry(edit self, frame: [u8]) -> List<Symbol> {
  var symbols = frame.map(value => Symbol { value })
  if @faults.is_empty() or frame.is_empty() { return symbols }
  match @faults.remove(0) {
    :intact => {}
    :lost => symbols.clear()
    :bad_parity(at) => symbols[at % frame.size].has_good_parity = false
    :changed(at) => symbols[at % frame.size].value ^= 0x50
    :dropped(at) => _ = symbols.remove(at % frame.size)
    :replaced(bytes) => symbols = bytes.map(value => Symbol { value })
    :pulled(at) => {
      @pull()
      symbols.truncate(at % frame.size)
    }
  }

  symbols
}
