// Agrees on a clock divider with the card.

import ../slot { Divider, Line, Slot, opening_divider }
import ./failures { Cause }
import ./greeting { Greeting, divider_of }
import ./protocol
import ./watch { Decision, Progress, Watch, may_listen, may_send, may_start }
import ./wire

const offer_tries = 3
const break_cycles: Int = opening_divider.cycles_for(24)
const refusal: [u8; 3] = [0xff, 0x01, 0xfe]

type Offer { code: u8, divider: Divider }
  claim protocol.is_code_of(@code, @divider)

// Every divider that's faster than the opening one, fastest first.
const offers: List<Offer> = all_offers()

fn all_offers() -> List<Offer> {
  var all = List<Offer>()

  // The codes below 0x10 repeat the next sixteen.
  for code in u8(0x10)..=0xff {
    if divider_of(code) is some(divider) and divider.is_faster_than(opening_divider) {
      all.push(Offer { code, divider })
    }
  }

  all.sort_with((a, b) => a.divider.is_faster_than(b.divider))
  all
}

// Sets the line to the fastest divider that both sides can use, just after the greeting. Returns
// none if the card's speed is fixed at one that the board doesn't support.
pub fn start(card: Greeting, edit watch: Watch, watcher: fn(Progress) -> Decision) -> Divider?
    fails Cause {
  claim before Slot.configure(line) { may_run_at(card, line.divider) }
  claim if succeeds and result is some(divider) { is_set_to(divider) }
  claim watch.is_obeyed(succeeds, fails :card_removed)
  claim only_sent_offers()
  claim before Slot.send(bytes) { protocol.is_offer(bytes) and only_sent_offers() }
  claim before Slot.send(bytes) { may_send(bytes, old watch.time_limit) }
  claim before Slot.send_break(_) { may_start(old watch.time_limit) }
  claim before Slot.receive(wait) { may_listen(wait, old watch.time_limit) }

  if card.is_speed_fixed {
    if card.fastest != opening_divider and not Slot.supports(card.fastest) { return none }
    configure(card, card.fastest)
    return card.fastest
  }

  configure(card, opening_divider)
  negotiate(card, none, edit watch, watcher)
}

// Moves both sides to at most half of the current speed, or else to the opening speed. The break is
// sent even if the reader is already there, since the card may have missed the last one.
pub fn lower(
  card: Greeting,
  current: Divider,
  edit watch: Watch,
  watcher: fn(Progress) -> Decision,
) -> Divider fails Cause {
  claim before Slot.configure(line) { may_run_at(card, line.divider) }
  claim if card.is_speed_fixed {
    succeeds and result == current and Slot.configure never called
  } else {
    if succeeds { is_set_to(result) }
  }

  claim watch.is_obeyed(succeeds, fails :card_removed)
  claim only_sent_offers()
  claim before Slot.send(bytes) { protocol.is_offer(bytes) and only_sent_offers() }
  claim before Slot.send(bytes) { may_send(bytes, old watch.time_limit) }
  claim before Slot.send_break(_) { may_start(old watch.time_limit) }
  claim before Slot.receive(wait) { may_listen(wait, old watch.time_limit) }
  claim if succeeds { result == current or rank(result) < rank(current) }

  if card.is_speed_fixed { return current }

  send_break(edit watch, watcher)
  configure(card, opening_divider)
  if current == opening_divider { current } else { negotiate(card, current, edit watch, watcher) }
}

// The speed suits the board and the card's greeting. It's the opening one, the one that the
// greeting fixes, or one that the card has just accepted.
pub spec fn may_run_at(card: Greeting, divider: Divider) -> Bool {
  suits_both(card, divider)
    and (card.is_speed_fixed or divider == opening_divider or has_accepted(divider))
}

// While a card is being connected, the latest greeting is the one that counts.
pub spec fn may_connect_at(divider: Divider) -> Bool {
  divider == opening_divider or (last greeting.parse returned card and may_run_at(card, divider))
}

// The latest frame that went out offered this divider. The card repeated it, with nothing after it,
// and no break has undone that. `read_answer` claims what it heard.
spec fn has_accepted(divider: Divider) -> Bool {
  last Slot.send(offer) returned _
    and protocol.is_offer_of(offer, divider)
    and (last read_answer(request) returned :accepted and request[..] == offer)
    and (after Slot.send(_) returned _ { read_answer called })
    and after Slot.send_break(_) returned _ { Slot.send called }
}

pub spec fn is_set_to(divider: Divider) -> Bool {
  last Slot.configure(line) returned _ and line.divider == divider
}

// The driver's idea of the speed has gone from `was` to `now` along with the board's, and hasn't
// risen.
pub spec fn has_kept_up(was: Divider, now: Divider) -> Bool {
  rank(now) <= rank(was) and (is_set_to(now) or (now == was and not Slot.configure called))
}

// Every card and board has the opening speed. Any other has to be one that the board says it
// supports, and that's within what the card announced.
spec fn suits_both(card: Greeting, divider: Divider) -> Bool {
  suits_board = divider == opening_divider or Slot.supports(divider) returned true
  is_within = divider.cycles <= card.fastest.cycles and divider.bits <= card.fastest.bits
  suits_board and if card.is_speed_fixed { divider == card.fastest } else { is_within }
}

// No frame could be taken for a block.
spec fn only_sent_offers() -> Bool {
  every Slot.send(bytes) returned _ { protocol.is_offer(bytes) }
}

// Gets smaller each time that the speed drops, which shows that it can't drop forever.
pub spec fn rank(divider: Divider) -> Int {
  claim result >= 0

  if divider == opening_divider { 0 } else { 2048 * divider.bits / divider.cycles }
}

fn is_at_most_half(divider: Divider, other: Divider) -> Bool {
  claim if result and other != opening_divider { rank(divider) < rank(other) }

  proof halving(divider, other)

  divider.cycles * other.bits >= 2 * other.cycles * divider.bits
}

proof fn halving(slow: Divider, fast: Divider) {
  spec rate = 2048 * slow.bits / slow.cycles
  spec is_halved = slow.cycles * fast.bits >= 2 * fast.cycles * slow.bits
  claim if is_halved { 2 * rate <= 2048 * fast.bits / fast.cycles }

  if is_halved {
    prove rate * slow.cycles * fast.bits <= 2048 * slow.bits * fast.bits
  }
}

// Both sides have to be at the opening speed, and they stay there if nothing better is agreed.
fn negotiate(
  card: Greeting,
  too_fast: Divider?,
  edit watch: Watch,
  watcher: fn(Progress) -> Decision,
) -> Divider fails Cause {
  for offer in offers {
    invariant watch.is_clear() and only_sent_offers()

    divider = offer.divider
    if too_fast is some(limit) and not is_at_most_half(divider, limit) { continue }
    if not card.allows(divider) or not Slot.supports(divider) { continue }
    match propose(offer.code, edit watch, watcher) {
      :accepted => {
        configure(card, divider)
        return divider
      }
      :refused => {}
      :unanswered => break
    }
  }

  opening_divider
}

type Answer = accepted | refused | unanswered

// Leaves the card at the opening speed, unless it accepts.
fn propose(code: u8, edit watch: Watch, watcher: fn(Progress) -> Decision) -> Answer fails Cause {
  claim watch.is_obeyed(succeeds, fails :card_removed)
  claim only_sent_offers()
  claim every divider: Divider {
    if succeeds and result is :accepted and protocol.is_code_of(code, divider) {
      has_accepted(divider)
    }
  }

  request: [u8; 4] = [0xff, 0x11, code, 0xff ^ 0x11 ^ code]
  for _ in 0..offer_tries {
    invariant watch.is_clear()

    watch.check(watcher)
    Slot.send(request)
    answer = read_answer(request, edit watch, watcher)
    if answer is not :unanswered { return answer }

    // The card may have changed speed, though its answer was lost.
    wire.skip_rest(wire.opening_wait, edit watch, watcher)
    send_break(edit watch, watcher)
  }

  :unanswered
}

fn read_answer(request: [u8; 4], edit watch: Watch, watcher: fn(Progress) -> Decision) -> Answer
    fails Cause {
  claim if succeeds and result is :accepted { wire.has_received_frame(request, opening_divider) }
  claim never uses Slot.receive except [wire.listen]

  var bytes = [u8(0); 4]
  if not wire.read(edit bytes[..3], wire.opening_wait, edit watch, watcher) { return :unanswered }
  is_refused = bytes[..3] == refusal
  if not is_refused {
    if not wire.read(edit bytes[3..], wire.opening_wait, edit watch, watcher) { return :unanswered }
    if bytes != request { return :unanswered }
  }

  if not wire.stays_quiet(opening_divider, edit watch, watcher) { return :unanswered }
  if is_refused { :refused } else { :accepted }
}

fn send_break(edit watch: Watch, watcher: fn(Progress) -> Decision) fails Cause {
  watch.check(watcher)
  Slot.send_break(break_cycles)
}

fn configure(card: Greeting, divider: Divider) {
  byte_bits = if card.extra_guard_bits == 255 { 11 } else { 12 + Int(card.extra_guard_bits) }
  Slot.configure(Line { divider, convention: card.convention, byte_bits })
}
