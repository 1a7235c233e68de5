// Agrees on a clock divider with the card.

must not panic

import ../slot { Divider, Line, Slot, opening_divider }
import ./greeting { Greeting, divider_of }
import ./wire

const offer_tries = 3
const break_cycles: Int = opening_divider.cycles_for(24)
const refusal: [u8; 3] = [0xff, 0x01, 0xfe]

data Offer { code: u8, divider: Divider }

// Every divider that's faster than the opening one, fastest first.
const offers: List<Offer> = all_offers()

fn all_offers() -> List<Offer> {
  var all = List<Offer>()

  // The codes below 0x10 repeat the next sixteen.
  for code in u8(0x10)..=0xff {
    if divider_of(code) is some(divider) and divider.is_faster_than(opening_divider) {
      all.push(Offer { code, divider })
    }
  }

  all.sort_with((a, b) => a.divider.is_faster_than(b.divider))
  all
}

// Sets the line to the fastest divider that both sides can use, just after the greeting. Returns
// none if the card's speed is fixed at one that the board doesn't support.
pub fn start(card: Greeting) -> Divider? {
  if card.is_speed_fixed {
    if card.fastest != opening_divider and not Slot.supports(card.fastest) { return none }
    configure(card, card.fastest)
    return card.fastest
  }

  configure(card, opening_divider)
  negotiate(card)
}

// Both sides have to be at the opening speed, and they stay there if nothing better is agreed.
fn negotiate(card: Greeting) -> Divider {
  for offer in offers {
    divider = offer.divider
    if not card.allows(divider) or not Slot.supports(divider) { continue }
    match propose(offer.code) {
      :accepted => {
        configure(card, divider)
        return divider
      }
      :refused => {}
      :unanswered => break
    }
  }

  opening_divider
}

type Answer = accepted | refused | unanswered

// Leaves the card at the opening speed, unless it accepts.
fn propose(code: u8) -> Answer {
  request: [u8; 4] = [0xff, 0x11, code, 0xff ^ 0x11 ^ code]
  for _ in 0..offer_tries {
    Slot.send(request)
    answer = read_answer(request)
    if answer is not :unanswered and wire.stays_quiet(opening_divider) { return answer }

    // The card may have changed speed, though its answer was lost.
    wire.skip_rest(wire.opening_wait)
    Slot.send_break(break_cycles)
  }

  :unanswered
}

fn read_answer(request: [u8; 4]) -> Answer {
  var answer = [u8(0); 4]
  if not wire.read(edit answer[..3], wire.opening_wait) { return :unanswered }
  if answer[..3] == refusal { return :refused }
  if not wire.read(edit answer[3..], wire.opening_wait) { return :unanswered }
  if answer == request { :accepted } else { :unanswered }
}

fn configure(card: Greeting, divider: Divider) {
  byte_bits = if card.extra_guard_bits == 255 { 11 } else { 12 + Int(card.extra_guard_bits) }
  Slot.configure(Line { divider, convention: card.convention, byte_bits })
}
