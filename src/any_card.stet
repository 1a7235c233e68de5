// Any card that follows PROTOCOL.md, from its reset on, for the claims to use. None of it runs.
// It's given the blocks that the driver really sent and heard, and shares no logic with the driver.

import ./protocol { Meaning, Piece }

// `heard` is a sound block that reached the reader.
pub spec type Frame = sent(Meaning) | heard(Meaning)

// What becomes of a block that the reader sends. It's also `lost` if it's damaged, or if the card
// is busy or wants more time. `arrives` holds the piece of a reply that the card gives if that
// block calls for one, so a reply can be anything.
pub spec type Fate = arrives(Piece) | lost | restart

// A fate for each frame of a session. Those of the heard ones aren't used.
pub spec data Fates { by_frame: List<Fate> }

pub spec data Card {
  // Every command that it has run, in order.
  commands_run: List<List<u8>> = [],

  // None until it's opened, and again once it restarts.
  state: State? = none,
}

pub spec data State {
  receive_number: Int = 0,
  command: List<u8> = [],  // The pieces so far.
  send_number: Int = 0,
  latest_piece: Piece? = none,
  reply: List<u8> = [],  // All that it has given of the reply to its latest command.
}

pub spec fn State.is_replying(self) -> Bool { @latest_piece is some(piece) and piece.has_more }

pub spec fn card_after(frames: [Frame], fates: Fates) -> Card {
  frame = frames.last() else return Card {}
  card = card_after(frames[..frames.size - 1], fates)
  :sent(block) = frame else return card
  match fates.by_frame.get(frames.size - 1) else Fate.lost {
    :arrives(next) => card.hear(block, next)
    :lost => card
    :restart => Card { ..card, state: none }
  }
}

pub spec fn Card.hear(self, block: Meaning, next: Piece) -> Card {
  state = @state else return Card { ..self, state: if block is :opening { State {} } else { none } }
  match block {
    :data(number, piece) if number == state.receive_number and not state.is_replying() => {
      command = state.command + piece.payload
      taken = State { ..state, receive_number: 1 - number, command }
      if piece.has_more { return Card { ..self, state: taken } }
      answering = State { ..taken, command: [], reply: [] }
      Card { commands_run: @commands_run + [command], state: answering.give(next) }
    }
    :ready(number) if number == state.send_number and state.is_replying() => {
      Card { ..self, state: state.give(next) }
    }
    else => self
  }
}

spec fn State.give(self, piece: Piece) -> State {
  reply = @reply + piece.payload
  State { ..self, send_number: 1 - @send_number, latest_piece: piece, reply }
}

// How many commands the card ran from `was` to `now`.
pub spec fn runs_between(was: [Frame], now: [Frame], fates: Fates) -> Int {
  card_after(now, fates).commands_run.size - card_after(was, fates).commands_run.size
}

// From `was` to `now`, the reader has only sent this very block, Ready for the piece that it
// expects, and grants of time.
pub spec fn only_repeats(was: [Frame], now: [Frame], block: Meaning, expected: Int) -> Bool {
  was.is_prefix_of(now) and every at in was.size..now.size {
    if now[at] is :sent(sent) { sent == block or sent == :ready(expected) or sent is :other }
  }
}

// The card has run nothing more, unless `block` is a last piece. It may have run one command for
// that, and then doesn't expect its number, so it will discard a repeat.
pub spec fn has_run_at_most_once(was: Card, now: Card, block: Meaning) -> Bool {
  now.commands_run.size == was.commands_run.size
    or (block is :data(number, piece)
      and not piece.has_more
      and now.commands_run.size == was.commands_run.size + 1
      and not (now.state is some(state) and state.receive_number == number))
}

pub proof fn repeats_run_at_most_once(
  was: [Frame],
  now: [Frame],
  block: Meaning,
  expected: Int,
  fates: Fates,
) {
  require only_repeats(was, now, block, expected)
  decreases now.size
  claim has_run_at_most_once(card_after(was, fates), card_after(now, fates), block)

  if now.size > was.size {
    repeats_run_at_most_once(was, now[..now.size - 1], block, expected, fates)
  }
}
