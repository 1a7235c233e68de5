// Any card that follows PROTOCOL.md, from its reset on, for the claims to use. None of it runs.
// It's given the blocks that the driver really sent and heard, and shares no logic with the driver.

import ./protocol { Meaning, Piece }

// `heard` is a sound block that reached the reader.
pub spec type Frame = sent(Meaning) | heard(Meaning)

// What becomes of a block that the reader sends. It's also `lost` if it's damaged, or if the card
// is busy or wants more time. `arrives` holds the piece of a reply that the card gives if that
// block calls for one, so a reply can be anything.
pub spec type Fate = arrives(Piece) | lost | restart

// A fate for each frame of a session. Those of the heard ones aren't used.
pub spec data Fates { by_frame: List<Fate> }

pub spec data Card {
  // Every command that it has run, in order.
  commands_run: List<List<u8>> = [],

  // None until it's opened, and again once it restarts.
  state: State? = none,
}

pub spec data State {
  receive_number: Int = 0,
  command: List<u8> = [],  // The pieces so far.
  send_number: Int = 0,
  latest_piece: Piece? = none,
  reply: List<u8> = [],  // All that it has given of the reply to its latest command.
}

pub spec fn State.is_replying(self) -> Bool { @latest_piece is some(piece) and piece.has_more }

pub spec fn card_after(frames: [Frame], fates: Fates) -> Card {
  frame = frames.last() else return Card {}
  card = card_after(frames[..frames.size - 1], fates)
  :sent(block) = frame else return card
  match fates.by_frame.get(frames.size - 1) else Fate.lost {
    :arrives(next) => card.hear(block, next)
    :lost => card
    :restart => Card { ..card, state: none }
  }
}

pub spec fn Card.hear(self, block: Meaning, next: Piece) -> Card {
  state = @state else return Card { ..self, state: if block is :opening { State {} } else { none } }
  match block {
    :data(number, piece) if number == state.receive_number and not state.is_replying() => {
      command = state.command + piece.payload
      taken = State { ..state, receive_number: 1 - number, command }
      if piece.has_more { return Card { ..self, state: taken } }
      answering = State { ..taken, command: [], reply: [] }
      Card { commands_run: @commands_run + [command], state: answering.give(next) }
    }
    :ready(number) if number == state.send_number and state.is_replying() => {
      Card { ..self, state: state.give(next) }
    }
    else => self
  }
}

spec fn State.give(self, piece: Piece) -> State {
  reply = @reply + piece.payload
  State { ..self, send_number: 1 - @send_number, latest_piece: piece, reply }
}

// The card could have sent every Ready and data block that the reader heard. So this rules out
// damage that both the parity and the checksum miss, and a card that breaks the protocol.
pub spec fn is_heard_truly(frames: [Frame], fates: Fates) -> Bool {
  frame = frames.last() else return true
  earlier = frames[..frames.size - 1]
  :heard(block) = frame else return is_heard_truly(earlier, fates)
  is_heard_truly(earlier, fates) and card_after(earlier, fates).could_send(block)
}

spec fn Card.could_send(self, block: Meaning) -> Bool {
  match block {
    :data(number, piece) =>
      @state is some(state) and number == 1 - state.send_number and state.latest_piece == piece
    // A closed card still answers a damaged block with Ready.
    :ready(number) => number == (@state?.receive_number else 0)
    :opening | :other => true
  }
}

// A session whose first opening is damaged, and whose last piece arrives twice.
spec fn example(head: [u8], tail: [u8], reply: Piece) -> [Frame] {
  last: Meaning = :data(1, Piece { payload: tail, has_more: false })
  [
    :sent(:opening),
    :heard(:ready(0)),
    :sent(:opening),
    :sent(:data(0, Piece { payload: head, has_more: true })),
    :heard(:ready(1)),
    :sent(last),
    :sent(last),
    :heard(:data(0, reply)),
  ]
}

// The model isn't empty. This card runs that command once, and would run its tail again if the
// repeat had the other number.
pub proof fn example_is_heard_truly(head: [u8], tail: [u8], answer: [u8]) {
  spec reply = Piece { payload: answer, has_more: false }
  spec frames = example(head, tail, reply)
  spec fine = Fate.arrives(reply)
  spec fates = Fates { by_frame: [:lost, fine, fine, fine, fine, fine, fine, fine, fine] }
  spec renumbered = Frame.sent(:data(0, Piece { payload: tail, has_more: false }))
  claim is_heard_truly(frames, fates) and card_after(frames, fates).commands_run == [head + tail]
  claim card_after(frames + [renumbered], fates).commands_run == [head + tail, tail]
}
