// What the claims say that a card has run and replied, for every fate that the blocks may have met.
// `was` and `now` are a session's frames at two moments. None of this runs.

import ./any_card { Fates, Frame, State, card_after, is_heard_truly }
import ./protocol { Meaning, Piece }

// This holds even if the card is misheard.
pub spec fn has_run_no_more_than(count: Int, was: [Frame], now: [Frame]) -> Bool {
  every fates: Fates {
    card_after(now, fates).commands_run.size <= card_after(was, fates).commands_run.size + count
  }
}

// The card has run nothing, or this command, whole and once.
pub spec fn has_run_at_most(command: [u8], was: [Frame], now: [Frame]) -> Bool {
  every fates: Fates {
    earlier = card_after(was, fates).commands_run
    later = card_after(now, fates).commands_run
    if is_heard_truly(now, fates) { later == earlier or later == earlier + [command] }
  }
}

// The card has run this command, whole and once, and has given all of its reply. That has this
// size, and as much of it as fits is in `buffer`.
pub spec fn has_answered(
  command: [u8],
  buffer: [u8],
  size: Int,
  was: [Frame],
  now: [Frame],
) -> Bool {
  every fates: Fates {
    card = card_after(now, fates)
    if is_heard_truly(now, fates) {
      card.commands_run == card_after(was, fates).commands_run + [command]
        and card.state is some(state)
        and not state.is_replying()
        and state.reply.size == size
        and holds_start(buffer, state.reply, size)
    }
  }
}

pub spec fn holds_start(buffer: [u8], reply: [u8], size: Int) -> Bool {
  size <= reply.size and every at in 0..min(size, buffer.size) { buffer[at] == reply[at] }
}

// Unless it's closed, the card holds this much of a command, and goes on with these numbers.
pub spec fn is_waiting(command: [u8], receive_number: Int, send_number: Int, now: [Frame]) -> Bool {
  every fates: Fates {
    if is_heard_truly(now, fates) and card_after(now, fates).state is some(state) {
      not state.is_replying()
        and state.command == command
        and state.receive_number == receive_number
        and state.send_number == send_number
    }
  }
}

// A new frame ends the session so far, and it's a sound data block with no more to follow.
pub spec fn has_heard_last_piece(was: [Frame], now: [Frame]) -> Bool {
  now.size > was.size and now.last() is some(:heard(:data(_, piece))) and not piece.has_more
}

// One of the new frames is a sound data block from the card, with this number.
pub spec fn has_heard_piece(number: Int, was: [Frame], now: [Frame]) -> Bool {
  any at in was.size..now.size { now[at] is :heard(:data(heard, _)) and heard == number }
}

// The rest of this file is only steps on the way to those.

pub spec fn has_run_nothing(was: [Frame], now: [Frame]) -> Bool {
  every fates: Fates {
    card_after(now, fates).commands_run == card_after(was, fates).commands_run
  }
}

// One step of a session. The reader sends `block`, and expects the card's data block with this
// number next.
pub spec data Turn { was: List<Frame>, now: List<Frame>, block: Meaning, expected: Int }

// The reader has only sent that very block, Ready for the piece that it expects, and grants of
// time.
pub spec fn Turn.only_repeats(self) -> Bool {
  @was.is_prefix_of(@now) and every at in @was.size..@now.size {
    if @now[at] is :sent(sent) {
      sent == @block or sent == :ready(@expected) or sent is :other
    }
  }
}

// The latest frame shows that the block has arrived. `next` is the piece of a reply that it calls
// for.
pub spec fn Turn.is_answered(self, next: Piece) -> Bool {
  if @block is :data(number, piece) and piece.has_more {
    @now.last() == :heard(:ready(1 - number))
  } else {
    @now.last() == :heard(:data(@expected, next))
  }
}

// Unless it was closed, the card would have taken the block as a new one.
spec fn Turn.was_expected(self, fates: Fates) -> Bool {
  state = card_after(@was, fates).state else return @block is not :opening
  state.send_number == @expected and match @block {
    :data(number, _) => number == state.receive_number and not state.is_replying()
    :ready(number) => number == @expected and state.is_replying()
    :opening | :other => false
  }
}

// Only a last piece has the card run a command. It then doesn't expect that number, so it will
// discard a repeat.
spec fn Turn.runs_at_most_once(self, fates: Fates) -> Bool {
  was = card_after(@was, fates)
  now = card_after(@now, fates)
  now.commands_run == was.commands_run
    or (@block is :data(number, piece)
      and not piece.has_more
      and now.commands_run.size == was.commands_run.size + 1
      and now.state?.receive_number != number)
}

// The card has taken the block once or not at all, and may have restarted since.
spec fn Turn.is_taken_at_most_once(self, fates: Fates) -> Bool {
  if is_heard_truly(@now, fates) and not is_heard_truly(@was, fates) { return false }
  if not @was_expected(fates) { return true }
  was = card_after(@was, fates)
  now = card_after(@now, fates)
  taken = was.hear(@block, now.state?.latest_piece else Piece { payload: [], has_more: false })
  if now.state is none {
    now.commands_run == was.commands_run or now.commands_run == taken.commands_run
  } else {
    now == was or now == taken
  }
}

// Only a leading piece can seem to be answered by a card that's closed.
spec fn Turn.is_taken_once(self, next: Piece, fates: Fates) -> Bool {
  if not is_heard_truly(@now, fates) or not @was_expected(fates) { return true }
  was = card_after(@was, fates)
  now = card_after(@now, fates)
  if now.state is none {
    @block is :data(_, piece) and piece.has_more
  } else {
    now == was.hear(@block, next)
  }
}

proof fn repeats_are_harmless(turn: Turn, fates: Fates) {
  require turn.only_repeats()
  decreases turn.now.size
  claim turn.runs_at_most_once(fates)
  claim turn.is_taken_at_most_once(fates)

  if turn.now.size > turn.was.size {
    repeats_are_harmless(Turn { ..turn, now: turn.now[..turn.now.size - 1] }, fates)
  }
}

pub spec fn Turn.is_harmless(self) -> Bool {
  every fates: Fates { @runs_at_most_once(fates) and @is_taken_at_most_once(fates) }
}

pub spec fn Turn.has_arrived(self, next: Piece) -> Bool {
  every fates: Fates { @is_taken_once(next, fates) }
}

pub proof fn turn_is_harmless(turn: Turn) {
  require turn.only_repeats()
  claim every fates: Fates {
    turn.runs_at_most_once(fates) and turn.is_taken_at_most_once(fates)
  } by {
    repeats_are_harmless(turn, fates)
  }
}

pub proof fn answer_shows_arrival(turn: Turn, next: Piece) {
  require turn.only_repeats()
  claim if turn.is_answered(next) { turn.has_arrived(next) }

  turn_is_harmless(turn)
}

pub proof fn opening_leaves_a_fresh_card(now: [Frame]) {
  require Turn { was: [], now, block: :opening, expected: 0 }.only_repeats()
  decreases now.size
  claim every fates: Fates {
    card_after(now, fates).state is none or card_after(now, fates).state == State {}
  }

  if now.size > 0 { opening_leaves_a_fresh_card(now[..now.size - 1]) }
}
