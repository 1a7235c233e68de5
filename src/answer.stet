// What the reader makes of the card's answers during one step of a session.

import ../slot { Divider }
import ./block { Block, Number }
import ./checksum { Checksum }
import ./countdown { Countdown }
import ./greeting { Greeting }
import ./protocol { is_sound, meaning_of }

// What one wait for the card has brought.
pub type Answer =
  | block(Block)
  | early_reply  // A reply has started before the command's last piece, so the card has run some.
  | doubtful     // Four zero bytes, which don't count as a block until the card gives them again.
  | damaged
  | silence

// Whether the reader takes it that the card has sent this, and that it arrived unchanged.
pub spec fn Answer.is_believed(self) -> Bool { self is :block(_) | :early_reply }

// Whether it may have come while the card was silent, and still working.
pub fn Answer.may_be_noise(self, checksum: Checksum) -> Bool {
  match self {
    :block(heard) => heard.is_four_zeros(checksum)
    :doubtful | :damaged => true
    :early_reply | :silence => false
  }
}

// What one step remembers from each answer to the next. That decides how long the reader waits, and
// what a block means.
pub type Listener {
  // While the card is owed more of its command, this is the number that would start a reply.
  pub readonly early_number: Number?,
  pub readonly previous: Answer = :silence,

  // The card's block wait, or the time that it has been granted.
  pub readonly card_time: Countdown = countdown.over,
}

pub fn Listener.new(early_number: Number?) -> Listener { Listener { early_number } }

// Returns how long to wait for an answer to the block that has just gone out. The card's time
// starts afresh with that block, unless the card may have been working ever since an earlier one.
pub fn Listener.start_wait(edit self, card: Greeting, divider: Divider) -> Size {
  claim if @previous.may_be_noise(card.checksum) { @card_time.left <= old @card_time.left }

  block_wait: Size = card.block_wait(divider)
  if @previous.may_be_noise(card.checksum) {
    @card_time.count()
  } else {
    factor = if @previous is :block(:more_time(asked)) { max(asked, 1) } else { 1 }
    @card_time = Countdown.start(block_wait * factor)
  }

  // This block may be the first that the card hears. After long noise, it may even be in the middle
  // of its answer.
  wait = max(@card_time.left, block_wait)
  if @previous is :damaged { max(wait, card.byte_wait(divider)) } else { wait }
}

pub fn Listener.end_wait(edit self, answer: Answer) {
  @card_time.count()
  @previous = answer
}

// Whether the card may not have answered at all yet, and still has time to.
pub fn Listener.may_still_answer(self, checksum: Checksum) -> Bool {
  @previous.may_be_noise(checksum) and @card_time.left > 0
}

// Says what a sound block is, if no byte follows it.
pub fn Listener.interpret(self, heard: Block, checksum: Checksum) -> Answer {
  if heard.is_four_zeros(checksum) and @previous is not :doubtful { return :doubtful }
  if heard.piece_number() is some(number) and number == @early_number { return :early_reply }
  :block(heard)
}

// The bytes are sound, and they're that answer. It's an early reply exactly if they're a data block
// with the early number.
pub spec fn Listener.is_read_as(self, bytes: [u8], checksum: Checksum, answer: Answer) -> Bool {
  is_early =
    meaning_of(bytes) is :data(number, _) and @early_number is some(early) and number == early
  if answer is :block(heard) {
    block.is_read_as(bytes, checksum, heard) and not is_early
  } else {
    answer is :early_reply and is_sound(bytes, checksum) and is_early
  }
}
