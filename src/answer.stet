// What the reader makes of the card's answers during one step of a session.

import ./block { Block, Number }
import ./checksum { Checksum }
import ./protocol { is_sound, meaning_of }

// What one wait for the card has brought.
pub type Answer =
  | block(Block)
  | early_reply  // A reply has started before the command's last piece, so the card has run some.
  | doubtful     // Four zero bytes, which don't count as a block until the card gives them again.
  | damaged
  | silence

// Whether the reader takes it that the card has sent this, and that it arrived unchanged.
pub spec fn Answer.is_believed(self) -> Bool { self is :block(_) | :early_reply }

// Whether it may have come while the card was silent, and still working.
pub fn Answer.may_be_noise(self, checksum: Checksum) -> Bool {
  match self {
    :block(heard) => heard.is_four_zeros(checksum)
    :doubtful | :damaged => true
    :early_reply | :silence => false
  }
}

// All that the meaning of a step's next answer depends on.
pub data Listener {
  // While the card is owed more of its command, this is the number that would start a reply.
  early_number: Number?,
  previous: Answer = :silence,
}

// Says what a sound block is, if no byte follows it.
pub fn Listener.interpret(self, heard: Block, checksum: Checksum) -> Answer {
  if heard.is_four_zeros(checksum) and @previous is not :doubtful { return :doubtful }
  if heard.piece_number() is some(number) and number == @early_number { return :early_reply }
  :block(heard)
}

// The bytes are sound, and they're that answer. It's an early reply exactly if they're a data block
// with the early number.
pub spec fn Listener.is_read_as(self, bytes: [u8], checksum: Checksum, answer: Answer) -> Bool {
  is_early =
    meaning_of(bytes) is :data(number, _) and @early_number is some(early) and number == early
  if answer is :block(heard) {
    block.is_read_as(bytes, checksum, heard) and not is_early
  } else {
    answer is :early_reply and is_sound(bytes, checksum) and is_early
  }
}
