// Counts one step's tries since the card's last good answer, and keeps the reason to give if they
// run out.

import ./failures { Cause }
import ./options { Tries }

pub type TriesLeft = Int where it >= 0

pub type TryCount {
  allowed: Tries,
  pub readonly left: TriesLeft,
  pub readonly cause: Cause = :card_silent,
}

pub fn TryCount.new(allowed: Tries) -> TryCount { TryCount { allowed, left: allowed } }

pub fn TryCount.are_all_used(self) -> Bool { @left == 0 }
pub fn TryCount.is_on_last(self) -> Bool { @left == 1 }

pub fn TryCount.use_one(edit self) {
  proved require @left > 0

  @left -= 1
}

// A lower speed gets all its tries. The cause stays, since the card still hasn't answered.
pub fn TryCount.refill(edit self) { @left = @allowed }

// The card only counts as silent if nothing at all was heard since its last good answer.
pub fn TryCount.note_cause(edit self, cause: Cause) {
  if cause is not :card_silent { @cause = cause }
}
