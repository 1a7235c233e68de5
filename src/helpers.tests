import ../slot { Slot }
import ./watch { Watch }

// The watch of a call that can't be stopped, on a board that has answers for its checks.
pub fn endless() -> Watch {
  for _ in 0..20 {
    Slot.now.answer_next(0)
    Slot.insertion.answer_next(1)
  }

  Watch.start(1, none)
}
