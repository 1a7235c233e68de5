import ../smartcard { unwatched }
import ./watch { endless }

test "a damaged frame is given time to end, even if it came at the opening speed" {
  var watch = endless()
  Slot.receive.answer_next(:silence)
  skip_rest(100, edit watch, unwatched)
  expect Slot.receive.calls[0].args.cycles == 22 * 372
}

test "one long pause in a block doesn't make the wait after it long" {
  timing = Timing { first_at: 0, latest_at: 3_600_000, longest_gap: 3_000_000 }
  expect timing.silence_needed(36, 3_051_516) == 200_000
}
