import ../smartcard { unwatched }
import ./watch { endless }

test "a damaged frame is given time to end, even if it came at the opening speed" {
  var watch = endless()
  Slot.receive.answer_next(:silence)
  skip_rest(100, edit watch, unwatched)
  expect Slot.receive.calls[0].args.cycles == 22 * 372
}
