import ./helpers { endless }

test "a damaged frame is given time to end, even if it came at the opening speed" {
  watch = endless()
  Slot.receive.answer_next(:silence)
  skip_rest(100, watch)
  expect Slot.receive.calls[0].args.cycles == 22 * 372
}
