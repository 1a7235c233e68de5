test "a damaged frame is given time to end, even if it came at the opening speed" {
  Slot.receive.answer_next(:silence)
  skip_rest(100)
  expect Slot.receive.calls[0].args.cycles == 22 * 372
}
