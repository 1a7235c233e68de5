fn hear(bytes: [u8]) {
  for byte in bytes { Slot.receive.answer_next(:byte(byte)) }
}

test "a greeting only counts if silence follows it" {
  var buffer = [u8(0); 33]
  hear([0x3b, 0x80, 0x01, 0x81])
  Slot.receive.answer_next(:silence)
  expect read_greeting(edit buffer) == :greeting(Greeting {})

  hear([0x3b, 0x80, 0x01, 0x81])
  Slot.receive.answer_next(each(:byte(0), :bad_parity(0)))
  expect read_greeting(edit buffer) == :bad(:damaged)
}
