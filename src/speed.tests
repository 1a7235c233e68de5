import ./helpers { endless }

fn hear_then_silence(bytes: [u8]) {
  for byte in bytes { Slot.receive.answer_next(:byte(byte)) }
  Slot.receive.answer_next(:silence)
}

test "an answer to an offer only counts if silence follows it" {
  watch = endless()
  accepted: List<u8> = [0xff, 0x11, 0x13, 0xfd]
  hear_then_silence(accepted + [0])
  hear_then_silence(refusal)
  expect propose(0x13, watch) == :refused

  hear_then_silence(concat([refusal, [u8(0)]]))
  hear_then_silence(accepted)
  expect propose(0x13, watch) == :accepted
  expect Slot.send_break.calls.size == 2
}
