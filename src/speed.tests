import ../smartcard { unwatched }
import ./watch { endless }

fn hear_then_silence(bytes: [u8]) {
  for byte in bytes { Slot.receive.answer_next(:byte(byte)) }
  Slot.receive.answer_next(:silence)
}

test "an answer to an offer only counts if silence follows it" {
  // The watch is checked before each of four offers and two breaks.
  var watch = endless()
  for _ in 0..6 { Slot.insertion.answer_next(watch.insertion) }
  for _ in 0..12 { Slot.now.answer_next(0) }

  accepted: List<u8> = [0xff, 0x11, 0x13, 0xfd]
  hear_then_silence(accepted + [0])
  hear_then_silence(refusal)
  expect propose(0x13, edit watch, unwatched) == :refused

  hear_then_silence(concat([refusal, [u8(0)]]))
  hear_then_silence(accepted)
  expect propose(0x13, edit watch, unwatched) == :accepted
  expect Slot.send_break.calls.size == 2
}
