import ../smartcard { unwatched }
import ./watch { endless }

fn hear(bytes: [u8]) {
  for byte in bytes { Slot.receive.answer_next(:byte(byte)) }
}

test "a greeting only counts if silence follows it" {
  var buffer = [u8(0); 33]
  var watch = endless()
  hear([0x3b, 0x80, 0x01, 0x81])
  Slot.receive.answer_next(:silence)
  expect read_greeting(edit buffer, edit watch, unwatched) == :greeting(Greeting {})

  hear([0x3b, 0x80, 0x01, 0x81])
  Slot.receive.answer_next(each(:byte(0), :bad_parity(0)))
  expect read_greeting(edit buffer, edit watch, unwatched) == :bad(:damaged)
}

test "of all first bytes, only the two undamaged marks show that a card is awake" {
  var buffer = [u8(0); 33]
  var watch = endless()
  value = u8(each(0..256))
  is_parity_good = each(true, false)
  Slot.receive.answer_next(if is_parity_good { :byte(value) } else { :bad_parity(value) })
  Slot.receive.answer_next(:silence)

  // The inverse mark has its bits reversed and its levels swapped, and so has the wrong parity.
  is_awake = if is_parity_good { value == 0x3b } else { ~value.reverse_bits() == 0x3f }
  expect read_greeting(edit buffer, edit watch, unwatched)
    == if is_awake { Heard.bad(:damaged) } else { :noise }
}
