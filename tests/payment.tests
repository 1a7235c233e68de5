// The README's example of a payment, which applications copy.

import ../simulator { Fault, Model, SimulatedSlot }
import ../slot { Slot }
import ../smartcard { Reader }
import ./helpers { connected }

// Returns whether the payment was made. If this fails as `unknown`, that still isn't known.
fn pay(edit reader: Reader, payment: [u8], receipt_number: u8) -> Bool {
  var reply = [u8(0); 258]
  _ = reader.transmit(payment, edit reply) catch error {
    if error is not :unknown(_) { fail error }

    // The card has forgotten its PIN, so this has to be a question that doesn't need it.
    read_last_receipt: [u8; 4] = [0x00, 0xb2, 0x00, 0x00]
    size = reader.transmit(read_last_receipt, edit reply, reconnect: true) catch _ { fail error }
    return reply[..size] == [receipt_number, 0x90, 0x00]
  }

  true
}

const readme: [u8] = embed "../README.md"
const this_file: [u8] = embed "payment.tests"

test "this is the example that the README has" {
  start = readme.find_bytes("// Returns whether the payment was made") else panic("it has moved")
  (example, _) = readme[start..].cut_bytes("```")
  expect this_file.contains(example)
}

const made: List<u8> = [0x90, 0x00]
const declined: List<u8> = [0x69, 0x85]
const refused: List<u8> = [0x69, 0x82]

const reply_is_lost: List<Fault> = [:intact, :restart]
const payment_is_lost: List<Fault> = [:restart]

fn answer(command: [u8], to_payment: List<u8>, to_question: List<u8>) -> List<u8> {
  if command == "pay" { to_payment } else { to_question }
}

// Pays with receipt number 7, on a card that gives these replies.
fn pay_card(to_payment: List<u8>, to_question: List<u8>, faults: List<Fault> = []) -> Bool {
  var slot = SimulatedSlot.new()
  slot.insert(Model { has_crc: true, application: answer(_, to_payment, to_question) })
  var reader = with Slot = edit slot { connected() }
  slot.faults = faults
  with Slot = edit slot { pay(edit reader, "pay", 7) }
}

test "the card's status says whether a payment was made" {
  expect pay_card(made, refused)
  expect not pay_card(declined, refused)
}

test "if that's lost, its last receipt does" {
  expect pay_card(made, [7, 0x90, 0x00], reply_is_lost)
  expect not pay_card(made, [6, 0x90, 0x00], payment_is_lost)
}

test "if the card refuses the question, the outcome stays unknown" {
  expect pay_card(made, refused, reply_is_lost) fails :unknown(:card_restarted)
}
