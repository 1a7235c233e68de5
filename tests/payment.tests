// The README's example of a payment, which applications copy.

import ../simulator { Fault, Model, SimulatedSlot }
import ../slot { Slot }
import ../smartcard { CommandError, Reader }
import ./helpers { connected, silence }

// Returns whether the payment was made, if the card has said so. If this fails as `unknown`, that
// still isn't known. The receipt number has to differ from the card's last one.
fn pay(edit reader: Reader, payment: [u8], receipt_number: u8) -> Bool {
  var reply = [u8(0); 258]
  size = reader.transmit(payment, edit reply) catch error {
    match error {
      :not_run(_) => fail error
      :unknown(_) => return has_receipt(edit reader, receipt_number) else fail error
      :reply_too_long(_) => fail CommandError.unknown(:protocol_error)
    }
  }

  match reply[..size] {
    [.., 0x90, 0x00] => true
    [0x69, 0x85] => false
    else => fail CommandError.unknown(:protocol_error)
  }
}

// Returns none if the card doesn't say. A refusal isn't a no.
fn has_receipt(edit reader: Reader, number: u8) -> Bool? {
  // The card has forgotten its PIN, so this has to be a question that doesn't need it.
  read_last_receipt: [u8; 4] = [0x00, 0xb2, 0x00, 0x00]
  var reply = [u8(0); 3]
  size = reader.transmit(read_last_receipt, edit reply, reconnect: true) catch _ { return none }
  [last_number, 0x90, 0x00] = reply[..size] else return none
  last_number == number
}

const readme: [u8] = embed "../README.md"
const this_file: [u8] = embed "payment.tests"

test "this is the example that the README has" {
  start = readme.find_bytes("// Returns whether the payment was made") else panic("it has moved")
  (example, _) = readme[start..].cut_bytes("```")
  expect this_file.contains(example)
}

const made: List<u8> = [0x90, 0x00]
const declined: List<u8> = [0x69, 0x85]
const refused: List<u8> = [0x69, 0x82]

const reply_is_lost: List<Fault> = [:intact, :restart]
const payment_is_lost: List<Fault> = [:restart]

fn answer(command: [u8], to_payment: List<u8>, to_question: List<u8>) -> List<u8> {
  if command == "pay" { to_payment } else { to_question }
}

// Pays with receipt number 7, on a card that gives these replies.
fn pay_card(to_payment: List<u8>, to_question: List<u8>, faults: List<Fault> = []) -> Bool {
  var slot = SimulatedSlot.new()
  slot.insert(Model { has_crc: true, application: answer(_, to_payment, to_question) })
  var reader = with Slot = edit slot { connected() }
  slot.faults = faults
  with Slot = edit slot { pay(edit reader, "pay", 7) }
}

test "the card's status says whether a payment was made" {
  expect pay_card(made, refused)
  expect not pay_card(declined, refused)
}

test "if that's lost, its last receipt does" {
  expect pay_card(made, [7, 0x90, 0x00], reply_is_lost)
  expect not pay_card(made, [6, 0x90, 0x00], payment_is_lost)
}

test "if the card refuses the question, the outcome stays unknown" {
  expect pay_card(made, refused, reply_is_lost) fails :unknown(:card_restarted)
}

// Some replies to each command, and what each says about whether the payment was made.
const payment_replies: List<(List<u8>, Bool?)> = [
  (made, true),
  ([1, 2, 0x90, 0x00], true),
  (declined, false),
  ([0x65, 0x81], none),
  ([0x90, 0x00, 0x6f, 0x00], none),
  ([0x90], none),
  ([], none),
  (List.filled(300, u8(0)), none),
]

const question_replies: List<(List<u8>, Bool?)> = [
  ([7, 0x90, 0x00], true),
  ([6, 0x90, 0x00], false),
  (made, none),
  (declined, none),
  ([7, 0x62, 0x81], none),
  ([6, 0x62, 0x81], none),
  ([6, 7, 0x90, 0x00], none),
  ([], none),
  (List.filled(300, u8(0)), none),
]

test "it says just what the card has said, and otherwise fails as unknown" {
  (to_payment, status_says) = each(payment_replies)
  (to_question, receipt_says) = each(question_replies)
  (faults, said) = each<(List<Fault>, Bool?)>(
    ([], status_says),
    (reply_is_lost, receipt_says),
    (payment_is_lost, receipt_says),
    (silence(), none),
  )

  if said is some(is_made) {
    expect pay_card(to_payment, to_question, faults) == is_made
  } else {
    expect pay_card(to_payment, to_question, faults) fails :unknown(_)
  }
}
