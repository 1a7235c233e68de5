// The failures that applications see.

pub table ConnectError | message: Str {
  no_card              | "there's no card in the slot"
  card_removed         | "the card was removed"
  no_greeting          | "the card is silent at every voltage"
  damaged_greeting     | "the card's greeting is unreadable"
  unsupported_card     | "the card uses a protocol that this driver doesn't"
  no_common_voltage    | "the card doesn't answer at a voltage that it accepts"
  no_common_speed      | "the card's speed is fixed at one that the reader doesn't support"
}

ConnectError is Shown {
  fn text(self) -> Text { @message }
}
