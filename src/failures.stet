// The failures that applications see.

pub table ConnectError | message: Str {
  no_card              | "there's no card in the slot"
  card_removed         | "the card was removed"
  no_greeting          | "the card is silent at every voltage that it may be given"
  damaged_greeting     | "the card's greeting is unreadable"
  unsupported_card     | "the card uses a protocol that this driver doesn't"
  no_common_voltage    | "the card doesn't answer at a voltage that it accepts"
  no_common_speed      | "the card's speed is fixed at one that the reader doesn't support"
  no_session           | "the card greeted, but didn't open a session"
  cancelled            | "the application cancelled it"
  timed_out            | "the time limit was reached"
}

ConnectError is Shown {
  fn text(self) -> Text { @message }
}

// Why a command got no reply.
pub table Cause     | message: Str {
  not_connected     | "there's no session"
  card_removed      | "the card was removed"
  card_silent       | "the card stopped answering"
  card_restarted    | "the card restarted, and has forgotten the session"
  too_slow          | "the card asked for more time more often than max_time_requests allows"
  poor_contact      | "the contacts are too poor"
  protocol_error    | "the card broke the protocol"
  cancelled         | "the application cancelled it"
  timed_out         | "the time limit was reached"

  // These are only for a command that couldn't get its session back.
  no_card           | ConnectError.no_card.message
  no_greeting       | ConnectError.no_greeting.message
  damaged_greeting  | ConnectError.damaged_greeting.message
  unsupported_card  | ConnectError.unsupported_card.message
  no_common_voltage | ConnectError.no_common_voltage.message
  no_common_speed   | ConnectError.no_common_speed.message
  no_session        | ConnectError.no_session.message
}

// Says first what became of the command, since that decides whether it's safe to send it again.
pub type CommandError =
  | not_run(Cause)
  | unknown(Cause)        // It ran once or not at all.
  | reply_too_long(Size)  // It ran, and its reply had this size. The caller has the part that fit.

CommandError is Shown {
  fn text(self) -> Text {
    match self {
      :not_run(cause) => "the command didn't run: {cause.message}"
      :unknown(cause) => "the command's outcome is unknown: {cause.message}"
      :reply_too_long(size) => "the command ran, but its reply of {size} bytes didn't fit"
    }
  }
}

expect "{ConnectError.no_card}" == "there's no card in the slot"
expect "{CommandError.not_run(:card_removed)}" == "the command didn't run: the card was removed"

expect "{CommandError.unknown(:card_removed)}"
  == "the command's outcome is unknown: the card was removed"

expect "{CommandError.not_run(:no_card)}" == "the command didn't run: there's no card in the slot"
