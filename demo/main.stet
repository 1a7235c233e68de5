// A morning at the counter, with a simulated slot in place of a board.

import smartcard { CommandError, Reader }
import smartcard/simulator {
  Fault, Model, SimulatedSlot, Wear, first_generation, second_generation, third_generation,
}
import smartcard/slot { Slot }

data Visitor { story: Str, card: Model, wear: Wear = Wear {}, faults: List<Fault> = [] }

fn sign(command: [u8]) -> List<u8> { concat(["signed ", command]) }

fn advice_for(error: CommandError) -> Str {
  match error {
    :not_run(_) => "It's safe to try again."
    :unknown(_) => "Ask the card what it has signed before you try again."
    :reply_too_long(_) => "Don't try again, since it has been signed."
  }
}

fn describe_line(reader: Reader) -> Text {
  (some(voltage), some(divider)) = (reader.voltage(), reader.divider()) else return "powered down"
  "{voltage.label}, divider {divider.cycles}/{divider.bits}"
}

fn greet(edit reader: Reader) {
  greeting = reader.connect()
  Console.print("  {greeting.label().utf8_lossy()} ({describe_line(reader)})")
}

fn file_return(edit reader: Reader) {
  var reply = [u8(0); 64]
  size = reader.transmit("tax return 2026", edit reply) catch error {
    Console.print("  {error}. {advice_for(error)}")
    return
  }

  Console.print("  {reply[..size].utf8_lossy()} ({describe_line(reader)})")
}

fn main() {
  var visitors = [
    Visitor { story: "A new card", card: third_generation },
    Visitor { story: "An old, slow card", card: Model { ..first_generation, time_requests: 5 } },
    Visitor {
      story: "A scratched card",
      card: third_generation,
      wear: Wear { safe_cycles_per_bit: 100, fast_error_rate: 0.2 },
    },
    Visitor { story: "A reply that gets lost", card: second_generation, faults: [:intact, :lost] },
    Visitor { story: "Someone in a hurry", card: second_generation, faults: [:intact, :pulled(0)] },
  ]

  var board = SimulatedSlot.new(), reader = Reader.new()
  for edit visitor in visitors {
    Console.print(visitor.story)
    visitor.card.application = sign
    board.insert(visitor.card)
    with Slot = edit board { greet(edit reader) }
    (board.wear, board.faults) = (visitor.wear, visitor.faults)
    with Slot = edit board { file_return(edit reader) }
    Console.print("  commands that the card ran: {board.commands_run.size}")
  }
}
