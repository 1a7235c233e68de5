// Times the longest replies on each generation of card. The times include the simulator's work.

import smartcard { Reader, max_reply_size }
import smartcard/simulator { SimulatedSlot, Wear, echo, generations }
import smartcard/slot { Slot }

const rounds = 100

fn main() {
  command = List.filled_by(max_reply_size - 2, at => u8(at % 251))
  var reply = List.filled(max_reply_size, u8(0))
  for card in generations {
    var board = SimulatedSlot.new(), reader = Reader.new()
    board.insert(card)
    board.wear = Wear { error_rate: 0.001 }
    start = Clock.monotonic()
    with Slot = edit board {
      _ = reader.connect()
      for _ in 0..rounds {
        size = reader.transmit(command, edit reply)
        if reply[..size] != echo(command) { panic("the reply is wrong") }
      }
    }

    nanoseconds = (Clock.monotonic() - start).micros() * 1000
    Console.print("{card.label}: {nanoseconds / (rounds * (command.size + reply.size))} ns a byte")
  }
}
