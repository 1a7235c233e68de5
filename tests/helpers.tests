import random
import ../simulator { Fault, Model, generations }
import ../slot { Slot, Voltage }
import ../smartcard { Decision, Progress, Reader, unwatched }

pub fn command_of(size: Size) -> List<u8> { List.filled_by(size, at => u8((at * 7 + size) % 251)) }

// This many frames in a row are lost. The default is enough to fail a call.
pub fn silence(count: Size = 100) -> List<Fault> { List.filled(count, Fault.lost) }

// This many frames in a row have a byte with bad parity. By default, that leaves a greeting's mark.
pub fn spoiled(count: Size, at: u8 = 3) -> List<Fault> { List.filled(count, Fault.bad_parity(at)) }

// Every try that the default options allow at one voltage.
pub fn eight(voltage: Voltage) -> List<Voltage> { List.filled(8, voltage) }

// A watcher that takes this long to say go on.
pub fn dawdle(_progress: Progress, cycles: Int = 5_000) -> Decision {
  Slot.wait(cycles)
  :go_on
}

// A watcher that says stop once it's told of this many cycles.
pub fn stop_after(progress: Progress, cycles: u64) -> Decision {
  if progress.cycles_used < cycles { :go_on } else { :stop }
}

// Room for 256 bytes of data and a status.
pub const ample_room: Size = 258

// Sends a command. Unless it's given a `room`, it has just enough for a simulated card's echo.
pub fn ask(
  edit reader: Reader,
  command: [u8],
  time_limit: u64? = none,
  watcher: fn(Progress) -> Decision = unwatched,
  reconnect: Bool = false,
  room: Size? = none,
) -> List<u8> {
  var reply = List.filled(room else (command.size + 2), u8(0))
  size = reader.transmit(command, edit reply, time_limit, watcher, reconnect)
  reply.truncate(size)
  reply
}

// The application of a card that gives this reply to every command.
pub fn always_reply(_command: [u8], reply: List<u8>) -> List<u8> { reply }

pub fn connected() -> Reader {
  var reader = Reader.new()
  _ = reader.connect()
  reader
}

// Stops a command after its first piece, so the card doesn't run it.
pub fn lose_session(edit reader: Reader) {
  expect ask(edit reader, command_of(100), time_limit: 1) fails :not_run(:timed_out)
  expect not reader.is_connected()
}

pub fn random_model(edit rng: random.Rng) -> Model {
  Model {
    ..generations[rng.below(generations.size)],
    speed_code: u8(rng.below(256)),
    is_speed_fixed: rng.chance(0.1),
    extra_guard_bits: u8(rng.below(256)),
    block_size: u8(1 + rng.below(40)),
    wait_code: u8(rng.below(0xa0)),
    time_requests: rng.below(3),
    step_time_requests: if rng.chance(0.2) { 1 } else { 0 },
    time_factor: u8(rng.below(4)),
  }
}

pub fn random_fault(edit rng: random.Rng) -> Fault {
  at = u8(rng.below(256))
  match rng.below(50) {
    0 => :pulled(at)
    1 => :restart
    2..=9 => :lost
    10..=17 => :late
    18..=25 => :crackle
    26..=33 => :bad_parity(at)
    34..=41 => :changed(at)
    else => :dropped(at)
  }
}
