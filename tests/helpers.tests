import random
import ../simulator { Fault, Model, generations }
import ../smartcard { Decision, Progress, Reader, unwatched }

pub fn command_of(size: Size) -> List<u8> { List.filled_by(size, at => u8((at * 7 + size) % 251)) }

// Sends a command, with room for the echo that a simulated card gives by default.
pub fn ask(
  edit reader: Reader,
  command: [u8],
  time_limit: u64? = none,
  watcher: fn(Progress) -> Decision = unwatched,
  reconnect: Bool = false,
) -> List<u8> {
  var reply = List.filled(command.size + 2, u8(0))
  size = reader.transmit(command, edit reply, time_limit, watcher, reconnect)
  reply.truncate(size)
  reply
}

// The application of a card that gives this reply to every command.
pub fn always_reply(_command: [u8], reply: List<u8>) -> List<u8> { reply }

// Sends a command to such a card.
pub fn reply_to(
  edit reader: Reader,
  command: [u8],
  watcher: fn(Progress) -> Decision = unwatched,
) -> List<u8> {
  var reply = List.filled(258, u8(0))
  size = reader.transmit(command, edit reply, watcher: watcher)
  reply.truncate(size)
  reply
}

pub fn connected() -> Reader {
  var reader = Reader.new()
  _ = reader.connect()
  reader
}

// Stops a command after its first piece, so the card doesn't run it.
pub fn lose_session(edit reader: Reader) {
  expect ask(edit reader, command_of(100), time_limit: 1) fails :not_run(:timed_out)
  expect not reader.is_connected()
}

pub fn random_model(edit rng: random.Rng) -> Model {
  Model {
    ..generations[rng.below(generations.size)],
    speed_code: u8(rng.below(256)),
    is_speed_fixed: rng.chance(0.1),
    extra_guard_bits: u8(rng.below(256)),
    block_size: u8(1 + rng.below(40)),
    wait_code: u8(rng.below(0xa0)),
    time_requests: rng.below(3),
    step_time_requests: if rng.chance(0.2) { 1 } else { 0 },
    time_factor: u8(rng.below(4)),
  }
}

pub fn random_fault(edit rng: random.Rng) -> Fault {
  at = u8(rng.below(256))
  match rng.below(50) {
    0 => :pulled(at)
    1 => :restart
    2..=9 => :lost
    10..=17 => :late
    18..=25 => :crackle
    26..=33 => :bad_parity(at)
    34..=41 => :changed(at)
    else => :dropped(at)
  }
}
