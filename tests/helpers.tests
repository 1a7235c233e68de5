import ../smartcard { Decision, Progress, Reader, unwatched }

pub fn command_of(size: Size) -> List<u8> { List.filled_by(size, at => u8((at * 7 + size) % 251)) }

// Sends a command, with room for the echo that a simulated card gives by default.
pub fn ask(
  edit reader: Reader,
  command: [u8],
  time_limit: u64? = none,
  watcher: fn(Progress) -> Decision = unwatched,
) -> List<u8> {
  var reply = List.filled(command.size + 2, u8(0))
  size = reader.transmit(command, edit reply, time_limit, watcher)
  reply.truncate(size)
  reply
}

pub fn connected() -> Reader {
  var reader = Reader.new()
  _ = reader.connect()
  reader
}
