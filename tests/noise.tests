// Stray bytes that come while a card is working.

import random
import ../simulator { Fault, Model, SimulatedSlot, Stray, echo, first_generation }
import ../slot { Slot }
import ../smartcard { Options, Reader }
import ./helpers { ask, command_of, connected, random_model, silence, stop_after }
import ./recorder { Recorder }

with Slot = SimulatedSlot.new()

const second: u64 = 4_000_000

// It asks for 364 seconds, and answers 60 seconds after the grant.
const slow_card = Model {
  ..first_generation,
  time_requests: 1,
  time_factor: 255,
  answer_delay: 941_177,
}

// From the start of "sign" to the end of the grant: 8 bytes out, 5 in, the silence and 5 out.
const grant_time: u64 = 941_177 + (8 * 14 + 5 * 10 + 5 * 8203 + 5 * 14) * 372

fn strays_every_two_seconds(start: u64, count: Size) -> List<Stray> {
  List.filled_by(count, index => Stray { at: start + 2 * second * u64(index + 1) })
}

test "stray bytes don't cut the power to a card that's working in its granted time" {
  Slot.insert(slow_card)
  var reader = connected()
  Slot.strays = strays_every_two_seconds(Slot.clock + grant_time, 29)
  expect ask(edit reader, "sign") == echo("sign")
  expect Slot.commands_run.size == 1 and Slot.strays == []
}

test "a time limit still does" {
  Slot.insert(slow_card)
  var reader = connected()
  start = Slot.clock
  Slot.strays = strays_every_two_seconds(start + grant_time, 29)
  expect ask(edit reader, "sign", 160_000_000) fails :unknown(:timed_out)
  expect 160_000_000 <= Slot.clock - start <= 160_400_000
}

test "and so does a watcher that says stop" {
  Slot.insert(slow_card)
  var reader = connected()
  start = Slot.clock
  Slot.strays = strays_every_two_seconds(start + grant_time, 29)
  expect ask(edit reader, "sign", watcher: told => stop_after(told, 160_000_000)) fails :unknown(
    :cancelled
  )
  expect 160_000_000 <= Slot.clock - start <= 160_800_000
  expect Slot.commands_run == [copy "sign".bytes] and Slot.supply is none
}

test "a card that never answers fails after its time, though the noise goes on" {
  Slot.insert(slow_card)
  var reader = connected()
  granted_at = Slot.clock + grant_time
  Slot.faults = [Fault.intact, :intact, :intact] + silence(1000)
  Slot.strays = strays_every_two_seconds(granted_at, 1000)
  expect ask(edit reader, "sign") fails :unknown(:poor_contact)
  expect 364 * second <= Slot.clock - granted_at <= 400 * second
}

test "nor do bursts of four zeros, whether or not they count as a block" {
  Slot.insert(slow_card)
  var reader = connected()

  // After this, an empty piece with number 0 isn't the reply.
  _ = ask(edit reader, "sign")
  moments = strays_every_two_seconds(Slot.clock + grant_time, 29).map(stray => stray.at)
  Slot.strays = moments.flat_map(at => List.filled(4, Stray { at, value: 0 }))
  expect ask(edit reader, "sign") == echo("sign")
}

test "a burst that runs into a slow card's answer doesn't have the reader give up in its pauses" {
  // Its byte wait is over 30 block waits. The reader stops skipping noise after 260 bytes.
  Slot.insert(Model { wait_code: 0x0f })
  var reader = connected()
  Slot.strays = List.filled(257, Stray { at: Slot.clock + 100_000 })
  expect ask(edit reader, "sign") == echo("sign")
}

// One turn of a command that's chained both ways, on a card of any kind. The card's time for it
// starts when the reader's block has ended.
data Scene {
  card: Model,
  options: Options,
  index: Size = 0,
  is_grant: Bool = false,
  block_ended_at: u64 = 0,
}

const command: List<u8> = command_of(40)

// Returns the reply, or none if the command fails.
fn Scene.play(self, take faults: List<Fault>, take strays: List<Stray>) -> (List<u8>?, Recorder) {
  var slot = SimulatedSlot.new(), reader = Reader.new(@options), recorder = Recorder {}
  slot.insert(@card)
  with Slot = edit slot { _ = reader.connect() }
  (slot.faults, slot.strays) = (faults, strays)
  reply: List<u8>? = with Slot = edit slot, Slot = edit recorder {
    ask(edit reader, command)
  } catch _ {
    none
  }

  (reply, recorder)
}

fn Scene.block_wait(self) -> Int { 2.pow(@card.wait_code / 16) * 960 * 372 }

fn Scene.factor(self) -> Int {
  if @is_grant { max(@card.time_factor, 1) } else { 1 }
}

fn random_scene(edit rng: random.Rng, options: Options) -> Scene {
  var scene = Scene { card: random_model(edit rng), options }
  scene.card.speed_code = [u8(0x11), 0x18, 0x96][rng.below(3)]
  scene.card.time_factor = u8(rng.below(256))
  scene.card.answer_delay = 1 + rng.below(scene.block_wait())
  blocks = scene.play([], []).1.blocks()
  scene.index = rng.below(blocks.size)
  block = blocks[scene.index]
  (scene.is_grant, scene.block_ended_at) = (block.is_grant(), block.end)
  scene
}

// Up to 400 strays, within this long of the turn's start. None could start a block.
fn Scene.random_strays(self, edit rng: random.Rng, cycles: Int) -> List<Stray> {
  spread = 1 + (cycles - 1) / 2.pow(rng.below(6))
  moments = List.filled_by(rng.below(400), _ => @block_ended_at + u64(rng.below(spread)))
  moments.sorted().map(at => Stray { at, value: if rng.chance(0.5) { 0x55 } else { none } })
}

test "whatever noise comes while a card works, at any step, its reply gets through" (seed: u64) {
  var rng = random.new(seed)
  for _ in 0..5 {
    scene = random_scene(edit rng, Options {})
    work = (scene.card.answer_delay else panic("it has one")) * scene.factor()
    expect scene.play([], scene.random_strays(edit rng, work)).0 == echo(command)
  }
}

test "a card that isn't heard again keeps its power for all the time that it was given" (
  seed: u64,
) {
  var rng = random.new(seed)
  for _ in 0..5 {
    scene = random_scene(edit rng, Options { block_tries: 1 + rng.below(12) })
    given = scene.block_wait() * scene.factor()
    faults = List.filled(2 * scene.index + 1, Fault.intact) + silence(2000)
    (reply, recorder) = scene.play(faults, scene.random_strays(edit rng, 4 * given))
    expect reply is none and recorder.powered_down_at >= scene.block_ended_at + u64(given)

    // Any later block may be the first that the card has heard.
    expect recorder.blocks()
      .all(block => recorder.powered_down_at >= block.end + u64(scene.block_wait()))
  }
}
