// The chip in a simulated card, from one reset to the next.

import ../slot { Divider, opening_divider }
import ./model { Model, decode_divider, plain_xor }

// A frame that the card sends, and the cycles before its first byte and between its bytes.
pub data Answer {
  frame: List<u8>,
  divider: Divider = opening_divider,
  delay: Int = 9600 * 372,
  gap: Int = 9600 * 372,
}

pub type Card { model: Model, pub readonly divider: Divider }

pub fn Card.new(model: Model) -> Card {
  Card { model, divider: if model.is_speed_fixed { model.fastest() } else { opening_divider } }
}

pub fn Card.hear_break(edit self) {
  if not @model.is_speed_fixed { @divider = opening_divider }
}

// `is_sound` is false if any of the frame's bytes was unreadable.
pub fn Card.hear(edit self, frame: [u8], is_sound: Bool) -> Answer? {
  if not is_sound { return none }
  @hear_offer(frame)
}

fn Card.hear_offer(edit self, frame: [u8]) -> Answer? {
  [0xff, 0x11, code, _] = frame else return none
  if plain_xor(frame) != 0 or @model.is_speed_fixed or @divider != opening_divider { return none }
  divider = try decode_divider(code)
  fastest = @model.fastest()
  if divider.cycles > fastest.cycles or divider.bits > fastest.bits or @model.refuses.has(divider) {
    return Answer { frame: [0xff, 0x01, 0xfe] }
  }

  @divider = divider
  Answer { frame }
}
