// Quick plans for reports whose fields are all in the payload's first word, with at most one run of
// buttons and no overflow marker.

import ../events { Axis, Button, Event }
import ./bit_field { Shift, WordField }
import ./layout { Layout }
import ./positions { Positions }
import ./strip { Step, Strip }

const max_distances = 4
const max_positions = 3

// A mouse's report, whose axes are all signed distances.
pub type Pointer {
  size: u8,
  distances: [Distance; max_distances],
  pub readonly buttons: Strip,

  // The distances after the first two are mostly wheels, and mostly still. These two shifts cut out
  // the bits that they span, so that one test can skip them.
  wheels_up: Shift,
  wheels_down: Shift,
}
  // No field lies beyond the end of the payload.
  claim @buttons.fits(@size), every each in @distances { each.sign == 0 or each.bits.fits(@size) }

// `sign` is -1 for an axis that runs backward. It's 0 for a spare, which then never moves, so that
// every pointer takes the same steps.
data Distance { axis: Axis, bits: WordField, sign: i8 }

// A pedal's or a headset's report, whose axes, if it has any, are all positions.
pub type Panel { size: u8, positions: [Position?; max_positions], pub readonly buttons: Strip }
  claim @buttons.fits(@size)
  claim every entry in @positions {
    if entry is some(position) { position.bits.fits(@size) }
  }

data Position { axis: Axis, bits: WordField, is_signed: Bool, is_inverted: Bool }

pub fn Pointer.of(layout: Layout) -> Pointer? {
  claim if result is some(plan) { plan.buttons.is_at_rest() }

  if layout.marker is not none { return none }
  spare = Distance { axis: :x, bits: WordField { up: 0, down: 63 }, sign: 0 }
  var distances = [spare; max_distances], count = 0, buttons = Strip()
  for extraction in layout.extractions {
    match extraction.meaning {
      :buttons(first) => if not buttons.add(first, extraction.bits) { return none }
      :distance(axis) | :reversed_distance(axis) => {
        if count == max_distances or not extraction.bits.is_signed { return none }
        sign: i8 = if extraction.meaning is :distance(_) { 1 } else { -1 }
        distances[count] = Distance { axis, bits: try extraction.bits.in_word(), sign }
        count += 1
      }
      :key(_) | :position(_) => return none
    }
  }

  first = distances[2].bits
  last = distances[max(count - 1, 2)].bits
  wheels_down = try Shift.of(Int(last.up) + first.down - first.up)
  Pointer { size: layout.size, distances, buttons, wheels_up: last.up, wheels_down }
}

pub inline fn Pointer.step(edit self, payload: [u8], word: u64, emit: fn(Event)) -> Step {
  claim (result is :too_short) == (payload.size < @size)
  claim every button: Button {
    Int(@buttons.holds(button)) == Int((old @buttons).holds(button)) + result.adds(button)
  }

  if payload.size < @size { return :too_short }
  @distances[0].announce(word, emit)
  @distances[1].announce(word, emit)
  if (word <<% @wheels_up) >> @wheels_down != 0 {
    for i in 2..max_distances { @distances[i].announce(word, emit) }
  }

  @buttons.step(word)
}

pub fn Pointer.store(edit self, word: u64) { @buttons.store(word) }

inline fn Distance.announce(self, word: u64, emit: fn(Event)) {
  moved = @bits.signed(word) * @sign
  if moved != 0 { emit(:moved_by(@axis, moved)) }
}

pub fn Panel.of(layout: Layout) -> Panel? {
  claim if result is some(plan) { plan.buttons.is_at_rest() }

  if layout.marker is not none { return none }
  var positions: [Position?; max_positions] = [none; max_positions]
  var count = 0, buttons = Strip()
  for extraction in layout.extractions {
    bits = extraction.bits
    match extraction.meaning {
      :buttons(first) => if not buttons.add(first, bits) { return none }
      :position(axis) => {
        if count == max_positions { return none }
        positions[count] = Position {
          axis,
          bits: try bits.in_word(),
          is_signed: bits.is_signed,
          is_inverted: bits.is_inverted,
        }

        count += 1
      }
      :key(_) | :distance(_) | :reversed_distance(_) => return none
    }
  }

  Panel { size: layout.size, positions, buttons }
}

pub inline fn Panel.step(
  edit self,
  payload: [u8],
  word: u64,
  edit positions: Positions,
  emit: fn(Event),
) -> Step {
  claim (result is :too_short) == (payload.size < @size)
  claim every button: Button {
    Int(@buttons.holds(button)) == Int((old @buttons).holds(button)) + result.adds(button)
  }

  if payload.size < @size { return :too_short }
  for entry in @positions {
    position = entry else break
    positions.update(position.axis, position.read(word), emit)
  }

  @buttons.step(word)
}

pub fn Panel.store(edit self, word: u64) { @buttons.store(word) }

inline fn Position.read(self, word: u64) -> Int {
  bits = if @is_inverted { ~word } else { word }
  if @is_signed { @bits.signed(bits) } else { @bits.unsigned(bits) }
}
