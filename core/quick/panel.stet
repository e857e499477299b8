// The quick plan for pedals or a headset: at most one run of buttons and a few positions, all in
// the payload's first word, with no overflow marker.

import ../../events { Axis, Event }
import ../axes { Axes, with_moves }
import ../bit_field { WordField, first_word, is_word_at, word_field_is_exact }
import ../layout { Extraction, Layout, axes_in }
import ./step { Step }
import ./strip { Strip }

const max_positions = 3

pub type Panel {
  pub readonly layout: ProofOnly<Layout>,
  size: u8,
  positions: [Position?; max_positions],
  pub readonly buttons: Strip,
}
  claim @buttons.fits(@size)
  claim every entry in @positions {
    if entry is some(position) { position.bits.fits(@size) }
  }
  claim @size == @layout.size, @layout.marker is none, are_positions(@positions, @layout.axes())
  claim @buttons.stands_for(@layout.extractions)

data Position { axis: Axis, bits: WordField, is_signed: Bool, is_inverted: Bool }

spec fn are_positions(positions: [Position?], axes: [Extraction]) -> Bool {
  axes.size <= positions.size and every i, entry in positions {
    if entry is some(position) {
      i < axes.size and position.stands_for(axes[i])
    } else {
      i >= axes.size
    }
  }
}

spec fn Position.stands_for(self, field: Extraction) -> Bool {
  field.meaning == :position(@axis)
    and field.bits.in_word() == @bits
    and (field.bits.is_signed, field.bits.is_inverted) == (@is_signed, @is_inverted)
}

pub fn Panel.of(layout: Layout) -> Panel? {
  claim if result is some(plan) { plan.layout == layout and plan.buttons.is_at_rest() }

  if layout.marker is not none { return none }
  var positions: [Position?; max_positions] = [none; max_positions]
  var count = 0, buttons = Strip()
  for done, extraction in layout.extractions {
    spec found = axes_in(layout.extractions[..done])

    invariant buttons.stands_for(layout.extractions[..done])
    invariant count == found.size, are_positions(positions, found)

    bits = extraction.bits
    match extraction.meaning {
      :buttons(first) => if not buttons.add(first, bits) { return none }
      :position(axis) => {
        if count == max_positions { return none }
        positions[count] = Position {
          axis,
          bits: try bits.in_word(),
          is_signed: bits.is_signed,
          is_inverted: bits.is_inverted,
        }

        count += 1
      }
      :key(_) | :distance(_) | :reversed_distance(_) => return none
    }
  }

  Panel { layout: proof_only(layout), size: layout.size, positions, buttons }
}

pub inline fn Panel.step(
  edit self,
  payload: [u8],
  word: u64,
  edit axes: Axes,
  emit: fn(Event),
) -> Step {
  spec is_first_word = is_word_at(word, payload, 0)

  claim result.suits(@layout, payload, word, old axes, axes)
  claim @buttons.has_stepped(old @buttons, result, @layout, payload, word)

  if payload.size < @size { return :too_short }
  spec fields = @layout.axes()
  for done, entry in @positions {
    invariant if is_first_word and axes.has_table() {
      axes.history.events == with_moves(old axes.history.events, fields[..done], payload)
    }

    position = entry else break
    proof if is_first_word {
      word_field_is_exact(fields[done].bits, position.bits, word, payload, 0)
    }

    axes.move_to(position.axis, position.read(word), emit)
  }

  @buttons.step(word)
}

pub fn Panel.store(edit self, payload: [u8]) {
  claim @buttons.remembers(@layout, payload)

  word = first_word(payload)
  @buttons.store(word)
}

inline fn Position.read(self, word: u64) -> Int {
  bits = if @is_inverted { ~word } else { word }
  if @is_signed { @bits.signed(bits) } else { @bits.unsigned(bits) }
}
