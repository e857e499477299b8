// The quick plan for a keyboard that has a bit for each key, in a payload of at least one word.

import ../events { Button }
import ./bit_field { BitField, word_at }
import ./buttons { ButtonList }
import ./held { Tally }
import ./layout { Layout, axes_in }
import ./marker { WordMarker, marker_is_exact }
import ./strip { Step, Strip }

// That's enough for the modifiers and a whole page of keys.
const strip_count = 5

pub type Bitmap {
  pub readonly layout: ProofOnly<Layout>,
  size: u8,
  marker_start: u8,
  marker: WordMarker,
  starts: [u8; strip_count],     // The byte at which each strip's word starts.
  strips: [Strip; strip_count],  // These are in the order of the fields. Any spare ones are empty.
}
  // No word reaches past the end of the payload.
  where marker_start + 8 <= size, every start in starts { start + 8 <= size }
  claim @size == @layout.size, @layout.axes().is_empty()
  claim WordMarker.of(@layout, @marker_start) == @marker

pub spec fn Bitmap.holders(self, button: Button) -> Int {
  @strips.count(strip => strip.holds(button))
}

pub fn Bitmap.of(layout: Layout) -> Bitmap? {
  claim if result is some(plan) { plan.layout == layout }
  claim if result is some(plan) {
    every button: Button { plan.holders(button) == 0 }
  }

  if layout.size < 8 { return none }
  var starts = [u8(0); strip_count], strips = [Strip(); strip_count], last = 0
  for done, extraction in layout.extractions {
    invariant axes_in(layout.extractions[..done]).is_empty()
    invariant every strip in strips { strip.is_at_rest() }

    :buttons(first) = extraction.meaning else return none
    if strips[last].add(first, extraction.bits, starts[last]) { continue }

    // The run doesn't fit whole, so it fills this strip a button at a time, and then the next.
    for i in 0..extraction.bits.width {
      invariant every strip in strips { strip.is_at_rest() }

      button = Button { ..first, code: u8(first.code + i) }
      bit = BitField { ..extraction.bits, offset: u16(extraction.bits.offset + i), width: 1 }
      if strips[last].add(button, bit, starts[last]) { continue }
      last += Int(not strips[last].is_empty())
      if last == strip_count { return none }
      starts[last] = word_start(bit, layout.size)
      if not strips[last].add(button, bit, starts[last]) { return none }
    }
  }

  marker_start = if layout.marker is some(marker) {
    word_start(marker.bits, layout.size)
  } else {
    0
  }

  marker = try WordMarker.of(layout, marker_start)
  Bitmap { layout: proof_only(layout), size: layout.size, marker_start, marker, starts, strips }
}

// Returns the start of the last word of the payload that has the field's first bit.
fn word_start(bits: BitField, size: u8) -> u8 {
  require size >= 8

  u8(min(bits.offset / 8, u16(size - 8)))
}

pub inline fn Bitmap.step(edit self, payload: [u8]) -> Step {
  claim result.outcome() == @layout.outcome(payload)
  claim every button: Button {
    @holders(button) == (old self).holders(button) + result.adds(button)
  }

  if payload.size < @size { return :too_short }
  marker_word = word_at(payload, @marker_start)
  proof marker_is_exact(@marker, @layout, marker_word, payload, @marker_start)
  if @marker.is_set(marker_word) { return :overflow }

  // Which strip has changed can't be predicted, so it's found without a branch.
  var changed_count = 0, changed = 0
  for i in 0..strip_count {
    has_changed = @strips[i].changes(payload.load_le64(@starts[i])) != 0
    changed_count += Int(has_changed)
    changed = if has_changed { i } else { changed }
  }

  if changed_count > 1 { return :several }
  @strips[changed].step(payload.load_le64(@starts[changed]))
}

pub fn Bitmap.store(edit self, payload: [u8]) {
  if payload.size < @size { return }  // The step has already refused such a report.
  for i in 0..strip_count { @strips[i].store(payload.load_le64(@starts[i])) }
}

pub inline fn Bitmap.list_down(self, edit list: ButtonList) {
  require list.size == 0
  claim every button: Button { list.count(button) == @holders(button) }

  for done, strip in @strips {
    invariant list.size <= 2 * done
    invariant every button: Button {
      list.count(button) == @strips[..done].count(each => each.holds(button))
    }

    strip.list_down(edit list)
  }
}

// This is quicker than counting what `list_down` gives.
pub inline fn Bitmap.add_to(self, edit tally: Tally) {
  claim tally.lifted == old tally.lifted
  claim every button: Button { tally.adds(old tally, button, @holders(button)) }

  for done, strip in @strips {
    invariant every button: Button {
      tally.adds(old tally, button, @strips[..done].count(each => each.holds(button)))
    }

    tally.add(strip.down_in(tally.lifted.index))
  }
}
