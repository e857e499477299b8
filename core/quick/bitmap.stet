// The quick plan for a keyboard that has a bit for each key, in a payload of at least one word.

import ../../events { Button }
import ../bit_field { BitField, word_at }
import ../buttons { ButtonList }
import ../held { Tally }
import ../layout { Layout, any_shows, axes_in, run_shows }
import ./marker { WordMarker, marker_is_exact }
import ./step { Step }
import ./strip { Strip }

// That's enough for the modifiers and a whole page of keys.
const strip_count = 5

pub type Bitmap {
  pub readonly layout: ProofOnly<Layout>,
  size: u8,
  marker_start: u8,
  marker: WordMarker,
  starts: [u8; strip_count],     // The byte at which each strip's word starts.
  strips: [Strip; strip_count],  // These are in the order of the fields. Any spare ones are empty.
}
  // No word reaches past the end of the payload.
  where marker_start + 8 <= size, every start in starts { start + 8 <= size }
  claim @size == @layout.size, @layout.axes().is_empty()
  claim WordMarker.of(@layout, @marker_start) == @marker
  claim every payload: List<u8> {
    every button: Button {
      any_finds(@strips, @starts, payload, button) == @layout.shows(payload, button)
    }
  }

spec fn any_finds(
  strips: [Strip; strip_count],
  starts: [u8; strip_count],
  payload: [u8],
  button: Button,
) -> Bool {
  any i in 0..strip_count { strips[i].finds(payload, starts[i], button) }
}

pub spec fn Bitmap.holders(self, button: Button) -> Int {
  @strips.count(strip => strip.holds(button))
}

pub fn Bitmap.of(layout: Layout) -> Bitmap? {
  claim if result is some(plan) { plan.layout == layout }
  claim if result is some(plan) {
    every button: Button { plan.holders(button) == 0 }
  }

  if layout.size < 8 { return none }
  var starts = [u8(0); strip_count], strips = [Strip(); strip_count], last = 0
  for done, extraction in layout.extractions {
    invariant axes_in(layout.extractions[..done]).is_empty()
    invariant every later in last + 1..strip_count { strips[later].is_empty() }
    invariant every payload: List<u8> {
      every button: Button {
        any_finds(strips, starts, payload, button)
          == any_shows(layout.extractions[..done], payload, button)
      }
    }

    invariant every strip in strips { strip.is_at_rest() }

    :buttons(first) = extraction.meaning else return none
    if strips[last].add(first, extraction.bits, starts[last]) { continue }

    // The run doesn't fit whole, so it fills this strip a button at a time, and then the next.
    for i in 0..extraction.bits.width {
      invariant every later in last + 1..strip_count { strips[later].is_empty() }
      invariant every payload: List<u8> {
        every each: Button {
          is_added = each.code < first.code + i and run_shows(first, extraction.bits, payload, each)
          any_finds(strips, starts, payload, each)
            == (is_added or any_shows(layout.extractions[..done], payload, each))
        }
      }

      invariant every strip in strips { strip.is_at_rest() }

      button = Button { ..first, code: u8(first.code + i) }
      bit = BitField { ..extraction.bits, offset: u16(extraction.bits.offset + i), width: 1 }
      if strips[last].add(button, bit, starts[last]) { continue }
      last += Int(not strips[last].is_empty())
      if last == strip_count { return none }
      starts[last] = word_start(bit, layout.size)
      if not strips[last].add(button, bit, starts[last]) { return none }
    }
  }

  marker_start = if layout.marker is some(marker) {
    word_start(marker.bits, layout.size)
  } else {
    0
  }

  marker = try WordMarker.of(layout, marker_start)
  Bitmap { layout: proof_only(layout), size: layout.size, marker_start, marker, starts, strips }
}

// Returns the start of the last word of the payload that has the field's first bit.
fn word_start(bits: BitField, size: u8) -> u8 {
  require size >= 8

  u8(min(bits.offset / 8, u16(size - 8)))
}

pub inline fn Bitmap.step(edit self, payload: [u8]) -> Step {
  claim result.outcome() == @layout.outcome(payload)
  claim if result.is_remembered() {
    every button: Button { (@holders(button) > 0) == @layout.shows(payload, button) }
  }

  claim every button: Button {
    @holders(button) == (old self).holders(button) + result.adds(button)
  }

  if payload.size < @size { return :too_short }
  marker_word = word_at(payload, @marker_start)
  proof marker_is_exact(@marker, @layout, marker_word, payload, @marker_start)
  if @marker.is_set(marker_word) { return :overflow }
  proof strips_show(self, payload)

  // Which strip has changed can't be predicted, so it's found without a branch.
  var changed_count = 0, changed = 0
  for i in 0..strip_count {
    invariant every j in 0..i {
      changed_count > 1
        or (changed_count == 1 and j == changed)
        or @strips[j].changes(word_at(payload, @starts[j])) == 0
    }

    has_changed = @strips[i].changes(word_at(payload, @starts[i])) != 0
    changed_count += Int(has_changed)
    changed = if has_changed { i } else { changed }
  }

  if changed_count > 1 { return :several }
  step = @strips[changed].step(word_at(payload, @starts[changed]))
  prove if step.is_remembered() { @has_stored(old self, payload) }
  step
}

pub fn Bitmap.store(edit self, payload: [u8]) {
  claim if payload.size >= @size {
    every button: Button { (@holders(button) > 0) == @layout.shows(payload, button) }
  }

  if payload.size < @size { return }  // The step has already refused such a report.
  proof strips_show(self, payload)
  for i in 0..strip_count {
    invariant every j in 0..strip_count { @strips[j].is_like((old @strips)[j]) }
    invariant every j in 0..i {
      every button: Button {
        @strips[j].holds(button) == (old @strips)[j].shows(word_at(payload, @starts[j]), button)
      }
    }

    @strips[i].store(word_at(payload, @starts[i]))
  }
}

spec fn Bitmap.has_stored(self, before: Bitmap, payload: [u8]) -> Bool {
  payload.size >= before.size and every i in 0..strip_count {
    every button: Button {
      @strips[i].holds(button) == before.strips[i].shows(word_at(payload, before.starts[i]), button)
    }
  }
}

pub inline fn Bitmap.list_down(self, edit list: ButtonList) {
  require list.size == 0
  claim every button: Button { list.count(button) == @holders(button) }

  for done, strip in @strips {
    invariant every button: Button {
      list.count(button) == @strips[..done].count(each => each.holds(button))
    }

    strip.list_down(edit list)
  }
}

// This is quicker than counting what `list_down` gives.
pub inline fn Bitmap.add_to(self, edit tally: Tally) {
  claim tally.lifted == old tally.lifted
  claim every button: Button { tally.adds(old tally, button, @holders(button)) }

  for done, strip in @strips {
    invariant every button: Button {
      tally.adds(old tally, button, @strips[..done].count(each => each.holds(button)))
    }

    tally.add(strip.down_in(tally.lifted.index))
  }
}

// The buttons that the strips find in their words are the ones that the layout shows.
proof fn strips_show(plan: Bitmap, payload: [u8]) {
  require payload.size >= plan.size
  claim every button: Button {
    plan.layout.shows(payload, button) == any i in 0..strip_count {
      plan.strips[i].shows(word_at(payload, plan.starts[i]), button)
    }
  }

  prove every i in 0..strip_count {
    every button: Button {
      plan.strips[i].shows(word_at(payload, plan.starts[i]), button)
        == plan.strips[i].finds(payload, plan.starts[i], button)
    }
  }
}
