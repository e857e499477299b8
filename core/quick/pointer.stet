// The quick plan for a mouse: at most one run of buttons and a few signed distances, all in the
// payload's first word, with no overflow marker.

import ../../events { Axis, Event }
import ../axes { Axes, with_distance, with_moves }
import ../bit_field { Shift, WordField, first_word, is_word_at, word_field_is_exact }
import ../layout { Extraction, Layout, axes_in }
import ./step { Step }
import ./strip { Strip, word_shows }

const max_distances = 4

pub type Pointer {
  pub readonly layout: ProofOnly<Layout>,
  size: u8,
  distances: [Distance; max_distances],
  pub readonly buttons: Strip,

  // The distances after the first two are mostly wheels, and mostly still. These two shifts cut out
  // the bits that they span, so that one test can skip them.
  wheels_up: Shift,
  wheels_down: Shift,
}
  // No field lies beyond the end of the payload.
  claim @buttons.fits(@size), every each in @distances { each.sign == 0 or each.bits.fits(@size) }

  claim @size == @layout.size, @layout.marker is none, are_distances(@distances, @layout.axes())
  claim @buttons.stands_for(@layout.extractions)
  claim every i in 2..max_distances {
    @distances[i].sign == 0 or is_within(@distances[i].bits, @wheels_up, @wheels_down)
  }

// `sign` is -1 for an axis that runs backward. It's 0 for a spare, which then never moves, so that
// every pointer takes the same steps.
data Distance { axis: Axis, bits: WordField, sign: i8 }

spec fn are_distances(distances: [Distance], axes: [Extraction]) -> Bool {
  axes.size <= distances.size and every i, distance in distances {
    if i < axes.size { distance.stands_for(axes[i]) } else { distance.sign == 0 }
  }
}

spec fn Distance.stands_for(self, field: Extraction) -> Bool {
  field.bits.is_signed
    and field.bits.in_word() == @bits
    and ((@sign == 1 and field.meaning == :distance(@axis))
      or (@sign == -1 and field.meaning == :reversed_distance(@axis)))
}

// Says whether a field is among the bits that two shifts cut out.
spec fn is_within(field: WordField, up: Shift, down: Shift) -> Bool {
  up <= field.up and down - up <= field.down - field.up
}

proof fn still_wheel(field: WordField, up: Shift, down: Shift, word: u64) {
  claim if is_within(field, up, down) and (word <<% up) >> down == 0 {
    field.signed(word) == 0
  } by bits
}

pub fn Pointer.of(layout: Layout) -> Pointer? {
  claim if result is some(plan) { plan.layout == layout and plan.buttons.is_at_rest() }

  if layout.marker is not none { return none }
  spare = Distance { axis: :x, bits: WordField { up: 0, down: 63 }, sign: 0 }
  var distances = [spare; max_distances], count = 0, buttons = Strip()
  for done, extraction in layout.extractions {
    spec found = axes_in(layout.extractions[..done])

    invariant buttons.stands_for(layout.extractions[..done])
    invariant count == found.size, are_distances(distances, found)

    // A layout's fields are in order, so the wheels span from the third distance to the last.
    invariant if count == max_distances { found[2].bits.end() <= found[3].bits.offset }

    match extraction.meaning {
      :buttons(first) => if not buttons.add(first, extraction.bits) { return none }
      :distance(axis) | :reversed_distance(axis) => {
        if count == max_distances or not extraction.bits.is_signed { return none }
        sign: i8 = if extraction.meaning is :distance(_) { 1 } else { -1 }
        distances[count] = Distance { axis, bits: try extraction.bits.in_word(), sign }
        count += 1
      }
      :key(_) | :position(_) => return none
    }
  }

  first = distances[2].bits
  last = distances[max(count - 1, 2)].bits
  wheels_down = try Shift.of(Int(last.up) + first.down - first.up)
  Pointer {
    layout: proof_only(layout),
    size: layout.size,
    distances,
    buttons,
    wheels_up: last.up,
    wheels_down,
  }
}

pub inline fn Pointer.step(
  edit self,
  payload: [u8],
  word: u64,
  edit axes: Axes,
  emit: fn(Event),
) -> Step {
  spec is_first_word = is_word_at(word, payload, 0)

  claim result.suits(@layout, payload, word, old axes, axes)
  claim @buttons.has_stepped(old @buttons, result, @layout, payload, word)

  if payload.size < @size { return :too_short }
  proof if is_first_word {
    distances_are_moves(self, axes.history.events, word, payload)
  }

  proof {
    still_wheel(@distances[2].bits, @wheels_up, @wheels_down, word)
    still_wheel(@distances[3].bits, @wheels_up, @wheels_down, word)
  }

  @distances[0].announce(word, edit axes, emit)
  @distances[1].announce(word, edit axes, emit)
  if (word <<% @wheels_up) >> @wheels_down != 0 {
    for i in 2..max_distances { @distances[i].announce(word, edit axes, emit) }
  }

  proof if is_first_word { word_shows(@buttons, word, payload, 0) }
  @buttons.step(word)
}

pub fn Pointer.store(edit self, payload: [u8]) {
  claim @buttons.remembers(@layout, payload)

  word = first_word(payload)
  @buttons.store(word)
}

inline fn Distance.announce(self, word: u64, edit axes: Axes, emit: fn(Event)) {
  claim axes.history.events == @added_to(old axes.history.events, word)

  axes.move_by(@axis, @bits.signed(word) * @sign, emit)
}

spec fn Distance.added_to(self, events: [Event], word: u64) -> [Event] {
  opaque

  claim if @sign == 0 or @bits.signed(word) == 0 { result == events }

  with_distance(events, @axis, @bits.signed(word) * @sign)
}

// Announcing all four distances, spares and all, gives the events of the layout's axes.
proof fn distances_are_moves(pointer: Pointer, events: [Event], word: u64, payload: [u8]) {
  spec fields = pointer.layout.axes()
  spec all = pointer.distances
  spec two = all[1].added_to(all[0].added_to(events, word), word)

  require is_word_at(word, payload, 0)

  claim with_moves(events, fields, payload) == all[3].added_to(all[2].added_to(two, word), word)

  prove every i in 0..max_distances {
    with_moves(events, fields[..min(i + 1, fields.size)], payload)
      == all[i].added_to(with_moves(events, fields[..min(i, fields.size)], payload), word)
  } by {
    if i < fields.size {
      word_field_is_exact(fields[i].bits, all[i].bits, word, payload, 0)
    }
  }
}
