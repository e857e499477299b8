// Compiles one field, whose place in its report is known, into extractions.

must not panic

import ../events { Axis, Button, Page }
import ../problems { Reason }
import ./bit_field { BitField, Width, max_width }
import ./flags { AxisFlags, ButtonFlags }
import ./format { AxisField, Field, ForwardButtons, KeysField }
import ./layout { Extraction, KeyRange, Layout, Meaning }
import ./placement { comes_from, width_of }

pub data Place {
  source: Size,  // The field's offset in the description, in bytes.
  offset: u16,   // Its offset in the payload, in bits.
  page: u8?,     // The page of the innermost group around it.
}

// How many bits of the payload a field takes, whether or not it's understood.
pub fn bit_count(field: Field) -> u16 {
  claim result == width_of(field)

  match field {
    :padding(bits) => bits
    :buttons(buttons) => u16(buttons.last - buttons.first) + 1
    :keys(keys) => u16(keys.slots) * keys.width
    :axis(axis) => axis.width
  }
}

// Adds all of a field's extractions to the layout, or fails and adds none.
pub fn add(edit layout: Layout, field: Field, place: Place) fails Reason {
  require place.offset + bit_count(field) <= 8 * layout.size
  require layout.is_free_from(place.offset)
  claim if succeeds {
    has_added(layout, old layout, field, place, width_of(field))
  } else {
    layout == old layout
  }

  match field {
    :padding(_) => {}
    :buttons(buttons) => add_buttons(edit layout, buttons, place)
    :keys(keys) => add_keys(edit layout, keys, place)
    :axis(axis) => add_axis(edit layout, axis, place)
  }
}

// Says that a layout has gained extractions for a field's first `count` bits, and nothing else.
spec fn has_added(layout: Layout, before: Layout, field: Field, place: Place, count: Int) -> Bool {
  (layout.id, layout.size, layout.marker) == (before.id, before.size, before.marker)
    and layout.source == before.source
    and layout.is_free_from(place.offset + count)
    and bits_read(layout) == bits_read(before) + (if field is :padding(_) { 0 } else { count })
    and layout.extractions.size >= before.extractions.size
    and every i, extraction in layout.extractions {
      if i < before.extractions.size {
        extraction == before.extractions[i]
      } else {
        extraction.source == place.source and comes_from(extraction, field, place.offset)
      }
    }
}

pub spec fn bits_read(layout: Layout) -> Int { layout.extractions.sum(each => each.bits.width) }

// Splits the buttons into runs that the decoder can each read, and store, as one number.
fn add_buttons(edit layout: Layout, field: ForwardButtons, place: Place) fails Reason {
  require place.offset + field.last - field.first < 8 * layout.size
  require layout.is_free_from(place.offset)
  claim if succeeds {
    has_added(layout, old layout, :buttons(field), place, width_of(:buttons(field)))
  } else {
    layout == old layout
  }

  page = known_page(place)
  is_inverted = ButtonFlags.read(field.flags).is_active_low

  var code = Int(field.first)
  while code <= field.last {
    invariant has_added(layout, old layout, :buttons(field), place, code - field.first)

    width = min(Int(field.last) + 1 - code, max_width - code % max_width)
    bits = BitField { offset: u16(place.offset + code - field.first), width, is_inverted }
    meaning = Meaning.buttons(Button { page, code: u8(code) })
    layout.add(Extraction { bits, meaning, source: place.source })
    code += width
  }
}

fn add_keys(edit layout: Layout, field: KeysField, place: Place) fails Reason {
  require place.offset + field.slots * field.width <= 8 * layout.size
  require layout.is_free_from(place.offset)
  claim if succeeds {
    has_added(layout, old layout, :keys(field), place, width_of(:keys(field)))
  } else {
    layout == old layout
  }

  if field.first > field.last { fail :backward_keys(field.first, field.last) }
  range = KeyRange { page: known_page(place), first: field.first, last: field.last }
  width = supported_width(field.width)
  for slot in 0..Int(field.slots) {
    invariant has_added(layout, old layout, :keys(field), place, slot * width)

    bits = BitField { offset: u16(place.offset + slot * width), width }
    layout.add(Extraction { bits, meaning: :key(range), source: place.source })
  }
}

fn add_axis(edit layout: Layout, field: AxisField, place: Place) fails Reason {
  require place.offset + field.width <= 8 * layout.size
  require layout.is_free_from(place.offset)
  claim if succeeds {
    has_added(layout, old layout, :axis(field), place, width_of(:axis(field)))
  } else {
    layout == old layout
  }

  axis = Axis.all.get(field.number) else fail :unknown_axis(field.number)
  width = supported_width(field.width)
  AxisFlags { is_signed, is_position, is_reversed } = AxisFlags.read(field.flags)
  if is_position and layout.has_position_for(axis) { fail :duplicate_position(axis) }

  // Flipping every bit mirrors a position within its range, whether or not it's signed.
  bits = BitField {
    offset: place.offset,
    width,
    is_signed,
    is_inverted: is_position and is_reversed,
  }

  meaning: Meaning = match (is_position, is_reversed) {
    (true, _) => :position(axis)
    (false, true) => :reversed_distance(axis)
    (false, false) => :distance(axis)
  }

  layout.add(Extraction { bits, meaning, source: place.source })
}

fn known_page(place: Place) -> Page fails Reason {
  number = place.page else fail :no_page
  Page.all.get(number) else fail :unknown_page(number)
}

fn supported_width(width: u8) -> Width fails Reason {
  Width.of(width) else fail :unsupported_width(width)
}
