// Decodes any kind of report, by running its layout's extractions one by one.

import ../events { Button, Event }
import ./axes { Axes, with_moves }
import ./bit_field { Payload }
import ./buttons { ButtonSet, ButtonWord }
import ./held { Held }
import ./layout { Extraction, KeyRange, Layout, any_shows, axes_in }

pub data General {
  layout: Layout,
  down: ButtonSet,  // What the latest report said, apart from overflows.
}

// Emits a report's movements, and returns the buttons that it says are down. In an overflow, it
// skips each field that the marker overlaps, since those bits aren't what the user did.
pub inline fn run_extractions(
  layout: Layout,
  payload: Payload,
  is_overflow: Bool,
  edit axes: Axes,
  emit: fn(Event),
) -> ButtonSet {
  require payload.bytes.size == layout.size
  claim every button: Button {
    is_overflow or result.has(button) == any_shows(layout.extractions, payload.bytes, button)
  }

  claim if is_overflow == layout.is_marked(payload.bytes) {
    axes.follows(old axes, layout, payload.bytes)
  }

  var down = ButtonSet()
  for done, extraction in layout.extractions {
    spec moved = layout.movable(axes_in(layout.extractions[..done]), payload.bytes)

    // `down` has the buttons of the extractions so far, and `axes` has sent their movements.
    invariant every button: Button {
      is_overflow
        or down.has(button) == any_shows(layout.extractions[..done], payload.bytes, button)
    }

    invariant if is_overflow == layout.is_marked(payload.bytes)
        and (axes.has_table() or not layout.has_position()) {
      axes.history.events == with_moves(old axes.history.events, moved, payload.bytes)
    }

    if is_overflow and layout.overlaps_marker(extraction.bits) { continue }
    value = extraction.bits.read(payload)
    match extraction.meaning {
      :buttons(first) => down.add(ButtonWord(first, u64(value)))
      :key(range) => if key_in_slot(range, value) is some(key) { down.add(key) }
      :distance(axis) => axes.move_by(axis, value, emit)
      :reversed_distance(axis) => axes.move_by(axis, -value, emit)
      :position(axis) => axes.move_to(axis, value, emit)
    }
  }

  down
}

// Presses the buttons that a report says are down, in the order of its fields. A keyboard lists
// Shift ahead of its letters, and those in the order they were struck. Pressing them in the order
// of their codes would change what was typed.
pub inline fn press_each(layout: Layout, payload: Payload, edit held: Held, emit: fn(Event)) {
  require payload.bytes.size == layout.size
  claim every button: Button {
    held.gains(old held, button, Int(any_shows(layout.extractions, payload.bytes, button)))
  }

  for extraction in layout.extractions {
    proof reading_shows(extraction, payload)
    match extraction.meaning {
      :buttons(first) => held.press(ButtonWord(first, u64(extraction.bits.read(payload))), emit)
      :key(range) => if key_in_slot(range, extraction.bits.read(payload)) is some(key) {
        held.press(key, emit)
      }
      :distance(_) | :reversed_distance(_) | :position(_) => {}
    }
  }
}

// Returns none for an empty slot.
inline fn key_in_slot(range: KeyRange, value: Int) -> ButtonWord? {
  if value < range.first or value > range.last { return none }
  ButtonWord.of(Button { page: range.page, code: u8(value) })
}

// The buttons that are made from an extraction's number are the ones that it shows.
proof fn reading_shows(extraction: Extraction, payload: Payload) {
  spec value = extraction.bits.read(payload)

  require extraction.bits.fits(payload.bytes.size)

  claim if extraction.meaning is :buttons(first) {
    every button: Button {
      ButtonWord(first, u64(value)).has(button) == extraction.shows(payload.bytes, button)
    }
  }

  claim if extraction.meaning is :key(range) {
    every button: Button {
      (key_in_slot(range, value) is some(key) and key.has(button))
        == extraction.shows(payload.bytes, button)
    }
  }

  claim if extraction.meaning is not :buttons(_) | :key(_) {
    every button: Button { not extraction.shows(payload.bytes, button) }
  }
}

// The general plan cuts off a report's extra bytes, which changes nothing that its layout finds.
pub proof fn cutting_changes_nothing(layout: Layout, bytes: [u8], events: [Event]) {
  spec cut = bytes[..layout.size]
  spec axes = layout.movable(layout.axes(), bytes)

  require layout.size <= bytes.size

  claim layout.is_marked(cut) == layout.is_marked(bytes)
  claim every button: Button { layout.shows(cut, button) == layout.shows(bytes, button) }
  claim with_moves(events, axes, cut) == with_moves(events, axes, bytes)

  prove every each in layout.extractions {
    every button: Button { each.shows(cut, button) == each.shows(bytes, button) }
  }

  same_moves(axes, bytes, layout.size, events)
}

proof fn same_moves(axes: [Extraction], bytes: [u8], size: Size, events: [Event]) {
  require size <= bytes.size, every axis in axes { axis.bits.fits(size) }
  claim with_moves(events, axes, bytes[..size]) == with_moves(events, axes, bytes)

  if axes.last() is some(last) { same_moves(axes[..axes.size - 1], bytes, size, events) }
}
