// Decodes any kind of report, by running its layout's extractions one by one.

import ../events { Button, Event }
import ./bit_field { Payload }
import ./buttons { ButtonSet, ButtonWord }
import ./layout { KeyRange, Layout }
import ./positions { Positions }

pub data General {
  layout: Layout,
  down: ButtonSet,  // What the latest report said, apart from overflows.
}

// Emits a report's movements, and returns the buttons that it says are down.
pub inline fn run_extractions(
  layout: Layout,
  payload: Payload,
  edit positions: Positions,
  emit: fn(Event),
) -> ButtonSet {
  require payload.bytes.size == layout.size

  var down = ButtonSet()
  for extraction in layout.extractions {
    value = extraction.bits.read(payload)
    match extraction.meaning {
      :buttons(first) => down.add(ButtonWord(first, u64(value)))
      :key(range) => if key_in_slot(range, value) is some(key) { down.add(key) }
      :distance(axis) => if value != 0 { emit(:moved_by(axis, value)) }
      :reversed_distance(axis) => if value != 0 { emit(:moved_by(axis, -value)) }
      :position(axis) => positions.update(axis, value, emit)
    }
  }

  down
}

// Visits the buttons that a report says are down, in the order of its fields.
pub inline fn each_down(layout: Layout, payload: Payload, visit: fn(ButtonWord)) {
  require payload.bytes.size == layout.size

  for extraction in layout.extractions {
    match extraction.meaning {
      :buttons(first) => visit(ButtonWord(first, u64(extraction.bits.read(payload))))
      :key(range) => if key_in_slot(range, extraction.bits.read(payload)) is some(key) {
        visit(key)
      }
      :distance(_) | :reversed_distance(_) | :position(_) => {}
    }
  }
}

// Returns none for an empty slot.
inline fn key_in_slot(range: KeyRange, value: Int) -> ButtonWord? {
  if value < range.first or value > range.last { return none }
  ButtonWord(Button { page: range.page, code: u8(value) }, 1)
}
