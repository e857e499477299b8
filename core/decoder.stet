// Turns reports into events by running their layouts' extractions. All of its memory is allocated
// when it's made. It has no `must not panic`, which would bind its callers' closures too, so
// proved.stet rules its panics out.

import ../events { Axis, Button, Event, Outcome }
import ./bit_field { Payload }
import ./held { ButtonSet, ButtonWord, Held }
import ./layout { KeyRange, Layout }

pub type Decoder {
  pub readonly layouts: List<Layout>,
  index_by_id: [Size?; 256],
  held: Held,
  positions: [Int?; Axis.all.size] = [none; Axis.all.size],
  pub readonly is_unplugged: Bool = false,
}
  where held.report_count() == layouts.size,
    every entry in index_by_id {
      if entry is some(index) { index < layouts.size }
    }

pub fn Decoder.new(take layouts: List<Layout>) -> Decoder {
  var index_by_id: [Size?; 256] = [none; 256]
  for index, layout in layouts { index_by_id[layout.id] = index }
  Decoder { held: Held(layouts.size), layouts, index_by_id }
}

pub fn Decoder.is_held(self, button: Button) -> Bool { @held.has(button) }

pub fn Decoder.decode(edit self, report: [u8], emit: fn(Event)) -> Outcome {
  if @is_unplugged { return :unplugged }
  id = report.first() else return :too_short
  index = @index_by_id[id] else return :unknown_id
  layout = @layouts[index]
  if report.size <= layout.size { return :too_short }
  payload = Payload(report[1..1 + Int(layout.size)])

  var down = ButtonSet()
  for extraction in layout.extractions {
    value = extraction.bits.read(payload)
    match extraction.meaning {
      :buttons(first) => down.add(ButtonWord(first, u32(value)))
      :key(range) => if key_in_slot(range, value) is some(key) { down.add(key) }
      :distance(axis) => if value != 0 { emit(:moved_by(axis, value)) }
      :reversed_distance(axis) => if value != 0 { emit(:moved_by(axis, -value)) }
      :position(axis) => if @positions[Int(axis)] != value {
        @positions[Int(axis)] = value
        emit(:moved_to(axis, value))
      }
    }
  }

  if layout.is_overflow(payload) { return :overflow }
  if @held.update(index, down, emit) { press_in_field_order(edit @held, layout, payload, emit) }
  :decoded
}

pub fn Decoder.unplug(edit self, emit: fn(Event)) {
  @is_unplugged = true
  @held.release_all(emit)
}

// A keyboard lists Shift ahead of its letters, and those in the order they were struck. Pressing
// them in the order of their codes would change what was typed.
inline fn press_in_field_order(edit held: Held, layout: Layout, payload: Payload, emit: fn(Event)) {
  require payload.bytes.size == layout.size

  for extraction in layout.extractions {
    match extraction.meaning {
      :buttons(first) => held.press(ButtonWord(first, u32(extraction.bits.read(payload))), emit)
      :key(range) => if key_in_slot(range, extraction.bits.read(payload)) is some(key) {
        held.press(key, emit)
      }
      :distance(_) | :reversed_distance(_) | :position(_) => {}
    }
  }
}

// Returns none for an empty slot.
inline fn key_in_slot(range: KeyRange, value: Int) -> ButtonWord? {
  if value < range.first or value > range.last { return none }
  ButtonWord(Button { page: range.page, code: u8(value) }, 1)
}
