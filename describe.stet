// Writes descriptions (FORMAT.md), for simulated devices and for quirks. Each function returns one
// item's bytes. They don't check that the whole makes sense, so they can describe a faulty device.
// An item's length has 16 bits, so they panic if its body would be over 65,535 bytes. That's why
// repairs use the writers in core/format.stet, and not these.

pub module

import ./core/flags { AxisFlags, ButtonFlags }
import ./core/format { KeysField }
import ./events { Axis, Page }

// A report is an overflow report when the `width` bits at `offset` in its payload hold `value`.
pub data Overflow { offset: u16, width: u8, value: u8 }

pub fn group(page: Page, items: [List<u8>]) -> List<u8> {
  item(format.group_tag, concat([[u8(Int(page))], items.join([])]))
}

// `size` is the payload's size in bytes, which doesn't count the id.
pub fn report(id: u8, size: u8, items: [List<u8>], overflow: Overflow? = none) -> List<u8> {
  marker = overflow else Overflow { offset: 0, width: 0, value: 0 }
  marker_bytes = format.write_marker(marker.offset, marker.width, marker.value)
  item(format.report_tag, concat([[id, size], marker_bytes, items.join([])]))
}

pub fn padding(bits: u16) -> List<u8> { format.write_padding(bits) }

// A bit for each button from `first` to `last`.
pub fn buttons(first: u8, last: u8, is_active_low: Bool = false) -> List<u8> {
  format.write_buttons(first, last, ButtonFlags { is_active_low })
}

// Slots that each hold the code of a held button. A code outside `first` to `last` means none.
pub fn keys(first: u8, last: u8, slots: u8, width: u8 = 8) -> List<u8> {
  format.write_keys(KeysField { first, last, slots, width })
}

// How far an axis has moved since the last report.
pub fn distance(
  axis: Axis,
  width: u8,
  is_signed: Bool = true,
  is_reversed: Bool = false,
) -> List<u8> {
  format.write_axis(axis, width, AxisFlags { is_signed, is_position: false, is_reversed })
}

// Where an axis is now.
pub fn position(
  axis: Axis,
  width: u8,
  is_signed: Bool = false,
  is_reversed: Bool = false,
) -> List<u8> {
  format.write_axis(axis, width, AxisFlags { is_signed, is_position: true, is_reversed })
}

pub fn note(text: Str) -> List<u8> {
  require text.size <= u16.max_value()

  item(format.first_note_tag, text)
}

// Any item, including one that the driver doesn't know.
pub fn item(tag: u8, body: [u8]) -> List<u8> {
  require body.size <= u16.max_value()

  format.write_item(tag, body)
}
