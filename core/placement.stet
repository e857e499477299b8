// What FORMAT.md says about where fields are, for the compiler's claims. It reads a description's
// own bytes, and spells out the format's numbers, so that it shares no slip with the compiler.

import ../events { Axis }
import ./format { AxisField, ButtonsField, Field, Item, KeysField, ReportHeader }
import ./layout { Extraction, Layout }

// A layout has the id, the size and the marker of its header, and each of its extractions reads the
// bits that the fields before its own leave for it.
pub spec fn is_described(layout: Layout, description: [u8]) -> Bool {
  header_at(description, layout.source) is some(header)
    and has_header(layout, header)
    and every extraction in layout.extractions { is_placed(extraction, layout.source, description) }
}

pub spec fn has_header(layout: Layout, header: ReportHeader) -> Bool {
  if layout.id != header.id or layout.size != header.size { return false }
  marker = layout.marker else return header.marker_width == 0
  marker.bits.offset == header.marker_offset
    and marker.bits.width == header.marker_width
    and marker.value == header.marker_value
}

pub spec fn is_placed(extraction: Extraction, report_at: Int, description: [u8]) -> Bool {
  opaque

  field_at(description, extraction.source) is some(field)
    and bits_between(description, report_at + 9, extraction.source) is some(start)
    and comes_from(extraction, field, start)
}

// Says whether an extraction reads all or part of a field that starts at this bit.
pub spec fn comes_from(extraction: Extraction, field: Field, start: Int) -> Bool {
  (bits, meaning) = (extraction.bits, extraction.meaning)
  match field {
    :padding(_) => false
    :buttons(run) => meaning is :buttons(first)
      and run.first <= first.code <= run.last + 1 - bits.width
      and bits.offset == start + first.code - run.first
      and run.flags == Int(bits.is_inverted)
    :keys(keys) => meaning is :key(range)
      and (range.first, range.last) == (keys.first, keys.last)
      and range.first <= range.last
      and bits.width == keys.width
      and any slot in 0..Int(keys.slots) { bits.offset == start + slot * keys.width }
    :axis(axis) => bits.offset == start and bits.width == axis.width and is_axis(extraction, axis)
  }
}

const numbered_axes: [Axis; 9] = [:x, :y, :z, :wheel, :pan, :dial, :throttle, :brake, :clutch]

spec fn is_axis(extraction: Extraction, field: AxisField) -> Bool {
  named = numbered_axes.get(field.number) else return false
  kind = field.flags - Int(extraction.bits.is_signed)
  match extraction.meaning {
    :distance(axis) => axis == named and kind == 0
    :reversed_distance(axis) => axis == named and kind == 4
    :position(axis) => axis == named and kind == 2 + 4 * Int(extraction.bits.is_inverted)
    :buttons(_) | :key(_) => false
  }
}

// The bits that the fields from one item up to another take, going into any groups. It's none if
// anything but a field, a group or a note is in the way.
pub spec fn bits_between(description: [u8], from: Int, to: Int) -> Int? {
  decreases max(to - from, 0)

  if from >= to {
    return if from == to { 0 } else { none }
  }

  (size, bits) = try stride_at(description, from)
  bits + try bits_between(description, from + size, to)
}

// How many bytes lie between this item and the next, and how many bits of a report it takes.
pub spec fn stride_at(description: [u8], at: Int) -> (Int, Int)? {
  opaque

  claim if result is some((size, _)) { size > 0 }

  size = 3 + two_bytes(description, at + 1)
  if byte(description, at) == 0x01 { return (4, 0) }
  if byte(description, at) >= 0x80 { return (size, 0) }
  (size, width_of(try field_at(description, at)))
}

pub spec fn width_of(field: Field) -> Int {
  match field {
    :padding(bits) => bits
    :buttons(run) => run.last - run.first + 1
    :keys(keys) => keys.slots * keys.width
    :axis(axis) => axis.width
  }
}

pub spec fn field_at(description: [u8], at: Int) -> Field? {
  opaque

  (a, b) = (byte(description, at + 3), byte(description, at + 4))
  (c, d) = (byte(description, at + 5), byte(description, at + 6))
  match (byte(description, at), two_bytes(description, at + 1)) {
    (0x10, 2) => :padding(two_bytes(description, at + 3))
    (0x11, 3) if a <= b => :buttons(ButtonsField { first: a, last: b, flags: c })
    (0x12, 4) => :keys(KeysField { first: a, last: b, slots: c, width: d })
    (0x13, 3) => :axis(AxisField { number: a, width: b, flags: c })
    else => none
  }
}

pub spec fn header_at(description: [u8], at: Int) -> ReportHeader? {
  opaque

  if byte(description, at) != 0x02 { return none }
  ReportHeader {
    id: byte(description, at + 3),
    size: byte(description, at + 4),
    marker_offset: two_bytes(description, at + 5),
    marker_width: byte(description, at + 7),
    marker_value: byte(description, at + 8),
  }
}

// Says whether an item that the compiler would use is really the one at this offset.
pub spec fn is_item_at(item: Item, description: [u8], at: Int) -> Bool {
  stride = stride_at(description, at)
  match item.content {
    :group(_) => stride == (Int(item.own_size), 0)
    :report(header) => header_at(description, at) == header and item.own_size == 9
    :field(field) =>
      field_at(description, at) == field and stride == (Int(item.size), width_of(field))
    :note => stride == (Int(item.size), 0)
    :unknown | :malformed | :backward_buttons(_) | :incomplete => true
  }
}

// A whole item whose size in bits is known is read as a field, whatever else is wrong with it.
pub proof fn sized_item_is_field(description: [u8], at: Size, end: Size) {
  require at + 3 + two_bytes(description, at + 1) <= end <= description.size
  claim if field_at(description, at) is some(field) {
    format.read_item(description[at..end]).content == :field(field)
  }
}

spec fn byte(description: [u8], at: Int) -> u8 { description.get(at) else 0 }

spec fn two_bytes(description: [u8], at: Int) -> u16 {
  u16(byte(description, at) + 256 * Int(byte(description, at + 1)))
}

// `bits_between` starts at the front, and the compiler adds to the end.
pub proof fn one_more_item(description: [u8], from: Int, at: Int) {
  decreases max(at - from, 0)
  claim if bits_between(description, from, at) is some(before)
      and stride_at(description, at) is some((size, bits)) {
    bits_between(description, from, at + size) == before + bits
  }

  if from < at and stride_at(description, from) is some((size, _)) {
    one_more_item(description, from + size, at)
  }
}
