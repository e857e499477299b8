// The compiled form of one kind of report: a flat list of bits to extract, and what each means.

must not panic

import ../events { Axis, Button, Outcome, Page }
import ./bit_field { BitField, Payload }

// An id, and the largest payload that a description can declare.
pub const max_report_size = 1 + 0xff

pub data KeyRange { page: Page, first: u8, last: u8 }

pub spec fn KeyRange.has(self, button: Button) -> Bool {
  button.page == @page and @first <= button.code <= @last
}

pub type Meaning =
  | buttons(Button)  // A bit for each code from this one up, never crossing a multiple of 32.
  | key(KeyRange)
  | distance(Axis)
  | reversed_distance(Axis)
  | position(Axis)

// `source` is the offset in the description of the field that this came from.
pub data Extraction { bits: BitField, meaning: Meaning, source: Size }
  where if meaning is :buttons(first) { not bits.is_signed and first.code % 32 + bits.width <= 32 },
    // The quick plans take these for granted.
    if meaning is :key(_) { not bits.is_signed },
    if bits.is_inverted { meaning is :buttons(_) | :position(_) }

pub spec fn axes_in(extractions: [Extraction]) -> [Extraction] {
  extractions.filter(each => each.meaning is :distance(_) | :reversed_distance(_) | :position(_))
}

pub data OverflowMarker { bits: BitField, value: u8 } where not bits.is_signed, not bits.is_inverted

pub type Layout {
  pub readonly id: u8,
  pub readonly size: u8,
  pub readonly marker: OverflowMarker?,
  pub readonly source: Size,  // The offset of the report's header in the description.
  pub readonly extractions: List<Extraction> = [],
}
  // Nothing that the decoder will read lies beyond the end of the payload.
  where every extraction in extractions { extraction.bits.fits(size) },
    if marker is some(present) { present.bits.fits(size) }
  // The extractions are in order, and none overlap.
  claim every j, later in @extractions {
    every i in 0..j { @extractions[i].bits.end() <= later.bits.offset }
  }

  // Two positions for one axis could disagree, and then it would never be still.
  claim every axis: Axis { positions_for(@extractions, axis) <= 1 }

pub spec fn positions_for(extractions: [Extraction], axis: Axis) -> Int {
  extractions.count(each => each.meaning == :position(axis))
}

pub fn Layout.is_free_from(self, bit: Int) -> Bool {
  claim result == every extraction in @extractions { extraction.bits.end() <= bit }

  last = @extractions.last() else return true
  last.bits.offset + last.bits.width <= bit
}

pub fn Layout.new(id: u8, size: u8, marker: OverflowMarker?, source: Size) -> Layout {
  require if marker is some(present) { present.bits.fits(size) }

  Layout { id, size, marker, source }
}

pub fn Layout.add(edit self, extraction: Extraction) {
  require extraction.bits.fits(@size)
  require @is_free_from(extraction.bits.offset)
  require if extraction.meaning is :position(axis) { not @has_position_for(axis) }

  @extractions.push(extraction)
}

pub spec fn Layout.shows(self, payload: [u8], button: Button) -> Bool {
  any_shows(@extractions, payload, button)
}

pub spec fn Layout.axes(self) -> [Extraction] { axes_in(@extractions) }

pub fn Layout.has_position(self) -> Bool { @extractions.any(each => each.meaning is :position(_)) }

pub fn Layout.has_position_for(self, axis: Axis) -> Bool {
  claim result == (positions_for(@extractions, axis) > 0)

  @extractions.any(each => each.meaning == :position(axis))
}

// Returns none if there are too few bytes. Any extra ones are ignored.
pub inline fn Layout.payload(self, bytes: [u8]) -> Payload? {
  if bytes.size < @size { return none }
  Payload(bytes[..@size])
}

// What should become of a report with this payload, as FORMAT.md has it.
pub spec fn Layout.outcome(self, payload: [u8]) -> Outcome {
  if payload.size < @size { return :too_short }
  if @is_marked(payload) { :overflow } else { :decoded }
}

pub spec fn Layout.is_marked(self, payload: [u8]) -> Bool {
  @marker is some(marker) and marker.bits.number(payload) == marker.value
}

// Those of some axes that a payload can move. In an overflow, the marker's bits aren't an axis's.
pub spec fn Layout.movable(self, axes: [Extraction], payload: [u8]) -> [Extraction] {
  if @is_marked(payload) { axes.filter(axis => not @marks_any_of(axis.bits)) } else { axes }
}

pub spec fn Layout.marks_any_of(self, bits: BitField) -> Bool {
  @marker is some(marker)
    and max(bits.offset, marker.bits.offset) < min(bits.end(), marker.bits.end())
}

pub inline fn Layout.is_overflow(self, payload: Payload) -> Bool {
  require payload.bytes.size == @size
  claim result == @is_marked(payload.bytes)

  @marker is some(marker) and marker.bits.read(payload) == marker.value
}

pub inline fn Layout.overlaps_marker(self, bits: BitField) -> Bool {
  claim result == @marks_any_of(bits)

  marker = @marker else return false
  bits.offset < marker.bits.offset + marker.bits.width
    and marker.bits.offset < bits.offset + bits.width
}

// Says whether any of these extractions finds a button down in a payload, as FORMAT.md has it.
pub spec fn any_shows(extractions: [Extraction], payload: [u8], button: Button) -> Bool {
  extractions.count(extraction => extraction.shows(payload, button)) > 0
}

pub spec fn Extraction.shows(self, payload: [u8], button: Button) -> Bool {
  opaque

  match @meaning {
    :buttons(first) => run_shows(first, @bits, payload, button)
    :key(range) => range.has(button) and @bits.number(payload) == button.code
    :distance(_) | :reversed_distance(_) | :position(_) => false
  }
}

pub spec fn run_shows(first: Button, bits: BitField, payload: [u8], button: Button) -> Bool {
  i = button.code - first.code
  button.page == first.page and 0 <= i < bits.width and bits.bit(payload, i)
}

pub spec fn have_distinct_ids(layouts: [Layout]) -> Bool {
  every j, later in layouts {
    every i in 0..j { layouts[i].id != later.id }
  }
}

pub spec fn layout_for(layouts: [Layout], id: u8) -> Layout? {
  claim if result is some(layout) {
    layout.id == id and layouts.has(layout)
  } else {
    every layout in layouts { layout.id != id }
  }

  last = try layouts.last()
  if last.id == id { last } else { layout_for(layouts[..layouts.size - 1], id) }
}
