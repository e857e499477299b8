// The words that a table of quirks and an outline have for the parts of a report.

must not panic

import ../events { Axis }
import ./flags { AxisFlags, ButtonFlags }
import ./format { AxisField, ButtonsField, Item, KeysField, ReportHeader }

pub data Marker { offset: u16, width: u8, value: u8 } where width > 0

// Unlike the compiler's, these codes may run backward, so that a repair can name that fault.
pub data ButtonsTerm { first: u8, last: u8, flags: ButtonFlags }
pub data AxisTerm { axis: Axis, width: u8, flags: AxisFlags }

// A report's size, its marker or one of its fields.
pub type Term =
  | size(u8)
  | overflow(Marker?)
  | padding(u16)
  | buttons(ButtonsTerm)
  | keys(KeysField)
  | axis(AxisTerm)

// What can be looked for in a report. An item is known only by its tag, so it can't be written.
pub type Pattern = term(Term) | item(u8)

pub fn Term.of_marker(header: ReportHeader) -> Term {
  if header.marker_width == 0 { return :overflow(none) }

  :overflow(Marker {
    offset: header.marker_offset,
    width: header.marker_width,
    value: header.marker_value,
  })
}

// Returns none unless there are words for everything in the item.
pub fn Term.of_item(item: Item) -> Term? {
  match item.content {
    :field(:padding(bits)) => :padding(bits)
    :field(:buttons(run)) => Term.of_buttons(run)
    :backward_buttons(run) => Term.of_buttons(run)
    :field(:keys(keys)) => :keys(keys)
    :field(:axis(axis)) => Term.of_axis(axis)
    :group(_) | :report(_) | :note | :unknown | :malformed | :incomplete => none
  }
}

fn Term.of_buttons(run: ButtonsField) -> Term? {
  flags = ButtonFlags.read(run.flags) catch _ { return none }
  :buttons(ButtonsTerm { first: run.first, last: run.last, flags })
}

fn Term.of_axis(field: AxisField) -> Term? {
  flags = AxisFlags.read(field.flags) catch _ { return none }
  :axis(AxisTerm { axis: try Axis.all.get(field.number), width: field.width, flags })
}

// A size and a marker are each a piece of a report's header, and a field is a whole item.
pub fn Term.bytes(self) -> List<u8> {
  match self {
    :size(size) => [size]
    :overflow(none) => format.write_marker(offset: 0, width: 0, value: 0).list()
    :overflow(some(marker)) => format.write_marker(marker.offset, marker.width, marker.value).list()
    :padding(bits) => format.write_padding(bits)
    :buttons(run) => format.write_buttons(run.first, run.last, run.flags)
    :keys(keys) => format.write_keys(keys)
    :axis(axis) => format.write_axis(axis.axis, axis.width, axis.flags)
  }
}

// A field's words lose nothing, so two fields with the same words are the same bytes.
pub proof fn words_are_exact(bytes: [u8]) {
  require not bytes.is_empty()
  claim if Term.of_item(format.read_item(bytes)) is some(term) {
    term.bytes() == bytes[..format.read_item(bytes).size]
  }
}

// A field that a repair writes is found by the same words, so that the device then counts as
// mended.
pub proof fn field_reads_back(term: Term) {
  require term is not :size(_) | :overflow(_)
  claim Term.of_item(format.read_item(term.bytes())) == term
}

Term is Shown {
  fn text(self) -> Text {
    match self {
      :size(bytes) => "size {bytes}"
      :overflow(none) => "overflow none"
      :overflow(some(Marker { offset, width, value })) =>
        "overflow {value} in {offset}-{Int(offset) + width - 1}"
      :padding(bits) => "padding {bits}"
      :buttons(run) =>
        "buttons {run.first}-{run.last}{word_if(run.flags.is_active_low, "active low")}"
      :keys(keys) => "keys {keys.first}-{keys.last} {keys.slots} {keys.width}"
      :axis(axis) => "{axis.axis} {axis.width}"
        + word_if(axis.flags.is_signed, "signed")
        + word_if(axis.flags.is_position, "position")
        + word_if(axis.flags.is_reversed, "reversed")
    }
  }
}

Pattern is Shown {
  fn text(self) -> Text {
    match self {
      :term(term) => "{term}"
      :item(tag) => "item {tag.hex(2)}"
    }
  }
}

fn word_if(is_set: Bool, word: Str) -> Text {
  if is_set { " {word}" } else { "" }
}
