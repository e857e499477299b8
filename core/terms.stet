// The words that a table of quirks and an outline have for the parts of a report.

must not panic

import ../events { Axis }
import ./format { KeysField, ReportHeader }

pub data Marker { offset: u16, width: u8, value: u8 } where width > 0

// Unlike the compiler's, these codes may run backward, so that a repair can name that fault.
pub data ButtonsTerm { first: u8, last: u8, is_active_low: Bool }
pub data AxisTerm { axis: Axis, width: u8, is_signed: Bool, is_position: Bool, is_reversed: Bool }

// A report's size, its marker or one of its fields.
pub type Term =
  | size(u8)
  | overflow(Marker?)
  | padding(u16)
  | buttons(ButtonsTerm)
  | keys(KeysField)
  | axis(AxisTerm)

// What can be looked for in a report. An item is known only by its tag, so it can't be written.
pub type Pattern = term(Term) | item(u8)

pub fn Term.of_marker(header: ReportHeader) -> Term {
  if header.marker_width == 0 { return :overflow(none) }

  :overflow(Marker {
    offset: header.marker_offset,
    width: header.marker_width,
    value: header.marker_value,
  })
}

// Returns none unless there are words for everything in the item.
pub fn Term.of_item(tag: u8, body: [u8]) -> Term? {
  axis_flags = format.signed_flag | format.absolute_flag | format.reversed_flag
  match (tag, body) {
    (format.padding_tag, [_, _]) => :padding(body.load_le16(0))
    (format.buttons_tag, [first, last, flags]) if flags & ~format.active_low_flag == 0 =>
      :buttons(ButtonsTerm { first, last, is_active_low: flags != 0 })
    (format.keys_tag, [first, last, slots, width]) => :keys(KeysField { first, last, slots, width })
    (format.axis_tag, [number, width, flags]) if flags & ~axis_flags == 0 => :axis(AxisTerm {
      axis: try Axis.all.get(number),
      width,
      is_signed: flags & format.signed_flag != 0,
      is_position: flags & format.absolute_flag != 0,
      is_reversed: flags & format.reversed_flag != 0,
    })
    else => none
  }
}

// A size and a marker are each a piece of a report's header, and a field is a whole item.
pub fn Term.bytes(self) -> List<u8> {
  match self {
    :size(size) => [size]
    :overflow(none) => [0, 0, 0, 0]
    :overflow(some(marker)) => concat([marker.offset.le_bytes(), [marker.width, marker.value]])
    :padding(bits) => field(format.padding_tag, bits.le_bytes())
    :buttons(run) => {
      flags = flag_if(run.is_active_low, format.active_low_flag)
      field(format.buttons_tag, [run.first, run.last, flags])
    }
    :keys(keys) => field(format.keys_tag, [keys.first, keys.last, keys.slots, keys.width])
    :axis(axis) => {
      flags = flag_if(axis.is_signed, format.signed_flag)
        | flag_if(axis.is_position, format.absolute_flag)
        | flag_if(axis.is_reversed, format.reversed_flag)
      field(format.axis_tag, [u8(Int(axis.axis)), axis.width, flags])
    }
  }
}

// A field's words lose nothing, so two fields with the same words are the same bytes.
pub proof fn words_are_exact(tag: u8, body: [u8]) {
  claim if Term.of_item(tag, body) is some(term) {
    term.bytes() is [written_tag, length, 0, ..]
      and written_tag == tag
      and length == body.size
      and term.bytes()[3..] == body
  }
}

// A field that a repair writes is found by the same words, so that the device then counts as
// mended.
pub proof fn field_reads_back(term: Term) {
  require term is not :size(_) | :overflow(_)
  claim Term.of_item(term.bytes()[0], term.bytes()[3..]) == term
}

// `describe` may panic, so nothing that repairs a description can import it.
fn field(tag: u8, body: [u8]) -> List<u8> {
  require body.size <= u8.max_value()

  concat([[tag, u8(body.size), 0], body])
}

fn flag_if(is_set: Bool, flag: u8) -> u8 {
  if is_set { flag } else { 0 }
}

Term is Shown {
  fn text(self) -> Text {
    match self {
      :size(bytes) => "size {bytes}"
      :overflow(none) => "overflow none"
      :overflow(some(Marker { offset, width, value })) =>
        "overflow {value} in {offset}-{Int(offset) + width - 1}"
      :padding(bits) => "padding {bits}"
      :buttons(run) => "buttons {run.first}-{run.last}{word_if(run.is_active_low, "active low")}"
      :keys(keys) => "keys {keys.first}-{keys.last} {keys.slots} {keys.width}"
      :axis(axis) => "{axis.axis} {axis.width}"
        + word_if(axis.is_signed, "signed")
        + word_if(axis.is_position, "position")
        + word_if(axis.is_reversed, "reversed")
    }
  }
}

Pattern is Shown {
  fn text(self) -> Text {
    match self {
      :term(term) => "{term}"
      :item(tag) => "item {tag.hex(2)}"
    }
  }
}

fn word_if(is_set: Bool, word: Str) -> Text {
  if is_set { " {word}" } else { "" }
}
