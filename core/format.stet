// Reads and writes the items of a description (FORMAT.md). Whether their numbers make sense is left
// to the compiler, which can often step over a field that it doesn't understand.

must not panic

import ../events { Axis }
import ./flags { AxisFlags, ButtonFlags }

pub const group_tag: u8 = 0x01
pub const report_tag: u8 = 0x02
const padding_tag: u8 = 0x10
const buttons_tag: u8 = 0x11
const keys_tag: u8 = 0x12
const axis_tag: u8 = 0x13
pub const first_note_tag: u8 = 0x80

// The bytes that come before an item's body, or before the items inside a group or a report.
pub const item_header_size = 3
const group_header_size = item_header_size + 1
const report_header_size = item_header_size + 6

// A report's size follows its id, and the rest of its header is its marker.
pub const report_size_offset = item_header_size + 1

pub data ReportHeader { id: u8, size: u8, marker_offset: u16, marker_width: u8, marker_value: u8 }
pub data ButtonsField { first: u8, last: u8, flags: u8 }
pub data KeysField { first: u8, last: u8, slots: u8, width: u8 }
pub data AxisField { number: u8, width: u8, flags: u8 }

// Only these have a known size in bits.
pub type ForwardButtons = ButtonsField where it.first <= it.last

pub type Field = padding(u16) | buttons(ForwardButtons) | keys(KeysField) | axis(AxisField)

pub type Content =
  | group(u8)
  | report(ReportHeader)
  | field(Field)
  | note
  | unknown
  | malformed                       // The tag is known, but can't have this body.
  | backward_buttons(ButtonsField)  // These are malformed too, but an outline has words for them.
  | incomplete                      // Too much of the item is cut off to use the rest.

pub data Item {
  tag: u8,
  content: Content,
  size: Size,      // All of the item's bytes that are present.
  own_size: Size,  // The same, without the items inside it.
  is_cut_off: Bool,
}

// Reads the item at the start of `bytes`, which end where the enclosing item does.
pub fn read_item(bytes: [u8]) -> Item {
  require not bytes.is_empty()
  claim 0 < result.own_size <= result.size <= bytes.size

  tag = bytes[0]
  length = bytes.le16(1) else return Item {
    tag,
    content: :incomplete,
    size: bytes.size,
    own_size: bytes.size,
    is_cut_off: true,
  }

  size = min(item_header_size + Int(length), bytes.size)
  body = bytes[item_header_size..size]
  is_cut_off = body.size < length
  if tag == group_tag and body is [page, ..] {
    Item { tag, content: :group(page), size, own_size: group_header_size, is_cut_off }
  } else if tag == report_tag and read_report_header(body) is some(header) {
    Item { tag, content: :report(header), size, own_size: report_header_size, is_cut_off }
  } else {
    content: Content = if is_cut_off { :incomplete } else { read_leaf(tag, body) }
    Item { tag, content, size, own_size: size, is_cut_off }
  }
}

fn read_report_header(body: [u8]) -> ReportHeader? {
  [id, size, _, _, marker_width, marker_value, ..] = body else return none
  ReportHeader { id, size, marker_offset: body.load_le16(2), marker_width, marker_value }
}

fn read_leaf(tag: u8, body: [u8]) -> Content {
  match (tag, body) {
    (format.padding_tag, [low, high]) => :field(:padding(u16(low) | (u16(high) << 8)))
    (format.buttons_tag, [first, last, flags]) if first <= last =>
      :field(:buttons(ButtonsField { first, last, flags }))
    (format.buttons_tag, [first, last, flags]) =>
      :backward_buttons(ButtonsField { first, last, flags })
    (format.keys_tag, [first, last, slots, width]) =>
      :field(:keys(KeysField { first, last, slots, width }))
    (format.axis_tag, [number, width, flags]) => :field(:axis(AxisField { number, width, flags }))
    (
      format.group_tag | format.report_tag | format.padding_tag | format.buttons_tag
        | format.keys_tag | format.axis_tag,
      _,
    ) => :malformed
    else => if tag >= first_note_tag { :note } else { :unknown }
  }
}

pub fn write_item(tag: u8, body: [u8]) -> List<u8> {
  require body.size <= u16.max_value()

  concat([[tag], u16(body.size).le_bytes(), body])
}

// A marker is the end of a report's header, and not an item.
pub fn write_marker(offset: u16, width: u8, value: u8) -> [u8; 4] {
  [low, high] = offset.le_bytes()
  [low, high, width, value]
}

pub fn write_padding(bits: u16) -> List<u8> { write_item(padding_tag, bits.le_bytes()) }

pub fn write_buttons(first: u8, last: u8, flags: ButtonFlags) -> List<u8> {
  write_item(buttons_tag, [first, last, flags.byte()])
}

pub fn write_keys(keys: KeysField) -> List<u8> {
  write_item(keys_tag, [keys.first, keys.last, keys.slots, keys.width])
}

pub fn write_axis(axis: Axis, width: u8, flags: AxisFlags) -> List<u8> {
  write_item(axis_tag, [u8(Int(axis)), width, flags.byte()])
}
