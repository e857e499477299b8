// The reasons why a device may be only partly understood.

pub module

import ./events { Axis }

// `at` is the affected item's offset in the description, after any repair, or 0 if no one item is
// at fault. For a patch that doesn't fit, it's that patch's offset.
pub data Problem { at: Size, reason: Reason }

pub type Reason =
  | unknown_page(u8)
  | no_page
  | unknown_axis(u8)
  | unknown_flags(u8)
  | unsupported_width(u8)
  | backward_keys(u8, u8)  // The list's first and last codes.
  | duplicate_position(Axis)
  | outside_report
  | past_end(u8)           // The report's size in bytes.
  | place_unknown(Size)    // The offset of the earlier item whose size in bits is unknown.
  | undescribed_bits(u16)  // How many.
  | duplicate_report(u8)
  | nested_report(u8)
  | unusable_marker(u8)  // The report's id.
  | unknown_item(u8)
  | malformed_item(u8)
  | cut_off
  | no_reports
  | quirk_mismatch

Reason is Shown {
  fn text(self) -> Text {
    match self {
      :unknown_page(page) => "buttons left out, because their page, {page}, is unknown"
      :no_page => "buttons left out, because no group gives them a page"
      :unknown_axis(axis) => "field left out, because its axis, {axis}, is unknown"
      :unknown_flags(flags) => "field left out, because flags 0x{flags.hex(2)} are unknown"
      :unsupported_width(width) => "field left out, because its width, {width}, isn't from 1 to 32"
      :backward_keys(first, last) =>
        "keys left out, because their first code, {first}, is above their last, {last}"
      :duplicate_position(axis) =>
        "field left out, because this report already has a position for {axis}"
      :outside_report => "field left out, because it isn't inside a report"
      :past_end(size) => "field left out, because it runs past the end of a {size}-byte payload"
      :place_unknown(cause) =>
        "field left out, because it can't be placed after the item at byte {cause}"
      :undescribed_bits(count) =>
        "this report ends with {Int(count).with_noun("bit", "bits")} that no field describes"
      :duplicate_report(id) => "report {id} left out, because an earlier one has that id"
      :nested_report(id) => "report {id} left out, because it's inside another report"
      :unusable_marker(id) =>
        "report {id} left out, because its overflow marker can't be read or can't match"
      :unknown_item(tag) => "item left out, because its tag, 0x{tag.hex(2)}, is unknown"
      :malformed_item(tag) => "item left out, because its body is impossible for tag 0x{tag.hex(2)}"
      :cut_off => "this item is cut off by the end of the description, or of the item around it"
      :no_reports => "the description has no usable report"
      :quirk_mismatch => "the quirk wasn't applied, because it expects other bytes here"
    }
  }
}

Problem is Shown {
  fn text(self) -> Text { "byte {@at}: {@reason}" }
}
