// The reasons why a device may be only partly understood.

pub module

// `at` is the offset in the description of the item that was affected.
pub data Problem { at: Size, reason: Reason }

pub type Reason =
  | unknown_page(u8)
  | no_page
  | unknown_axis(u8)
  | unknown_flags(u8)
  | unsupported_width(u8)

Reason is Shown {
  fn text(self) -> Text {
    match self {
      :unknown_page(page) => "buttons left out, because their page, {page}, is unknown"
      :no_page => "buttons left out, because no group gives them a page"
      :unknown_axis(axis) => "field left out, because its axis, {axis}, is unknown"
      :unknown_flags(flags) => "field left out, because flags 0x{flags.hex(2)} are unknown"
      :unsupported_width(width) => "field left out, because its width, {width}, isn't from 1 to 32"
    }
  }
}

Problem is Shown {
  fn text(self) -> Text { "byte {@at}: {@reason}" }
}
