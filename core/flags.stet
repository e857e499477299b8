// The bits of a field's flags (FORMAT.md). The compiler, the outline, repairs and `describe` all go
// by these.

must not panic

import ../problems { Reason }

const active_low_flag: u8 = 1

pub data ButtonFlags { is_active_low: Bool }

pub fn ButtonFlags.read(byte: u8) -> ButtonFlags fails Reason {
  flags = ButtonFlags { is_active_low: byte & active_low_flag != 0 }
  check_known(byte, flags.byte())
  flags
}

pub fn ButtonFlags.byte(self) -> u8 { flag_if(@is_active_low, active_low_flag) }

const signed_flag: u8 = 1
const position_flag: u8 = 2
const reversed_flag: u8 = 4

pub data AxisFlags { is_signed: Bool, is_position: Bool, is_reversed: Bool }

pub fn AxisFlags.read(byte: u8) -> AxisFlags fails Reason {
  flags = AxisFlags {
    is_signed: byte & signed_flag != 0,
    is_position: byte & position_flag != 0,
    is_reversed: byte & reversed_flag != 0,
  }

  check_known(byte, flags.byte())
  flags
}

pub fn AxisFlags.byte(self) -> u8 {
  flag_if(@is_signed, signed_flag)
    | flag_if(@is_position, position_flag)
    | flag_if(@is_reversed, reversed_flag)
}

// An unknown flag could change what a field's bits mean, as all of the known ones do.
fn check_known(byte: u8, known: u8) fails Reason {
  if byte != known { fail :unknown_flags(byte & ~known) }
}

fn flag_if(is_set: Bool, flag: u8) -> u8 {
  if is_set { flag } else { 0 }
}
