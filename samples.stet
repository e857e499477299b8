// Invented devices to try the driver on, with their faults.

pub module

import ./describe { buttons, distance, group, item, keys, padding, position, report }
import ./device { Identity }

pub data Sample { identity: Identity, description: List<u8> }

// Up to revision 4 it says that its movement is unsigned. Revision 2's wheel also runs backward.
pub fn mouse(revision: u16) -> Sample {
  is_signed = revision > 4
  movement = distance(:x, 12, is_signed) + distance(:y, 12, is_signed) + distance(:wheel, 8)
  Sample {
    identity: Identity { vendor: 0x1a10, model: 0x0001, revision },
    description: group(:pointer, [report(1, 5, [buttons(1, 5), padding(3), movement])]),
  }
}

// With more than three keys down it fills its slots with 1, which its description doesn't mention.
pub const keypad: Sample = Sample {
  identity: Identity { vendor: 0x1a10, model: 0x0020, revision: 1 },
  description: group(:keyboard, [report(1, 4, [buttons(224, 231), keys(4, 99, slots: 3)])]),
}

// Its three switches read 0 while they're pressed, though it says the opposite.
pub const pedals: Sample = Sample {
  identity: Identity { vendor: 0x2b20, model: 0x0003, revision: 1 },
  description: group(:pedal, [report(1, 2, [buttons(1, 3), padding(3), position(:throttle, 10)])]),
}

pub const headset: Sample = Sample {
  identity: Identity { vendor: 0x3c30, model: 0x0007, revision: 1 },
  description: [],
}

// No known quirk repairs it. It has an item of its maker's own, and a report that's too small.
pub const trackball: Sample = Sample {
  identity: Identity { vendor: 0x4d40, model: 0x0009, revision: 1 },
  description: group(:pointer, [
    report(1, 4, [buttons(1, 8), distance(:x, 8), item(0x44, [8]), distance(:y, 8)]),
    report(2, 1, [distance(:wheel, 4), distance(:pan, 8)]),
  ]),
}
