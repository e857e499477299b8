// The table of devices that are known to describe themselves wrongly. samples.stet has each one.

import ../describe { Overflow, buttons, distance, group, padding, report }
import ../quirks { Patch, Quirk, Target }

const finch: u16 = 0x1a10
const treadle: u16 = 0x2b20
const murmur: u16 = 0x3c30

const sign_x_and_y = Patch {
  at: 24,
  expected: distance(:x, 12, is_signed: false) + distance(:y, 12, is_signed: false),
  replacement: distance(:x, 12) + distance(:y, 12),
}

const reverse_wheel = Patch {
  at: 36,
  expected: distance(:wheel, 8),
  replacement: distance(:wheel, 8, is_reversed: true),
}

// In the header of report 1, of 4 bytes, this makes a 1 in the first slot mean an overflow.
const add_overflow_marker = Patch {
  at: 7,
  expected: [1, 4, 0, 0, 0, 0],
  replacement: [1, 4, 8, 0, 8, 1],
}

const invert_switches = Patch {
  at: 13,
  expected: buttons(1, 3),
  replacement: buttons(1, 3, is_active_low: true),
}

pub const all: List<Quirk> = [
  Quirk {
    name: "Finch mouse: movement is signed",
    target: Target { vendor: finch, model: 0x0001, last_revision: 4 },
    repair: :patch([sign_x_and_y]),
  },
  Quirk {
    name: "Finch mouse: movement is signed, and the wheel runs backward",
    target: Target { vendor: finch, model: 0x0001, first_revision: 2, last_revision: 2 },
    repair: :patch([sign_x_and_y, reverse_wheel]),
  },
  Quirk {
    name: "Finch keypad: key 1 means an overflow",
    target: Target { vendor: finch, model: 0x0020 },
    repair: :patch([add_overflow_marker]),
  },
  Quirk {
    name: "Treadle pedals: a switch opens when it's pressed",
    target: Target { vendor: treadle },
    repair: :patch([invert_switches]),
  },
  Quirk {
    name: "Murmur headset: it has three buttons, and no description",
    target: Target { vendor: murmur, model: 0x0007 },
    repair: :replace(group(:headset, [report(1, 1, [buttons(1, 3), padding(5)])])),
  },
]
