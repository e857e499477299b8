// The table of devices that are known to describe themselves wrongly. samples.stet has each one.

import ../describe { buttons, group, padding, report }
import ../quirk_table
import ../quirks { Quirk, Target }

const text = """
  quirk 1a10:0001 0-4 Finch mouse: movement is signed
  report 1: x 12 -> x 12 signed
  report 1: y 12 -> y 12 signed

  quirk 1a10:0001 2 Finch mouse: movement is signed, and the wheel runs backward
  report 1: x 12 -> x 12 signed
  report 1: y 12 -> y 12 signed
  report 1: wheel 8 signed -> wheel 8 signed reversed

  # Bits 8-15 are only known to be the first slot in a report of this size, with these fields.
  quirk 1a10:0020 * Finch keypad: key 1 means an overflow
  report 1: size 4 -> size 4
  report 1: overflow none -> overflow 1 in 8-15
  # No outline has `item 80`, so this needs its right side, on any pages, and rewrites nothing.
  report 1: item 80 -> buttons 224-231, keys 4-99 3 8

  # It's the throttle that tells pedals from this vendor's other devices.
  quirk 2b20:* * Treadle pedals: a switch opens when it's pressed
  report 1: buttons 1-3, padding 3, throttle 10 position -> buttons 1-3 active low, padding 3, throttle 10 position
  """

// A replacement fits whatever the device sends, so it's only for revisions that are known to need
// it.
const murmur_headset = Quirk {
  name: "Murmur headset: it has three buttons, and no description",
  target: Target { vendor: 0x3c30, model: 0x0007, last_revision: 1 },
  repair: :replace(group(:headset, [report(1, 1, [buttons(1, 3), padding(5)])])),
}

// The text is read when the package is built, so a mistake in it stops the build.
pub const all: List<Quirk> = quirk_table.parse(text) + [murmur_headset]
