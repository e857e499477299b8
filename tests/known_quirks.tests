// Checks which devices the known quirks reach. inputs.tests has their repairs of the samples.

import inputs { Driver, known_quirks }
import ../describe { buttons, distance, group, keys, padding, position, report }
import ../device { Identity }
import ../problems { Problem }
import ../samples
import ./helpers { play }

const mismatch = Problem { at: 4, reason: :quirk_mismatch }

test "a mouse from the pedals' vendor isn't taken for pedals" {
  description = group(:pointer, [report(1, 2, [buttons(1, 3), padding(5), distance(:x, 8)])])
  var driver = Driver(Identity { vendor: 0x2b20, model: 0x0010, revision: 1 }, description)
  expect play(edit driver, [1, 0, 0]) == (:decoded, [])
  expect play(edit driver, [1, 1, 0]) == (:decoded, ["pointer button 1 pressed"])
  expect driver.problems == [mismatch]
}

test "later pedals with a brake are fully understood, mended or not" {
  switches = buttons(1, 3, is_active_low: each(false, true))
  fields = [switches, padding(3), position(:throttle, 10), position(:brake, 8)]
  identity = Identity { vendor: 0x2b20, model: 0x0004, revision: 9 }
  var driver = Driver(identity, group(:pedal, [report(1, 3, fields)]))
  expect driver.problems == []
  expect play(edit driver, [1, 6, 0, 9])
    == (:decoded, ["throttle moved to 0", "brake moved to 9", "pedal button 1 pressed"])
}

const later_keypad = Identity { ..samples.keypad.identity, revision: 9 }

test "key 12 of a later keypad with a bitmap isn't an overflow" {
  var driver = Driver(later_keypad, group(:keyboard, [report(1, 4, [buttons(4, 35)])]))
  expect play(edit driver, [1, 1, 0, 0, 0]) == (:decoded, ["keyboard button 4 pressed"])
  expect play(edit driver, [1, 0, 1, 0, 0])
    == (:decoded, ["keyboard button 4 released", "keyboard button 12 pressed"])
  expect driver.problems == [mismatch]
}

test "a later keypad with the same slots gets its marker" {
  var driver = Driver(later_keypad, samples.keypad.description)
  expect driver.problems == []
  expect play(edit driver, [1, 0, 4, 0, 0]) == (:decoded, ["keyboard button 4 pressed"])
  expect play(edit driver, [1, 0, 1, 1, 1]) == (:overflow, [])
}

test "a keypad whose modifiers and keys are on different pages gets its marker, and keeps both" {
  fields = [buttons(224, 231), group(:headset, [keys(4, 99, slots: 3)])]
  var driver = Driver(later_keypad, group(:keyboard, [report(1, 4, fields)]))
  expect driver.problems == []
  expect play(edit driver, [1, 1, 4, 0, 0])
    == (:decoded, ["keyboard button 224 pressed", "headset button 4 pressed"])
  expect play(edit driver, [1, 0, 1, 1, 1]) == (:overflow, [])
}

fn headset(revision: u16) -> Identity { Identity { ..samples.headset.identity, revision } }

test "a later headset keeps its own description" {
  description = group(:headset, [report(1, 2, [distance(:dial, 8), buttons(1, 8)])])
  var driver = Driver(headset(2), description)
  expect play(edit driver, [1, 0xff, 0]) == (:decoded, ["dial moved by -1"])
  expect driver.problems == [] and not driver.listing().contains("Quirk chosen")
}

test "only revisions 0 and 1 of the headset are given a description" {
  var early = Driver(headset(each(0, 1)), [])
  expect play(edit early, [1, 4]) == (:decoded, ["headset button 3 pressed"])

  var later = Driver(headset(2), [])
  expect later.listing().lines()[0].ends_with(": not understood")
  expect play(edit later, [1, 4]) == (:unknown_id, [])
}

// The samples' fields and others like them, with their bits. The first is no field at all.
const choices: List<(List<u8>, u16)> = [
  ([], 0),
  (buttons(1, 3), 3),
  (buttons(224, 231), 8),
  (buttons(4, 27), 24),
  (keys(4, 99, slots: 3), 24),
  (keys(1, 99, slots: 3), 24),
  (padding(3), 3),
  (padding(5), 5),
  (position(:throttle, 10), 10),
  (distance(:x, 12, is_signed: false), 12),
  (distance(:y, 12, is_signed: false), 12),
]

// What shows that a device of any revision has its sample's fault. A quirk for a vendor that isn't
// here has to name its revisions.
const signs: Map<u16, Text> = Map.of_pairs([
  (0x1a10, "buttons 224-231, keys 4-99 3 8"),
  (0x2b20, "buttons 1-3, padding 3, throttle 10 position"),
])

test "no known quirk changes a future device that lacks the fields of its faulty one" {
  fields = [each(choices), each(choices), each(choices)]
  size = u8(fields.sum(field => Int(field.1)).ceil_div(8))
  description = group(:keyboard, [report(1, size, fields.map(field => field.0))])
  for quirk in known_quirks {
    (vendor, model) = (quirk.target.vendor, quirk.target.model else 0xffff)
    future = Identity { vendor, model, revision: 0xffff }
    sent = Driver(future, description, []).outline()
    if signs.get(vendor) is some(sign) and sent.contains(sign) { continue }
    expect Driver(future, description, [quirk]).outline() == sent
  }
}
