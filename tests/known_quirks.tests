// Checks that each known quirk repairs its own devices, and reaches no others.

import inputs { Driver, known_quirks }
import ../describe { buttons, distance, group, keys, note, padding, position, report }
import ../device { Identity }
import ../problems { Problem }
import ../samples { Sample }
import ./helpers { driver_for, play }

const mismatch = Problem { at: 4, reason: :quirk_mismatch }

const left_and_scroll: List<u8> = [1, 0, 0xff, 0x0f, 0, 1]

test "each revision of the mouse gets its own repair" {
  var backward = driver_for(samples.mouse(2))
  expect backward.problems == []
  expect play(edit backward, left_and_scroll) == (:decoded, ["x moved by -1", "wheel moved by -1"])

  var other = driver_for(samples.mouse(each(0, 1, 3, 4, 5)))
  expect other.problems == []
  expect play(edit other, left_and_scroll) == (:decoded, ["x moved by -1", "wheel moved by 1"])
}

test "a mouse with one of its two faults mended still has the other repaired" {
  sample = Sample { ..samples.mouse(2), description: samples.mouse(5).description }
  var driver = driver_for(sample)
  expect driver.problems == []
  expect play(edit driver, left_and_scroll) == (:decoded, ["x moved by -1", "wheel moved by -1"])
}

test "a known quirk is applied despite notes, to a mouse whose x alone is mended" {
  fields = [
    buttons(1, 5),
    padding(3),
    distance(:x, 12),
    note("y"),
    distance(:y, 12, is_signed: false),
    distance(:wheel, 8),
  ]

  description = note("v2") + group(:pointer, [report(1, 5, fields)])
  var driver = driver_for(Sample { ..samples.mouse(3), description })
  expect driver.problems == []
  expect play(edit driver, [1, 0, 0xff, 0xff, 0xff, 0])
    == (:decoded, ["x moved by -1", "y moved by -1"])
}

test "the other known quirks repair their devices" {
  var keypad = driver_for(samples.keypad)
  expect keypad.problems == []
  expect play(edit keypad, [1, 0, 4, 0, 0]) == (:decoded, ["keyboard button 4 pressed"])
  expect play(edit keypad, [1, 0, 1, 1, 1]) == (:overflow, [])

  var pedals = driver_for(samples.pedals)
  expect pedals.problems == []
  expect play(edit pedals, [1, 0b101, 1])
    == (:decoded, ["throttle moved to 4", "pedal button 2 pressed"])

  var headset = driver_for(samples.headset)
  expect headset.problems == []
  expect play(edit headset, [1, 4]) == (:decoded, ["headset button 3 pressed"])
}

test "pedals that their maker has mended are fully understood" {
  switches = buttons(1, 3, is_active_low: true)
  fields = [switches, padding(3), position(:throttle, 10)]
  sample = Sample {
    identity: Identity { vendor: 0x2b20, model: 0x0004, revision: 1 },
    description: group(:pedal, [report(1, 2, fields)]),
  }

  var driver = driver_for(sample)
  expect driver.problems == []
  expect play(edit driver, [1, 6, 0])
    == (:decoded, ["throttle moved to 0", "pedal button 1 pressed"])
  expect driver.listing().lines()[..2] == [
    "Device 2b20:0004 revision 1: fully understood",
    "Quirk chosen: Treadle pedals: a switch opens when it's pressed",
  ]
}

test "a mouse from the pedals' vendor isn't taken for pedals" {
  description = group(:pointer, [report(1, 2, [buttons(1, 3), padding(5), distance(:x, 8)])])
  var driver = Driver(Identity { vendor: 0x2b20, model: 0x0010, revision: 1 }, description)
  expect play(edit driver, [1, 0, 0]) == (:decoded, [])
  expect play(edit driver, [1, 1, 0]) == (:decoded, ["pointer button 1 pressed"])
  expect driver.problems == [mismatch]
}

test "later pedals with a brake are fully understood, mended or not" {
  switches = buttons(1, 3, is_active_low: each(false, true))
  fields = [switches, padding(3), position(:throttle, 10), position(:brake, 8)]
  identity = Identity { vendor: 0x2b20, model: 0x0004, revision: 9 }
  var driver = Driver(identity, group(:pedal, [report(1, 3, fields)]))
  expect driver.problems == []
  expect play(edit driver, [1, 6, 0, 9])
    == (:decoded, ["throttle moved to 0", "brake moved to 9", "pedal button 1 pressed"])
}

test "the keypad gets its marker despite a note" {
  var driver = Driver(samples.keypad.identity, note("v2") + samples.keypad.description)
  expect driver.problems == []
  expect driver.outline() == "report 1: size 4, overflow 1 in 8-15, buttons 224-231, keys 4-99 3 8"
  expect play(edit driver, [1, 0, 4, 0, 0]) == (:decoded, ["keyboard button 4 pressed"])
  expect play(edit driver, [1, 0, 1, 1, 1]) == (:overflow, [])
}

test "a keypad of another size doesn't get the marker" {
  fields = [buttons(224, 231), keys(4, 99, slots: 4)]
  driver = Driver(samples.keypad.identity, group(:keyboard, [report(1, 5, fields)]))
  expect driver.problems == [mismatch]
  expect driver.outline().starts_with("report 1: size 5, overflow none,")
}

test "a keypad with other keys runs unrepaired, and only its listing says which line didn't fit" {
  description = group(:keyboard, [report(1, 4, [buttons(224, 231), keys(4, 101, slots: 3)])])
  var driver = Driver(samples.keypad.identity, description)
  expect play(edit driver, [1, 0, 0x65, 0, 0]) == (:decoded, ["keyboard button 101 pressed"])
  expect driver.problems.map(problem => "{problem}")
    == ["byte 4: the quirk wasn't applied, because it expects other bytes here"]
  expect driver.listing().ends_with("""
    Problems
      byte 4: the quirk wasn't applied, because "report 1: item 80 -> buttons 224-231, keys 4-99 3 8" doesn't fit: neither side is found
    """)
}

const later_keypad = Identity { ..samples.keypad.identity, revision: 9 }

test "key 12 of a later keypad with a bitmap isn't an overflow" {
  var driver = Driver(later_keypad, group(:keyboard, [report(1, 4, [buttons(4, 35)])]))
  expect play(edit driver, [1, 1, 0, 0, 0]) == (:decoded, ["keyboard button 4 pressed"])
  expect play(edit driver, [1, 0, 1, 0, 0])
    == (:decoded, ["keyboard button 4 released", "keyboard button 12 pressed"])
  expect driver.problems == [mismatch]
}

test "a later keypad with the same slots gets its marker" {
  var driver = Driver(later_keypad, samples.keypad.description)
  expect driver.problems == []
  expect play(edit driver, [1, 0, 4, 0, 0]) == (:decoded, ["keyboard button 4 pressed"])
  expect play(edit driver, [1, 0, 1, 1, 1]) == (:overflow, [])
}

test "a keypad whose modifiers and keys are on different pages gets its marker, and keeps both" {
  fields = [buttons(224, 231), group(:headset, [keys(4, 99, slots: 3)])]
  var driver = Driver(later_keypad, group(:keyboard, [report(1, 4, fields)]))
  expect driver.problems == []
  expect play(edit driver, [1, 1, 4, 0, 0])
    == (:decoded, ["keyboard button 224 pressed", "headset button 4 pressed"])
  expect play(edit driver, [1, 0, 1, 1, 1]) == (:overflow, [])
}

fn headset_at(revision: u16) -> Identity { Identity { ..samples.headset.identity, revision } }

test "a later headset keeps its own description" {
  description = group(:headset, [report(1, 2, [distance(:dial, 8), buttons(1, 8)])])
  var driver = Driver(headset_at(2), description)
  expect play(edit driver, [1, 0xff, 0]) == (:decoded, ["dial moved by -1"])
  expect driver.problems == [] and not driver.listing().contains("Quirk chosen")
}

test "only revisions 0 and 1 of the headset are given a description" {
  var early = Driver(headset_at(each(0, 1)), [])
  expect play(edit early, [1, 4]) == (:decoded, ["headset button 3 pressed"])

  var later = Driver(headset_at(2), [])
  expect later.listing().lines()[0].ends_with(": not understood")
  expect play(edit later, [1, 4]) == (:unknown_id, [])
}

// The samples' fields and others like them, with their bits. The first is no field at all.
const choices: List<(List<u8>, u16)> = [
  ([], 0),
  (buttons(1, 3), 3),
  (buttons(224, 231), 8),
  (buttons(4, 27), 24),
  (keys(4, 99, slots: 3), 24),
  (keys(1, 99, slots: 3), 24),
  (padding(3), 3),
  (padding(5), 5),
  (position(:throttle, 10), 10),
  (distance(:x, 12, is_signed: false), 12),
  (distance(:y, 12, is_signed: false), 12),
]

// What shows that a device of any revision has its sample's fault. A quirk for a vendor that isn't
// here has to name its revisions.
const signs: Map<u16, Text> = Map.of_pairs([
  (0x1a10, "buttons 224-231, keys 4-99 3 8"),
  (0x2b20, "buttons 1-3, padding 3, throttle 10 position"),
])

test "no known quirk changes a future device that lacks the fields of its faulty one" {
  fields = [each(choices), each(choices), each(choices)]
  size = u8(fields.sum(field => Int(field.1)).ceil_div(8))
  description = group(:keyboard, [report(1, size, fields.map(field => field.0))])
  for quirk in known_quirks {
    (vendor, model) = (quirk.target.vendor, quirk.target.model else 0xffff)
    future = Identity { vendor, model, revision: 0xffff }
    sent = Driver(future, description, []).outline()
    if signs.get(vendor) is some(sign) and sent.contains(sign) { continue }
    expect Driver(future, description, [quirk]).outline() == sent
  }
}
