// Checks which devices the known quirks reach. inputs.tests has their repairs of the samples.

import inputs { Driver }
import ../describe { buttons, distance, group, padding, position, report }
import ../device { Identity }
import ../problems { Problem }
import ../samples

fn play(edit driver: Driver, bytes: [u8]) -> List<Text> {
  var lines = List<Text>()
  expect driver.decode(bytes, event => lines.push("{event}")) == :decoded
  lines
}

const mismatch = Problem { at: 4, reason: :quirk_mismatch }

test "a mouse from the pedals' vendor isn't taken for pedals" {
  description = group(:pointer, [report(1, 2, [buttons(1, 3), padding(5), distance(:x, 8)])])
  var driver = Driver(Identity { vendor: 0x2b20, model: 0x0010, revision: 1 }, description)
  expect play(edit driver, [1, 0, 0]) == []
  expect play(edit driver, [1, 1, 0]) == ["pointer button 1 pressed"]
  expect driver.problems == [mismatch]
}

test "later pedals with a brake are fully understood, mended or not" {
  switches = buttons(1, 3, is_active_low: each(false, true))
  fields = [switches, padding(3), position(:throttle, 10), position(:brake, 8)]
  identity = Identity { vendor: 0x2b20, model: 0x0004, revision: 9 }
  var driver = Driver(identity, group(:pedal, [report(1, 3, fields)]))
  expect driver.problems == []
  expect play(edit driver, [1, 6, 0, 9])
    == ["throttle moved to 0", "brake moved to 9", "pedal button 1 pressed"]
}

const later_keypad = Identity { ..samples.keypad.identity, revision: 9 }

test "key 12 of a later keypad with a bitmap isn't an overflow" {
  var driver = Driver(later_keypad, group(:keyboard, [report(1, 4, [buttons(4, 35)])]))
  expect play(edit driver, [1, 1, 0, 0, 0]) == ["keyboard button 4 pressed"]
  expect play(edit driver, [1, 0, 1, 0, 0])
    == ["keyboard button 4 released", "keyboard button 12 pressed"]
  expect driver.problems == [mismatch]
}

test "a later keypad with the same slots gets its marker" {
  var driver = Driver(later_keypad, samples.keypad.description)
  expect driver.problems == []
  expect play(edit driver, [1, 0, 4, 0, 0]) == ["keyboard button 4 pressed"]
  expect driver.decode([1, 0, 1, 1, 1], _ => { expect false }) == :overflow
}

fn headset(revision: u16) -> Identity { Identity { ..samples.headset.identity, revision } }

test "a later headset keeps its own description" {
  description = group(:headset, [report(1, 2, [distance(:dial, 8), buttons(1, 8)])])
  var driver = Driver(headset(2), description)
  expect play(edit driver, [1, 0xff, 0]) == ["dial moved by -1"]
  expect driver.problems == [] and not driver.listing().contains("Quirk chosen")
}

test "only revisions 0 and 1 of the headset are given a description" {
  var early = Driver(headset(each(0, 1)), [])
  expect play(edit early, [1, 4]) == ["headset button 3 pressed"]

  var later = Driver(headset(2), [])
  expect later.listing().lines()[0].ends_with(": not understood")
  expect later.decode([1, 4], _ => { expect false }) == :unknown_id
}
