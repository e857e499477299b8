// Checks what a driver keeps of a description with repeated or faulty parts, and its events then.

import inputs { Driver }
import ../describe { Overflow, buttons, distance, group, keys, position, report }
import ../problems { Problem }
import ../quirks { Patch, Quirk, Target }
import ./helpers { driver_for, play, test_device }

const throttle = position(:throttle, 8)

test "a second position for one axis is stepped over" {
  fields = [throttle, throttle, position(:brake, 8)]
  sample = test_device(group(:pedal, [report(1, 3, fields)]))
  var driver = driver_for(sample)
  expect play(edit driver, [1, 0x0a, 0xc8, 5])
    == (:decoded, ["throttle moved to 10", "brake moved to 5"])
  expect play(edit driver, [1, 0x0a, 0xc8, 5]) == (:decoded, [])
  expect driver.listing().lines()[0].ends_with(": partly understood")
  expect driver.problems.map(problem => "{problem}")
    == ["byte 19: field left out, because this report already has a position for throttle"]
}

test "distances may repeat, and reports share an axis's last position" {
  nudge = distance(:throttle, 8)
  reports = [report(1, 3, [throttle, nudge, nudge]), report(2, 1, [throttle])]
  var driver = driver_for(test_device(group(:pedal, reports)))
  expect driver.problems == []
  expect play(edit driver, [1, 0x0a, 1, 0xff])
    == (:decoded, ["throttle moved to 10", "throttle moved by 1", "throttle moved by -1"])
  expect play(edit driver, [2, 0x0a]) == (:decoded, [])
  expect play(edit driver, [2, 0x0b]) == (:decoded, ["throttle moved to 11"])
}

test "a list of keys whose codes run backward is stepped over" {
  fields = [keys(101, 4, slots: 3), buttons(224, 231)]
  sample = test_device(group(:keyboard, [report(1, 4, fields)]))
  var driver = driver_for(sample)
  expect play(edit driver, [1, 4, 0, 0, 2]) == (:decoded, ["keyboard button 225 pressed"])
  expect driver.listing().lines()[0].ends_with(": partly understood")
  expect driver.problems.map(problem => "{problem}")
    == ["byte 13: keys left out, because their first code, 101, is above their last, 4"]
}

test "of two reports with one id, only the first one's marker counts, and a quirk can add one" {
  slot = [keys(4, 99, slots: 1)]
  marker = Overflow { offset: 0, width: 8, value: 1 }
  sample = test_device(group(:keyboard, [report(1, 1, slot), report(1, 1, slot, marker)]))
  patch = Patch { at: 11, expected: [0, 0], replacement: [8, 1] }
  target = Target { vendor: sample.identity.vendor }
  quirk = Quirk { name: "it has a marker", target, repair: :patch([patch]) }

  is_repaired = each(false, true)
  var driver = Driver(sample.identity, sample.description, [quirk][..Int(is_repaired)])
  expect driver.problems == [Problem { at: 20, reason: :duplicate_report(1) }]
  expect play(edit driver, [1, 4]) == (:decoded, ["keyboard button 4 pressed"])
  expect play(edit driver, [1, 1])
    == if is_repaired { (:overflow, []) } else { (:decoded, ["keyboard button 4 released"]) }
}

test "a marker of 0 on a key's slot makes the idle report an overflow" {
  fields = [buttons(224, 231), keys(4, 99, slots: 3)]
  marker = Overflow { offset: 8, width: 8, value: 0 }
  var driver = driver_for(test_device(group(:keyboard, [report(1, 4, fields, marker)])))
  expect driver.problems == []
  expect play(edit driver, [1, 0, 4, 0, 0]) == (:decoded, ["keyboard button 4 pressed"])
  expect play(edit driver, [1, 0, 0, 0, 0]) == (:overflow, [])

  var events = List<Text>()
  driver.unplug(event => events.push("{event}"))
  expect events == ["keyboard button 4 released"]
}

test "a report inside one that's left out has no problem of its own" {
  items = [buttons(1, 8), report(2, 1, [buttons(1, 8)])]
  marker = Overflow { offset: 8, width: 8, value: 1 }
  var driver = driver_for(test_device(group(:pointer, [report(1, 1, items, marker)])))
  expect driver.outline() == """
    report 1: size 1, overflow 1 in 8-15, buttons 1-8, item 02
    report 2: size 1, overflow none, buttons 1-8
    """

  expect play(edit driver, [2, 1]) == (:unknown_id, [])
  expect driver.problems
    == [Problem { at: 0, reason: :no_reports }, Problem { at: 4, reason: :unusable_marker(1) }]
}
