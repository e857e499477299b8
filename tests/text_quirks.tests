// Takes devices from a table's text to their events, as a caller would.

import inputs { Driver, attach, known_quirks }
import inputs/quirk_table
import ../describe {
  Overflow, buttons, distance, group, item, keys, note, padding, position, report,
}
import ../device { Device }
import ../events { Page }
import ../problems { Problem }
import ../samples
import ./helpers { driver_for, play, plugged, test_device }

fn repaired(description: List<u8>, repairs: [Str]) -> Driver {
  driver_for(test_device(description), "quirk 0007:0001 * Test\n{repairs.join("\n")}")
}

test "a table mends the trackball" with Device = plugged(samples.trackball) {
  own = quirk_table.parse("""
    quirk 4d40:0009 0-3 Trackball: a hidden byte
    report 1: item 44 -> padding 8
    report 2: pan 8 signed -> pan 4 signed
    """)

  var driver = attach(own + known_quirks)
  expect driver.listing().lines()[..2]
    == ["Device 4d40:0009 revision 1: fully understood", "Quirk chosen: Trackball: a hidden byte"]
  expect driver.listing().contains("byte 45: bits 0-3 = wheel distance, signed")
  expect driver.outline() == """
    report 1: size 4, overflow none, buttons 1-8, x 8 signed, padding 8, y 8 signed
    report 2: size 1, overflow none, wheel 4 signed, pan 4 signed
    """

  expect play(edit driver, [1, 1, 0xff, 0x55, 2])
    == (:decoded, ["x moved by -1", "y moved by 2", "pointer button 1 pressed"])
  expect play(edit driver, [2, 0xf1]) == (:decoded, ["wheel moved by 1", "pan moved by -1"])
}

test "a field can be added, and isn't added twice" {
  first = [buttons(1, 3), each(List<u8>(), padding(5)), distance(:x, 8)]
  description = group(:pointer, [report(1, 2, first), report(2, 1, [buttons(1, 3), padding(5)])])
  var driver = repaired(description, ["report 1: buttons 1-3 -> buttons 1-3, padding 5"])
  expect driver.problems == []
  expect driver.outline() == """
    report 1: size 2, overflow none, buttons 1-3, padding 5, x 8 signed
    report 2: size 1, overflow none, buttons 1-3, padding 5
    """

  expect play(edit driver, [1, 1, 0xfe])
    == (:decoded, ["x moved by -2", "pointer button 1 pressed"])
  expect play(edit driver, [2, 2]) == (:decoded, ["pointer button 2 pressed"])
}

test "a field can be removed" {
  fields = [distance(:x, 8), distance(:y, 8), distance(:wheel, 8)]
  var driver = repaired(group(:pointer, [report(1, 3, fields)]), [
    "report 1: size 3 -> size 2",
    "report 1: y 8 signed, wheel 8 signed -> y 8 signed",
  ])

  expect driver.problems == []
  expect play(edit driver, [1, 1, 0xff]) == (:decoded, ["x moved by 1", "y moved by -1"])
}

test "two fields can be swapped" {
  fields = [position(:throttle, 8), position(:brake, 8)]
  var driver = repaired(group(:pedal, [report(1, 2, fields)]), [
    "report 1: throttle 8 position -> brake 8 position",
    "report 1: brake 8 position -> throttle 8 position",
  ])

  expect driver.problems == []
  expect play(edit driver, [1, 0x0a, 0xc8])
    == (:decoded, ["brake moved to 10", "throttle moved to 200"])
}

test "a swap that's written as one line leaves mended firmware alone" {
  (throttle, brake) = (position(:throttle, 8), position(:brake, 8))
  fields = each([throttle, brake], [brake, throttle])
  var driver = repaired(group(:pedal, [report(1, 2, fields)]), [
    "report 1: throttle 8 position, brake 8 position -> brake 8 position, throttle 8 position",
  ])

  expect driver.problems == []
  expect play(edit driver, [1, 0x0a, 0xc8])
    == (:decoded, ["brake moved to 10", "throttle moved to 200"])
}

test "a report that would be left out can be mended, and new buttons get their place's page" {
  fields = [group(:headset, [padding(8)]), keys(99, 4, slots: 2)]
  marker = Overflow { offset: 24, width: 8, value: 1 }
  description = group(:keyboard, [report(1, 3, fields, marker)])
  unrepaired = repaired(description, [])
  expect unrepaired.outline() == "report 1: size 3, overflow 1 in 24-31, padding 8, keys 99-4 2 8"
  expect unrepaired.problems.has(Problem { at: 4, reason: :unusable_marker(1) })

  var driver = repaired(description, [
    "report 1: overflow 1 in 24-31 -> overflow 1 in 8-15",
    "report 1: padding 8 -> buttons 1-2, padding 6",
    "report 1: keys 99-4 2 8 -> keys 4-99 2 8",
  ])

  expect driver.problems == []
  expect play(edit driver, [1, 1, 4, 0])
    == (:decoded, ["headset button 1 pressed", "keyboard button 4 pressed"])
  expect play(edit driver, [1, 0, 1, 1]) == (:overflow, [])
}

const padded_x =
  group(:pointer, [report(1, 2, [padding(4), distance(:x, 8, is_signed: false), padding(4)])])

const sign_x = "report 1: x 8 -> x 8 signed"

test "one line that doesn't fit skips the whole quirk, and the listing quotes it" {
  var alone = repaired(padded_x, [sign_x])
  expect play(edit alone, [1, 0xf0, 0x0f]) == (:decoded, ["x moved by -1"])

  (line, at, why) = each(
    ("report 1: padding 4 -> buttons 1-4", 4, "its left side is found twice"),
    ("report 1: buttons 1-4 -> padding 4", 4, "its right side is found twice"),
    (
      "report 1: x 8, padding 4 -> x 12",
      4,
      "it shares a field, size or marker with an earlier line",
    ),
    ("report 1:  y 8 -> y 8 signed", 4, "neither side is found"),
    ("report 9: size 1 -> size 2", 0, "the description has no such report"),
  )

  var driver = repaired(padded_x, [sign_x, line, "report 8: size 1 -> size 2"])
  expect play(edit driver, [1, 0xf0, 0x0f]) == (:decoded, ["x moved by 255"])
  expect driver.problems == [Problem { at, reason: :quirk_mismatch }]
  expect driver.listing().ends_with(
    "Problems\n  byte {at}: the quirk wasn't applied, because \"{line}\" doesn't fit: {why}"
  )
}

test "a quirk that would make an item too long is skipped" {
  x = report(1, 1, [distance(:x, 8, is_signed: false)])
  description = group(:pointer, [x, note("n".repeat(0xffff - 1 - x.size - 3))])
  expect repaired(description, [sign_x]).problems == []

  driver = repaired(description, ["report 1: x 8 -> x 4, y 4"])
  expect driver.problems == [Problem { at: 4, reason: :quirk_mismatch }]
  expect driver.outline() == "report 1: size 1, overflow none, x 8"
  expect driver.listing().ends_with("doesn't fit: it would make an item longer than 65,535 bytes")
}

test "a report inside one that's left out is its id's first, though a later one is decoded" {
  hidden = report(2, 1, [report(1, 1, [padding(8)])], Overflow { offset: 8, width: 8, value: 1 })
  description = group(:pointer, [hidden, report(1, 1, [distance(:x, 8, is_signed: false)])])
  var driver = repaired(description, [sign_x])
  expect driver.outline().lines()[1..] == ["report 1: size 1, overflow none, padding 8"]
  expect driver.problems.has(Problem { at: 13, reason: :quirk_mismatch })
  expect play(edit driver, [1, 0xff]) == (:decoded, ["x moved by 255"])
}

test "a new run that the driver leaves out is accepted, and gets the usual problem" {
  driver = repaired(report(1, 5, [padding(40)]), ["report 1: padding 40 -> x 40"])
  expect driver.outline() == "report 1: size 5, overflow none, x 40"
  expect driver.problems.map(problem => "{problem}")
    == ["byte 9: field left out, because its width, 40, isn't from 1 to 32"]
}

// A keyboard's buttons, then a second run in a group of its own, and then an axis.
fn two_runs(inner_page: Page, is_active_low: Bool = false) -> List<u8> {
  second = group(inner_page, [buttons(1, 8, is_active_low)])
  group(:keyboard, [report(1, 3, [buttons(1, 8), second, distance(:x, 8)])])
}

const invert_second = "report 1: buttons 1-8, buttons 1-8 -> buttons 1-8, buttons 1-8 active low"

fn expect_refused_for_pages(driver: Driver, line: Str, at: Size) {
  why = "its left side is on more than one page"
  expect driver.problems == [Problem { at, reason: :quirk_mismatch }]
  expect driver.listing().ends_with(
    "Problems\n  byte {at}: the quirk wasn't applied, because \"{line}\" doesn't fit: {why}"
  )
}

test "a line that would turn a click into a key doesn't fit" {
  var driver = repaired(two_runs(:pointer), [invert_second])
  expect play(edit driver, [1, 0, 1, 0]) == (:decoded, ["pointer button 1 pressed"])
  expect_refused_for_pages(driver, invert_second, at: 4)
}

test "buttons that come first may have a neighbor on another page" {
  line = "report 1: buttons 1-8, x 8 signed -> buttons 1-8 active low, x 8 signed"
  var driver = repaired(two_runs(:pointer), [line])
  expect driver.problems == []
  expect play(edit driver, [1, 0, 0xfe, 0]) == (:decoded, ["pointer button 1 pressed"])
}

test "two runs of buttons fit if they're already mended, or are on one page" {
  (page, is_active_low) = each((Page.pointer, true), (Page.keyboard, false))
  var driver = repaired(two_runs(page, is_active_low), [invert_second])
  expect driver.problems == []
  expect play(edit driver, [1, 0, 0xfe, 0]) == (:decoded, ["{page} button 1 pressed"])
}

test "padding and axes have pages too, and having no group is one" {
  fields = [distance(:x, 8, is_signed: false), group(:pointer, [padding(8)])]
  line = "report 1: x 8, padding 8 -> x 8, buttons 1-8"
  expect_refused_for_pages(repaired(report(1, 2, fields), [line]), line, at: 0)
}

test "an item doesn't find an axis that its maker has mended" {
  description = group(:pedal, [report(1, 2, [buttons(1, 8), position(:throttle, 8)])])
  var driver = repaired(description, ["report 1: item 13 -> padding 8"])
  expect play(edit driver, [1, 0, 0x40]) == (:decoded, ["throttle moved to 64"])
  expect driver.problems == [Problem { at: 4, reason: :quirk_mismatch }]
  expect driver.listing().ends_with("doesn't fit: neither side is found")
}

test "an item finds an unknown axis beside a good one, and leaves a mended one alone" {
  second = each(item(0x13, [9, 8, 1]), distance(:wheel, 8))
  description = group(:pointer, [report(1, 2, [distance(:x, 8), second])])
  var driver = repaired(description, ["report 1: item 13 -> wheel 8 signed"])
  expect driver.problems == []
  expect play(edit driver, [1, 5, 0xff]) == (:decoded, ["x moved by 5", "wheel moved by -1"])
}

test "buttons that run backward can be named, and an axis can gain every flag" {
  fields = [buttons(8, 1), distance(:clutch, 8, is_signed: false)]
  description = group(:pedal, [report(1, 2, fields)])
  unrepaired = driver_for(test_device(description))
  expect unrepaired.outline() == "report 1: size 2, overflow none, buttons 8-1, clutch 8"
  expect unrepaired.listing().lines()[0].ends_with(": not understood")
  expect unrepaired.problems == [
    Problem { at: 13, reason: :malformed_item(0x11) },
    Problem { at: 19, reason: :place_unknown(13) },
  ]

  var driver = repaired(description, [
    "report 1: buttons 8-1, clutch 8 -> buttons 1-8, clutch 8 signed position reversed",
  ])

  expect driver.problems == []
  expect play(edit driver, [1, 1, 5])
    == (:decoded, ["clutch moved to -6", "pedal button 1 pressed"])
}

test "commenting out only a quirk line gives its repairs to the quirk above" {
  fields = [buttons(1, 8), distance(:x, 8, is_signed: false)]
  var driver = driver_for(test_device(group(:pointer, [report(1, 2, fields)])), """
    quirk 0007:0001 * Test
    report 1: x 8 -> x 8 signed

    # quirk 0007:0002 * Other
    report 1: buttons 1-8 -> buttons 1-8 active low
    """)

  expect play(edit driver, [1, 0xfe, 0xff])
    == (:decoded, ["x moved by -1", "pointer button 1 pressed"])
}
