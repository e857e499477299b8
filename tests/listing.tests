import inputs { Driver }
import ../describe { Overflow, buttons, distance, group, item, padding, position, report }
import ../problems { Problem }
import ../quirks { Patch, Quirk, Target }
import ../samples { Sample }
import ./helpers { driver_for }

fn listing(sample: Sample) -> Text { driver_for(sample).listing() }

// What the listing should show of `driver.problems`.
fn problems_section(driver: Driver) -> Text {
  "\nProblems" + driver.problems.map(problem => "\n  {problem}").join("")
}

test "a repaired device's listing names the quirks" {
  expect listing(samples.mouse(2)) == """
    Device 1a10:0001 revision 2: fully understood
    Quirk chosen: Finch mouse: movement is signed, and the wheel runs backward
      in place of: Finch mouse: movement is signed
    Report 1, 5 bytes
      byte 13: bits 0-4 = pointer buttons 1-5
      byte 24: bits 8-19 = x distance, signed
      byte 30: bits 20-31 = y distance, signed
      byte 36: bits 32-39 = wheel distance, signed, reversed
    """
}

test "a partly understood device's listing says why" {
  driver = driver_for(samples.trackball)
  expect driver.listing().ends_with(problems_section(driver))
  expect driver.listing() == """
    Device 4d40:0009 revision 1: partly understood
    Report 1, 4 bytes
      byte 13: bits 0-7 = pointer buttons 1-8
      byte 19: bits 8-15 = x distance, signed
    Report 2, 1 byte
      byte 44: bits 0-3 = wheel distance, signed
    Problems
      byte 25: item left out, because its tag, 0x44, is unknown
      byte 29: field left out, because it can't be placed after the item at byte 25
      byte 50: field left out, because it runs past the end of a 1-byte payload
    """
}

test "slots, markers, switches and positions are listed" {
  keypad = listing(samples.keypad)
  expect keypad.contains("Report 1, 4 bytes, overflow marked by 1 in bits 8-15\n")
  expect keypad.ends_with("byte 19: bits 24-31 = slot for a keyboard button from 4 to 99")

  pedals = listing(samples.pedals)
  expect pedals.contains("bits 0-2 = pedal buttons 1-3, active low\n")
  expect pedals.ends_with("bits 6-15 = throttle position, unsigned")
}

test "a device with every other fault isn't understood at all" {
  description = concat([
    position(:x, 8),
    report(1, 9, [
      buttons(1, 1),
      item(0x01, concat([[9], buttons(1, 1)])),
      item(0x13, [77, 8, 0]),
      item(0x13, [0, 8, 0x41]),
      distance(:x, 40),
    ]),
    report(1, 1, []),
    report(2, 1, [report(3, 1, [])]),
    report(4, 1, [], Overflow { offset: 8, width: 1, value: 1 }),
    item(0x10, []),
    padding(1)[..4],
  ])

  driver = driver_for(Sample { ..samples.trackball, description })
  expect driver.listing().ends_with(problems_section(driver))
  expect driver.listing() == """
    Device 4d40:0009 revision 1: not understood
    Report 1, 9 bytes
    Report 2, 1 byte
    Problems
      byte 0: field left out, because it isn't inside a report
      byte 6: this report ends with 14 bits that no field describes
      byte 15: buttons left out, because no group gives them a page
      byte 25: buttons left out, because their page, 9, is unknown
      byte 31: field left out, because its axis, 77, is unknown
      byte 37: field left out, because flags 0x40 are unknown
      byte 43: field left out, because its width, 40, isn't from 1 to 32
      byte 49: report 1 left out, because an earlier one has that id
      byte 67: report 3 left out, because it's inside another report
      byte 76: report 4 left out, because its overflow marker can't be read or can't match
      byte 85: item left out, because its body is impossible for tag 0x10
      byte 88: this item is cut off by the end of the description, or of the item around it
    """
}

test "a quirk that doesn't fit is listed as a problem" {
  driver = driver_for(Sample { ..samples.pedals, description: group(:pedal, []) })
  expect driver.problems
    == [Problem { at: 0, reason: :quirk_mismatch }, Problem { at: 0, reason: :no_reports }]
  expect driver.listing() == """
    Device 2b20:0003 revision 1: not understood
    Quirk chosen: Treadle pedals: a switch opens when it's pressed
    Problems
      byte 0: the quirk wasn't applied, because "report 1: buttons 1-3, padding 3, throttle 10 position -> buttons 1-3 active low, padding 3, throttle 10 position" doesn't fit: the description has no such report
      byte 0: the description has no usable report
    """
}

test "a patch that doesn't fit is listed at its own byte" {
  patch = Patch { at: 13, expected: buttons(1, 3), replacement: buttons(1, 3, is_active_low: true) }
  quirk = Quirk { name: "Patched", target: Target { vendor: 0x2b20 }, repair: :patch([patch]) }
  driver = Driver(samples.pedals.identity, group(:pedal, []), [quirk])
  expect driver.listing().ends_with(problems_section(driver))
  expect driver.listing() == """
    Device 2b20:0003 revision 1: not understood
    Quirk chosen: Patched
    Problems
      byte 13: the quirk wasn't applied, because it expects other bytes here
      byte 0: the description has no usable report
    """
}

test "a lone button and a reversed position are listed" {
  description =
    group(:pedal, [report(1, 1, [buttons(2, 2), position(:brake, 7, is_reversed: true)])])
  expect listing(Sample { ..samples.trackball, description }).lines()[2..] == [
    "  byte 13: bit 0 = pedal button 2",
    "  byte 19: bits 1-7 = brake position, unsigned, reversed",
  ]
}
