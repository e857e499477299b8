// Sends reports that a driver refuses, and reads the end of its listing.

import inputs { Driver, attach }
import ../describe { Overflow, buttons, group, padding, report }
import ../device { Device }
import ../samples
import ./helpers { driver_for, play, plugged, test_device }

const mouse = samples.mouse(5)

// Returns all that follows the heading, or none if the listing has no such section.
fn section(driver: Driver) -> Text? {
  listing = driver.listing()
  (_, rest) = listing.cut_text("\nRefused reports")
  (try rest).trim_prefix("\n")
}

test "a mouse that sends a byte too few is fully understood, and its reports are listed" {
  var driver = driver_for(mouse)
  before = driver.listing()
  outline = driver.outline()
  expect section(driver) is none and before.lines()[0].ends_with(": fully understood")

  expect play(edit driver, [1, 1, 2, 0, 0]) == (:too_short, [])
  expect play(edit driver, [1, 0, 0xff, 0x0f, 0]) == (:too_short, [])
  for _ in 0..2 {
    expect driver.listing()
      == "{before}\nRefused reports\n  2 too short, last: 01 00 ff 0f 00 (size 4, not 5)"
  }

  expect driver.problems == [] and driver.outline() == outline
}

test "the size that a report should have is the one after its repair" {
  var driver = driver_for(mouse, """
    quirk 1a10:0001 5 No wheel
    report 1: size 5 -> size 4
    report 1: y 12 signed, wheel 8 signed -> y 12 signed
    """)

  expect play(edit driver, [1, 0, 0xff, 0x0f, 0]) == (:decoded, ["x moved by -1"])
  expect section(driver) is none

  expect play(edit driver, [1]) == (:too_short, [])
  expect section(driver) == "  1 too short, last: 01 (size 0, not 4)"
}

test "each reason has its own count and latest report, which a good report doesn't clear" {
  var driver = driver_for(mouse)
  expect play(edit driver, [9, 0x2a]) == (:unknown_id, [])
  expect play(edit driver, [1, 0]) == (:too_short, [])
  expect play(edit driver, [7]) == (:unknown_id, [])
  expect play(edit driver, []) == (:too_short, [])
  expect play(edit driver, [1, 1, 0, 0, 0, 0]) == (:decoded, ["pointer button 1 pressed"])
  expect section(driver) == "  2 too short, last: empty\n  2 with an unknown id, last: 07"
}

test "long reports, overflows and reports after an unplug aren't counted" {
  var driver = driver_for(samples.keypad)
  expect play(edit driver, [1, 0, 4, 0, 0, 0x55]) == (:decoded, ["keyboard button 4 pressed"])
  expect play(edit driver, [1, 0, 1, 1, 1]) == (:overflow, [])

  driver.unplug(_ => {})
  expect play(edit driver, [1]) == (:unplugged, [])
  expect play(edit driver, [9]) == (:unplugged, [])
  expect play(edit driver, []) == (:unplugged, [])
  expect section(driver) is none
}

test "a report that's too short is counted even if it starts like an overflow" {
  var driver = driver_for(samples.keypad)
  expect play(edit driver, [1, 0, 1, 1]) == (:too_short, [])
  expect section(driver) == "  1 too short, last: 01 00 01 01 (size 3, not 4)"
}

test "a polled report is counted, and an unplug doesn't clear it" with Device = plugged(mouse) {
  var driver = attach(), events = List<Text>()
  Device.send([1, 1, 0, 0, 0, 0])
  Device.send([1, 0])
  expect driver.poll(event => events.push("{event}")) == :decoded
  expect driver.poll(_ => { expect false }) == :too_short
  expect driver.poll(_ => { expect false }) is none
  expect section(driver) == "  1 too short, last: 01 00 (size 1, not 5)"

  Device.unplug()
  expect driver.poll(event => events.push("{event}")) == :unplugged
  expect events == ["pointer button 1 pressed", "pointer button 1 released"]
  expect section(driver) == "  1 too short, last: 01 00 (size 1, not 5)"
}

test "a report that was left out has an unknown id, and the section follows the problems" {
  marker = Overflow { offset: 8, width: 8, value: 1 }
  var driver = driver_for(test_device(group(:pointer, [report(1, 1, [buttons(1, 8)], marker)])))
  before = driver.listing()
  expect driver.outline() == "report 1: size 1, overflow 1 in 8-15, buttons 1-8"
  expect before.contains("\nProblems\n")

  expect play(edit driver, [1, 3]) == (:unknown_id, [])
  expect driver.listing() == "{before}\nRefused reports\n  1 with an unknown id, last: 01 03"
}

test "the longest report that can be too short is shown whole" {
  var driver =
    driver_for(test_device(report(1, 1, [padding(8)]) + report(0xab, 255, [padding(2040)])))
  expect play(edit driver, List.filled(255, u8(0xab))) == (:too_short, [])
  expect section(driver) == "  1 too short, last:{" ab".repeat(255)} (size 254, not 255)"
}

test "a report with an unknown id is only cut past 256 bytes, and then its line says so" {
  (size, ending) = each(
    (255, ""),
    (256, " ab"),
    (257, " ab (first 256 of 257 bytes)"),
    (100_000, " ab (first 256 of 100000 bytes)"),
  )

  var driver = driver_for(mouse)
  expect play(edit driver, [9] + List.filled(size - 1, u8(0xab))) == (:unknown_id, [])
  expect section(driver) == "  1 with an unknown id, last: 09{" ab".repeat(254)}{ending}"

  expect play(edit driver, [7]) == (:unknown_id, [])
  expect section(driver) == "  2 with an unknown id, last: 07"
}

test "a polled report shows just the bytes that its buffer took in" {
  (declared, taken) = each((63, 64), (64, 256))
  var device = plugged(test_device(report(1, u8(declared), [])))
  device.send(List.filled(300, u8(0xab)))
  with Device = edit device {
    var driver = attach()
    expect driver.poll(_ => { expect false }) == :unknown_id
    expect section(driver) == "  1 with an unknown id, last:{" ab".repeat(taken)}"
  }
}
