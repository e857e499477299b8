// Checks what a driver does when several quirks match its device.

import inputs { Driver, known_quirks }
import ../device { Identity }
import ../problems { Problem }
import ../quirks { Quirk, Target }
import ../samples { Sample }
import ./helpers { driver_for, play }

test "a site's own quirk can exempt a device from a known one" {
  target = Target { vendor: 0x1a10, model: 1, first_revision: 3, last_revision: 3 }
  quirks = known_quirks + [Quirk { name: "leave it alone", target, repair: :patch([]) }]
  var driver = Driver(samples.mouse(3).identity, samples.mouse(3).description, quirks)
  expect driver.problems == []
  expect play(edit driver, [1, 0, 0xff, 0x0f, 0, 1])
    == (:decoded, ["x moved by 4095", "wheel moved by 1"])
}

test "a quirk with no repair exempts just its devices from a known one" {
  text = "# A comment\r\n\r\n  quirk  2b20:0003  1  Rewired pedals\r\n"
  var rewired = driver_for(samples.pedals, text)
  expect rewired.listing().lines()[1..3] == [
    "Quirk chosen: Rewired pedals",
    "  in place of: Treadle pedals: a switch opens when it's pressed",
  ]

  expect play(edit rewired, [1, 1, 0])
    == (:decoded, ["throttle moved to 0", "pedal button 1 pressed"])

  identity = Identity { ..samples.pedals.identity, revision: 2 }
  var later = driver_for(Sample { ..samples.pedals, identity }, text)
  expect play(edit later, [1, 1, 0])
    == (:decoded, ["throttle moved to 0", "pedal button 2 pressed", "pedal button 3 pressed"])
}

test "a quirk that half fits isn't applied, and no broader one takes its place" {
  var sample = samples.mouse(2)
  sample.description[39] = 4  // The wheel becomes a pan axis.
  var driver = driver_for(sample)
  expect driver.problems == [Problem { at: 4, reason: :quirk_mismatch }]
  expect play(edit driver, [1, 0, 0xff, 0x0f, 0, 1])
    == (:decoded, ["x moved by 4095", "pan moved by 1"])
}

test "a site's quirk loses only on the revision that has a more specific one" {
  mine = "quirk 1a10:0001 0-3 Mine"
  var third = driver_for(samples.mouse(3), mine)
  expect third.listing().lines()[1] == "Quirk chosen: Mine"
  expect play(edit third, [1, 0, 0xff, 0x0f, 0, 0]) == (:decoded, ["x moved by 4095"])

  var second = driver_for(samples.mouse(2), mine)
  expect play(edit second, [1, 0, 0xff, 0x0f, 0, 0]) == (:decoded, ["x moved by -1"])
  expect second.listing().lines()[1..4] == [
    "Quirk chosen: Finch mouse: movement is signed, and the wheel runs backward",
    "  in place of: Mine",
    "  in place of: Finch mouse: movement is signed",
  ]
}

test "a text quirk that outranks a replacement loses the replaced description" {
  var replaced = driver_for(samples.headset, "quirk 3c30:0007 * Mine")
  expect play(edit replaced, [1, 4]) == (:decoded, ["headset button 3 pressed"])

  var bare = driver_for(samples.headset, "quirk 3c30:0007 0-1 Mine")
  expect bare.listing().lines()[..2]
    == ["Device 3c30:0007 revision 1: not understood", "Quirk chosen: Mine"]
  expect bare.outline() == ""
  expect play(edit bare, [1, 4]) == (:unknown_id, [])
}
