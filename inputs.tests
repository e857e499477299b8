import ./describe
import ./quirks { Target }
import ./samples { Sample }
import ./tests/helpers { driver_for, play, plugged, test_device }

const left_and_scroll: List<u8> = [1, 0, 0xff, 0x0f, 0, 1]

test "each revision of the mouse gets its own repair" {
  var backward = driver_for(samples.mouse(2))
  expect backward.problems == []
  expect play(edit backward, left_and_scroll) == (:decoded, ["x moved by -1", "wheel moved by -1"])

  var other = driver_for(samples.mouse(each(0, 1, 3, 4, 5)))
  expect other.problems == []
  expect play(edit other, left_and_scroll) == (:decoded, ["x moved by -1", "wheel moved by 1"])
}

test "a site's own quirk can exempt a device from a known one" {
  target = Target { vendor: 0x1a10, model: 1, first_revision: 3, last_revision: 3 }
  quirks = known_quirks + [Quirk { name: "leave it alone", target, repair: :patch([]) }]
  var driver = Driver(samples.mouse(3).identity, samples.mouse(3).description, quirks)
  expect driver.problems == []
  expect play(edit driver, left_and_scroll) == (:decoded, ["x moved by 4095", "wheel moved by 1"])
}

test "the other known quirks repair their devices" {
  var keypad = driver_for(samples.keypad)
  expect keypad.problems == []
  expect play(edit keypad, [1, 0, 4, 0, 0]) == (:decoded, ["keyboard button 4 pressed"])
  expect play(edit keypad, [1, 0, 1, 1, 1]) == (:overflow, [])

  var pedals = driver_for(samples.pedals)
  expect pedals.problems == []
  expect play(edit pedals, [1, 0b101, 1])
    == (:decoded, ["throttle moved to 4", "pedal button 2 pressed"])

  var headset = driver_for(samples.headset)
  expect headset.problems == []
  expect play(edit headset, [1, 4]) == (:decoded, ["headset button 3 pressed"])
}

test "pedals that their maker has mended are fully understood" {
  switches = describe.buttons(1, 3, is_active_low: true)
  fields = [switches, describe.padding(3), describe.position(:throttle, 10)]
  sample = Sample {
    identity: Identity { vendor: 0x2b20, model: 0x0004, revision: 1 },
    description: describe.group(:pedal, [describe.report(1, 2, fields)]),
  }

  var driver = driver_for(sample)
  expect driver.problems == []
  expect play(edit driver, [1, 6, 0])
    == (:decoded, ["throttle moved to 0", "pedal button 1 pressed"])
  expect driver.listing().lines()[..2] == [
    "Device 2b20:0004 revision 1: fully understood",
    "Quirk chosen: Treadle pedals: a switch opens when it's pressed",
  ]
}

test "a mouse with one of its two faults mended still has the other repaired" {
  sample = Sample { ..samples.mouse(2), description: samples.mouse(5).description }
  var driver = driver_for(sample)
  expect driver.problems == []
  expect play(edit driver, left_and_scroll) == (:decoded, ["x moved by -1", "wheel moved by -1"])
}

test "a known quirk is applied despite notes, to a mouse whose x alone is mended" {
  fields = [
    describe.buttons(1, 5),
    describe.padding(3),
    describe.distance(:x, 12),
    describe.note("y"),
    describe.distance(:y, 12, is_signed: false),
    describe.distance(:wheel, 8),
  ]

  description = describe.note("v2") + describe.group(:pointer, [describe.report(1, 5, fields)])
  var driver = driver_for(Sample { ..samples.mouse(3), description })
  expect driver.problems == []
  expect play(edit driver, [1, 0, 0xff, 0xff, 0xff, 0])
    == (:decoded, ["x moved by -1", "y moved by -1"])
}

test "the keypad gets its marker despite a note" {
  var driver = Driver(samples.keypad.identity, describe.note("v2") + samples.keypad.description)
  expect driver.problems == []
  expect driver.outline() == "report 1: size 4, overflow 1 in 8-15, buttons 224-231, keys 4-99 3 8"
  expect play(edit driver, [1, 0, 4, 0, 0]) == (:decoded, ["keyboard button 4 pressed"])
  expect play(edit driver, [1, 0, 1, 1, 1]) == (:overflow, [])
}

test "a keypad of another size doesn't get the marker" {
  fields = [describe.buttons(224, 231), describe.keys(4, 99, slots: 4)]
  driver =
    Driver(samples.keypad.identity, describe.group(:keyboard, [describe.report(1, 5, fields)]))
  expect driver.problems == [Problem { at: 4, reason: :quirk_mismatch }]
  expect driver.outline().starts_with("report 1: size 5, overflow none,")
}

test "a quirk that half fits isn't applied, and no broader one takes its place" {
  var sample = samples.mouse(2)
  sample.description[39] = 4  // The wheel becomes a pan axis.
  var driver = driver_for(sample)
  expect driver.problems == [Problem { at: 4, reason: :quirk_mismatch }]
  expect play(edit driver, left_and_scroll) == (:decoded, ["x moved by 4095", "pan moved by 1"])
}

const throttle = describe.position(:throttle, 8)

test "a second position for one axis is stepped over" {
  fields = [throttle, throttle, describe.position(:brake, 8)]
  sample = test_device(describe.group(:pedal, [describe.report(1, 3, fields)]))
  var driver = driver_for(sample)
  expect play(edit driver, [1, 0x0a, 0xc8, 5])
    == (:decoded, ["throttle moved to 10", "brake moved to 5"])
  expect play(edit driver, [1, 0x0a, 0xc8, 5]) == (:decoded, [])
  expect driver.listing().lines()[0].ends_with(": partly understood")
  expect driver.problems.map(problem => "{problem}")
    == ["byte 19: field left out, because this report already has a position for throttle"]
}

test "distances may repeat, and reports share an axis's last position" {
  nudge = describe.distance(:throttle, 8)
  reports = [describe.report(1, 3, [throttle, nudge, nudge]), describe.report(2, 1, [throttle])]
  var driver = driver_for(test_device(describe.group(:pedal, reports)))
  expect driver.problems == []
  expect play(edit driver, [1, 0x0a, 1, 0xff])
    == (:decoded, ["throttle moved to 10", "throttle moved by 1", "throttle moved by -1"])
  expect play(edit driver, [2, 0x0a]) == (:decoded, [])
  expect play(edit driver, [2, 0x0b]) == (:decoded, ["throttle moved to 11"])
}

test "a list of keys whose codes run backward is stepped over" {
  fields = [describe.keys(101, 4, slots: 3), describe.buttons(224, 231)]
  sample = test_device(describe.group(:keyboard, [describe.report(1, 4, fields)]))
  var driver = driver_for(sample)
  expect play(edit driver, [1, 4, 0, 0, 2]) == (:decoded, ["keyboard button 225 pressed"])
  expect driver.listing().lines()[0].ends_with(": partly understood")
  expect driver.problems.map(problem => "{problem}")
    == ["byte 13: keys left out, because their first code, 101, is above their last, 4"]
}

test "of two reports with one id, only the first one's marker counts, and a quirk can add one" {
  slot = [describe.keys(4, 99, slots: 1)]
  marker = describe.Overflow { offset: 0, width: 8, value: 1 }
  sample = test_device(describe.group(:keyboard, [
    describe.report(1, 1, slot),
    describe.report(1, 1, slot, marker),
  ]))
  patch = quirks.Patch { at: 11, expected: [0, 0], replacement: [8, 1] }
  target = Target { vendor: sample.identity.vendor }
  quirk = Quirk { name: "it has a marker", target, repair: :patch([patch]) }

  is_repaired = each(false, true)
  var driver = Driver(sample.identity, sample.description, [quirk][..Int(is_repaired)])
  expect driver.problems == [Problem { at: 20, reason: :duplicate_report(1) }]
  expect play(edit driver, [1, 4]) == (:decoded, ["keyboard button 4 pressed"])
  expect play(edit driver, [1, 1])
    == if is_repaired { (:overflow, []) } else { (:decoded, ["keyboard button 4 released"]) }
}

fn Driver.poll_once(edit self) -> (Outcome?, List<Event>) {
  var events = List<Event>()
  outcome = @poll(event => events.push(event))
  (outcome, events)
}

const left = Button { page: :pointer, code: 1 }

test "a mouse that's pulled out in a drag lets go" with Device = plugged(samples.mouse(1)) {
  var driver = attach()
  expect driver.identity == samples.mouse(1).identity and driver.problems == []
  expect driver.poll_once() == (none, [])

  Device.send([1, 1, 0xff, 0x0f, 0, 0])
  expect driver.poll_once() == (:decoded, [:moved_by(:x, -1), :pressed(left)])
  expect driver.is_held(left)

  Device.unplug()
  expect driver.poll_once() == (:unplugged, [:released(left)])
  expect driver.poll_once() == (:unplugged, [])
  expect Device.read_report.calls.size == 3
}

test "a short report isn't filled out from the buffer, and a huge one is decoded"
    with Device = plugged(samples.mouse(5)) {
  var driver = attach()
  Device.send([1, 1] + List.filled(1000, u8(0)))
  Device.send([1, 0, 0, 0, 0])
  expect driver.poll_once() == (:decoded, [:pressed(left)])
  expect driver.poll_once() == (:too_short, [])
}

test "the last bit of a report of any size is read" {
  size = u8(each(1..=255))
  report = describe.report(255, size, [describe.padding(8 * u16(size) - 1), describe.buttons(1, 1)])
  var device = plugged(test_device(describe.group(:pointer, [report])))
  device.send(List.filled(1 + Int(size), u8(255)))
  with Device = edit device {
    var driver = attach()
    expect driver.poll_once() == (:decoded, [:pressed(left)])
  }
}

test "a device that's unplugged too soon gets no driver" with Device = plugged(samples.keypad) {
  Device.identify.answer_next(:unplugged)
  expect attach() fails :unplugged

  Device.read_description.answer_next(:chunk([1, 2]))
  Device.read_description.answer_next(:unplugged)
  expect attach() fails :unplugged
}

test "a description may reach the limit, but not pass it" with Device = plugged(samples.keypad) {
  size = samples.keypad.description.size
  expect attach(max_description_size: size).problems == []
  expect attach(max_description_size: size - 1) fails :description_too_long(_)
}

test "a simulated device answers nothing once it's unplugged"
    with Device = plugged(samples.keypad) {
  Device.unplug()
  expect attach() fails :unplugged
  expect Device.read_description(0) is :unplugged
}

test "either buffer refuses a report that's a byte short, and takes one that's too long" {
  size = u8(each(1, 62, 63, 64, 65, 254, 255))
  report = describe.report(1, size, [describe.buttons(1, 1)])
  var device = plugged(test_device(describe.group(:pointer, [report])))
  device.send(List.filled(size, u8(1)))
  device.send(List.filled(Int(size) + each(2, 300), u8(1)))
  with Device = edit device {
    var driver = attach()
    expect driver.poll_once() == (:too_short, [])
    expect driver.poll_once() == (:decoded, [:pressed(left)])
  }
}

test "a description may come in chunks of any size" with Device = plugged(samples.trackball) {
  whole = samples.trackball.description
  for chunk in whole.chunks(each(1..=whole.size)) {
    Device.read_description.answer_next(:chunk(chunk))
  }

  expect attach().description == whole
}

// It pads its description with zeros, for as long as it's asked.
type EndlessDevice { identity: Identity }

EndlessDevice is Device {
  fn identify(self) -> Device.identify { :found(@identity) }
  fn read_description(self, _offset: Size) -> Device.read_description { :chunk([0; 64]) }
  fn read_report(self, edit _buffer: [u8]) -> Device.read_report { :idle }
}

test "a quirk can replace a description that never ends"
    with Device = EndlessDevice { identity: samples.headset.identity } {
  expect attach(quirks: []) fails :description_too_long(_)
  expect attach().listing() == Driver(samples.headset.identity, []).listing()
}

test "attach applies the caller's own quirks" with Device = plugged(samples.trackball) {
  target = Target { vendor: samples.trackball.identity.vendor }
  patch = quirks.Patch { at: 25, expected: [0x44], replacement: [0x80] }
  driver = attach(known_quirks + [Quirk { name: "it's a note", target, repair: :patch([patch]) }])
  expect driver.listing().contains("byte 29: bits 16-23 = y distance, signed")
}
