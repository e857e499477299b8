// Attaches devices and polls them. The other tests of a whole driver are in tests/, by subject.

import ./describe
import ./quirks { Target }
import ./samples
import ./tests/helpers { plugged, test_device }

fn Driver.poll_once(edit self) -> (Outcome?, List<Event>) {
  var events = List<Event>()
  outcome = @poll(event => events.push(event))
  (outcome, events)
}

const left = Button { page: :pointer, code: 1 }

test "a mouse that's pulled out in a drag lets go" with Device = plugged(samples.mouse(1)) {
  var driver = attach()
  expect driver.identity == samples.mouse(1).identity and driver.problems == []
  expect driver.poll_once() == (none, [])

  Device.send([1, 1, 0xff, 0x0f, 0, 0])
  expect driver.poll_once() == (:decoded, [:moved_by(:x, -1), :pressed(left)])
  expect driver.is_held(left)

  Device.unplug()
  expect driver.poll_once() == (:unplugged, [:released(left)])
  expect driver.poll_once() == (:unplugged, [])
  expect Device.read_report.calls.size == 3
}

test "a short report isn't filled out from the buffer, and a huge one is decoded"
    with Device = plugged(samples.mouse(5)) {
  var driver = attach()
  Device.send([1, 1] + List.filled(1000, u8(0)))
  Device.send([1, 0, 0, 0, 0])
  expect driver.poll_once() == (:decoded, [:pressed(left)])
  expect driver.poll_once() == (:too_short, [])
}

test "the last bit of a report of any size is read" {
  size = u8(each(1..=255))
  report = describe.report(255, size, [describe.padding(8 * u16(size) - 1), describe.buttons(1, 1)])
  var device = plugged(test_device(describe.group(:pointer, [report])))
  device.send(List.filled(1 + Int(size), u8(255)))
  with Device = edit device {
    var driver = attach()
    expect driver.poll_once() == (:decoded, [:pressed(left)])
  }
}

test "a device that's unplugged too soon gets no driver" with Device = plugged(samples.keypad) {
  Device.identify.answer_next(:unplugged)
  expect attach() fails :unplugged

  Device.read_description.answer_next(:chunk([1, 2]))
  Device.read_description.answer_next(:unplugged)
  expect attach() fails :unplugged
}

test "a description may reach the limit, but not pass it" with Device = plugged(samples.keypad) {
  size = samples.keypad.description.size
  expect attach(max_description_size: size).problems == []
  expect attach(max_description_size: size - 1) fails :description_too_long(_)
}

test "a simulated device answers nothing once it's unplugged"
    with Device = plugged(samples.keypad) {
  Device.unplug()
  expect attach() fails :unplugged
  expect Device.read_description(0) is :unplugged
}

test "either buffer refuses a report that's a byte short, and takes one that's too long" {
  size = u8(each(1, 62, 63, 64, 65, 254, 255))
  report = describe.report(1, size, [describe.buttons(1, 1)])
  var device = plugged(test_device(describe.group(:pointer, [report])))
  device.send(List.filled(size, u8(1)))
  device.send(List.filled(Int(size) + each(2, 300), u8(1)))
  with Device = edit device {
    var driver = attach()
    expect driver.poll_once() == (:too_short, [])
    expect driver.poll_once() == (:decoded, [:pressed(left)])
  }
}

test "a description may come in chunks of any size" with Device = plugged(samples.trackball) {
  whole = samples.trackball.description
  for chunk in whole.chunks(each(1..=whole.size)) {
    Device.read_description.answer_next(:chunk(chunk))
  }

  expect attach().description == whole
}

// It pads its description with zeros, for as long as it's asked.
type EndlessDevice { identity: Identity }

EndlessDevice is Device {
  fn identify(self) -> Device.identify { :found(@identity) }
  fn read_description(self, _offset: Size) -> Device.read_description { :chunk([0; 64]) }
  fn read_report(self, edit _buffer: [u8]) -> Device.read_report { :idle }
}

test "a quirk can replace a description that never ends"
    with Device = EndlessDevice { identity: samples.headset.identity } {
  expect attach(quirks: []) fails :description_too_long(_)
  expect attach().listing() == Driver(samples.headset.identity, []).listing()
}

test "attach applies the caller's own quirks" with Device = plugged(samples.trackball) {
  target = Target { vendor: samples.trackball.identity.vendor }
  patch = quirks.Patch { at: 25, expected: [0x44], replacement: [0x80] }
  driver = attach(known_quirks + [Quirk { name: "it's a note", target, repair: :patch([patch]) }])
  expect driver.listing().contains("byte 29: bits 16-23 = y distance, signed")
}
