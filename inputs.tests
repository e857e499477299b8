import ./quirks { Target }
import ./samples { Sample }

// Returns the events of some reports from a device that's fully understood.
fn play(sample: Sample, reports: [List<u8>], quirks: [Quirk] = known_quirks) -> List<Text> {
  var driver = Driver(sample.identity, sample.description, quirks), lines = List<Text>()
  expect driver.problems == []
  for report in reports { _ = driver.decode(report, event => lines.push("{event}")) }
  lines
}

const left_and_scroll: List<u8> = [1, 0, 0xff, 0x0f, 0, 1]

test "each revision of the mouse gets its own repair" {
  expect play(samples.mouse(2), [left_and_scroll]) == ["x moved by -1", "wheel moved by -1"]
  expect play(samples.mouse(each(0, 1, 3, 4, 5)), [left_and_scroll])
    == ["x moved by -1", "wheel moved by 1"]
}

test "a site's own quirk can exempt a device from a known one" {
  target = Target { vendor: 0x1a10, model: 1, first_revision: 3, last_revision: 3 }
  quirks = known_quirks + [Quirk { name: "leave it alone", target, repair: :patch([]) }]
  expect play(samples.mouse(3), [left_and_scroll], quirks)
    == ["x moved by 4095", "wheel moved by 1"]
}

test "the other known quirks repair their devices" {
  expect play(samples.keypad, [[1, 0, 4, 0, 0], [1, 0, 1, 1, 1]]) == ["keyboard button 4 pressed"]
  expect play(samples.pedals, [[1, 0b101, 1]]) == ["throttle moved to 4", "pedal button 2 pressed"]
  expect play(samples.headset, [[1, 4]]) == ["headset button 3 pressed"]
}

test "a quirk that half fits isn't applied, and no broader one takes its place" {
  var sample = samples.mouse(2), events = List<Event>()
  sample.description[39] = 4  // The wheel becomes a pan axis.
  var driver = Driver(sample.identity, sample.description)
  expect driver.problems == [Problem { at: 36, reason: :quirk_mismatch }]
  _ = driver.decode(left_and_scroll, event => events.push(event))
  expect events == [:moved_by(:x, 4095), :moved_by(:pan, 1)]
}
