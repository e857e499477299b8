// Laws about the driver's calls, which the package's users can't import. They're stated here, and
// not on the calls themselves, so that a user's own `emit` is free to allocate or panic.
//
// The package has no `proved require`. Even one would have each importer prove all of its types'
// claims again, which takes about a minute. Write `claim if`, or a plain `require`.

import ./core/axes { positions_in, repeat_is_still }
import ./core/decoder { Decoder }
import ./device { Device }
import ./events { Button, Event, Outcome }
import ./inputs { Driver }

// Returns the last event, so that the work of making events is covered.
pub fn decode_and_unplug(edit driver: Driver, report: [u8]) -> Event? {
  claim never allocates
  claim never panics
  claim terminates

  var last: Event? = none
  _ = driver.decode(report, event => { last = event })
  driver.unplug(event => { last = event })
  last
}

pub fn poll_any_device(edit driver: Driver) -> Outcome? {
  claim never panics
  claim Device.read_report.calls.size == Int(not (old driver).decoder.is_unplugged)

  // The buffer has room for every report that the device describes.
  claim before Device.read_report(buffer) {
    every id: u8 {
      if (old driver).is_sound() and (old driver).decoder.layout(id) is some(layout) {
        1 + layout.size <= buffer.size
      }
    }
  }

  // What's decoded is just the bytes that arrived, or as many as fit.
  claim before Decoder.decode(_, report, _) {
    any Device.read_report(buffer) returned :received(size) {
      report == buffer[..min(size, buffer.size)]
    }
  }

  // Each report is decoded once, and a device that has gone is unplugged.
  claim Decoder.decode.calls.size <= 1
  claim after Device.read_report returned :received(_) {
    any Decoder.decode returned outcome { result == outcome }
  }

  claim if Device.read_report returned :idle { result is none and driver == old driver }
  claim if Device.read_report returned :unplugged {
    result == :unplugged and every button: Button { not driver.is_held(button) }
  }

  // A poll counts just the report that it took in, if that's refused.
  claim after Decoder.decode(_, report, _) returned outcome {
    driver.refusals.follows((old driver).refusals, report, outcome)
  }

  claim if Decoder.decode never called { driver.refusals == (old driver).refusals }

  driver.poll(_ => {})
}

// A real Device may allocate, so this one stands in for it. It can give any answer.
pub type StubDevice { answer: Device.read_report }

StubDevice is Device {
  fn identify(self) -> Device.identify { :unplugged }
  fn read_description(self, _offset: Size) -> Device.read_description { :unplugged }
  fn read_report(self, edit _buffer: [u8]) -> Device.read_report { @answer }
}

pub fn poll_without_allocating(edit driver: Driver, stub: StubDevice) -> Event? {
  claim never allocates

  var last: Event? = none
  _ = with Device = stub {
    driver.poll(event => { last = event })
  }

  last
}

// An overflow report, like a refused one, neither releases nor presses a button.
pub fn watch_buttons(edit driver: Driver, report: [u8], edit saw_button: Bool) -> Outcome {
  claim if report.first() is some(id)
      and (old driver).decoder.layout(id) is some(layout)
      and layout.is_marked(report[1..]) {
    result is not :decoded
  }

  claim if result is not :decoded { not saw_button }
  claim if result is not :decoded {
    every button: Button { driver.is_held(button) == (old driver).is_held(button) }
  }

  saw_button = false
  driver.decode(report, event => {
    if event is :pressed(_) | :released(_) { saw_button = true }
  })
}

// `decode` never keeps part of a report that a description could declare, or another report's
// bytes. `poll` may have cut one with an unknown id before that.
pub fn keep_refused(edit driver: Driver, report: [u8]) -> Outcome {
  claim if result is :too_short { driver.refusals.too_short.last_bytes() == report }
  claim if result is :unknown_id and report.size <= 1 + u8.max_value() {
    driver.refusals.unknown_id.last_bytes() == report
  }

  driver.decode(report, _ => {})
}

// Nothing is held after an unplug, even if a report was still on its way. That report isn't
// counted, and no earlier one is forgotten.
pub fn unplug_then_decode(edit driver: Driver, late_report: [u8]) {
  claim every button: Button { not driver.is_held(button) }
  claim driver.refusals == (old driver).refusals

  driver.unplug(_ => {})
  _ = driver.decode(late_report, _ => {})
}

// An unplug emits one release for each button that was held, and nothing else.
pub fn unplug_events(edit driver: Driver) -> List<Event> {
  claim every button: Button {
    result.count_of(:released(button)) == Int((old driver).is_held(button))
  }

  claim every event in result { event is :released(_) }

  var events = List<Event>()
  driver.unplug(event => {
    invariant button_history(driver) == button_history(old driver) + events

    events.push(event)
  })

  events
}

// Driver's claims speak of its histories. `emit` gets just the events that are added to them.
pub fn decode_events(edit driver: Driver, report: [u8]) -> Seen {
  claim result.is_added(old driver, driver)

  var seen = Seen {}
  _ = driver.decode(report, event => {
    invariant seen.is_added(old driver, driver)

    seen.add(event)
  })

  seen
}

pub fn poll_events(edit driver: Driver) -> Seen {
  claim result.is_added(old driver, driver)

  var seen = Seen {}
  _ = driver.poll(event => {
    invariant seen.is_added(old driver, driver)

    seen.add(event)
  })

  seen
}

// A report that repeats the one before it announces no position again. This returns the driver as
// it was between the two.
pub fn decode_twice(edit driver: Driver, report: [u8]) -> Driver {
  claim if (old driver).is_sound() {
    positions_in(move_history(driver)) == positions_in(move_history(result))
  }

  proof if report.first() is some(id) and driver.decoder.layout(id) is some(layout) {
    repeat_is_still(move_history(driver), layout, report[1..])
  }

  _ = driver.decode(report, _ => {})
  between = copy driver
  _ = driver.decode(report, _ => {})
  between
}

pub type Seen { buttons: List<Event> = [], moves: List<Event> = [] }

fn Seen.add(edit self, event: Event) {
  if event is :pressed(_) | :released(_) { @buttons.push(event) } else { @moves.push(event) }
}

spec fn Seen.is_added(self, before: Driver, after: Driver) -> Bool {
  button_history(after) == button_history(before) + @buttons
    and move_history(after) == move_history(before) + @moves
}

spec fn button_history(driver: Driver) -> [Event] { driver.decoder.held.history.events }
spec fn move_history(driver: Driver) -> [Event] { driver.decoder.axes.history.events }
