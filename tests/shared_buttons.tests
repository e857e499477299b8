// Tries every short history of two kinds of report that name the same buttons. Generated devices
// seldom share buttons in just the way that shows a mistake.

import inputs { Driver }
import ../describe { buttons, distance, group, keys, report }
import ../events { Button, Event }
import ./helpers { test_identity }

// The first two are in different extractions, and the third is in another word of buttons.
const codes: List<u8> = [30, 33, 64]

type Shape = pedal | mouse | slots | bitmap | general

fn Shape.description(self, id: u8) -> List<u8> {
  run = buttons(30, 64)
  report(id, 9, match self {
    :pedal => [run]
    :mouse => [run, distance(:x, 8)]
    :slots => [keys(30, 64, slots: 3)]
    :bitmap => [buttons(30, 99)]
    :general => [run, distance(:x, 8, is_signed: false)]
  })
}

fn Shape.payload(self, down: [u8]) -> List<u8> {
  var payload = List.filled(9, u8(0))
  for slot, code in down {
    bit = code - 30
    if self is :slots { payload[slot] = code } else { payload[bit / 8] |= u8(1) << (bit % 8) }
  }

  payload
}

fn chosen(bits: Int) -> List<u8> {
  [0, 1, 2].filter(i => (bits >> i) & 1 == 1).map(i => codes[i])
}

fn events_between(before: Int, after: Int) -> List<Event> {
  chosen(before & ~after).map(code => Event.released(Button { page: :keyboard, code }))
    + chosen(after & ~before).map(code => Event.pressed(Button { page: :keyboard, code }))
}

test "a button is held while either of two reports holds it, whatever their shapes" {
  shapes = [each(Shape.all), each(Shape.all)]
  ids = [u8(1), 5]  // These compete for a near place, so the second has a far plan.
  description = group(:keyboard, [shapes[0].description(ids[0]), shapes[1].description(ids[1])])
  fresh = Driver(test_identity, description)

  // Each octal digit of a history says which buttons a report holds.
  for history in 0..8 * 8 * 8 {
    var driver = copy fresh, down = [0, 0], events = List<Event>()
    for turn, bits in [history % 8, history / 8 % 8, history / 64, 0] {
      (kind, before) = (turn % 2, down[0] | down[1])
      down[kind] = bits
      _ = driver.decode(
        [ids[kind]] + shapes[kind].payload(chosen(bits)),
        event => events.push(event),
      )
      expect replace(edit events, []) == events_between(before, down[0] | down[1])
    }

    driver.unplug(event => events.push(event))
    expect events == events_between(down[0] | down[1], 0)
  }
}
