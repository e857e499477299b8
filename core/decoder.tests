import ../describe { Overflow, buttons, distance, group, keys, padding, position, report }
import ../events { Page }
import ./compiler

const mouse = group(:pointer, [
  report(1, 4, [buttons(1, 3), padding(5), distance(:x, 12), distance(:y, 12, is_reversed: true)]),
])

const keypad = group(:keyboard, [
  report(2, 4, [buttons(224, 231), keys(4, 99, slots: 2), distance(:dial, 8)], Overflow {
    offset: 8,
    width: 8,
    value: 1,
  }),
])

const pedal = group(:pedal, [
  report(3, 1, [buttons(1, 1, is_active_low: true), position(:brake, 7, is_reversed: true)]),
])

fn new_decoder() -> Decoder { Decoder(compiler.compile(mouse + keypad + pedal).layouts) }

fn Decoder.events(edit self, bytes: [u8], outcome: Outcome = :decoded) -> List<Event> {
  var events = List<Event>()
  actual = @decode(bytes, event => events.push(event))
  expect actual == outcome
  events
}

fn key(code: u8) -> Button { Button { page: :keyboard, code } }

const left = Button { page: :pointer, code: 1 }

test "a mouse moves before it clicks, and says nothing at rest" {
  var decoder = new_decoder()
  expect decoder.events([1, 1, 0xff, 0x0f, 0x80])
    == [:moved_by(:x, -1), :moved_by(:y, 2048), :pressed(left)]
  expect decoder.events([1, 1, 0, 0, 0]) == []
  expect decoder.events([1, 0xf8, 0, 0, 0]) == [:released(left)]
}

test "keys are released first, and then pressed in the report's order" {
  var decoder = new_decoder()
  expect decoder.events([2, 2, 9, 4, 0]) == [:pressed(key(225)), :pressed(key(9)), :pressed(key(4))]
  expect decoder.events([2, 2, 4, 9, 0]) == []
  expect decoder.events([2, 0, 4, 5, 0])
    == [:released(key(9)), :released(key(225)), :pressed(key(5))]
}

test "a key may be listed twice, and a code outside the range is no key" {
  var decoder = new_decoder()
  expect decoder.events([2, 0, 99, 99, 0]) == [:pressed(key(99))]
  expect decoder.events([2, 0, 3, 100, 0]) == [:released(key(99))]
}

test "a position is announced at first, and then when it changes" {
  var decoder = new_decoder()
  expect decoder.events([3, 0xff]) == [:moved_to(:brake, 0)]
  expect decoder.events([3, 0xff]) == []
  expect decoder.events([3, 0])
    == [:moved_to(:brake, 127), :pressed(Button { page: :pedal, code: 1 })]
}

test "an overflow report moves, but leaves the buttons to the next real one" {
  var decoder = new_decoder()
  _ = decoder.events([2, 1, 4, 5, 0])
  expect decoder.events([2, 2, 1, 6, 3], :overflow) == [:moved_by(:dial, 3)]
  expect decoder.events([2, 1, 5, 0, 0]) == [:released(key(4))]
}

test "a short or unknown report changes nothing, and extra bytes are ignored" {
  var decoder = new_decoder()
  expect decoder.events([1, 1, 0, 0, 0, 0xff, 0xff]) == [:pressed(left)]
  whole: List<u8> = [1, 0, 5, 5, 5]
  for size in 0..whole.size { expect decoder.events(whole[..size], :too_short) == [] }
  expect decoder.events([4, 0, 5, 5, 5], :unknown_id) == []
  expect decoder.is_held(left)
}

test "unplugging releases every report's buttons, even in an overflow, and for good" {
  var decoder = new_decoder(), events = List<Event>()
  _ = decoder.events([1, 1, 0, 0, 0])
  _ = decoder.events([2, 0, 4, 0, 0])
  _ = decoder.events([2, 0, 1, 1, 0], :overflow)
  decoder.unplug(event => events.push(event))
  expect events == [:released(key(4)), :released(left)]

  // A report that was still on its way would press a button that nothing could release.
  expect decoder.events([1, 1, 0, 0, 0], :unplugged) == []
  expect not decoder.is_held(left)
}

test "a button that two reports hold is pressed by the first and released by the last" {
  mute = Button { page: :headset, code: 200 }
  description =
    group(:headset, [report(1, 1, [buttons(200, 200)]), report(2, 1, [buttons(200, 200)])])
  var decoder = Decoder(compiler.compile(description).layouts)
  expect decoder.events([1, 1]) == [:pressed(mute)]
  expect decoder.events([2, 1]) == []
  expect decoder.events([1, 0]) == []
  expect decoder.is_held(mute)
  expect decoder.events([2, 0]) == [:released(mute)]
  expect not decoder.is_held(mute)
}

test "every button that there is can be held, and is released once" {
  all = Page.all.flat_map(page => List.filled_by(256, code => Button { page, code: u8(code) }))
  fields = Page.all.map(page => group(page, [buttons(0, 255)]))
  var decoder = Decoder(compiler.compile(report(1, 128, fields) + report(2, 128, fields)).layouts)
  ones = List.filled(128, u8(0xff))
  expect decoder.events(concat([[1], ones])) == all.map(button => Event.pressed(button))
  expect decoder.events(concat([[2], ones])) == []

  var events = List<Event>()
  for _ in 0..2 { decoder.unplug(event => events.push(event)) }
  expect events == all.map(button => Event.released(button))
}

test "a device can have a kind of report for every id but one" {
  missing = u8(each(0, 3, 255))
  ids = List.filled_by(256, id => u8(id)).filter(id => id != missing)
  description = group(:keyboard, ids.map(id => report(id, 1, [buttons(id, id)])))
  var decoder = Decoder(compiler.compile(description).layouts)
  for id in ids { expect decoder.events([id, 1]) == [:pressed(key(id))] }
  expect decoder.events([missing, 1], :unknown_id) == []
}

test "letting go of two buttons at once spares the one that another report holds" {
  first = u8(each(30, 62))
  run = buttons(first, first + 3)
  description = group(:keyboard, [report(1, 1, [run]), report(2, 1, [run])])
  var decoder = Decoder(compiler.compile(description).layouts)
  expect decoder.events([1, 0b1001]) == [:pressed(key(first)), :pressed(key(first + 3))]
  expect decoder.events([2, 0b1000]) == []
  expect decoder.events([1, 0]) == [:released(key(first))]
  expect decoder.events([2, 0]) == [:released(key(first + 3))]
}

test "a report that's left out isn't decoded as a later one that has its id" {
  fields = [keys(4, 99, slots: 5)]
  left_out = each(
    report(1, 5, fields, Overflow { offset: 0, width: 40, value: 1 }),
    report(2, 1, [report(1, 5, fields, Overflow { offset: 0, width: 8, value: 1 })]),
  )

  var decoder =
    Decoder(compiler.compile(group(:keyboard, [left_out, report(1, 5, fields)])).layouts)
  _ = decoder.decode([1, 4, 5, 0, 0, 0], _ => {})

  // Both markers say that this is an overflow.
  expect decoder.events([1, 1, 0, 0, 0, 0], :unknown_id) == []
}

fn decoder_of(page: Page, reports: [List<u8>]) -> Decoder {
  Decoder(compiler.compile(group(page, reports)).layouts)
}

test "a position that holds the overflow marker stays where it was" {
  fields = [buttons(1, 3), padding(5), position(:throttle, 8), position(:brake, 8)]
  marker = Overflow { offset: 8, width: 8, value: 255 }
  var decoder = decoder_of(:pedal, [report(1, 3, fields, marker)])
  expect decoder.events([1, 1, 0x14, 0])
    == [:moved_to(:throttle, 20), :moved_to(:brake, 0), :pressed(Button { page: :pedal, code: 1 })]
  expect decoder.events([1, 0, 0xff, 0x28], :overflow) == [:moved_to(:brake, 40)]
  expect decoder.events([1, 1, 0x14, 0x28]) == []
}

const three_distances: List<List<u8>> = [distance(:x, 8), distance(:y, 8), distance(:wheel, 8)]

test "a distance that shares one bit with the marker is only read outside an overflow" {
  marker = Overflow { offset: 15, width: 1, value: 1 }
  var decoder = decoder_of(:pointer, [report(1, 3, three_distances, marker)])
  expect decoder.events([1, 1, 0x81, 3], :overflow) == [:moved_by(:x, 1), :moved_by(:wheel, 3)]
  expect decoder.events([1, 1, 0x7f, 3])
    == [:moved_by(:x, 1), :moved_by(:y, 127), :moved_by(:wheel, 3)]
}

test "a marker that straddles two distances moves neither" {
  marker = Overflow { offset: 4, width: 8, value: 255 }
  var decoder = decoder_of(:pointer, [report(1, 3, three_distances, marker)])
  expect decoder.events([1, 0xf0, 0x0f, 3], :overflow) == [:moved_by(:wheel, 3)]
}

// The harm to rule out, whatever the rule: a device writes its marker over what its user did.
test "wherever its marker is, an overflow only reports what the user did" (done: [u8; 3]) {
  fields = [distance(:x, 8), position(:throttle, 8), distance(:y, 8, is_reversed: true)]
  truth = decoder_of(:pedal, [report(1, 3, fields)]).events(concat([[1], done]))
  for width in 1..=24 {
    for offset in 0..=24 - width {
      marker = Overflow { offset: u16(offset), width: u8(width), value: 1 }
      mask = ((u32(1) << width) - 1) << offset
      sent = (u32(done.load_le64_padded()) & ~mask) | (u32(1) << offset)
      var decoder = decoder_of(:pedal, [report(1, 3, fields, marker)])
      events = decoder.events(concat([[1], sent.le_bytes()]), :overflow)
      expect events.all(event => truth.has(event))
    }
  }
}
