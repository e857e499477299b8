import inputs { Driver }
import ../describe {
  Overflow, buttons, distance, group, item, keys, note, padding, position, report,
}
import ../samples

fn outline(description: [u8]) -> Text { Driver(samples.keypad.identity, description, []).outline() }

const x = distance(:x, 8)

test "an outline has the fields that are left out" {
  expect outline(samples.trackball.description) == """
    report 1: size 4, overflow none, buttons 1-8, x 8 signed, item 44, y 8 signed
    report 2: size 1, overflow none, wheel 4 signed, pan 8 signed
    """
}

test "an outline shows the description after its repair" {
  expect Driver(samples.keypad.identity, samples.keypad.description).outline()
    == "report 1: size 4, overflow 1 in 8-15, buttons 224-231, keys 4-99 3 8"
  expect Driver(samples.headset.identity, []).outline()
    == "report 1: size 1, overflow none, buttons 1-3, padding 5"
}

test "each field has its words, or else is an item" {
  cases: List<(List<u8>, Text)> = [
    (padding(65_535), "padding 65535"),
    (buttons(2, 2, is_active_low: true), "buttons 2-2 active low"),
    (buttons(3, 1), "buttons 3-1"),
    (keys(99, 4, slots: 0, width: 40), "keys 99-4 0 40"),
    (distance(:dial, 0, is_signed: false, is_reversed: true), "dial 0 reversed"),
    (
      position(:clutch, 33, is_signed: true, is_reversed: true),
      "clutch 33 signed position reversed",
    ),
    (item(0x11, [1, 3, 2]), "item 11"),
    (item(0x13, [9, 8, 0]), "item 13"),
    (item(0x13, [0, 8, 8]), "item 13"),
    (item(0x10, [8]), "item 10"),
    (item(0x01, []), "item 01"),
    (item(0x7f, [1, 2]), "item 7f"),
  ]

  for (field, words) in cases {
    expect outline(report(1, 0, [field])) == "report 1: size 0, overflow none, {words}"
  }
}

test "a marker is shown even if it's unusable, unless it has no width" {
  expect outline(report(1, 1, [], Overflow { offset: 65_535, width: 255, value: 255 }))
    == "report 1: size 1, overflow 255 in 65535-65789"
  expect outline(report(1, 1, [], Overflow { offset: 3, width: 1, value: 2 }))
    == "report 1: size 1, overflow 2 in 3-3"
  expect outline(report(1, 1, [], Overflow { offset: 3, width: 0, value: 2 }))
    == "report 1: size 1, overflow none"
}

test "only each id's first report has a line, wherever it is" {
  description = concat([
    x,
    group(:pedal, [report(9, 1, [note("a"), group(:pointer, [x, report(3, 2, [padding(1)])]), x])]),
    report(3, 3, [x]),
    report(9, 4, [report(0, 5, [])]),
  ])

  expect outline(description) == """
    report 9: size 1, overflow none, x 8 signed, item 02, x 8 signed
    report 3: size 2, overflow none, padding 1
    report 0: size 5, overflow none
    """
}

test "a description that's cut off anywhere shows just its whole fields" {
  whole = group(:pointer, [report(1, 3, [x, x, x])])
  size = each(0..whole.size)
  expect outline(whole[..size])
    == if size < 13 {
      ""
    } else {
      "report 1: size 3, overflow none" + ", x 8 signed".repeat((size - 13) / x.size)
    }
}
