import ./format { ButtonsField }

// Compiles a field that starts at bit 3 of a large report.
fn compiled(field: Field, page: u8? = 0) -> List<Extraction> {
  var layout = Layout(1, 255, none, 0)
  add(edit layout, field, Place { source: 0, offset: 3, page })
  layout.extractions
}

fn spans(extractions: [Extraction]) -> List<(Int, Int)> {
  extractions.map(extraction => (Int(extraction.bits.offset), Int(extraction.bits.width)))
}

test "a long run of buttons is split at each multiple of 32" {
  runs = compiled(:buttons(ButtonsField { first: 30, last: 64, flags: 0 }))
  expect spans(runs) == [(3, 2), (5, 32), (37, 1)]
  for i, code in [u8(30), 32, 64] {
    expect runs[i].meaning == :buttons(Button { page: :keyboard, code })
  }
}

test "each slot of a list of keys is extracted" {
  slots = compiled(:keys(KeysField { first: 1, last: 20, slots: 3, width: 5 }))
  expect spans(slots) == [(3, 5), (8, 5), (13, 5)]
}

test "a reversed position is mirrored, and a reversed distance is negated" {
  position = compiled(:axis(AxisField { number: 7, width: 10, flags: 6 }))[0]
  expect position.meaning == :position(:brake) and position.bits.is_inverted

  distance = compiled(:axis(AxisField { number: 3, width: 8, flags: 5 }))[0]
  expect distance.meaning == :reversed_distance(:wheel)
  expect distance.bits == BitField { offset: 3, width: 8, is_signed: true }
}

test "a field that isn't understood says why" {
  buttons = ButtonsField { first: 1, last: 3, flags: 0 }
  expect compiled(:buttons(buttons), page: none) fails :no_page
  expect compiled(:buttons(buttons), page: 4) fails :unknown_page(4)
  expect compiled(:buttons(ButtonsField { ..buttons, flags: 3 })) fails :unknown_flags(2)
  expect compiled(:axis(AxisField { number: 9, width: 8, flags: 0 })) fails :unknown_axis(9)
  expect compiled(:axis(AxisField { number: 0, width: 8, flags: 9 })) fails :unknown_flags(8)
  expect compiled(:axis(AxisField { number: 0, width: 33, flags: 0 })) fails :unsupported_width(33)
  expect compiled(:keys(KeysField {
    first: 1,
    last: 2,
    slots: 1,
    width: 0,
  })) fails :unsupported_width(0)
}

test "only a position that was kept rules out a later one, however that's read" {
  brake = AxisField { number: 7, width: 8, flags: 2 }
  var layout = Layout(1, 255, none, 0)
  first = Place { source: 0, offset: 0, page: none }
  expect add(edit layout, :axis(AxisField { ..brake, width: 33 }), first) fails :unsupported_width(
    33
  )
  add(edit layout, :axis(AxisField { ..brake, flags: 0 }), Place { ..first, offset: 33 })
  add(edit layout, :axis(brake), Place { ..first, offset: 41 })

  later = Field.axis(AxisField { ..brake, width: 5, flags: each(2, 3, 6, 7) })
  expect add(edit layout, later, Place { ..first, offset: 49 }) fails :duplicate_position(:brake)
  expect spans(layout.extractions) == [(33, 8), (41, 8)]
}
