import ../describe { Overflow, buttons, distance, group, item, keys, note, padding, report }
import ../events { Button, Page }
import ../tests/helpers { deeply_nested }

// Each extraction's report and first bit.
fn places(compiled: Compiled) -> List<(Int, Int)> {
  compiled.layouts.flat_map(
    layout => layout.extractions.map(extraction => (Int(layout.id), Int(extraction.bits.offset)))
  )
}

fn reasons(compiled: Compiled) -> List<(Int, Reason)> {
  compiled.problems.map(problem => (Int(problem.at), problem.reason))
}

const x = distance(:x, 8)

test "fields follow one another through groups and notes" {
  compiled = compile(group(:pointer, [
    report(1, 3, [buttons(1, 3), padding(5), note("ball"), group(:pedal, [x]), x]),
    report(9, 1, [x]),
  ]))

  expect places(compiled) == [(1, 0), (1, 8), (1, 16), (9, 0)]
  expect compiled.problems == []
}

test "the innermost group gives the page, until it ends" {
  compiled =
    compile(group(:pointer, [report(1, 1, [group(:pedal, [buttons(1, 4)]), buttons(1, 4)])]))
  expect compiled.layouts[0].extractions.map(extraction => extraction.meaning)
    == [:buttons(Button { page: :pedal, code: 1 }), :buttons(Button { page: :pointer, code: 1 })]
}

test "a field that isn't understood is stepped over" {
  compiled = compile(report(1, 6, [distance(:y, 40), x]))
  expect places(compiled) == [(1, 40)]
  expect reasons(compiled) == [(9, :unsupported_width(40))]
}

test "a backward list of keys takes its slots' bits, at any width" {
  (slots, width) = (u8(each(0, 1, 3)), u8(each(0, 5, 40)))
  bits = Int(slots) * width
  compiled = compile(report(1, 16, [keys(5, 4, slots, width), x, padding(u16(120 - bits))]))
  expect places(compiled) == [(1, bits)]
  expect reasons(compiled) == [(9, :backward_keys(5, 4))]
}

test "a field one bit past the end is left out, and so are smaller ones after it" {
  compiled = compile(report(1, 2, [x, distance(:y, 9), x]))
  expect places(compiled) == [(1, 0)]
  expect reasons(compiled) == [(15, :past_end(2)), (21, :past_end(2))]
}

test "an item of unknown size costs the rest of its report, and no more" {
  cases: List<(List<u8>, Reason)> = [
    (item(0x44, [1]), :unknown_item(0x44)),
    (item(0x13, [1]), :malformed_item(0x13)),
    (buttons(3, 2), :malformed_item(0x11)),
    (report(3, 1, [x]), :nested_report(3)),
  ]

  for (bad, reason) in cases {
    compiled = compile(report(1, 3, [x, bad, x]) + report(2, 1, [x]))
    expect places(compiled) == [(1, 0), (2, 0)]
    expect reasons(compiled) == [(15, reason), (15 + bad.size, :place_unknown(15))]
  }
}

test "a report whose overflows couldn't be recognized is left out" {
  overflow = each(
    Overflow { offset: 1, width: 8, value: 1 },
    Overflow { offset: 0, width: 33, value: 1 },
    Overflow { offset: 0, width: 1, value: 2 },
  )

  compiled = compile(report(1, 1, [x], overflow) + report(2, 1, [x]))
  expect places(compiled) == [(2, 0)]
  expect reasons(compiled) == [(0, :unusable_marker(1))]
}

test "misplaced, repeated and missing parts are named" {
  expect reasons(compile([])) == [(0, :no_reports)]
  expect reasons(compile(report(1, 1, [x]) + x)) == [(15, :outside_report)]
  expect reasons(compile(report(1, 1, [x]) + report(1, 1, [x]))) == [(15, :duplicate_report(1))]
  expect reasons(compile(report(1, 2, [x, padding(7)]))) == [(0, :undescribed_bits(1))]
}

test "a description that's cut off anywhere keeps its whole fields, and says so" {
  whole = group(:pointer, [report(1, 3, [x, x, x])])
  for size in 1..whole.size {
    compiled = compile(whole[..size])
    expect places(compiled).size == max(0, size - 13) / x.size
    expect reasons(compiled).has((0, :cut_off))
  }
}

test "groups can be nested as deep as a length allows" {
  compiled = compile(deeply_nested(report(1, 1, [x])))
  expect places(compiled) == [(1, 0)] and compiled.problems == []
}

type Nesting = List<Page> where it.size <= 20

test "buttons before and after a group have the page around it, at any depth" (
  pages: Nesting,
  outer: Page,
) {
  var inner = buttons(1, 1), expected = List<Page>()
  innermost = pages.first() else outer
  expected.push(innermost)
  for depth, page in pages {
    around = pages.get(depth + 1) else outer
    inner = concat([buttons(1, 1), group(page, [inner]), buttons(1, 1)])
    expected = [around] + expected + [around]
  }

  compiled = compile(group(outer, [report(1, 6, [inner])]))
  expect compiled.layouts[0].extractions.map(extraction => extraction.meaning)
    == expected.map(page => layout.Meaning.buttons(Button { page, code: 1 }))
}

// Ids are few, so that they're often repeated.
type FewIds = u8 where it < 3
type Fate = usable | cut_off | unusable_marker | nested
type Drafts = List<(FewIds, Fate)> where it.size <= 8

test "an id means what its first report says, or else nothing" (drafts: Drafts) {
  var description = List<u8>(), firsts = Map<u8, Int?>()
  for number, (id, fate) in drafts {
    // Each report has a size of its own, to be recognized by.
    size = u8(1 + number)
    whole = report(id, size, [x])
    description.extend(match fate {
      :usable => whole
      :cut_off => group(:pointer, [whole[..whole.size - 1]])
      :unusable_marker => report(id, size, [x], Overflow { offset: 0, width: 33, value: 1 })
      :nested => report(u8(100 + number), 0, [whole])
    })

    if not firsts.has(id) {
      firsts[id] = if fate is :usable | :cut_off { Int(size) } else { none }
    }
  }

  layouts = compile(description).layouts
  for id, size in firsts {
    expect layouts.first_where(layout => layout.id == id).map(layout => Int(layout.size)) == size
  }
}
