import ../describe { Overflow, buttons, distance, group, item, keys, note, padding, report }
import ../tests/helpers { deeply_nested }
import ./syntax

// For each line, the side that counts and the offsets of its parts.
fn judge(description: [u8], texts: [Str]) -> List<(Side, List<Size>)> {
  lines = texts.map(text => syntax.repair_line(text))
  fit_all(lines, outline.rows(description)).map(fit => (fit.side, fit.parts.map(part => part.at)))
}

fn repaired(description: [u8], texts: [Str]) -> List<u8> {
  apply(texts.map(text => syntax.repair_line(text)), description)
}

const x = distance(:x, 8, is_signed: false)
const y = distance(:y, 8, is_signed: false)
const z = distance(:z, 8, is_signed: false)

test "a run is found through notes and the edges of groups" {
  description = report(1, 3, [x, note("a"), group(:pedal, [y, group(:pedal, [])]), z])
  expect judge(description, ["report 1: x 8, y 8, z 8 -> x 24"]) == [(:faulty, [9, 23, 33])]
}

test "anything else breaks a row" {
  between = each(padding(0), item(0x44, []), report(2, 0, []), group(:pedal, [note("a")[..3]]))
  expect judge(report(1, 2, [x, between, y]), ["report 1: x 8, y 8 -> x 16"]) fails Misfit {
    cause: :line(_, :not_found),
    ..,
  }
}

test "a field has to have just the flags that are named" {
  description = report(1, 2, [distance(:x, 8, is_reversed: true), item(0x11, [1, 8, 2])])
  line = each("report 1: x 8 -> x 8 signed", "report 1: buttons 1-8 -> buttons 1-8 active low")
  expect judge(description, [line]) fails Misfit { cause: :line(_, :not_found), .. }
}

test "an item is a whole one with its tag that has no other words" {
  odd = [item(0x13, [9, 8, 0]), note("a"), group(:pedal, [item(0x11, [1, 8, 2])])]
  description = report(1, 2, odd + [x, buttons(1, 8)])
  expect judge(description, ["report 1: item 13, item 11 -> y 16"]) == [(:faulty, [9, 23])]
}

test "an item is never a field with words, a note, a group or anything that's cut off" {
  inner = group(:pedal, [buttons(3, 1), item(0x44, [1])[..3]])
  description = report(1, 2, [x, padding(0), keys(99, 4, slots: 0), note("a"), inner])
  tag = each("10", "11", "12", "13", "80", "01", "44")
  expect judge(description, ["report 1: item {tag} -> y 8"]) fails Misfit {
    cause: :line(_, :not_found),
    ..,
  }
}

test "the run with more fields counts, and the faulty one wins a tie" {
  description = report(1, 2, [x, y])
  expect judge(description, ["report 1: z 8 -> y 8"]) == [(:mended, [15])]
  expect judge(description, ["report 1: x 8 -> x 8, y 8"]) == [(:mended, [9, 15])]
  expect judge(description, ["report 1: x 8, y 8 -> x 8"]) == [(:faulty, [9, 15])]
  expect judge(report(1, 3, [x, padding(16)]), ["report 1: x 8 -> padding 16"]) == [(:faulty, [9])]
}

test "only the side that counts mustn't be found twice" {
  description = report(1, 4, [x, x, x, y])
  expect judge(description, ["report 1: x 8 -> x 8, y 8"]) == [(:mended, [21, 27])]
  expect judge(description, ["report 1: y 8 -> x 8"]) == [(:faulty, [27])]
  expect judge(description, ["report 1: x 8, x 8 -> y 8"]) fails Misfit {
    cause: :line(_, :found_twice(:faulty)),
    ..,
  }

  expect judge(description, ["report 1: z 8 -> x 8"]) fails Misfit {
    cause: :line(_, :found_twice(:mended)),
    ..,
  }
}

test "two lines can't share anything, even where it's already mended" {
  (first, second) = each(
    ("x 8, y 8 -> x 16", "y 8 -> z 8"),
    ("z 8 -> x 8", "x 8 -> x 8 signed"),
    ("z 8 -> x 8", "z 8 -> x 8"),
    ("size 2 -> size 3", "size 1 -> size 2"),
    ("overflow none -> overflow 1 in 0-7", "overflow none -> overflow none"),
  )

  expect judge(report(1, 2, [x, y]), ["report 1: {first}", "report 1: {second}"]) fails Misfit {
    cause: :line(_, :shared),
    ..,
  }
}

test "a report inside another shares everything with the item that it is there" {
  description = report(1, 1, [x, report(2, 1, [y])])
  inner = "report 2: {each("size 1 -> size 2", "y 8 -> z 8")}"
  outer = "report 1: item 02 -> padding 0"
  expect judge(description, ["report 1: x 8 -> z 8", inner]).size == 2
  expect judge(description, [outer, inner]) fails Misfit { at: 15, cause: :line(_, :shared), .. }
  expect judge(description, [inner, outer]) fails Misfit { at: 0, cause: :line(_, :shared), .. }
}

test "a line is judged against its id's first report, even one that's left out" {
  unusable = Overflow { offset: 8, width: 8, value: 1 }
  description = concat([report(2, 1, [y]), report(1, 1, [x], unusable), report(1, 1, [y])])
  expect judge(description, ["report 1: x 8 -> z 8"]) == [(:faulty, [24])]
  expect judge(description, ["report 1: y 8 -> z 8", "report 3: y 8 -> z 8"]) fails Misfit {
    at: 15,
    cause: :line("report 1: y 8 -> z 8", :not_found),
  }

  expect judge(description, ["report 3: y 8 -> z 8"]) fails Misfit {
    at: 0,
    cause: :line(_, :no_report),
    ..,
  }
}

test "the mended run takes the first field's place, and all else stays" {
  sent = group(:pedal, [
    report(1, 3, [group(:headset, [x, note("a")]), group(:pointer, [y]), note("b"), z]),
    report(2, 2, [x, y]),
  ])

  expect repaired(sent, ["report 1: x 8, y 8 -> buttons 1-2, padding 6, y 8"]) == group(:pedal, [
    report(1, 3, [
      group(:headset, [buttons(1, 2), padding(6), y, note("a")]),
      group(:pointer, []),
      note("b"),
      z,
    ]),
    report(2, 2, [x, y]),
  ])
}

// The page may be one that the driver doesn't know. With none, there's no group.
fn on_page(page: u8?, items: [u8]) -> List<u8> {
  if page is some(number) { item(0x01, concat([[number], items])) } else { items }
}

test "a field's page is its innermost group's, whether that's inside its report or around it" {
  pages: List<u8?> = [none, 0, 1, 8, 9]
  (outer, first, second) = (each(pages), each(pages), each(pages))
  own = report(1, 2, [on_page(first, x), group(:pedal, []), on_page(second, y)])
  for reports in [own, report(2, 0, [own])] {
    description = group(:headset, []) + on_page(outer, reports)
    lines = ["report 1: x 8, y 8 -> x 8, buttons 1-8"]
    if (first else outer) == (second else outer) {
      expect judge(description, lines) succeeds
    } else {
      expect judge(description, lines) fails Misfit { cause: :line(_, :several_pages), .. }
    }
  }
}

// Each of the report's fields is on another page than its neighbors.
fn fault_across_pages(repairs: [Str]) -> Fault? {
  fields = [x, keys(4, 99, slots: 1), y, item(0x11, [1, 8, 2]), z, z, z]
  description = report(1, 7, List.filled_by(fields.size, i => on_page(u8(i % 2), fields[i])))
  lines = repairs.map(sides => syntax.repair_line("report 1: {sides}"))
  _ = apply(lines, description) catch Misfit { cause: :line(_, fault), .. } { return fault }
  none
}

test "only buttons or keys after a side's first field need the left side on one page" {
  expect fault_across_pages(["x 8, keys 4-99 1 8 -> x 16"]) == :several_pages
  expect fault_across_pages(["keys 4-99 1 8, y 8 -> y 4, z 4, keys 4-99 1 8"]) == :several_pages
  expect fault_across_pages(["keys 4-99 1 8, y 8 -> buttons 1-8, y 8"]) is none
  expect fault_across_pages(["y 8, item 11 -> y 16"]) is none
  expect fault_across_pages(["y 8 -> y 4, buttons 1-4"]) is none
  expect fault_across_pages(["x 16 -> x 8, keys 4-99 1 8"]) is none
}

test "pages are blamed only for a line that would otherwise fit" {
  across = "x 8, keys 4-99 1 8 -> x 16"
  expect fault_across_pages(["z 8, z 8 -> z 8, buttons 1-8"]) == :found_twice(:faulty)
  expect fault_across_pages(["x 8 -> x 8 signed", across]) == :shared
  expect fault_across_pages([across, "x 8 -> x 8 signed"]) == :several_pages
}

test "a size and a marker are rewritten in the header" {
  marked = report(1, 40, [x], Overflow { offset: 300, width: 7, value: 2 })
  lines = ["report 1: overflow none -> overflow 2 in 300-306", "report 1: size 1 -> size 40"]
  expect repaired(report(1, 1, [x]), lines) == marked
  expect repaired(marked, lines) == marked
  expect repaired(marked, ["report 1: overflow 2 in 300-306 -> overflow none"])
    == report(1, 40, [x])
}

test "a report inside another can be repaired, or replaced whole" {
  sent = report(1, 2, [x, report(2, 1, [group(:pedal, [y])])])
  expect repaired(sent, ["report 2: y 8 -> y 8, z 8"])
    == report(1, 2, [x, report(2, 1, [group(:pedal, [y, z])])])
  expect repaired(sent, ["report 1: item 02 -> z 8"]) == report(1, 2, [x, z])
}

test "what was cut off lacks as many bytes after a repair" {
  sent = group(:pedal, [report(1, 3, [x, y, z])])
  mended = group(:pedal, [report(1, 3, [padding(8), y, z])])
  lost = each(1..=12)
  expect repaired(sent[..sent.size - lost], ["report 1: x 8 -> padding 8"])
    == mended[..mended.size - lost]
}

// A group around two reports, whose length is `room` short of the format's limit.
fn nearly_full(room: Int, first: [u8], second: [u8]) -> List<u8> {
  reports = report(1, 1, [first]) + report(2, 1, [second])
  group(:pedal, [reports, note("n".repeat(0xffff - 1 - reports.size - 3 - room))])
}

test "an item may grow to the format's limit, but not past it" {
  lines = ["report 1: x 8 -> z 8", "report 2: y 8 -> y 8, padding 0"]
  expect repaired(nearly_full(5, x, y), lines) == nearly_full(0, z, y + padding(0))
  expect repaired(nearly_full(4, x, y), lines) fails Misfit {
    at: 19,
    cause: :line("report 2: y 8 -> y 8, padding 0", :too_long),
  }
}

test "a later line can make room for an earlier one" {
  lines = ["report 1: x 8 -> x 8, z 8", "report 2: y 8, z 8 -> y 8"]
  expect repaired(nearly_full(0, x, y + z), lines) == nearly_full(0, x + z, y)
}

test "every length changes, in groups that are nested as deep as they can be" {
  expect repaired(deeply_nested(report(1, 1, [x])), ["report 1: x 8 -> y 4, z 4"])
    == deeply_nested(report(1, 1, [
      distance(:y, 4, is_signed: false),
      distance(:z, 4, is_signed: false),
    ]))
}
