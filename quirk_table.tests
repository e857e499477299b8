fn refusal(lines: [Str]) -> Text {
  _ = parse(lines.join("\n")) catch error { return "{error}" }
  "accepted"
}

expect parse("") == []
expect parse("quirk ffff:* 65535 A")[0].target == Target { vendor: 0xffff, first_revision: 0xffff }
expect parse("\n  \r\n  # quirk 0007:0001 * Test\n") == []

test "a table gives its quirks in order, each with its own repairs" {
  found = parse("""
    quirk 4D40:000a 0-3 Trackball: a  hidden byte, #2
    report 1: item 44 -> padding 8

    # The pan is too wide.
      report 2: pan 8 signed -> pan 4 signed
    quirk ffff:* 65535-65535 -1 comes out as 4095
    quirk 0000:0001 * Any revision
    report 1: size 4 -> size 3
    """)

  expect found.map(quirk => quirk.name)
    == ["Trackball: a  hidden byte, #2", "-1 comes out as 4095", "Any revision"]
  expect found.map(quirk => quirk.target) == [
    Target { vendor: 0x4d40, model: 10, last_revision: 3 },
    Target { vendor: 0xffff, first_revision: 0xffff },
    Target { vendor: 0, model: 1 },
  ]

  expect found.map(quirk => quirk.repair) == [
    :lines([
      syntax.repair_line("report 1: item 44 -> padding 8"),
      syntax.repair_line("report 2: pan 8 signed -> pan 4 signed"),
    ]),
    :lines([]),
    :lines([syntax.repair_line("report 1: size 4 -> size 3")]),
  ]
}

test "a table from Windows reads the same" {
  plain = "quirk 0007:0001 * Test\nreport 1: size 4 -> size 3\n"
  expect parse("\u{feff}" + plain.replace("\n", "\r\n")) == parse(plain)
}

test "a bad first line is refused, with its reason" {
  (line, why) = each(
    ("report 1: size 4 -> size 3", "a repair needs a quirk line above it"),
    ("quirk 0007:0001 4-2 Test", "the range 4-2 runs backward"),
    (
      "quirk 0007:0001 *",
      `expected quirk VENDOR:MODEL REVISIONS NAME, and found "quirk 0007:0001 *"`,
    ),
    ("quirk 0007 * Test", `expected VENDOR:MODEL, and found "0007"`),
    ("quirk 7:0001 * Test", `expected four hex digits, and found "7"`),
    ("quirk *:0001 * Test", `expected four hex digits, and found "*"`),
    ("quirk 0007:00001 * Test", `expected four hex digits, and found "00001"`),
    ("quirk 0007:+001 * Test", `expected four hex digits, and found "+001"`),
    ("quirk 0007:0001 0-65536 Test", "65536 is more than the format can hold, which is 65535"),
    ("quirk 0007:0001 2-* Test", `expected a number, and found "*"`),
    ("quirk 0007:0001 My test", `expected a number, and found "My"`),
    ("quirks", `expected a line that starts with quirk, report or #, and found "quirks"`),
    (
      "quirk 0007:0001 * A\rreport 1: x 8 -> y 8",
      "there's a carriage return in the middle of the line",
    ),
  )

  expect refusal([line]) == "line 1: {why}"
}

test "the first bad repair refuses the whole table" {
  (sides, why) = each(
    ("size 4 -> size 256", "256 is more than the format can hold, which is 255"),
    ("size 4 -> x 8", "both sides must be one size, or one marker, or a run of fields"),
    ("x 8 -> item 44", "an item can only be on the left of ->"),
    (
      "x 8 -> x 8 singed",
      `expected any of signed, position and reversed, in that order, and found "singed"`,
    ),
    (
      "x 8 ->",
      "expected size, overflow, padding, buttons, keys, item, or an axis and its width, and found nothing",
    ),
  )

  expect refusal(["# A comment", "quirk 0007:0001 * Test", "report 1: {sides}", "worse"])
    == "line 3: {why}"
}

expect parse("\r\n\r\nquirk\r\n") fails TableError { line: 3, .. }

test "a carriage return can't hide the rest of a table in a comment" {
  why = "there's a carriage return in the middle of the line"
  expect refusal(["# c\rquirk 0007:0001 1 a\rreport 1: x 8 -> x 8 signed\r"]) == "line 1: {why}"
  expect refusal(["quirk 0007:0001 1 a\n# c\rreport 1: x 8 -> x 8 signed\n"]) == "line 2: {why}"
  expect parse("# c\r\nquirk 0007:0001 1 a\r\n# d\r").size == 1
}

test "however its lines end, a table is read whole or is refused" {
  kinds = ["", "# c", "quirk 0007:0002 * Other", "report 1: size 4 -> size 3"]
  lines = [each("", "# c"), "quirk 0007:0001 * Test", each(kinds), each(kinds)]
  var text = ""
  for line in lines { text.add(line + each("\n", "\r\n", "\r")) }

  found = parse(text) catch error {
    expect error.mistake == :stray_return and text.replace("\r\n", "\n").has('\r')
    return
  }

  expect found == parse(lines.join("\n"))
}

test "a range of revisions with a space in it isn't taken for a revision and a name" {
  expect refusal(["quirk 0007:0001 {each("0 - 3 Name", "0 -3 Name", "0 -3")}"])
    == "line 1: a range of revisions can't have a space in it"
}

test "any other name may start with a hyphen or a digit" {
  (revisions, name) = each(
    ("0", "- Name"),
    ("0", "3D mouse"),
    ("0", "-"),
    ("0", "--3"),
    ("0-3", "-1 is sent as 255"),
    ("3-3", "-1 is sent as 255"),
    ("*", "-1 is sent as 255"),
  )

  expect parse("quirk 0007:0001 {revisions} {name}").map(quirk => quirk.name) == [name]
}

test "spaces around a quirk line's punctuation never change which devices it's for" (
  target: Target,
) {
  model = target.model.map(number => number.hex(4)) else "*"
  line = "quirk {target.vendor.hex(4)}:{model} {target.first_revision}-{target.last_revision} Test"
  expect parse(line)[0].target == target

  gaps = ["", " ", "\t", " \t "]
  for mark in [":", "-"] {
    for before in gaps {
      for after in gaps {
        found = parse(line.replace(mark, "{before}{mark}{after}")) catch _ { continue }
        expect found[0].target == target
      }
    }
  }
}
