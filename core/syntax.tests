fn refusal(sides: Str) -> Text {
  _ = repair_line("report 1: {sides}") catch mistake { return "{mistake}" }
  "accepted"
}

test "a line gives its report and its sides, however it's spaced" {
  text = each(
    "report 7: item 4A, padding 3 -> padding 11",
    "report   7 :  item  4a ,\tpadding 3   ->  padding 11",
    "report 7:item 4a,padding 3->padding 11",
  )

  expect repair_line(text)
    == Line { text, report: 7, faulty: [:item(0x4a), :term(:padding(3))], mended: [:padding(11)] }
}

test "whatever an outline says can be read back" (written: Term) {
  line = repair_line("report 255: {written} -> {written}")
  expect line.faulty == [:term(written)] and line.mended == [written]
}

test "a number may be as large as the format can hold, and no larger" {
  cases: List<(Text, Int)> = [
    ("size #", 255),
    ("padding #", 65_535),
    ("overflow # in 0-7", 255),
    ("overflow 1 in #-#", 65_535),
    ("overflow 1 in 65535-#", 65_789),
    ("buttons #-1", 255),
    ("buttons 1-#", 255),
    ("keys #-1 1 1", 255),
    ("keys 1-# 1 1", 255),
    ("keys 1-1 # 1", 255),
    ("keys 1-1 1 #", 255),
    ("x # signed", 255),
  ]

  for (side, limit) in cases {
    sides = "{side} -> {side}"
    expect refusal(sides.replace("#", "{limit}")) == "accepted"
    for large in ["{limit + 1}", "18446744073709551617"] {
      expect refusal(sides.replace("#", large))
        == "{large} is more than the format can hold, which is {limit}"
    }
  }

  expect repair_line("report 256: size 1 -> size 2") fails :too_large("256", 255)
}

test refusal {
  "overflow none -> overflow 1 in 0-254" => "accepted"
  "overflow none -> overflow 1 in 0-255" =>
    "bits 0-255 are more than the 255 that a marker's width can hold"
  "overflow none -> overflow 1 in 9-8"   => "the range 9-8 runs backward"
  "overflow none -> overflow 1 in 8"     => "expected a range such as 1-3, and found \"8\""
  "item 100 -> x 8"                      => "0x100 is more than the format can hold, which is 255"
  "item 0x44 -> x 8"                     => "expected a tag in hex, such as 44, and found \"0x44\""
  "x 8 -> x 8, item 44"                  => "an item can only be on the left of ->"
  "x 8 -> x +8"                          => "expected a number, and found \"+8\""
  "x 8 -> buttons 1-"                    => "expected a number, and found nothing"
  "x 8 -> keys 4-99 3"                   => "expected keys FIRST-LAST SLOTS WIDTH, and found \"keys 4-99 3\""
}

test "both sides have to be of one kind" {
  sides = each(
    "size 4 -> x 8",
    "x 8 -> size 4",
    "size 4 -> overflow none",
    "item 44 -> overflow none",
    "size 4, overflow none -> size 4, overflow none",
    "size 4, size 4 -> size 3",
    "overflow none, x 8 -> x 8",
  )

  expect repair_line("report 1: {sides}") fails :unlike_sides
}

test "anything else is refused" {
  text = each(
    "report 1 x 8 -> x 9",
    "report: x 8 -> x 9",
    "report 1 2: x 8 -> x 9",
    "report 1: x 8",
    "report 1: -> x 8",
    "report 1: x 8 ->",
    "report 1: x 8, -> x 9",
    "report 1: x 8 -> x 9 -> x 10",
    "report 1: x 8 -> x 9 # wider",
    "report 1: x 8 -> X 9",
    "report 1: x 8 -> x",
    "report 1: x 8 -> x 8 singed",
    "report 1: x 8 -> x 8 reversed signed",
    "report 1: x 8 -> x 8 signed signed",
    "report 1: x 8 -> buttons 1-8 active",
    "report 1: x 8 -> buttons 1-4-8",
  )

  expect repair_line(text) fails :expected(_, _)
}
