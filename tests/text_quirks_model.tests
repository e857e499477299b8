// Compares text quirks with a plain model that's written from README.md. The model edits a tree of
// words, and never reads a description's bytes.

import inputs { Driver }
import random { Rng }
import inputs/quirk_table
import ../describe { Overflow, buttons, distance, group, item, keys, note, padding, position }
import ../events { Page }
import ../problems { Problem }
import ../quirks { Quirk }
import ./helpers { test_identity }

// There are few of these, so that runs often repeat and overlap.
const fields: Map<Text, List<u8>> = Map.of_pairs([
  ("padding 4", padding(4)),
  ("buttons 1-4", buttons(1, 4)),
  ("buttons 1-4 active low", buttons(1, 4, is_active_low: true)),
  ("keys 4-99 1 8", keys(4, 99, slots: 1)),
  ("x 8 signed", distance(:x, 8)),
  ("brake 8 position reversed", position(:brake, 8, is_reversed: true)),
  ("item 44", item(0x44, [1, 2, 3, 4, 5])),
  ("item 10", item(0x10, [4])),
  ("item 11", item(0x11, [1, 4, 2])),
  ("item 12", item(0x12, [4, 99, 1])),
  ("item 13", item(0x13, [9, 8, 1])),
])

fn is_item(field: Str) -> Bool { field.starts_with("item") }

const sizes: Map<Text, u8> = Map.of_pairs([("size 1", 1), ("size 4", 4), ("size 9", 9)])

const markers: Map<Text, Overflow?> = Map.of_pairs([
  ("overflow none", none),
  ("overflow 1 in 0-7", Overflow { offset: 0, width: 8, value: 1 }),
  ("overflow 2 in 300-302", Overflow { offset: 300, width: 3, value: 2 }),
])

// A slot is a position in its report's `words`.
type Node = slot(Int) | remark | group(Page, List<Node>)

// Its words are its size, its marker and then its fields. A repair may leave any number in a slot.
data Report { id: u8, words: List<List<Text>>, nodes: List<Node> }
data Repair { id: u8, left: List<Text>, right: List<Text> }

fn Repair.line(self) -> Text { "report {@id}: {@left.join(", ")} -> {@right.join(", ")}" }

fn Report.write(self, nodes: [Node], has_notes: Bool) -> List<u8> {
  nodes.flat_map(node => match node {
    :slot(at) => @words[at].flat_map(word => fields[word])
    :remark => if has_notes { note("x 8") } else { [] }
    :group(page, inside) => group(page, [@write(inside, has_notes)])
  })
}

fn Report.bytes(self, has_notes: Bool) -> List<u8> {
  (size, marker) = (sizes[@words[0][0]], markers[@words[1][0]])
  describe.report(@id, size, [@write(@nodes, has_notes)], marker)
}

fn description_of(reports: [Report], has_notes: Bool) -> List<u8> {
  group(:pointer, reports.map(report => report.bytes(has_notes)))
}

fn starts(run: [Text], row: [Text]) -> List<Int> {
  List.filled_by(row.size, at => at).filter(at => row[at..].first_items(run.size) == run)
}

// The page of each slot among these nodes, in order.
fn pages(nodes: [Node], around: Page) -> List<Page> {
  nodes.flat_map(node => match node {
    :slot(_) => [around]
    :remark => []
    :group(page, inside) => pages(inside, page)
  })
}

fn Repair.has_later_buttons_or_keys(self) -> Bool {
  (@left[1..] + @right[1..]).any(field => field.words().first() is some("buttons" | "keys"))
}

data Skipped { repair: Repair, report: Int? }

fn repaired(sent: [Report], repairs: [Repair]) -> List<Report> fails Skipped {
  var reports = copy sent, taken = Set<(Int, Int)>()
  for repair in repairs {
    index = sent.find_where(report => report.id == repair.id)
      else fail Skipped { repair, report: none }
    row = sent[index].words.join([])
    is_faulty = match (starts(repair.left, row).size, starts(repair.right, row).size) {
      (0, _) => false
      (_, 0) => true
      else => repair.left.size >= repair.right.size
    }

    run = if is_faulty { repair.left } else { repair.right }
    [start] = starts(run, row) else fail Skipped { repair, report: index }
    if is_faulty and repair.has_later_buttons_or_keys() {
      spanned = Set.of(pages(sent[index].nodes, :pointer)[start - 2..].first_items(run.size))
      if spanned.size > 1 { fail Skipped { repair, report: index } }
    }

    for at in start..start + run.size {
      if taken.has((index, at)) { fail Skipped { repair, report: index } }
      taken.add((index, at))
      if is_faulty {
        reports[index].words[at] = if at == start { repair.right } else { [] }
      }
    }
  }

  reports
}

fn pick(edit rng: Rng, words: [Text]) -> Text { words[rng.below(words.size)] }

fn random_field(edit rng: Rng, is_an_item: Bool) -> Text {
  pick(edit rng, fields.keys().filter(field => is_item(field) == is_an_item))
}

fn random_nodes(edit rng: Rng, edit words: List<List<Text>>, depth: Int) -> List<Node> {
  var nodes = List<Node>()
  for _ in 0..rng.below(7 - 2 * depth) {
    match rng.below(5) {
      0 => nodes.push(:remark)
      1 => {
        page = Page.all[rng.below(4)]
        nodes.push(:group(page, random_nodes(edit rng, edit words, depth + 1)))
      }
      else => {
        is_an_item = rng.below(5) == 0
        nodes.push(:slot(words.size))
        words.push([random_field(edit rng, is_an_item)])
      }
    }
  }

  nodes
}

fn random_report(edit rng: Rng) -> Report {
  var words: List<List<Text>> = [[pick(edit rng, sizes.keys())], [pick(edit rng, markers.keys())]]
  nodes = random_nodes(edit rng, edit words, 0)
  Report { id: u8(rng.below(4)), words, nodes }
}

fn random_new_run(edit rng: Rng) -> List<Text> {
  List.filled_by(1 + rng.below(3), _ => random_field(edit rng, is_an_item: false))
}

// One side is usually taken from a report, so that most repairs fit.
fn random_repair(edit rng: Rng, reports: [Report]) -> Repair {
  report = if rng.below(12) == 0 {
    random_report(edit rng)
  } else {
    reports[rng.below(reports.size)]
  }

  row = report.words.join([])
  start = rng.below(row.size)
  present = copy row[start..].first_items(if start < 2 { 1 } else { 1 + rng.below(3) })
  other: List<Text> = match start {
    0 => [pick(edit rng, sizes.keys())]
    1 => [pick(edit rng, markers.keys())]
    else => random_new_run(edit rng)
  }

  if rng.below(4) == 0 and not present.any(is_item) {
    Repair { id: report.id, left: other, right: present }
  } else {
    Repair { id: report.id, left: present, right: other }
  }
}

fn table_of(repairs: [Repair]) -> Text {
  "quirk 0007:* * Test\n{repairs.map(repair => repair.line()).join("\n")}"
}

fn check_against_model(sent: [Report], repairs: [Repair], has_notes: Bool) {
  quirk = quirk_table.parse(table_of(repairs))[0]
  description = description_of(sent, has_notes)
  driver = Driver(test_identity, description, [quirk])
  unrepaired = Driver(test_identity, description, [])
  mended = repaired(sent, repairs) catch Skipped { repair, report } {
    at = report.map(index => description_of(sent[..index], has_notes).size) else 0
    expect driver.problems == [Problem { at, reason: :quirk_mismatch }] + unrepaired.problems
    expect driver.listing().contains("\"{repair.line()}\"")
    expect driver.outline() == unrepaired.outline()
    return
  }

  expect quirk.repair.apply(description) == description_of(mended, has_notes)
  expect driver.problems == Driver(test_identity, description_of(mended, has_notes), []).problems

  var outline = Map<u8, Text>()
  for report in mended {
    _ = outline.get_or_insert(report.id, "report {report.id}: {report.words.join([]).join(", ")}")
  }

  expect driver.outline() == outline.values().join("\n")
}

test "a text quirk does just what the model does, with notes or without" (seed: u64) {
  var rng = random.new(seed)
  for _ in 0..10 {
    sent = List.filled_by(1 + rng.below(3), _ => random_report(edit rng))
    repairs = List.filled_by(1 + rng.below(3), _ => random_repair(edit rng, sent))
    for has_notes in [false, true] { check_against_model(sent, repairs, has_notes) }
  }
}

// What the driver takes each of a report's bits for, without the fields' offsets.
fn meanings(report: Report, quirks: [Quirk]) -> List<Text> {
  listing = Driver(test_identity, description_of([report], has_notes: true), quirks).listing()
  listing.lines().filter_map(line => line.cut_text(": bit").1.map(meaning => Text(meaning)))
}

test "a line with neighbors repairs its field just where it is, or changes nothing" (seed: u64) {
  var rng = random.new(seed)
  var sent = random_report(edit rng)
  sent.words[0] = ["size 9"]
  sent.words[1] = ["overflow none"]
  row = sent.words.join([])
  for at in 2..row.size {
    var mended = copy sent
    mended.words[at] = random_new_run(edit rng)
    for start in max(at - 2, 2)..=at {
      for count in 0..=2 {
        (before, after) = (row[start..at], row[at + 1..].first_items(count))
        if (before + after).any(is_item) { continue }  // No table can have it on the right.

        repair = Repair {
          id: sent.id,
          left: before + [row[at]] + after,
          right: before + mended.words[at] + after,
        }

        found = meanings(sent, quirk_table.parse(table_of([repair])))
        expect found == meanings(mended, []) or found == meanings(sent, [])
      }
    }
  }
}

fn damaged(edit rng: Rng, bytes: [u8]) -> List<u8> {
  var changed = copy bytes
  for _ in 0..1 + rng.below(3) { changed[rng.below(changed.size)] ^= u8(1) << rng.below(8) }
  changed
}

// Each report's fields, as the outline gives them.
fn outlined_fields(driver: Driver) -> List<(Text, List<Text>)> {
  driver.outline().lines().map(line => {
    (head, rest) = line.cut_text(": ")
    (Text(head), (rest else "").split_text(", ")[2..].map(words => Text(words)))
  })
}

test "however a description is damaged, a repair changes just the field that it names" (seed: u64) {
  var rng = random.new(seed)
  sent = List.filled_by(3, _ => random_report(edit rng))
  description = damaged(edit rng, description_of(sent, has_notes: true))
  unrepaired = Driver(test_identity, description, [])
  before = outlined_fields(unrepaired)
  for index, (head, row) in before {
    for at, words in row {
      // Replacing a report that's inside this one would take its own line with it.
      if words == "item 02" or row.count(other => other == words) > 1 { continue }

      run: List<Text> = [if is_item(words) { "pan 77" } else { words }, "dial 77", "z 77"]
      quirks = quirk_table.parse("quirk 0007:* * Test\n{head}: {words} -> {run.join(", ")}")
      var expected = copy before
      expected[index].1 = row[..at] + run + row[at + 1..]
      expect outlined_fields(Driver(test_identity, description, quirks)) == expected
    }
  }
}

test "a damaged table is refused at one of its lines, or else can be applied" (seed: u64) {
  var rng = random.new(seed)
  sent = List.filled_by(2, _ => random_report(edit rng))
  text = table_of(List.filled_by(3, _ => random_repair(edit rng, sent)))
  broken = damaged(edit rng, text).utf8_lossy()
  quirks = quirk_table.parse(broken) catch error {
    expect quirk_table.parse(broken.lines()[..error.line - 1].join("\n")) succeeds
    return
  }

  expect Driver(test_identity, description_of(sent, has_notes: true), quirks).outline() != ""
}
