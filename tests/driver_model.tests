// Compares the driver with a plain interpreter that's written from FORMAT.md and README.md. It
// never sees a description's bytes, reads a bit at a time, and keeps its buttons in lists.

import inputs { Driver }
import random { Rng }
import ../describe { Overflow }
import ../events { Axis, Button, Event, Outcome, Page }
import ./helpers { test_identity }

data Bitmap { page: Page, first: Int, last: Int, is_active_low: Bool }
data Slots { page: Page, first: Int, last: Int, count: Int, width: Int }
data Motion { axis: Axis, width: Int, is_signed: Bool, is_position: Bool, is_reversed: Bool }

type Part = gap(Int) | bitmap(Bitmap) | slots(Slots) | motion(Motion) | mystery

// One kind of report. Its id is its position among the device's.
data Kind { size: Int, parts: List<Part>, overflow: Overflow? }

fn Part.bit_count(self) -> Int {
  match self {
    :gap(bits) => bits
    :bitmap(bitmap) => bitmap.last - bitmap.first + 1
    :slots(slots) => slots.count * slots.width
    :motion(motion) => motion.width
    :mystery => 0
  }
}

// The parts whose places are known, each with its first bit.
fn Kind.placed_parts(self) -> List<(Int, Part)> {
  var placed = List<(Int, Part)>(), at = 0
  for part in @parts {
    if part is :mystery or at + part.bit_count() > 8 * @size { break }
    placed.push((at, part))
    at += part.bit_count()
  }

  placed
}

// The placed parts that aren't stepped over.
fn Kind.kept_parts(self) -> List<(Int, Part)> {
  var kept = List<(Int, Part)>(), positioned = Set<Axis>()
  for (at, part) in @placed_parts() {
    if part is :slots(slots) and slots.first > slots.last { continue }
    if part is :motion(motion) and motion.is_position {
      if positioned.has(motion.axis) { continue }
      positioned.add(motion.axis)
    }

    kept.push((at, part))
  }

  kept
}

fn number(payload: [u8], at: Int, width: Int) -> Int {
  var value = 0
  for bit in reverse at..at + width { value = 2 * value + Int((payload[bit / 8] >> (bit % 8)) & 1) }
  value
}

// The bits that mark a payload as an overflow, if it's one.
fn Kind.marked_bits(self, payload: [u8]) -> List<Int> {
  marker = @overflow else return []
  if number(payload, marker.offset, marker.width) != marker.value { return [] }
  List.filled_by(marker.width, i => marker.offset + i)
}

type Model {
  kinds: List<Kind>,
  down: Map<Int, List<Button>> = Map(),
  positions: Map<Axis, Int> = Map(),
  events: List<Event> = [],
}

fn Model.held(self) -> List<Button> {
  Set.of(@down.values().join([])).keys().sorted_by(button => (Int(button.page), button.code))
}

fn Model.decode(edit self, report: [u8]) -> Outcome {
  id = report.first() else return :too_short
  kind = @kinds.get(id) else return :unknown_id
  payload = report[1..]
  if payload.size < kind.size { return :too_short }

  marked = kind.marked_bits(payload)
  var down = List<Button>()
  for (at, part) in kind.kept_parts() {
    match part {
      :gap(_) | :mystery => {}
      :motion(motion) => if not marked.any(bit => at <= bit < at + motion.width) {
        @move(motion, number(payload, at, motion.width))
      }
      :bitmap(bitmap) => for code in bitmap.first..=bitmap.last {
        is_one = number(payload, at + code - bitmap.first, 1) == 1
        if is_one != bitmap.is_active_low {
          down.push(Button { page: bitmap.page, code: u8(code) })
        }
      }
      :slots(slots) => for slot in 0..slots.count {
        code = number(payload, at + slot * slots.width, slots.width)
        if slots.first <= code <= slots.last {
          down.push(Button { page: slots.page, code: u8(code) })
        }
      }
    }
  }

  if not marked.is_empty() { return :overflow }

  before = @held()
  @down[id] = down
  after = Set.of(@held())
  for button in before {
    if not after.has(button) { @events.push(:released(button)) }
  }

  for button in Set.of(down).difference(Set.of(before)) { @events.push(:pressed(button)) }
  :decoded
}

fn Model.move(edit self, motion: Motion, raw: Int) {
  count = 1 << motion.width
  lowest = if motion.is_signed { -count / 2 } else { 0 }
  highest = lowest + count - 1
  value = if raw > highest { raw - count } else { raw }
  if motion.is_position {
    position = if motion.is_reversed { lowest + highest - value } else { value }
    if @positions.get(motion.axis) != position { @events.push(:moved_to(motion.axis, position)) }
    @positions[motion.axis] = position
  } else if value != 0 {
    @events.push(:moved_by(motion.axis, if motion.is_reversed { -value } else { value }))
  }
}

fn Part.description(self) -> List<u8> {
  match self {
    :gap(bits) => describe.padding(u16(bits))
    :bitmap(Bitmap { page, first, last, is_active_low }) =>
      describe.group(page, [describe.buttons(u8(first), u8(last), is_active_low)])
    :slots(Slots { page, first, last, count, width }) =>
      describe.group(page, [describe.keys(u8(first), u8(last), u8(count), u8(width))])
    :motion(Motion { axis, width, is_signed, is_position: true, is_reversed }) =>
      describe.position(axis, u8(width), is_signed, is_reversed)
    :motion(Motion { axis, width, is_signed, is_position: false, is_reversed }) =>
      describe.distance(axis, u8(width), is_signed, is_reversed)
    :mystery => describe.item(0x55, [])
  }
}

fn description_of(kinds: [Kind]) -> List<u8> {
  var description = List<u8>()
  for id, kind in kinds {
    items = kind.parts.map(part => part.description())
    description.extend(describe.report(u8(id), u8(kind.size), items, kind.overflow))
  }

  description
}

fn coin(edit rng: Rng) -> Bool { rng.below(2) == 0 }

// Low codes and one axis are common, so that fields and reports often share a button or an axis.
fn random_part(edit rng: Rng) -> Part {
  page = Page.all[rng.below(Page.all.size)]
  first = if coin(edit rng) { rng.below(3) } else { rng.below(256) }
  last = first + rng.below(min(256 - first, 80))
  width = 1 + if coin(edit rng) { rng.below(8) } else { rng.below(32) }
  match rng.below(21) {
    0 => :mystery
    1..=3 => :gap(rng.below(20))
    4..=8 => :bitmap(Bitmap { page, first, last, is_active_low: coin(edit rng) })
    9..=13 => :slots(Slots { page, first, last, count: rng.below(5), width })
    14 => :slots(Slots { page, first: last, last: first, count: rng.below(5), width })
    else => :motion(Motion {
      axis: if coin(edit rng) { :throttle } else { Axis.all[rng.below(Axis.all.size)] },
      width,
      is_signed: coin(edit rng),
      is_position: coin(edit rng),
      is_reversed: coin(edit rng),
    })
  }
}

fn random_kind(edit rng: Rng) -> Kind {
  parts = List.filled_by(rng.below(7), _ => random_part(edit rng))
  needed = parts.sum(part => part.bit_count()).ceil_div(8)
  size = if rng.below(5) == 0 { rng.below(needed + 2) } else { needed }
  if size == 0 or coin(edit rng) { return Kind { size, parts, overflow: none } }
  overflow = Overflow { offset: u16(rng.below(8 * size - 1)), width: 2, value: u8(rng.below(4)) }
  Kind { size, parts, overflow }
}

// Most reports have the right size, and some are short, long or of an unknown kind.
fn random_report(edit rng: Rng, kinds: [Kind]) -> List<u8> {
  id = rng.below(kinds.size + 1)
  declared = kinds.get(id)?.size else 0
  size = if rng.below(5) == 0 { rng.below(declared + 10) } else { declared }
  concat([[u8(id)], List.filled_by(size, _ => u8(rng.below(256) & rng.below(256)))])
}

test "the driver agrees with a plain interpreter" (seed: u64) {
  var rng = random.new(seed)
  kinds = List.filled_by(3, _ => random_kind(edit rng))
  var driver = Driver(test_identity, description_of(kinds)), model = Model { kinds }
  for _ in 0..30 {
    report = random_report(edit rng, kinds)
    var events = List<Event>()
    outcome = driver.decode(report, event => events.push(event))
    expect outcome == model.decode(report)
    expect events == replace(edit model.events, [])
  }

  var events = List<Event>()
  driver.unplug(event => events.push(event))
  expect events == model.held().map(button => Event.released(button))
}

// What a listing should gain from these reports, each with its outcome.
fn refused_section(history: [(List<u8>, Outcome)], kinds: [Kind]) -> Text {
  var lines = ""
  for (reason, words) in [(Outcome.too_short, "too short"), (:unknown_id, "with an unknown id")] {
    refused = history.filter(((_, outcome)) => outcome == reason)
    (last, _) = refused.last() else continue
    lines += "\n  {refused.size} {words}, last:"
    for byte in last { lines += " {byte.to_radix(16, 2)}" }
    if last.is_empty() {
      lines += " empty"
    } else if reason is :too_short {
      lines += " (size {last.size - 1}, not {kinds[last[0]].size})"
    }
  }

  if lines.is_empty() { "" } else { "\nRefused reports{lines}" }
}

test "the listing gains just the reports that the interpreter refuses before an unplug" (
  seed: u64,
) {
  var rng = random.new(seed)
  kinds = List.filled_by(1 + rng.below(6), _ => random_kind(edit rng))
  var driver = Driver(test_identity, description_of(kinds)), model = Model { kinds }
  var history = List<(List<u8>, Outcome)>()
  at_first = driver.listing()
  unplug_at = rng.below(40)
  for step in 0..30 {
    if step == unplug_at {
      driver.unplug(_ => {})
    }

    var report = random_report(edit rng, kinds)
    if rng.below(4) == 0 { report.truncate(rng.below(report.size)) }
    _ = driver.decode(report, _ => {})
    if step < unplug_at { history.push((report, model.decode(report))) }
    expect driver.listing() == at_first + refused_section(history, kinds)
  }
}

test "each part that's left out has a problem to explain it" (seed: u64) {
  var rng = random.new(seed)
  kind = random_kind(edit rng)
  left_out = kind.parts.size - kind.kept_parts().size
  is_all_placed = kind.placed_parts().size == kind.parts.size
  has_spare_bits = is_all_placed and kind.parts.sum(part => part.bit_count()) < 8 * kind.size
  expect Driver(test_identity, description_of([kind])).problems.size
    == left_out + Int(has_spare_bits)
}

// Follows events as an application would. A button's presses and releases have to alternate.
fn follow(edit held: Set<Button>, event: Event) {
  if event is :pressed(button) {
    expect not held.has(button)
    held.add(button)
  } else if event is :released(button) {
    expect held.has(button)
    held.swap_remove(button)
  }
}

test "however a description is damaged, no button sticks and no overflow releases one" (seed: u64) {
  var rng = random.new(seed)
  kinds = List.filled_by(3, _ => random_kind(edit rng))
  var description = description_of(kinds)
  for _ in 0..1 + rng.below(3) {
    description[rng.below(description.size)] ^= u8(1) << rng.below(8)
  }

  var driver = Driver(test_identity, description), held = Set<Button>()
  for _ in 0..30 {
    before = held
    outcome = driver.decode(random_report(edit rng, kinds), event => follow(edit held, event))
    expect outcome is :decoded or held == before
    expect held.all(button => driver.is_held(button))
  }

  driver.unplug(event => follow(edit held, event))
  expect held.is_empty()
}
