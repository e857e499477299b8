// Compares the quick plans with a plain decoder, which runs the compiler's extractions one by one
// and keeps its buttons in lists. Unlike driver_model.tests, this favors the devices that people
// really use, and reports that differ only a little from the one before.

import inputs { Driver }
import random { Rng }
import ../bench/load { Office }
import ../core/compiler
import ../core/layout { Layout }
import ../describe { Overflow, buttons, distance, group, keys, padding, position, report }
import ../events { Axis, Button, Event, Outcome, Page }
import ./helpers { read_plainly, test_identity }

type PlainDecoder {
  layouts: List<Layout>,
  down: Map<u8, List<Button>> = Map(),
  positions: Map<Axis, Int> = Map(),
}

fn PlainDecoder.held(self) -> List<Button> {
  Set.of(@down.values().join([])).keys().sorted_by(button => (Int(button.page), button.code))
}

fn PlainDecoder.decode(edit self, bytes: [u8], edit events: List<Event>) -> Outcome {
  id = bytes.first() else return :too_short
  layout = @layouts.first_where(layout => layout.id == id) else return :unknown_id
  payload = bytes[1..]
  if payload.size < layout.size { return :too_short }

  var marked = List<Int>()
  if layout.marker is some(marker) and read_plainly(marker.bits, payload) == marker.value {
    marked = List.filled_by(marker.bits.width, i => marker.bits.offset + i)
  }

  var down = List<Button>()
  for extraction in layout.extractions {
    if marked.any(bit => 0 <= bit - extraction.bits.offset < extraction.bits.width) { continue }
    value = read_plainly(extraction.bits, payload)
    match extraction.meaning {
      :buttons(first) => for i in 0..Int(extraction.bits.width) {
        if (value >> i) & 1 == 1 { down.push(Button { ..first, code: u8(first.code + i) }) }
      }
      :key(range) => if range.first <= value <= range.last {
        down.push(Button { page: range.page, code: u8(value) })
      }
      :distance(axis) => if value != 0 { events.push(:moved_by(axis, value)) }
      :reversed_distance(axis) => if value != 0 { events.push(:moved_by(axis, -value)) }
      :position(axis) => if @positions.get(axis) != value {
        @positions[axis] = value
        events.push(:moved_to(axis, value))
      }
    }
  }

  if not marked.is_empty() { return :overflow }

  before = @held()
  @down[id] = down
  after = Set.of(@held())
  for button in before {
    if not after.has(button) { events.push(:released(button)) }
  }

  for button in Set.of(down).difference(Set.of(before)) { events.push(:pressed(button)) }
  :decoded
}

// The two decoders of one device.
type Pair { driver: Driver, plain: PlainDecoder }

fn Pair.new(description: [u8]) -> Pair {
  Pair {
    driver: Driver(test_identity, description),
    plain: PlainDecoder { layouts: compiler.compile(description).layouts },
  }
}

fn Pair.decode(edit self, bytes: [u8]) {
  var events = List<Event>(), expected = List<Event>()
  outcome = @driver.decode(bytes, event => events.push(event))
  expect outcome == @plain.decode(bytes, edit expected)
  expect events == expected
  for event in events {
    if event is :pressed(button) { expect @driver.is_held(button) }
    if event is :released(button) { expect not @driver.is_held(button) }
  }
}

fn Pair.unplug(edit self) {
  var events = List<Event>()
  @driver.unplug(event => events.push(event))
  expect events == @plain.held().map(button => Event.released(button))
}

test "the driver agrees with the plain decoder in a busy office" {
  office = Office(1, 100, 10_000)
  var pairs = office.devices.map(number => Pair(office.models[number].description)), at = 0
  for arrival in office.arrivals {
    pairs[arrival.device].decode(office.bytes[at..at + arrival.size])
    at += arrival.size
  }

  for edit pair in pairs { pair.unplug() }
}

// The fields of a report that's being invented.
type Draft { items: List<List<u8>> = [], bit_count: Int = 0 }

fn Draft.add(edit self, edit rng: Rng, item: List<u8>, bit_count: Int) {
  gap = if rng.chance(0.2) { rng.below(9) } else { 0 }
  @items.extend([padding(u16(gap)), item])
  @bit_count += gap + bit_count
}

// Most codes are on one page, and start at 0 or just before a multiple of 32, so that fields and
// reports often share a button, and often cross from one word to the next.
fn any_page(edit rng: Rng) -> Page {
  Page.all[if rng.chance(0.8) { 1 } else { rng.below(4) }]
}

fn any_first_code(edit rng: Rng, count: Int) -> u8 {
  favorite = [0, 0, 29, 61][rng.below(4)] + rng.below(3)
  u8(if rng.chance(0.8) { min(favorite, 256 - count) } else { rng.below(257 - count) })
}

fn Draft.add_buttons(edit self, edit rng: Rng, count: Int) {
  first = any_first_code(edit rng, count)
  field = buttons(first, u8(first + count - 1), is_active_low: rng.chance(0.15))
  @add(edit rng, group(any_page(edit rng), [field]), count)
}

fn Draft.add_keys(edit self, edit rng: Rng) {
  slots = 1 + rng.below(8)
  count = 1 + rng.below(if rng.chance(0.3) { 4 } else { 256 })
  first = any_first_code(edit rng, count)
  width = if rng.chance(0.9) { 8 } else { 1 + rng.below(16) }
  field = keys(first, u8(first + count - 1), u8(slots), u8(width))
  @add(edit rng, group(any_page(edit rng), [field]), slots * width)
}

fn Draft.add_axis(edit self, edit rng: Rng, is_position: Bool) {
  axis = Axis.all[rng.below(Axis.all.size)]
  width = u8(1 + rng.below(if rng.chance(0.8) { 16 } else { 32 }))
  field = if is_position {
    position(axis, width, is_signed: rng.chance(0.3), is_reversed: rng.chance(0.3))
  } else {
    distance(axis, width, is_signed: rng.chance(0.95), is_reversed: rng.chance(0.3))
  }

  @add(edit rng, field, width)
}

// A mouse's, a pedal's or a keyboard's report, which sometimes has an extra field of any kind.
fn any_kind(edit rng: Rng, id: u8) -> List<u8> {
  var draft = Draft {}
  if rng.chance(0.9) { draft.add_buttons(edit rng, 1 + rng.below(9)) }
  family = rng.below(4)
  match family {
    0 | 1 => for _ in 0..rng.below(6) { draft.add_axis(edit rng, is_position: family == 1) }
    2 => draft.add_keys(edit rng)
    else => draft.add_buttons(edit rng, 1 + rng.below(256))
  }

  match rng.below(20) {
    0 | 1 => draft.add_buttons(edit rng, 1 + rng.below(40))
    2 => draft.add_keys(edit rng)
    3 => draft.add_axis(edit rng, is_position: rng.chance(0.5))
    else => {}
  }

  size = u8(draft.bit_count.ceil_div(8) + if rng.chance(0.2) { rng.below(9) } else { 0 })
  if size == 0 or rng.chance(if family < 2 { 0.9 } else { 0.5 }) {
    return report(id, size, draft.items)
  }

  width = 1 + rng.below(min(8 * Int(size), if rng.chance(0.8) { 8 } else { 32 }))
  offset = u16(rng.below(8 * Int(size) - width + 1))
  report(id, size, draft.items, Overflow { offset, width: u8(width), value: u8(rng.below(2)) })
}

// Changes a report as a user might: by one button, one slot or a few, or else all over.
fn nudge(edit rng: Rng, edit payload: [u8]) {
  if payload.is_empty() { return }
  at = rng.below(payload.size)
  match rng.below(12) {
    0..=2 => payload[at] ^= u8(1) << rng.below(8)
    3 | 4 => payload[0] ^= u8(1) << rng.below(3)
    5..=7 => payload[at] = u8(rng.below(5))
    8 | 9 => {
      payload[at] = 0
      payload[at..].rotate_left(1)
    }
    10 => payload.fill(0)
    else => payload.copy_from(rng.bytes(payload.size))
  }
}

fn compare_on_any_device(seed: u64) {
  var rng = random.new(seed), description = List<u8>()
  for _ in 0..1 + rng.below(6) {
    id = u8(rng.below(if rng.chance(0.8) { 6 } else { 256 }))
    description.extend(any_kind(edit rng, id))
  }

  if rng.chance(0.1) {
    description[rng.below(description.size)] ^= u8(1) << rng.below(8)
  }

  var pair = Pair(description)
  var reports = pair.plain.layouts.map(layout => [layout.id] + List.filled(layout.size, u8(0)))
  reports.push(rng.bytes(rng.below(10)))
  for _ in 0..100 {
    edit bytes = reports[rng.below(reports.size)]
    for _ in 0..if rng.chance(0.7) { 1 } else { rng.below(4) } {
      nudge(edit rng, edit bytes[min(1, bytes.size)..])
    }

    match rng.below(12) {
      0 => pair.decode(bytes[..rng.below(bytes.size + 1)])
      1 => pair.decode(bytes + rng.bytes(rng.below(10)))
      else => pair.decode(bytes)
    }
  }

  pair.unplug()
}

test "the driver agrees with the plain decoder on everyday devices, and ones nearly like them" (
  seed: u64,
) {
  for i in 0..10 {
    compare_on_any_device(seed +% u64(i) *% 0x9e37_79b9_7f4a_7c15)
  }
}
