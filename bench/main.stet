// Times single devices, including ones that get nothing from the quick plans, compiling the largest
// descriptions, and reading and applying text quirks. office.stet has the usual load.

import inputs { Driver }
import random
import inputs/quirk_table
import ../describe { buttons, distance, group, item, keys, position, report }
import ../quirks { Quirk, Target }
import ../samples { Sample }

const distinct_reports = 4096
const rounds = 200

fn time_decoding(name: Str, sample: Sample, make_report: fn(Int) -> List<u8>) {
  reports = List.filled_by(distinct_reports, i => make_report(i))
  var driver = Driver(sample.identity, sample.description), events = 0
  start = Clock.monotonic()
  for _ in 0..rounds {
    for bytes in reports {
      _ = driver.decode(bytes, _ => { events += 1 })
    }
  }

  count = F64(rounds * distinct_reports)
  nanoseconds = (Clock.monotonic() - start).float_seconds() * 1e9 / count
  Console.print(
    "{name}: {nanoseconds.to_fixed(1)} ns and {(F64(events) / count).to_fixed(1)} events a report"
  )
}

fn time_compiling(name: Str, description: [u8], quirks: [Quirk] = []) {
  start = Clock.monotonic()
  driver = Driver(samples.keypad.identity, description, quirks)
  elapsed = Clock.monotonic() - start
  Console.print(
    "{name}: {description.size} bytes in {elapsed}, and a listing of {driver.listing().lines().size} lines"
  )
}

fn keyboard(reports: [List<u8>]) -> Sample {
  Sample { ..samples.trackball, description: group(:keyboard, reports) }
}

fn time_unusual_devices(edit rng: random.Rng) {
  mixed = report(1, 4, [buttons(1, 8), distance(:x, 8, is_signed: false), position(:y, 16)])
  time_decoding("a tablet, on the general plan", keyboard([mixed]), i => {
    concat([[1, u8(i / 64 % 2)], rng.bytes(3)])
  })

  wide = report(1, 13, [buttons(224, 231), keys(4, 99, slots: 6, width: 16)])
  time_decoding("a keyboard, on the general plan", keyboard([wide]), i => {
    concat([[1, 0, u8(i % 2 * (4 + rng.below(96)))], List.filled(11, u8(0))])
  })

  time_decoding("noise on 8 buttons", keyboard([report(1, 1, [buttons(1, 8)])]), _ => {
    concat([[1], rng.bytes(1)])
  })

  time_decoding("noise in slots", samples.keypad, _ => concat([[1], rng.bytes(4)]))

  bitmaps = List.filled_by(256, id => report(u8(id), 32, [buttons(0, 255)]))
  time_decoding("noise on a bitmap", keyboard(bitmaps[1..2]), _ => concat([[1], rng.bytes(32)]))
  time_decoding("noise on 256 bitmaps of the same keys", keyboard(bitmaps), _ => rng.bytes(33))
}

// The large descriptions are about the most that `attach` takes by default, with tables made to be
// slow.
fn time_text_quirks() {
  start = Clock.monotonic()
  many = quirk_table.parse("quirk 1a10:0020 * Test\nreport 1: x 8 -> x 8 signed\n".repeat(10_000))
  Console.print("a table of {many.size} quirks: read in {Clock.monotonic() - start}")

  time_compiling("a keypad with its known quirk", samples.keypad.description, inputs.known_quirks)

  items = List.filled(21_840, item(0x44, []))
  long_run = "item 44, ".repeat(10_920)
  time_repair("a long run that's nearly everywhere", report(1, 1, items), "{long_run}x 8 -> y 8")

  paddings = List.filled_by(13_000, bits => describe.padding(u16(bits)))
  lines = List.filled_by(paddings.size, bits => "padding {bits} -> padding 0")
  time_repair("a line for each field", report(1, 1, paddings), lines.join("\nreport 1: "))

  var deep = report(1, 1, items[..10_920] + [distance(:x, 8)])
  for _ in 0..8_000 { deep = group(:pointer, [deep]) }
  time_repair("a long run in deep groups", deep, "{long_run}x 8 signed -> y 8")
}

fn time_repair(name: Str, description: [u8], sides: Str) {
  time_compiling(name, description, quirk_table.parse("quirk 1a10:* * Test\nreport 1: {sides}"))
}

fn main() {
  var rng = random.new(1)
  time_decoding("a moving mouse", samples.mouse(1), i => {
    [1, u8(i / 64 % 2), u8(rng.below(256)), u8(rng.below(256)), u8(rng.below(256)), 0]
  })

  time_decoding("a keypad in use", samples.keypad, i => {
    [1, 0, if i % 2 == 0 { u8(4 + rng.below(96)) } else { 0 }, 0, 0]
  })

  time_decoding("a moving pedal", samples.pedals, i => [1, 7, u8(i % 256)])

  time_unusual_devices(edit rng)

  quirks = List.filled_by(1000, model => {
    target = Target { vendor: samples.keypad.identity.vendor, model: u16(model) }
    Quirk { name: "model {model}", target, repair: :patch([]) }
  })

  time_compiling("a keypad", samples.keypad.description)
  time_compiling("a keypad among 1,000 quirks", samples.keypad.description, quirks)

  one_bit_slots = List.filled(8, keys(1, 1, slots: 255, width: 1))
  most_extractions = List.filled_by(256, id => report(u8(id), 255, one_bit_slots))
  time_compiling("the most extractions", group(:keyboard, most_extractions))

  slots_then_positions = one_bit_slots[1..] + List.filled(34, position(:brake, 1))
  late_positions = List.filled_by(250, id => report(u8(id), 255, slots_then_positions))
  time_compiling("repeated positions after many slots", group(:keyboard, late_positions))

  many_fields = List.filled_by(256, id => report(u8(id), 5, List.filled(40, buttons(1, 1))))
  time_compiling("10,240 fields", group(:keyboard, many_fields))
  time_compiling("the most problems", List.filled(65_538, u8(0)))

  time_text_quirks()
}
