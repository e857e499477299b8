// Times decoding, and compiling the largest descriptions.

import inputs { Driver }
import random
import ../describe { buttons, group, keys, report }
import ../quirks { Quirk, Target }
import ../samples { Sample }

const distinct_reports = 4096
const rounds = 1000

fn time_decoding(name: Str, sample: Sample, make_report: fn(Int) -> List<u8>) {
  reports = List.filled_by(distinct_reports, i => make_report(i))
  var driver = Driver(sample.identity, sample.description), events = 0
  start = Clock.monotonic()
  for _ in 0..rounds {
    for bytes in reports {
      _ = driver.decode(bytes, _ => { events += 1 })
    }
  }

  count = F64(rounds * distinct_reports)
  nanoseconds = (Clock.monotonic() - start).float_seconds() * 1e9 / count
  Console.print(
    "{name}: {nanoseconds.to_fixed(1)} ns and {(F64(events) / count).to_fixed(1)} events a report"
  )
}

fn time_compiling(name: Str, description: [u8], quirks: [Quirk] = []) {
  start = Clock.monotonic()
  driver = Driver(samples.keypad.identity, description, quirks)
  elapsed = Clock.monotonic() - start
  Console.print(
    "{name}: {description.size} bytes in {elapsed}, and a listing of {driver.listing().lines().size} lines"
  )
}

fn main() {
  var rng = random.new(1)
  time_decoding("a moving mouse", samples.mouse(1), i => {
    [1, u8(i / 64 % 2), u8(rng.below(256)), u8(rng.below(256)), u8(rng.below(256)), 0]
  })

  time_decoding("a keypad in use", samples.keypad, i => {
    [1, 0, if i % 2 == 0 { u8(4 + rng.below(96)) } else { 0 }, 0, 0]
  })

  time_decoding("a moving pedal", samples.pedals, i => [1, 7, u8(i % 256)])

  quirks = List.filled_by(1000, model => {
    target = Target { vendor: samples.keypad.identity.vendor, model: u16(model) }
    Quirk { name: "model {model}", target, repair: :patch([]) }
  })

  time_compiling("a keypad among 1,000 quirks", samples.keypad.description, quirks)

  one_bit_slots = List.filled(8, keys(1, 1, slots: 255, width: 1))
  most_extractions = List.filled_by(256, id => report(u8(id), 255, one_bit_slots))
  time_compiling("the most extractions", group(:keyboard, most_extractions))

  many_fields = List.filled_by(256, id => report(u8(id), 5, List.filled(40, buttons(1, 1))))
  time_compiling("10,240 fields", group(:keyboard, many_fields))
  time_compiling("the most problems", List.filled(65_538, u8(0)))
}
