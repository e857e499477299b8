// Helpers that several files of tests share. None of them expects anything, so each test shows all
// that it checks.

import ../core/bit_field { BitField }
import ../device { Identity }
import ../events { Outcome }
import ../inputs { Driver, known_quirks }
import ../quirk_table
import ../samples { Sample }
import ../simulator { SimulatedDevice }

// No known quirk is for this device.
pub const test_identity: Identity = Identity { vendor: 7, model: 1, revision: 1 }

pub fn test_device(take description: List<u8>) -> Sample {
  Sample { identity: test_identity, description }
}

// The site's own table goes ahead of the known quirks.
pub fn driver_for(sample: Sample, own_table: Str = "") -> Driver {
  own = quirk_table.parse(own_table) catch error { panic("the test's table is refused: {error}") }
  Driver(sample.identity, sample.description, own + known_quirks)
}

pub fn plugged(sample: Sample) -> SimulatedDevice {
  SimulatedDevice(sample.identity, sample.description)
}

// Decodes a report, and returns its outcome and the text of its events.
pub fn play(edit driver: Driver, report: [u8]) -> (Outcome, List<Text>) {
  var events = List<Text>()
  outcome = driver.decode(report, event => events.push("{event}"))
  (outcome, events)
}

// Reads a field a bit at a time. The top bit of a signed number has a negative weight.
pub fn read_plainly(field: BitField, payload: [u8]) -> Int {
  var value = 0
  for i in 0..field.width {
    at = field.offset + i
    if ((payload[at / 8] >> (at % 8)) & 1 == 1) == field.is_inverted { continue }
    value += if field.is_signed and i == field.width - 1 { -(1 << i) } else { 1 << i }
  }

  value
}

// Puts some items inside nearly as many groups as a length allows.
pub fn deeply_nested(items: [u8]) -> List<u8> {
  var headers = List<u8>()
  for depth in reverse 0..16_000 {
    headers.extend(concat([[0x01], u16(1 + 4 * depth + items.size).le_bytes(), [0]]))
  }

  headers + items
}
