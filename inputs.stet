// A generic driver for mice, keypads, pedals and other devices that describe their own reports.
// It compiles a device's description once, and then decodes each report without allocating.

pub module

import ./core/compiler
import ./core/decoder { Decoder }
import ./core/known_quirks as known
import ./device { Identity }
import ./events { Button, Event, Outcome }
import ./problems { Problem }
import ./quirks { Quirk, choose }

pub const known_quirks: List<Quirk> = known.all

// The driver of one device, from when it's plugged in until it's unplugged.
pub type Driver {
  pub readonly identity: Identity,
  pub readonly problems: List<Problem>,  // This is empty if the device was fully understood.
  decoder: Decoder,
}

// Repairs and compiles a description. Whatever isn't understood is left out, and is in `problems`.
pub fn Driver.new(identity: Identity, description: [u8], quirks: [Quirk] = known_quirks) -> Driver {
  claim never panics
  claim terminates

  var repaired = copy description, problems = List<Problem>()
  if choose(quirks, identity) is some(winner) {
    {
      repaired = quirks[winner].repair.apply(description)
    } catch mismatch {
      problems.push(Problem { at: mismatch.at, reason: :quirk_mismatch })
    }
  }

  compiled = compiler.compile(repaired)
  Driver { identity, problems: problems + compiled.problems, decoder: Decoder(compiled.layouts) }
}

// Calls `emit` with a report's movements, then its releases, and then its presses. The report
// starts with its id.
pub fn Driver.decode(edit self, report: [u8], emit: fn(Event)) -> Outcome {
  claim never panics
  claim never allocates

  @decoder.decode(report, emit)
}

// Releases every held button. Later reports are refused, so a device that comes back needs a new
// driver.
pub fn Driver.unplug(edit self, emit: fn(Event)) {
  claim never panics
  claim never allocates

  @decoder.unplug(emit)
}

pub fn Driver.is_held(self, button: Button) -> Bool { @decoder.is_held(button) }
