// Says why a quirk doesn't fit a description. `Repair.attempt` fails with a Misfit, and
// `Driver.new` keeps it for the listing. Callers can name only its offset, which they get in
// `driver.problems`, or from `Repair.apply`.

must not panic

import ../problems { Problem }
import ./lines { Side }

// `at` is the offset of the patch, or of the line's report. It's 0 if there's no such report.
pub data Misfit { at: Size, cause: Cause }

pub type Cause =
  | patch              // It finds neither what it expects nor its replacement.
  | line(Text, Fault)  // The line as it was written.

pub type Fault = no_report | not_found | found_twice(Side) | shared | several_pages | too_long

pub fn Misfit.problem(self) -> Problem { Problem { at: @at, reason: :quirk_mismatch } }

Misfit is Shown {
  fn text(self) -> Text {
    match @cause {
      :patch => "{@problem()}"
      :line(line, fault) =>
        "byte {@at}: the quirk wasn't applied, because \"{line}\" doesn't fit: {fault}"
    }
  }
}

Fault is Shown {
  fn text(self) -> Text {
    match self {
      :no_report => "the description has no such report"
      :not_found => "neither side is found"
      :found_twice(:faulty) => "its left side is found twice"
      :found_twice(:mended) => "its right side is found twice"
      :shared => "it shares a field, size or marker with an earlier line"
      :several_pages => "its left side is on more than one page"
      :too_long => "it would make an item longer than 65,535 bytes"
    }
  }
}
