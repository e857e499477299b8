// The lines of a text quirk.

must not panic

import ./terms { Pattern, Term }

// `report ID: OLD -> NEW`. Both sides are a size, or a marker, or a run of fields.
pub data Line {
  text: Text,  // As it was written, for the listing to quote.
  report: u8,
  faulty: List<Pattern>,
  mended: List<Term>,
}
