// The lines of a text quirk, where each one fits a description, and what they make of it.

must not panic

import ./outline { Part, Row }
import ./splices { Splice }
import ./terms { Pattern, Term }

// `report ID: OLD -> NEW`. Both sides are a size, or a marker, or a run of fields.
pub type Line {
  internal text: Text,  // As it was written, for the listing to quote.
  internal report: u8,
  internal faulty: List<Pattern>,
  internal mended: List<Term>,
}

Line is Equal  // Other packages compare quirks.

pub type Side = faulty | mended
pub type Fault = no_report | not_found | found_twice(Side) | shared | too_long

// A line that doesn't fit. `at` is its report's offset, or 0 if there's no such report.
pub data Misfit { at: Size, line: Text, fault: Fault }

Misfit is Shown {
  fn text(self) -> Text {
    why = match @fault {
      :no_report => "the description has no such report"
      :not_found => "neither side is found"
      :found_twice(:faulty) => "its left side is found twice"
      :found_twice(:mended) => "its right side is found twice"
      :shared => "it shares a field, size or marker with an earlier line"
      :too_long => "it would make an item longer than 65,535 bytes"
    }

    "the quirk wasn't applied, because \"{@line}\" doesn't fit: {why}"
  }
}

// The side of a line that counts, and the parts that it found in the report at `at`.
data Fit { line: Line, at: Size, side: Side, parts: List<Part> }

// Returns the description with every line's repair, or fails if any of them can't be made.
pub fn apply(lines: [Line], description: [u8]) -> List<u8> fails Misfit {
  fits = fit_all(lines, outline.rows(description))
  if fits.all(fit => fit.side == :mended) { return description }

  repairs = fits.flat_map(fit => fit.splices())
  lengths = splices.lengths(description, repairs) catch too_long {
    culprit = fits.max_by(fit => splices.growth(fit.splices(), too_long.container)) else never
    fail Misfit { at: culprit.at, line: culprit.line.text, fault: :too_long }
  }

  splices.apply(description, lengths + repairs)
}

// Judges each line against the rows as they were sent, so that no line sees another's repair.
fn fit_all(lines: [Line], rows: [Row]) -> List<Fit> fails Misfit {
  var fits = List<Fit>()
  for line in lines {
    fit = line.fit(rows)
    if fits.any(earlier => earlier.shares(fit)) {
      fail Misfit { at: fit.at, line: line.text, fault: :shared }
    }

    fits.push(fit)
  }

  fits
}

fn Line.fit(self, rows: [Row]) -> Fit fails Misfit {
  row = rows.first_where(row => row.id == @report)
    else fail Misfit { at: 0, line: @text, fault: :no_report }
  (side, start) = @locate(row.parts) catch fault { fail Misfit { at: row.at, line: @text, fault } }
  Fit { line: self, at: row.at, side, parts: row.parts[start..start + @run(side).size] }
}

// Returns the side that counts, and the position of its first part.
fn Line.locate(self, parts: [Part]) -> (Side, Size) fails Fault {
  faulty = find_all(@run(:faulty), parts)
  mended = find_all(@run(:mended), parts)
  is_mended = not mended.is_empty() and (faulty.is_empty() or @mended.size > @faulty.size)
  side: Side = if is_mended { :mended } else { :faulty }
  starts = if is_mended { mended } else { faulty }
  if starts.size > 1 { fail :found_twice(side) }
  (side, starts.first() else fail :not_found)
}

fn Line.run(self, side: Side) -> List<Pattern> {
  match side {
    :faulty => @faulty
    :mended => @mended.map(term => Pattern.term(term))
  }
}

fn find_all(run: [Pattern], parts: [Part]) -> List<Size> {
  claim every start in result { start + run.size <= parts.size }

  var starts = List<Size>()
  for start in 0..=parts.size - run.size {
    if is_run(run, parts[start..start + run.size]) { starts.push(start) }
  }

  starts
}

fn is_run(run: [Pattern], parts: [Part]) -> Bool {
  require run.size == parts.size

  for i, pattern in run {
    is_match = match pattern {
      :term(term) => parts[i].term == term
      :item(tag) => parts[i].tag == tag
    }

    if not is_match { return false }
  }

  true
}

// The whole of the mended run takes the first part's place, and the other parts go. Whatever is
// between them stays.
fn Fit.splices(self) -> List<Splice> {
  var found = List<Splice>()
  if @side == :mended { return found }

  for i, part in @parts {
    bytes = if i == 0 { @line.mended.flat_map(term => term.bytes()) } else { [] }
    found.push(Splice { at: part.at, end: part.end, bytes })
  }

  found
}

// This compares bytes, since a report that's inside another is one of that other's parts.
fn Fit.shares(self, other: Fit) -> Bool {
  @parts.any(mine => other.parts.any(theirs => mine.at < theirs.end and theirs.at < mine.end))
}
