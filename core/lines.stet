// The lines of a text quirk, where each one fits a description, and what they make of it.

must not panic

import ./fitting {
  are_apart, fit_of, is_first_misfit, is_made, is_named, is_run_at, line_fits, row_of, run_of,
  side_that_counts, starts_of,
}
import ./misfit { Fault, Misfit }
import ./outline { Part, Row }
import ./splices { Splice }
import ./terms { Pattern, Term }

// `report ID: OLD -> NEW`. Both sides are a size, or a marker, or a run of fields.
pub type Line {
  internal text: Text,  // As it was written, for the listing to quote.
  internal report: u8,
  internal faulty: List<Pattern>,
  internal mended: List<Term>,
}

Line is Equal  // Other packages compare quirks.

pub type Side = faulty | mended

// The side of a line that counts, and the parts that it found in the report at `at`.
internal data Fit { line: Line, at: Size, side: Side, parts: List<Part> }

// Returns the description with every line's repair, or fails if any of them can't be made.
pub fn apply(lines: [Line], description: [u8]) -> List<u8> fails Misfit {
  claim succeeds == (plan(lines, description) succeeds)
  claim if succeeds {
    result == splices.spliced(description, plan(lines, description))
  }

  splices.apply(description, plan(lines, description))
}

fn plan(lines: [Line], description: [u8]) -> List<Splice> fails Misfit {
  spec rows = outline.rows(description)

  claim if every i in 0..lines.size { line_fits(lines, i, rows) } {
    succeeds or fails Misfit { cause: :line(_, :too_long), .. }
  } else {
    fails misfit and is_first_misfit(misfit, lines, rows)
  }

  // The harms to rule out: something changes that no line names, a repair is lost or partly made,
  // or firmware that already has all of the repairs is refused, or changed.
  claim if succeeds {
    every splice in result {
      splices.is_length(splice, description) or is_named(splice, lines, rows)
    }
  }

  claim if succeeds {
    every line in lines {
      fit_of(line, rows) is some(fit) and is_made(fit, description, result)
    }
  }

  claim if every i, line in lines {
    line_fits(lines, i, rows) and fit_of(line, rows)?.side == :mended
  } {
    succeeds and result == []
  }

  fits = fit_all(lines, outline.rows(description))
  if fits.all(fit => fit.side == :mended) { return [] }

  prove every fit in fits { outline.are_in_order(fit.parts) }

  repairs = splices_for(fits)
  lengths = splices.lengths(description, repairs) catch too_long {
    culprit = fits.max_by(fit => splices.growth(fit.splices(), too_long.container)) else never
    fail Misfit { at: culprit.at, cause: :line(culprit.line.text, :too_long) }
  }

  prove every fit in fits { is_made(fit, description, lengths + repairs) }

  lengths + repairs
}

fn splices_for(fits: [Fit]) -> List<Splice> {
  spec is_disjoint = (every fit in fits { outline.are_in_order(fit.parts) })
    and every j, later in fits {
      every i in 0..j { are_apart(fits[i], later) }
    }

  claim every splice in result {
    any fit in fits { fitting.is_from(splice, fit) }
  }

  claim if is_disjoint {
    every fit in fits { fitting.is_alone(fit, result) }
  }

  var found = List<Splice>()
  for index, fit in fits {
    invariant every splice in found {
      any k in 0..index { fitting.is_from(splice, fits[k]) }
    }

    invariant if is_disjoint {
      every k in 0..index { fitting.is_alone(fits[k], found) }
    }

    found.append(fit.splices())
  }

  found
}

// Judges each line against the rows as they were sent, so that no line sees another's repair.
fn fit_all(lines: [Line], rows: [Row]) -> List<Fit> fails Misfit {
  claim succeeds == every i in 0..lines.size { line_fits(lines, i, rows) }
  claim if succeeds {
    result.size == lines.size and every i, fit in result { fit_of(lines[i], rows) == fit }
  }

  claim if fails misfit { is_first_misfit(misfit, lines, rows) }

  var fits = List<Fit>()
  for index, line in lines {
    invariant fits.size == index
    invariant every i, fit in fits { fit_of(lines[i], rows) == fit }
    invariant every i in 0..index { line_fits(lines, i, rows) }

    fit = line.fit(rows)
    if fits.any(earlier => earlier.shares(fit)) {
      fail Misfit { at: fit.at, cause: :line(line.text, :shared) }
    }

    if fit.would_guess_page() {
      fail Misfit { at: fit.at, cause: :line(line.text, :several_pages) }
    }

    fits.push(fit)
  }

  fits
}

fn Line.fit(self, rows: [Row]) -> Fit fails Misfit {
  claim if succeeds { fit_of(self, rows) == result } else { fit_of(self, rows) is none }
  claim if succeeds { result.at == row_of(self, rows)?.at }
  claim if fails misfit { fitting.blames(misfit, self, rows) }

  row = rows.first_where(row => row.id == @report)
    else fail Misfit { at: 0, cause: :line(@text, :no_report) }
  (side, start) = @locate(row.parts) catch fault {
    fail Misfit { at: row.at, cause: :line(@text, fault) }
  }

  Fit { line: self, at: row.at, side, parts: row.parts[start..start + @run(side).size] }
}

// Returns the side that counts, and the position of its first part.
fn Line.locate(self, parts: [Part]) -> (Side, Size) fails Fault {
  claim if succeeds {
    side_that_counts(self, parts) == result.0
      and starts_of(run_of(self, result.0), parts) == [result.1]
      and result.1 + run_of(self, result.0).size <= parts.size
  }

  claim if fails and side_that_counts(self, parts) is some(side) {
    starts_of(run_of(self, side), parts).size > 1
  }

  faulty = find_all(@run(:faulty), parts)
  mended = find_all(@run(:mended), parts)
  is_mended = not mended.is_empty() and (faulty.is_empty() or @mended.size > @faulty.size)
  side: Side = if is_mended { :mended } else { :faulty }
  starts = if is_mended { mended } else { faulty }
  if starts.size > 1 { fail :found_twice(side) }
  (side, starts.first() else fail :not_found)
}

fn Line.run(self, side: Side) -> List<Pattern> {
  claim result == run_of(self, side)

  match side {
    :faulty => @faulty
    :mended => @mended.map(term => Pattern.term(term))
  }
}

fn find_all(run: [Pattern], parts: [Part]) -> List<Size> {
  claim result == starts_of(run, parts)
  claim every start in result { start + run.size <= parts.size }

  var starts = List<Size>()
  for start in 0..parts.size - run.size + 1 {
    if is_run(run, parts, start) { starts.push(start) }
  }

  starts
}

fn is_run(run: [Pattern], parts: [Part], start: Size) -> Bool {
  require start + run.size <= parts.size
  claim result == is_run_at(run, parts, start)

  for i, pattern in run {
    // On long runs, this is quicker than comparing the two with `==`.
    is_match = match pattern {
      :term(term) => parts[start + i].words is some(:term(found)) and found == term
      :item(tag) => parts[start + i].words is some(:item(found)) and found == tag
    }

    if not is_match { return false }
  }

  true
}

// The whole of the mended run takes the first part's place, and the other parts go. Whatever is
// between them stays.
fn Fit.splices(self) -> List<Splice> {
  claim result.size == if @side == :faulty { @parts.size } else { 0 }
  claim every i, splice in result { fitting.is_splice_for(splice, self, i) }

  var found = List<Splice>()
  if @side == :mended { return found }

  for i, part in @parts {
    bytes = if i == 0 { @line.mended.flat_map(term => term.bytes()) } else { [] }
    found.push(Splice { at: part.at, end: part.end, bytes })
  }

  found
}

// The mended run all goes on the first part's page. That's right for its first field, but a table
// can't say which page later buttons or keys are meant for.
fn Fit.would_guess_page(self) -> Bool {
  claim result == fitting.is_page_in_doubt(self)

  @side == :faulty
    and @parts.any(part => part.page != @parts[0].page)
    and (has_later_buttons_or_keys(@line.run(:faulty))
      or has_later_buttons_or_keys(@line.run(:mended)))
}

fn has_later_buttons_or_keys(run: [Pattern]) -> Bool {
  run.size > 1 and run[1..].any(pattern => pattern is :term(:buttons(_) | :keys(_)))
}

// This compares bytes, since a report that's inside another is one of that other's parts.
fn Fit.shares(self, other: Fit) -> Bool {
  claim result == not are_apart(self, other)

  @parts.any(mine => other.parts.any(theirs => mine.at < theirs.end and theirs.at < mine.end))
}
