// What README.md says about where a text quirk's lines fit, for the claims in lines.stet. It
// mustn't call the code that it judges.

import ./lines { Fit, Line, Side }
import ./misfit { Misfit }
import ./outline { Part, Row }
import ./splices { Splice }
import ./terms { Pattern }

// Says whether a line has a side that counts and is found once, clear of every earlier line's, and
// leaves no page in doubt.
pub spec fn line_fits(lines: [Line], index: Int, rows: [Row]) -> Bool {
  lines.get(index) is some(line)
    and fit_of(line, rows) is some(fit)
    and not is_page_in_doubt(fit)
    and every i in 0..index {
      if fit_of(lines[i], rows) is some(earlier) { are_apart(earlier, fit) }
    }
}

pub spec fn is_page_in_doubt(fit: Fit) -> Bool {
  is_on_one_page = every one in fit.parts {
    every other in fit.parts { one.page == other.page }
  }

  is_on_left = any i, pattern in fit.line.faulty {
    i > 0 and pattern is :term(:buttons(_) | :keys(_))
  }

  is_on_right = any i, term in fit.line.mended { i > 0 and term is :buttons(_) | :keys(_) }
  fit.side == :faulty and not is_on_one_page and (is_on_left or is_on_right)
}

// The harm to rule out: a device's buttons or keys are replaced by a run that's on another page.
pub proof fn buttons_and_keys_keep_their_page(lines: [Line], index: Int, rows: [Row]) {
  require line_fits(lines, index, rows)
  claim if fit_of(lines[index], rows) is some(fit) and fit.side == :faulty {
    every part in fit.parts {
      if part.words is some(:term(:buttons(_) | :keys(_))) { part.page == fit.parts[0].page }
    }
  }
}

pub spec fn is_first_misfit(misfit: Misfit, lines: [Line], rows: [Row]) -> Bool {
  any i, line in lines {
    blames(misfit, line, rows)
      and not line_fits(lines, i, rows)
      and every earlier in 0..i { line_fits(lines, earlier, rows) }
  }
}

pub spec fn blames(misfit: Misfit, line: Line, rows: [Row]) -> Bool {
  misfit.cause is :line(text, _)
    and text == line.text
    and misfit.at == (row_of(line, rows)?.at else 0)
}

// Says whether a splice replaces just a part that some line's left side counted for.
pub spec fn is_named(splice: Splice, lines: [Line], rows: [Row]) -> Bool {
  any line in lines {
    fit_of(line, rows) is some(fit)
      and fit.side == :faulty
      and any part in fit.parts { splice.at == part.at and splice.end == part.end }
  }
}

// If the left side counts, its first byte becomes the whole right side, and its other bytes go.
pub spec fn is_made(fit: Fit, description: [u8], plan: [Splice]) -> Bool {
  fit.side == :mended or every i, part in fit.parts {
    every at in part.at..part.end {
      splices.fate(description, plan, at)
        == if i == 0 and at == part.at { new_bytes(fit.line) } else { [] }
    }
  }
}

// Each part that the left side counts for has its splice, and no other touches it.
pub spec fn is_alone(fit: Fit, repairs: [Splice]) -> Bool {
  fit.side == :mended or every i, part in fit.parts {
    (any splice in repairs { is_splice_for(splice, fit, i) }) and every splice in repairs {
      is_splice_for(splice, fit, i) or splice.end <= part.at or part.end <= splice.at
    }
  }
}

pub spec fn is_from(splice: Splice, fit: Fit) -> Bool {
  any i in 0..fit.parts.size { is_splice_for(splice, fit, i) }
}

pub spec fn is_splice_for(splice: Splice, fit: Fit, i: Int) -> Bool {
  fit.side == :faulty
    and fit.parts.get(i) is some(part)
    and splice.at == part.at
    and splice.end == part.end
    and splice.bytes == if i == 0 { new_bytes(fit.line) } else { [] }
}

spec fn new_bytes(line: Line) -> [u8] { line.mended.flat_map(term => term.bytes()) }

pub spec fn are_apart(a: Fit, b: Fit) -> Bool {
  every one in a.parts {
    every other in b.parts { one.end <= other.at or other.end <= one.at }
  }
}

pub spec fn fit_of(line: Line, rows: [Row]) -> Fit? {
  opaque

  row = try row_of(line, rows)
  side = try side_that_counts(line, row.parts)
  [start] = starts_of(run_of(line, side), row.parts) else return none
  Fit { line, at: row.at, side, parts: try row.parts.slice(start, start + run_of(line, side).size) }
}

pub spec fn row_of(line: Line, rows: [Row]) -> Row? {
  rows.first_where(row => row.id == line.report)
}

pub spec fn side_that_counts(line: Line, parts: [Part]) -> Side? {
  has_faulty = starts_of(run_of(line, :faulty), parts).size > 0
  has_mended = starts_of(run_of(line, :mended), parts).size > 0
  match (has_faulty, has_mended) {
    (false, false) => none
    (true, false) => :faulty
    (false, true) => :mended
    (true, true) => if line.faulty.size >= line.mended.size { :faulty } else { :mended }
  }
}

pub spec fn run_of(line: Line, side: Side) -> [Pattern] {
  if side == :faulty { line.faulty } else { line.mended.map(term => Pattern.term(term)) }
}

// A note moves a report's parts, and that can't change which of them a line finds.
pub proof fn offsets_are_ignored(line: Line, side: Side, parts: [Part], moved: [Part]) {
  require have_same_words(parts, moved)
  claim side_that_counts(line, moved) == side_that_counts(line, parts)
  claim starts_of(run_of(line, side), moved) == starts_of(run_of(line, side), parts)

  same_starts(run_of(line, :faulty), parts, moved, parts.size - line.faulty.size + 1)

  // Which side counts depends on where both are found.
  same_starts(run_of(line, :mended), parts, moved, parts.size - line.mended.size + 1)
}

proof fn same_starts(run: [Pattern], parts: [Part], moved: [Part], count: Int) {
  require have_same_words(parts, moved)
  decreases max(count, 0)
  claim range_list(0, count).filter(start => is_run_at(run, moved, start))
    == range_list(0, count).filter(start => is_run_at(run, parts, start))

  if count > 0 {
    same_starts(run, parts, moved, count - 1)
    prove is_run_at(run, moved, count - 1) == is_run_at(run, parts, count - 1)
  }
}

spec fn have_same_words(parts: [Part], others: [Part]) -> Bool {
  others.size == parts.size and every i, part in parts { others[i].words == part.words }
}

pub spec fn starts_of(run: [Pattern], parts: [Part]) -> [Int] {
  range_list(0, parts.size - run.size + 1).filter(start => is_run_at(run, parts, start))
}

pub spec fn is_run_at(run: [Pattern], parts: [Part], start: Int) -> Bool {
  every i, pattern in run { parts.get(start + i) is some(part) and part.words == pattern }
}
