// Turns a table of quirks that's written as text into quirks. README.md has its grammar.

pub module

must not panic

import ./core/syntax
import ./quirks { Line, Quirk, Target }

pub type Mistake = syntax.Mistake

// The first line that's refused, counting from 1.
pub data TableError { line: Int, mistake: Mistake }

TableError is Shown {
  fn text(self) -> Text { "line {@line}: {@mistake}" }
}

// Returns the quirks in the table's order. One bad line refuses them all, since a quirk that lacked
// a repair would be applied in part, and a missing one would let a broader one win.
pub fn parse(text: Str) -> List<Quirk> fails TableError {
  claim never panics
  claim terminates

  var drafts = List<Draft>()
  for index, line in text.lines() {
    add_line(edit drafts, line.trim()) catch mistake {
      fail TableError { line: index + 1, mistake }
    }
  }

  drafts.map(draft => Quirk { name: draft.name, target: draft.target, repair: :lines(draft.lines) })
}

type Draft { name: Text, target: Target, lines: List<Line> = [] }

fn add_line(edit drafts: List<Draft>, line: Str) fails Mistake {
  // If lines ended with just this, a comment or a quirk's name would swallow the later ones.
  if line.has('\r') { fail :stray_return }
  if line.is_empty() or line.starts_with("#") { return }

  match line.words_n(2) {
    ["quirk", ..] => {
      (target, name) = syntax.quirk_line(line)
      drafts.push(Draft { name, target })
    }
    ["report", ..] => {
      edit draft = drafts.last() else fail :no_quirk
      draft.lines.push(syntax.repair_line(line))
    }
    else => fail :expected("a line that starts with quirk, report or #", line)
  }
}
