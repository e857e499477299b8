// Repairs for devices that describe themselves wrongly, and the rule that chooses among them.

pub module

must not panic

import ./core/lines as text_lines
import ./core/misfit { Misfit }
import ./device { Identity }

// One repair of a text quirk. Only `quirk_table.parse` makes these.
pub type Line = text_lines.Line

pub data Quirk { name: Text, target: Target, repair: Repair }

// The devices that a quirk is for. With no model, it's for all of the vendor's.
pub data Target {
  vendor: u16,
  model: u16? = none,
  first_revision: u16 = 0,
  last_revision: u16 = 0xffff,
} where first_revision <= last_revision

pub type Repair =
  | patch(List<Patch>)  // An empty list exempts its devices from a broader quirk.
  | replace(List<u8>)   // A whole new description.
  | lines(List<Line>)   // Repairs by report and field.

// Overwrites the bytes at an offset, provided that they're the expected ones, or are already the
// whole replacement. It can't change their number, since that would falsify the lengths of the
// items around them.
pub data Patch { at: Size, expected: List<u8>, replacement: List<u8> }
  where expected.size == replacement.size

// The description has neither what the patch at this offset expects, nor its replacement. For a
// line that doesn't fit, it's the offset of that line's report, or 0 if there's no such report.
pub data Mismatch { at: Size }

pub fn Target.matches(self, identity: Identity) -> Bool {
  claim result == is_for(self, identity)

  @vendor == identity.vendor
    and (@model is none or @model == identity.model)
    and @first_revision <= identity.revision <= @last_revision
}

// Naming a model counts first, and then covering fewer revisions.
pub fn Target.is_more_specific(self, other: Target) -> Bool {
  claim result == (breadth(self) < breadth(other))

  if (@model is none) != (other.model is none) { return other.model is none }
  @last_revision - @first_revision < other.last_revision - other.first_revision
}

// Returns the position of the most specific quirk that matches. The earliest wins a tie.
pub fn choose(quirks: [Quirk], identity: Identity) -> Size? {
  claim (result is none) == every quirk in quirks { not is_for(quirk.target, identity) }
  claim if result is some(winner) { wins(winner, quirks, identity) }

  var best: Size? = none
  for at, quirk in quirks {
    if not quirk.target.matches(identity) { continue }
    if best is some(leader) and not quirk.target.is_more_specific(quirks[leader].target) {
      continue
    }

    best = at
  }

  best
}

// The claims' own words for matching and ranking. They mustn't call the code that they judge.
pub spec fn is_for(target: Target, identity: Identity) -> Bool {
  if identity.revision < target.first_revision { return false }
  if identity.revision > target.last_revision { return false }
  (identity.vendor, identity.model) == (target.vendor, target.model else identity.model)
}

// Leaving out the model makes a target broader than any number of revisions could.
spec fn breadth(target: Target) -> Int {
  revisions = target.last_revision - target.first_revision + 1
  if target.model is none { 0x1_0000 + revisions } else { revisions }
}

pub spec fn wins(winner: Int, quirks: [Quirk], identity: Identity) -> Bool {
  target = quirks.get(winner)?.target else return false
  is_for(target, identity) and every at, rival in quirks {
    if is_for(rival.target, identity) {
      breadth(target) < breadth(rival.target)
        or (breadth(target) == breadth(rival.target) and winner <= at)
    }
  }
}

// The harm to rule out, without using the ranking: a quirk that was written for just some of a
// broader one's devices is never overridden by it.
pub proof fn exception_beats_rule(
  quirks: [Quirk],
  identity: Identity,
  exception: Size,
  rule: Size,
) {
  require exception < quirks.size, rule < quirks.size
  require is_for(quirks[exception].target, identity)
  require is_strictly_within(quirks[exception].target, quirks[rule].target)
  claim choose(quirks, identity) != rule
}

spec fn is_strictly_within(inner: Target, outer: Target) -> Bool {
  inner != outer
    and inner.vendor == outer.vendor
    and (outer.model is none or outer.model == inner.model)
    and outer.first_revision <= inner.first_revision
    and inner.last_revision <= outer.last_revision
}

// Returns the repaired description. If any patch or line doesn't fit, the quirk was written for
// some other firmware, and its other repairs can't be trusted either. A replacement always fits.
pub fn Repair.apply(self, description: [u8]) -> List<u8> fails Mismatch {
  claim succeeds == @fits(description)
  claim if succeeds { result == @applied(description) }

  // The harm to rule out: firmware that already has all of the repairs is refused, or changed.
  claim if self is :patch(patches)
      and every patch in patches { appears_at(description, patch.replacement, patch.at) } {
    succeeds and result == description
  }

  // It's the first patch that doesn't fit that gets the blame.
  claim if fails Mismatch { at } and self is not :lines(_) {
    self is :patch(patches) and any i, patch in patches {
      patch.at == at
        and not patch.fits(description)
        and every earlier in patches[..i] { earlier.fits(description) }
    }
  }

  @attempt(description) catch misfit { fail Mismatch { at: misfit.at } }
}

// Does the work of `apply`, and fails with the whole reason, for the listing.
internal fn Repair.attempt(self, description: [u8]) -> List<u8> fails Misfit {
  claim succeeds == @fits(description)
  claim if succeeds { result == @applied(description) }

  match self {
    :replace(replacement) => replacement
    :lines(lines) => text_lines.apply(lines, description)
    :patch(patches) => apply_patches(patches, description)
  }
}

fn apply_patches(patches: [Patch], description: [u8]) -> List<u8> fails Misfit {
  var repaired = copy description
  for patch in patches {
    end = patch.at + patch.expected.size
    is_found = description.slice(patch.at, end) is some(sent)
      and (sent == patch.expected or sent == patch.replacement)
    if not is_found { fail Misfit { at: patch.at, cause: :patch } }

    repaired[patch.at..end].copy_from(patch.replacement)
  }

  repaired
}

pub spec fn Repair.fits(self, description: [u8]) -> Bool {
  match self {
    :replace(_) => true
    :patch(patches) => every patch in patches { patch.fits(description) }
    :lines(lines) => text_lines.apply(lines, description) succeeds
  }
}

spec fn Patch.fits(self, description: [u8]) -> Bool {
  appears_at(description, @expected, @at) or appears_at(description, @replacement, @at)
}

pub spec fn Repair.applied(self, description: [u8]) -> [u8] {
  match self {
    :replace(replacement) => replacement
    :patch(patches) => patched(description, patches)
    :lines(lines) => text_lines.apply(lines, description) catch _ { description }
  }
}

spec fn patched(description: [u8], patches: [Patch]) -> [u8] {
  claim result.size == description.size

  last = patches.last() else return description
  before = patched(description, patches[..patches.size - 1])
  end = last.at + last.replacement.size
  if end > before.size { before } else { before[..last.at] + last.replacement + before[end..] }
}
