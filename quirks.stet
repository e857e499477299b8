// Repairs for devices that describe themselves wrongly, and the rule that chooses among them.

pub module

must not panic

import ./device { Identity }

pub data Quirk { name: Text, target: Target, repair: Repair }

// The devices that a quirk is for. With no model, it's for all of the vendor's.
pub data Target {
  vendor: u16,
  model: u16? = none,
  first_revision: u16 = 0,
  last_revision: u16 = 0xffff,
} where first_revision <= last_revision

pub type Repair =
  | patch(List<Patch>)  // An empty list exempts its devices from a broader quirk.
  | replace(List<u8>)   // A whole new description.

// Overwrites the bytes at an offset, provided that they're the expected ones. It can't change their
// number, since that would falsify the lengths of the items around them.
pub data Patch { at: Size, expected: List<u8>, replacement: List<u8> }
  where expected.size == replacement.size

// The description doesn't have the bytes that the patch at this offset expects.
pub data Mismatch { at: Size }

pub fn Target.matches(self, identity: Identity) -> Bool {
  @vendor == identity.vendor
    and (@model is none or @model == identity.model)
    and @first_revision <= identity.revision <= @last_revision
}

// Naming a model counts first, and then covering fewer revisions.
pub fn Target.is_more_specific(self, other: Target) -> Bool {
  if (@model is none) != (other.model is none) { return other.model is none }
  @last_revision - @first_revision < other.last_revision - other.first_revision
}

// Returns the position of the most specific quirk that matches. The earliest wins a tie.
pub fn choose(quirks: [Quirk], identity: Identity) -> Size? {
  claim (result is none) == every quirk in quirks { not quirk.target.matches(identity) }
  claim if result is some(winner) { wins(winner, quirks, identity) }

  var best: Size? = none
  for at, quirk in quirks {
    if not quirk.target.matches(identity) { continue }
    if best is some(leader) and not quirk.target.is_more_specific(quirks[leader].target) {
      continue
    }

    best = at
  }

  best
}

spec fn wins(winner: Size, quirks: [Quirk], identity: Identity) -> Bool {
  winner < quirks.size and quirks[winner].target.matches(identity) and every at, rival in quirks {
    if rival.target.matches(identity) {
      not rival.target.is_more_specific(quirks[winner].target)
        and (at >= winner or quirks[winner].target.is_more_specific(rival.target))
    }
  }
}

// The harm to rule out, without using the ranking: a quirk that was written for just some of a
// broader one's devices is never overridden by it.
pub proof fn exception_beats_rule(
  quirks: [Quirk],
  identity: Identity,
  exception: Size,
  rule: Size,
) {
  require exception < quirks.size, rule < quirks.size
  require quirks[exception].target.matches(identity)
  require is_strictly_within(quirks[exception].target, quirks[rule].target)
  claim choose(quirks, identity) != rule
}

spec fn is_strictly_within(inner: Target, outer: Target) -> Bool {
  inner != outer
    and inner.vendor == outer.vendor
    and (outer.model is none or outer.model == inner.model)
    and outer.first_revision <= inner.first_revision
    and inner.last_revision <= outer.last_revision
}

// Returns the repaired description. If any patch doesn't fit, the quirk was written for some other
// firmware, and its other patches can't be trusted either.
pub fn Repair.apply(self, description: [u8]) -> List<u8> fails Mismatch {
  match self {
    :replace(replacement) => replacement
    :patch(patches) => {
      var repaired = copy description
      for patch in patches {
        end = patch.at + patch.expected.size
        if end > description.size or description[patch.at..end] != patch.expected {
          fail Mismatch { at: patch.at }
        }

        repaired[patch.at..end].copy_from(patch.replacement)
      }

      repaired
    }
  }
}
