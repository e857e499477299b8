// What every quick plan returns. Pointer, Panel, Slots and Bitmap each decode one common shape of
// report, and core/plans.stet chooses among them.

import ../../events { Button, Outcome }
import ../axes { Axes }
import ../bit_field { is_word_at }
import ../layout { Layout }

// How far a quick plan got with a report. It has emitted any movements.
pub type Step =
  | unchanged
  | pressed(Button)  // This is the only change, and the plan has remembered it.
  | released(Button)
  | several  // More may have changed, and the plan has remembered none of it.
  | overflow
  | too_short
  | not_quick

pub spec fn Step.outcome(self) -> Outcome? {
  match self {
    :unchanged | :pressed(_) | :released(_) | :several => :decoded
    :overflow => :overflow
    :too_short => :too_short
    :not_quick => none
  }
}

pub spec fn Step.is_remembered(self) -> Bool { self is :unchanged | :pressed(_) | :released(_) }

// How many more holders a button has after this step than before it.
pub spec fn Step.adds(self, button: Button) -> Int {
  Int(self == :pressed(button)) - Int(self == :released(button))
}

// Says that a step has the outcome that its layout calls for. If the plan was given the payload's
// first word, it has made the right movements too.
pub spec fn Step.suits(
  self,
  layout: Layout,
  payload: [u8],
  word: u64,
  before: Axes,
  after: Axes,
) -> Bool {
  @outcome() == layout.outcome(payload)
    and if is_word_at(word, payload, 0) { after.follows(before, layout, payload) }
}
