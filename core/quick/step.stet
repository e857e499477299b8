// What every quick plan returns. Pointer, Panel, Slots and Bitmap each decode one common shape of
// report, and core/plans.stet chooses among them.

import ../../events { Button, Outcome }

// How far a quick plan got with a report. It has emitted any movements.
pub type Step =
  | unchanged
  | pressed(Button)  // This is the only change, and the plan has remembered it.
  | released(Button)
  | several  // More has changed, and the plan has remembered none of it.
  | overflow
  | too_short
  | not_quick

pub spec fn Step.outcome(self) -> Outcome? {
  match self {
    :unchanged | :pressed(_) | :released(_) | :several => :decoded
    :overflow => :overflow
    :too_short => :too_short
    :not_quick => none
  }
}

pub spec fn Step.is_remembered(self) -> Bool { self is :unchanged | :pressed(_) | :released(_) }

// How many more holders a button has after this step than before it.
pub spec fn Step.adds(self, button: Button) -> Int {
  Int(self == :pressed(button)) - Int(self == :released(button))
}
