// Remembers where a device's absolute axes are, whichever kind of report said so.

import ../events { Axis, Event }
import ./layout { Layout }

// Most devices have no such axis, and so no table.
pub type Positions { by_axis: Box<[Int?; Axis.all.size]>? }

pub fn Positions.new(layouts: [Layout]) -> Positions {
  has_any = layouts.any(layout => layout.extractions.any(each => each.meaning is :position(_)))
  Positions { by_axis: if has_any { Box.of([none; Axis.all.size]) } else { none } }
}

// Announces a position the first time, and then when it changes.
pub inline fn Positions.update(edit self, axis: Axis, position: Int, emit: fn(Event)) {
  if edit @by_axis is some(by_axis) and by_axis[Int(axis)] != position {
    by_axis[Int(axis)] = position
    emit(:moved_to(axis, position))
  }
}
