// Remembers where a device's absolute axes are, whichever kind of report said so.

import ../events { Axis, Event }

pub type Positions { by_axis: [Int?; Axis.all.size] = [none; Axis.all.size] }

pub fn Positions.new() -> Positions { Positions {} }

// Announces a position the first time, and then when it changes.
pub inline fn Positions.update(edit self, axis: Axis, position: Int, emit: fn(Event)) {
  if @by_axis[Int(axis)] != position {
    @by_axis[Int(axis)] = position
    emit(:moved_to(axis, position))
  }
}
