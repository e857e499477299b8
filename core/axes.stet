// Announces a device's movements, and remembers where its absolute axes are, whichever kind of
// report said so.

import ../events { Axis, Event }
import ./history { History }
import ./layout { Extraction, Layout }

// Most devices have no absolute axis, and so no table of positions.
pub type Axes { positions: Box<[Int?; Axis.all.size]>?, pub readonly history: History = History() }
  claim if @positions is some(positions) {
    every axis: Axis { positions[Int(axis)] == last_position(@history.events, axis) }
  }
  claim every method { @has_table() == (old self).has_table() }

pub spec fn Axes.has_table(self) -> Bool { @positions is not none }

pub fn Axes.new(layouts: [Layout]) -> Axes {
  claim result.has_table() or every layout in layouts { not layout.has_position() }

  has_any = layouts.any(layout => layout.has_position())
  Axes { positions: if has_any { Box.of([none; Axis.all.size]) } else { none } }
}

pub inline fn Axes.move_by(edit self, axis: Axis, distance: Int, emit: fn(Event)) {
  claim @history.events == with_distance(old @history.events, axis, distance)

  if distance != 0 { @history.send(:moved_by(axis, distance), emit) }
}

// Announces a position the first time, and then when it changes.
pub inline fn Axes.move_to(edit self, axis: Axis, position: Int, emit: fn(Event)) {
  claim if @has_table() {
    @history.events == with_position(old @history.events, axis, position)
  }

  if edit @positions is some(positions) and positions[Int(axis)] != position {
    @history.send(:moved_to(axis, position), emit)
    positions[Int(axis)] = position
  }
}

// Says that the movements since `before` are just those that a layout finds in a payload.
pub spec fn Axes.follows(self, before: Axes, layout: Layout, payload: [u8]) -> Bool {
  if payload.size < layout.size { return self == before }
  axes = layout.movable(layout.axes(), payload)
  @has_table() == before.has_table()
    and if @has_table() or not layout.has_position() {
      @history.events == with_moves(before.history.events, axes, payload)
    }
}

// Adds the events of these axes, in order.
pub spec fn with_moves(events: [Event], axes: [Extraction], payload: [u8]) -> [Event] {
  last = axes.last() else return events
  with_move(with_moves(events, axes[..axes.size - 1], payload), last, payload)
}

pub spec fn with_move(events: [Event], extraction: Extraction, payload: [u8]) -> [Event] {
  number = extraction.bits.number(payload)
  match extraction.meaning {
    :distance(axis) => with_distance(events, axis, number)
    :reversed_distance(axis) => with_distance(events, axis, -number)
    :position(axis) => with_position(events, axis, number)
    :buttons(_) | :key(_) => events
  }
}

pub spec fn with_distance(events: [Event], axis: Axis, distance: Int) -> [Event] {
  if distance == 0 { events } else { events + [:moved_by(axis, distance)] }
}

spec fn with_position(events: [Event], axis: Axis, position: Int) -> [Event] {
  if last_position(events, axis) == position {
    events
  } else {
    events + [:moved_to(axis, position)]
  }
}

spec fn last_position(events: [Event], axis: Axis) -> Int? {
  last = try events.last()
  if last is :moved_to(moved, position) and moved == axis { return position }
  last_position(events[..events.size - 1], axis)
}
