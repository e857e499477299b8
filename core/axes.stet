// Announces a device's movements, and remembers where its absolute axes are, whichever kind of
// report said so.

import ../events { Axis, Event }
import ./history { History }
import ./layout { Extraction, Layout, positions_for }

// Most devices have no absolute axis, and so no table of positions.
pub type Axes { positions: Box<[Int?; Axis.all.size]>?, pub readonly history: History = History() }
  claim if @positions is some(positions) {
    every axis: Axis { positions[Int(axis)] == last_position(@history.events, axis) }
  }
  claim every method { @has_table() == (old self).has_table() }

pub spec fn Axes.has_table(self) -> Bool { @positions is not none }

pub fn Axes.new(layouts: [Layout]) -> Axes {
  claim result.has_table() or every layout in layouts { not layout.has_position() }

  has_any = layouts.any(layout => layout.has_position())
  Axes { positions: if has_any { Box.of([none; Axis.all.size]) } else { none } }
}

pub inline fn Axes.move_by(edit self, axis: Axis, distance: Int, emit: fn(Event)) {
  claim @history.events == with_distance(old @history.events, axis, distance)

  if distance != 0 { @history.send(:moved_by(axis, distance), emit) }
}

// Announces a position the first time, and then when it changes.
pub inline fn Axes.move_to(edit self, axis: Axis, position: Int, emit: fn(Event)) {
  claim if @has_table() {
    @history.events == with_position(old @history.events, axis, position)
  }

  if edit @positions is some(positions) and positions[Int(axis)] != position {
    @history.send(:moved_to(axis, position), emit)
    positions[Int(axis)] = position
  }
}

// Says that the movements since `before` are just those that a layout finds in a payload.
pub spec fn Axes.follows(self, before: Axes, layout: Layout, payload: [u8]) -> Bool {
  if payload.size < layout.size { return self == before }
  axes = layout.movable(layout.axes(), payload)
  @has_table() == before.has_table()
    and if @has_table() or not layout.has_position() {
      @history.events == with_moves(before.history.events, axes, payload)
    }
}

// Adds the events of these axes, in order.
pub spec fn with_moves(events: [Event], axes: [Extraction], payload: [u8]) -> [Event] {
  last = axes.last() else return events
  with_move(with_moves(events, axes[..axes.size - 1], payload), last, payload)
}

pub spec fn with_move(events: [Event], extraction: Extraction, payload: [u8]) -> [Event] {
  number = extraction.bits.number(payload)
  match extraction.meaning {
    :distance(axis) => with_distance(events, axis, number)
    :reversed_distance(axis) => with_distance(events, axis, -number)
    :position(axis) => with_position(events, axis, number)
    :buttons(_) | :key(_) => events
  }
}

pub spec fn with_distance(events: [Event], axis: Axis, distance: Int) -> [Event] {
  if distance == 0 { events } else { events + [:moved_by(axis, distance)] }
}

spec fn with_position(events: [Event], axis: Axis, position: Int) -> [Event] {
  if last_position(events, axis) == position {
    events
  } else {
    events + [:moved_to(axis, position)]
  }
}

spec fn last_position(events: [Event], axis: Axis) -> Int? {
  last = try events.last()
  if last is :moved_to(moved, position) and moved == axis { return position }
  last_position(events[..events.size - 1], axis)
}

pub spec fn positions_in(events: [Event]) -> Int { events.count(event => event is :moved_to(_, _)) }

// Following a payload for a second time announces no position.
pub proof fn repeat_is_still(events: [Event], layout: Layout, payload: [u8]) {
  spec axes = layout.movable(layout.axes(), payload)
  spec once = with_moves(events, axes, payload)

  claim positions_in(with_moves(once, axes, payload)) == positions_in(once)

  moves_arrive(events, axes, payload)
  arrived_stays(once, axes, payload)
}

// Says that each of these positions was last announced just as the payload has it.
spec fn has_arrived(events: [Event], axes: [Extraction], payload: [u8]) -> Bool {
  every each in axes {
    if each.meaning is :position(axis) { last_position(events, axis) == each.bits.number(payload) }
  }
}

proof fn moves_arrive(events: [Event], axes: [Extraction], payload: [u8]) {
  require every axis: Axis { positions_for(axes, axis) <= 1 }
  claim has_arrived(with_moves(events, axes, payload), axes, payload)

  if not axes.is_empty() { moves_arrive(events, axes[..axes.size - 1], payload) }
}

proof fn arrived_stays(events: [Event], axes: [Extraction], payload: [u8]) {
  spec after = with_moves(events, axes, payload)

  require has_arrived(events, axes, payload)

  claim positions_in(after) == positions_in(events)
  claim every axis: Axis { last_position(after, axis) == last_position(events, axis) }

  if not axes.is_empty() { arrived_stays(events, axes[..axes.size - 1], payload) }
}
