// Turns reports into events by following their plans. All of its memory is allocated when it's
// made. It has no `must not panic`, which would bind its callers' closures too, so proved.stet
// rules its panics out.

import ../events { Button, Event, Outcome }
import ./bit_field { first_word }
import ./general { each_down, run_extractions }
import ./buttons { ButtonSet, ButtonWord }
import ./held { Held }
import ./layout { Layout }
import ./plans { Plans }
import ./positions { Positions }

pub type Decoder {
  plans: Plans,
  pub readonly held: Held = Held(),
  positions: Positions,
  pub readonly is_unplugged: Bool = false,
}

pub fn Decoder.new(take layouts: List<Layout>) -> Decoder {
  Decoder { positions: Positions(layouts), plans: Plans(layouts) }
}

pub fn Decoder.is_held(self, button: Button) -> Bool { @held.has(button) }

pub inline fn Decoder.decode(edit self, report: [u8], emit: fn(Event)) -> Outcome {
  if @is_unplugged { return :unplugged }
  id = report.first() else return :too_short
  payload = report[1..]
  match @plans.step(id, payload, edit @positions, emit) {
    :unchanged => {}
    :pressed(button) => @held.press_one(button, emit)
    :released(button) => @held.release_one(button, lifted => @plans.tally(lifted), emit)
    :several => @change_several(id, payload, emit)
    :overflow => return :overflow
    :too_short => return :too_short
    :not_quick => return @decode_generally(id, payload, emit)
  }

  :decoded
}

pub fn Decoder.unplug(edit self, emit: fn(Event)) {
  @is_unplugged = true
  @held.release_all(emit)
}

fn Decoder.change_several(edit self, id: u8, payload: [u8], emit: fn(Event)) {
  edit plan = @plans.get(id) else return  // The step has just found it.
  if plan.only_strip() is some(before) {
    plan.store(payload)
    word = first_word(payload)
    (lifted, added) = (before.lifted_by(word), before.added_by(word))
    @release(lifted.0, emit)
    @release(lifted.1, emit)
    @held.press(added.0, emit)
    if added.1.bits != 0 { @held.press(added.1, emit) }
    return
  }

  before = plan.list_down()
  plan.store(payload)
  now = plan.list_down()
  var lifted = before.without(now)
  while lifted.touched != 0 { @release(lifted.pop(), emit) }

  // Even with no new button, one may now be in two of the report's fields, which Held has to know.
  for buttons in now.words() { @held.press(buttons, emit) }
}

fn Decoder.decode_generally(edit self, id: u8, bytes: [u8], emit: fn(Event)) -> Outcome {
  some(:general(general)) = edit @plans.get(id) else return :unknown_id
  payload = general.layout.payload(bytes) else return :too_short
  now = run_extractions(general.layout, payload, edit @positions, emit)
  if general.layout.is_overflow(payload) { return :overflow }
  var lifted = ButtonSet()
  gain = general.down.change_to(now, edit lifted)
  while lifted.touched != 0 { @release(lifted.pop(), emit) }
  match gain {
    :nothing => {}
    :one(button) => @held.press(button, emit)
    :several => @press_in_field_order(id, bytes, emit)
  }

  :decoded
}

inline fn Decoder.release(edit self, buttons: ButtonWord, emit: fn(Event)) {
  if buttons.bits != 0 { @held.release(buttons, lifted => @plans.tally(lifted), emit) }
}

// A keyboard lists Shift ahead of its letters, and those in the order they were struck. Pressing
// them in the order of their codes would change what was typed.
inline fn Decoder.press_in_field_order(edit self, id: u8, bytes: [u8], emit: fn(Event)) {
  if @plans.get(id) is some(:general(general)) and general.layout.payload(bytes) is some(payload) {
    each_down(general.layout, payload, buttons => @held.press(buttons, emit))
  }
}
