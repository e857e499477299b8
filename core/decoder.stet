// Turns reports into events by following their plans. All of its memory is allocated when it's
// made. It has no `must not panic`, which would bind its callers' closures too, so proved.stet
// rules its panics out.

import ../events { Button, Event, Outcome }
import ./general { each_down, run_extractions }
import ./held { ButtonSet, Held }
import ./layout { Layout }
import ./plans { Plans }
import ./positions { Positions }

pub type Decoder {
  plans: Plans,
  pub readonly is_unplugged: Bool = false,
  held: Held = Held(),
  positions: Positions = Positions(),
}

pub fn Decoder.new(take layouts: List<Layout>) -> Decoder { Decoder { plans: Plans(layouts) } }

pub fn Decoder.is_held(self, button: Button) -> Bool { @held.has(button) }

pub fn Decoder.decode(edit self, report: [u8], emit: fn(Event)) -> Outcome {
  if @is_unplugged { return :unplugged }
  id = report.first() else return :too_short
  @decode_generally(id, report[1..], emit)
}

pub fn Decoder.unplug(edit self, emit: fn(Event)) {
  @is_unplugged = true
  @held.release_all(emit)
}

fn Decoder.decode_generally(edit self, id: u8, bytes: [u8], emit: fn(Event)) -> Outcome {
  some(:general(general)) = edit @plans.get(id) else return :unknown_id
  payload = general.layout.payload(bytes) else return :too_short
  now = run_extractions(general.layout, payload, edit @positions, emit)
  if general.layout.is_overflow(payload) { return :overflow }
  var lifted = ButtonSet()
  has_new = general.down.change_to(now, edit lifted)
  lifted.each_word(buttons => @held.release(buttons, index => @plans.tally(index), emit))
  if has_new { @press_in_field_order(id, bytes, emit) }
  :decoded
}

// A keyboard lists Shift ahead of its letters, and those in the order they were struck. Pressing
// them in the order of their codes would change what was typed.
inline fn Decoder.press_in_field_order(edit self, id: u8, bytes: [u8], emit: fn(Event)) {
  if @plans.get(id) is some(:general(general)) and general.layout.payload(bytes) is some(payload) {
    each_down(general.layout, payload, buttons => @held.press(buttons, emit))
  }
}
