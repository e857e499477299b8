// Turns reports into events by following their plans. All of its memory is allocated when it's
// made. It has no `must not panic`, which would bind its callers' closures too, so proved.stet
// rules its panics out.

import ../events { Button, Event, Outcome }
import ./axes { Axes }
import ./bit_field { first_word }
import ./buttons { ButtonList, ButtonSet, ButtonWord, count_in, word_of }
import ./general { cutting_changes_nothing, press_each, run_extractions }
import ./held { Held }
import ./layout { Layout, have_distinct_ids, layout_for }
import ./plans { Plans, holders_have_ids }
import ./quick/strip { Strip }

pub type Decoder {
  plans: Plans,
  pub readonly held: Held = Held(),
  pub readonly axes: Axes,
  pub readonly is_unplugged: Bool = false,
}
  claim every method {
    @plans.has_layouts_of(old @plans) and @axes.has_table() == (old @axes).has_table()
  }

  // A call sends one event for each button that it changes, and none for any other.
  claim every pub method {
    if (old self).is_sound() { @follows(old self) }
  }

// What has been announced agrees with what the plans remember. This isn't a claim on the type,
// which would be proved all over again wherever proved.stet follows a closure through the decoder.
pub spec fn Decoder.is_sound(self) -> Bool {
  @plans.is_indexed() and every button: Button {
    @held.agrees(button, if @is_unplugged { 0 } else { @plans.holders(button) })
  }
}

pub spec fn Decoder.follows(self, before: Decoder) -> Bool {
  @is_sound() and every button: Button { @held.tells_change(before.held, button) }
}

pub spec fn Decoder.layout(self, id: u8) -> Layout? { @plans.plan(id).layout() }

// Says whether the latest decoded report with this id showed a button down.
pub spec fn Decoder.last_showed(self, id: u8, button: Button) -> Bool {
  @plans.plan(id).holders(button) > 0
}

// A decoded report replaces what its id last showed. Nothing else changes what any id did.
pub spec fn Decoder.has_noted(self, before: Decoder, report: [u8], outcome: Outcome) -> Bool {
  every id: u8 {
    every button: Button {
      @last_showed(id, button)
        == if outcome is :decoded and report.first() == id {
          before.layout(id) is some(layout) and layout.shows(report[1..], button)
        } else {
          before.last_showed(id, button)
        }
    }
  }
}

// Until an unplug, a button is held just while the latest report of some kind showed it down.
pub proof fn held_while_shown(decoder: Decoder, button: Button) {
  require decoder.is_sound(), not decoder.is_unplugged
  claim decoder.is_held(button) == any id: u8 { decoder.last_showed(id, button) }

  holders_have_ids(decoder.plans, button)
}

// Says that a report has had the outcome and the movements that its layout calls for.
pub spec fn Decoder.has_decoded(self, before: Decoder, report: [u8], outcome: Outcome) -> Bool {
  if before.is_unplugged { return outcome is :unplugged and @axes == before.axes }
  id = report.first() else return outcome is :too_short and @axes == before.axes
  @has_decoded_payload(before, id, report[1..], outcome)
}

spec fn Decoder.has_decoded_payload(
  self,
  before: Decoder,
  id: u8,
  payload: [u8],
  outcome: Outcome,
) -> Bool {
  layout = before.layout(id) else return outcome is :unknown_id and @axes == before.axes
  outcome == layout.outcome(payload) and @axes.follows(before.axes, layout, payload)
}

pub fn Decoder.new(take layouts: List<Layout>) -> Decoder {
  claim if have_distinct_ids(layouts) {
    result.is_sound() and every id: u8 { result.layout(id) == layout_for(layouts, id) }
  }

  claim result.axes.has_table() or every layout in layouts { not layout.has_position() }
  claim every button: Button { not result.is_held(button) }

  Decoder { axes: Axes(layouts), plans: Plans(layouts) }
}

pub fn Decoder.is_held(self, button: Button) -> Bool { @held.has(button) }

pub inline fn Decoder.decode(edit self, report: [u8], emit: fn(Event)) -> Outcome {
  claim @has_decoded(old self, report, result)
  claim if (old self).is_sound() { @has_noted(old self, report, result) }
  claim @is_unplugged == old @is_unplugged

  if @is_unplugged { return :unplugged }
  id = report.first() else return :too_short
  payload = report[1..]
  match @plans.step(id, payload, edit @axes, emit) {
    :unchanged => {}
    :pressed(button) => @held.press_one(button, emit)
    :released(button) => @held.release_one(button, lifted => @plans.tally(lifted), emit)
    :several => @change_several(id, payload, emit)
    :overflow => return :overflow
    :too_short => return :too_short
    :not_quick => return @decode_generally(id, payload, emit)
  }

  :decoded
}

pub fn Decoder.unplug(edit self, emit: fn(Event)) {
  @is_unplugged = true
  @held.release_all(emit)
}

fn Decoder.change_several(edit self, id: u8, payload: [u8], emit: fn(Event)) {
  spec is_quick = (old @plans).plan(id) is not :general(_)
  spec is_ready = is_quick and (old self).is_sound() and not old @is_unplugged

  claim if is_ready { @follows(old self) }
  claim @axes == old @axes, @plans.differs_only_in(old @plans, id)
  claim if is_quick and @layout(id) is some(layout) and payload.size >= layout.size {
    @plans.plan(id).remembers(payload)
  }

  if @plans.only_strip(id) is some(before) {
    @plans.store(id, payload)
    change_strip(before, first_word(payload), @plans, edit @held, emit)
    return
  }

  before = @plans.list_down(id)
  @plans.store(id, payload)
  now = @plans.list_down(id)
  release_set(before.without(now), @plans, edit @held, emit)

  // Nothing that's about to be pressed has just been released.
  prove every button: Button {
    if is_ready {
      @held.tells_change(old @held, button)
        and @held.is_down(button) == ((old @held).is_down(button) and @plans.holders(button) > 0)
    }
  }

  // Even with no new button, one may now be in two of the report's fields, which Held has to know.
  press_list(now, edit @held, emit)
}

fn Decoder.decode_generally(edit self, id: u8, bytes: [u8], emit: fn(Event)) -> Outcome {
  spec is_ready = (old self).is_sound() and not old @is_unplugged

  claim if is_ready { @follows(old self) }
  claim if (old @plans).plan(id) is :general(_) | :unknown {
    @has_decoded_payload(old self, id, bytes, result)
  }

  claim @plans.differs_only_in(old @plans, id)
  claim if result is :decoded { @plans.plan(id).remembers(bytes) } else { @plans == old @plans }

  some(:general(general)) = edit @plans.get(id) else return :unknown_id
  spec was = general.down
  prove every button: Button { (old @plans).holders(button) >= Int(was.has(button)) }
  payload = general.layout.payload(bytes) else return :too_short
  prove (old self).layout(id) == general.layout
  proof cutting_changes_nothing(general.layout, bytes, @axes.history.events)
  is_overflow = general.layout.is_overflow(payload)
  now = run_extractions(general.layout, payload, is_overflow, edit @axes, emit)
  if is_overflow { return :overflow }
  var lifted = ButtonSet()
  spec layout = general.layout
  gain = general.down.change_to(now, edit lifted)
  prove every button: Button {
    @plans.holders(button)
      == (old @plans).holders(button) - Int(was.has(button)) + Int(now.has(button))
  }

  prove @plans.get(id) is some(:general(same)) and same.layout == layout
  release_set(lifted, @plans, edit @held, emit)

  // Only the report's new buttons are left to announce.
  prove every button: Button {
    is_new = now.has(button) and not was.has(button)
    if is_ready { @held.agrees(button, @plans.holders(button) - Int(is_new)) }
  }

  match gain {
    :nothing => {}
    :one(button) => @held.press(button, emit)
    :several => if @plans.get(id) is some(:general(same)) {
      press_each(same.layout, payload, edit @held, emit)
    }
  }

  :decoded
}

// `plans` already remember the strip's new word.
inline fn change_strip(before: Strip, word: u64, plans: Plans, edit held: Held, emit: fn(Event)) {
  claim every button: Button {
    holders = plans.holders(button)
    others = holders - Int(before.shows(word, button))
    if others >= 0 and (old held).agrees(button, others + Int(before.holds(button))) {
      held.agrees(button, holders) and held.tells_change(old held, button)
    }
  }

  (lifted, added) = (before.lifted_by(word), before.added_by(word))
  release(lifted.0, plans, edit held, emit)
  release(lifted.1, plans, edit held, emit)
  held.press(added.0, emit)
  if added.1.bits != 0 { held.press(added.1, emit) }
}

// `plans` already remember that one holder has let go of these buttons.
inline fn release(lifted: ButtonWord, plans: Plans, edit held: Held, emit: fn(Event)) {
  claim every button: Button {
    held.lets_go(old held, button, lifted.has(button), plans.holders(button))
  }

  claim every button: Button {
    word_of(button) == lifted.index or held.gains(old held, button, 0)
  }

  if lifted.bits != 0 { held.release(lifted, buttons => plans.tally(buttons), emit) }
}

inline fn release_set(lifted: ButtonSet, plans: Plans, edit held: Held, emit: fn(Event)) {
  claim every button: Button {
    held.lets_go(old held, button, lifted.has(button), plans.holders(button))
  }

  var rest = lifted
  while rest.touched != 0 {
    invariant every button: Button {
      if rest.has(button) {
        lifted.has(button) and held.gains(old held, button, 0)
      } else {
        held.lets_go(old held, button, lifted.has(button), plans.holders(button))
      }
    }

    decreases rest.touched

    release(rest.pop(), plans, edit held, emit)
  }
}

inline fn press_list(list: ButtonList, edit held: Held, emit: fn(Event)) {
  claim every button: Button { held.gains(old held, button, list.count(button)) }

  for done, buttons in list.words() {
    invariant every button: Button {
      held.gains(old held, button, count_in(list.words()[..done], button))
    }

    held.press(buttons, emit)
  }
}
