// Chooses how to decode each kind of report, and finds that plan by the report's id.

import ../events { Button, Event }
import ./axes { Axes }
import ./bit_field { first_word, is_word_at }
import ./buttons { ButtonList, ButtonSet, ButtonWord }
import ./general { General }
import ./held { Tally }
import ./layout { Layout, have_distinct_ids, layout_for }
import ./quick/bitmap { Bitmap }
import ./quick/panel { Panel }
import ./quick/pointer { Pointer }
import ./quick/slots { Slots }
import ./quick/step { Step }
import ./quick/strip { Strip }

// A plan also remembers which buttons its kind of report last said were down. All but the last two
// are quick plans, each of which suits one common shape of report.
pub type Plan =
  | pointer(Pointer)
  | panel(Panel)
  | slots(Slots)
  | bitmap(Box<Bitmap>)
  | general(Box<General>)
  | unknown  // The device has no such report.

// How many parts of a plan, each of which presses and releases by itself, are holding a button.
pub spec fn Plan.holders(self, button: Button) -> Int {
  opaque

  claim result >= 0

  match self {
    :pointer(pointer) => Int(pointer.buttons.holds(button))
    :panel(panel) => Int(panel.buttons.holds(button))
    :slots(slots) => slots.holders(button)
    :bitmap(bitmap) => bitmap.holders(button)
    :general(general) => Int(general.down.has(button))
    :unknown => 0
  }
}

pub spec fn Plan.layout(self) -> Layout? {
  opaque

  match self {
    :pointer(pointer) => pointer.layout
    :panel(panel) => panel.layout
    :slots(slots) => slots.layout
    :bitmap(bitmap) => bitmap.layout
    :general(general) => general.layout
    :unknown => none
  }
}

pub spec fn Plan.remembers(self, payload: [u8]) -> Bool {
  @layout() is some(layout)
    and every button: Button { (@holders(button) > 0) == layout.shows(payload, button) }
}

// Says that a step has the outcome and the movements that the plan's layout calls for, or else has
// left the whole report to the general plan.
pub spec fn Plan.calls_for(self, payload: [u8], step: Step, before: Axes, after: Axes) -> Bool {
  if self is :general(_) | :unknown { return step is :not_quick and after == before }
  @layout() is some(layout)
    and step.outcome() == layout.outcome(payload)
    and after.follows(before, layout, payload)
}

fn Plan.new(take layout: Layout) -> Plan {
  claim result.layout() == layout
  claim every button: Button { result.holders(button) == 0 }

  if Panel.of(layout) is some(panel) { return :panel(panel) }
  if Pointer.of(layout) is some(pointer) { return :pointer(pointer) }
  if Slots.of(layout) is some(slots) { return :slots(slots) }
  if Bitmap.of(layout) is some(bitmap) { return :bitmap(Box.of(bitmap)) }
  :general(Box.of(General { layout, down: ButtonSet() }))
}

// `word` is the payload's first eight bytes.
inline fn Plan.step(edit self, payload: [u8], word: u64, edit axes: Axes, emit: fn(Event)) -> Step {
  spec is_first_word = is_word_at(word, payload, 0)

  claim every button: Button {
    @holders(button) == (old self).holders(button) + result.adds(button)
  }

  claim @layout() == (old self).layout(), (self is :general(_)) == (old self is :general(_))
  claim if is_first_word { (old self).calls_for(payload, result, old axes, axes) }
  claim if is_first_word and result.is_remembered() { @remembers(payload) }

  // The commonest come first, since these tests are what a report's time mostly goes on.
  if edit self is :pointer(pointer) { return pointer.step(payload, word, edit axes, emit) }
  if edit self is :slots(slots) { return slots.step(payload, word) }
  if edit self is :bitmap(bitmap) { return bitmap.step(payload) }
  if edit self is :panel(panel) { return panel.step(payload, word, edit axes, emit) }
  :not_quick
}

// Returns the strip that has all of a plan's buttons, if there's one.
pub fn Plan.only_strip(self) -> Strip? {
  claim if result is some(strip) {
    every button: Button { @holders(button) == Int(strip.holds(button)) }
  }

  match self {
    :pointer(pointer) => pointer.buttons
    :panel(panel) => panel.buttons
    :slots(_) | :bitmap(_) | :general(_) | :unknown => none
  }
}

// Has a quick plan remember all of a report's buttons, after its step returned `:several`.
fn Plan.store(edit self, payload: [u8]) {
  claim @layout() == (old self).layout(), (self is :general(_)) == (old self is :general(_))
  claim if @layout() is some(layout) and payload.size >= layout.size and self is not :general(_) {
    @remembers(payload)
  }

  claim if (old self).only_strip() is some(strip) {
    every button: Button {
      @holders(button) == Int(strip.shows(first_word(payload), button))
    }
  }

  match edit self {
    :pointer(pointer) => pointer.store(payload)
    :panel(panel) => panel.store(payload)
    :slots(slots) => slots.store(payload)
    :bitmap(bitmap) => bitmap.store(payload)
    :general(_) | :unknown => {}
  }
}

// Lists the buttons that a quick plan remembers, in the order of its fields.
inline fn Plan.list_down(self, edit list: ButtonList) {
  require list.size == 0
  claim every button: Button { self is :general(_) or list.covers(button, @holders(button)) }

  match self {
    :pointer(pointer) => pointer.buttons.list_down(edit list)
    :panel(panel) => panel.buttons.list_down(edit list)
    :slots(slots) => slots.list_down(edit list)
    :bitmap(bitmap) => bitmap.list_down(edit list)
    :general(_) | :unknown => {}
  }
}

// Few devices have more kinds of report than this, and most number them in a row.
const near_count = 4

pub type Plans {
  far: Box<FarPlans>? = none,

  // An id's remainder is its place here, so that finding a plan follows no pointer.
  near: [Plan; near_count] = [:unknown; near_count],
  near_ids: [u8; near_count] = [0; near_count],
}

// The plans whose near places were taken, of which there are at most 252. Any other id has an index
// that's past the end.
type FarPlans {
  plans: List<Plan> = [],
  index_by_id: [u8; 256] = [255; 256],
  ids: ProofOnly<List<u8>> = proof_only([]),
}

pub spec fn Plans.plan(self, id: u8) -> Plan { @get(id) else :unknown }

// Each plan is found by exactly one id.
pub spec fn Plans.is_indexed(self) -> Bool {
  opaque

  are_near(@near, @near_ids) and if @far is some(far) { are_far(far, @near_ids) }
}

spec fn are_near(near: [Plan; near_count], ids: [u8; near_count]) -> Bool {
  every place, plan in near { ids[place] % near_count == place or plan is :unknown }
}

spec fn are_far(far: FarPlans, near_ids: [u8; near_count]) -> Bool {
  far.ids.size == far.plans.size
    and (every index, id in far.ids {
      far.index_by_id[id] == index and near_ids[id % near_count] != id
    })
    and every id, index in far.index_by_id { index >= far.ids.size or far.ids[index] == id }
}

pub spec fn Plans.differs_only_in(self, before: Plans, id: u8) -> Bool {
  if before.is_indexed() {
    @is_indexed() and every other: u8 { other == id or @plan(other) == before.plan(other) }
  }
}

pub spec fn Plans.has_layouts_of(self, before: Plans) -> Bool {
  every id: u8 { @plan(id).layout() == before.plan(id).layout() }
}

pub spec fn Plans.holders(self, button: Button) -> Int {
  opaque

  claim result >= 0

  holders_in(@near, button) + if @far is some(far) { holders_in(far.plans, button) } else { 0 }
}

spec fn holders_in(plans: [Plan], button: Button) -> Int {
  claim result >= 0

  plans.sum(plan => plan.holders(button))
}

pub fn Plans.new(take layouts: List<Layout>) -> Plans {
  claim if have_distinct_ids(layouts) {
    result.is_indexed() and every id: u8 { result.plan(id).layout() == layout_for(layouts, id) }
  }

  claim every button: Button { result.holders(button) == 0 }

  var plans = Plans {}, far = FarPlans {}
  spec is_valid = have_distinct_ids(layouts)
  proof if is_valid {
    pigeonhole_in_range(layouts, layout => Int(layout.id), 0, 256)
  }

  for done, layout in take layouts {
    invariant plans.far is none, far.plans.size < max(done, 1)
    invariant done > 0 or every plan in plans.near { plan is :unknown }
    invariant every plan in far.plans { plan.layout() is not none }
    invariant if is_valid { are_far(far, plans.near_ids) }
    invariant if is_valid {
      every id: u8 {
        (place, index) = (id % near_count, far.index_by_id[id])
        index == 255 or (index < far.plans.size and plans.near[place] is not :unknown)
      }
    }

    invariant if is_valid {
      every id: u8 {
        plan = if plans.near_ids[id % near_count] == id {
          plans.near[id % near_count]
        } else {
          far.plans.get(far.index_by_id[id]) else :unknown
        }

        plan.layout() == layout_for((old layouts)[..done], id)
      }
    }

    id = layout.id
    if plans.near[id % near_count] is :unknown {
      plans.near[id % near_count] = Plan(layout)
      plans.near_ids[id % near_count] = id
    } else if u8.of(far.plans.size) is some(index) {
      prove if is_valid { layout_for((old layouts)[..done], id) is none }
      prove if is_valid {
        plans.near_ids[id % near_count] != id and not far.ids.has(id)
      }

      far.index_by_id[id] = index
      far.plans.push(Plan(layout))
      far.ids = proof_only(far.ids + [id])
    }
  }

  if not far.plans.is_empty() { plans.far = Box.of(far) }
  plans
}

// Says that a report's plan has taken the step that it calls for, and that no other has changed.
pub spec fn Plans.has_stepped(
  self,
  before: Plans,
  id: u8,
  payload: [u8],
  step: Step,
  axes_before: Axes,
  axes_after: Axes,
) -> Bool {
  (was, now) = (before.plan(id), @plan(id))
  has_right_buttons = if step.is_remembered() {
    now.remembers(payload)
  } else {
    every button: Button { now.holders(button) == was.holders(button) }
  }

  was.calls_for(payload, step, axes_before, axes_after)
    and @has_layouts_of(before)
    and @differs_only_in(before, id)
    and has_right_buttons
    and (now is :general(_)) == (was is :general(_))
    and every button: Button {
      @holders(button) == before.holders(button) + step.adds(button)
    }
}

// Follows the quick plan for a report as far as it can go, if there is one.
pub inline fn Plans.step(
  edit self,
  id: u8,
  payload: [u8],
  edit axes: Axes,
  emit: fn(Event),
) -> Step {
  claim @has_stepped(old self, id, payload, result, old axes, axes)

  // This goes by the report's own size, and not its plan's, so that it needn't wait for the plan.
  word = first_word(payload)
  if @near_ids[id % near_count] != id { return @step_far(id, payload, edit axes, emit) }
  @near[id % near_count].step(payload, word, edit axes, emit)
}

// This is apart so that callers, who have `step` inlined, only get one copy of the quick plans.
fn Plans.step_far(edit self, id: u8, payload: [u8], edit axes: Axes, emit: fn(Event)) -> Step {
  claim @has_stepped(old self, id, payload, result, old axes, axes)

  edit plan = @get(id) else return :not_quick
  plan.step(payload, first_word(payload), edit axes, emit)
}

pub inline fn Plans.only_strip(self, id: u8) -> Strip? {
  claim result == @plan(id).only_strip()

  (try @get(id)).only_strip()
}

pub inline fn Plans.list_down(self, id: u8) -> ButtonList {
  claim every button: Button {
    @plan(id) is :general(_) or result.covers(button, @plan(id).holders(button))
  }

  var list = ButtonList()
  if @get(id) is some(plan) { plan.list_down(edit list) }
  list
}

pub inline fn Plans.store(edit self, id: u8, payload: [u8]) {
  spec before = (old self).plan(id)

  claim (@plan(id) is :general(_)) == (before is :general(_))
  claim @has_layouts_of(old self), @differs_only_in(old self, id)
  claim if before.layout() is some(layout) and payload.size >= layout.size {
    before is :general(_) or @plan(id).remembers(payload)
  }

  claim if before.only_strip() is some(strip) {
    every button: Button {
      @plan(id).holders(button) == Int(strip.shows(first_word(payload), button))
    }
  }

  claim every button: Button {
    others = (old self).holders(button) - before.holders(button)
    others >= 0 and @holders(button) == others + @plan(id).holders(button)
  }

  if edit @get(id) is some(plan) { plan.store(payload) }
}

pub inline fn Plans.get(self, id: u8) -> edit Plan? {
  if @near_ids[id % near_count] == id { return @near[id % near_count] }
  edit far = @far else return none
  far.plans.get(far.index_by_id[id])
}

pub fn Plans.tally(self, lifted: ButtonWord) -> Tally {
  claim result.lifted == lifted
  claim every button: Button { result.knows(button, @holders(button)) }

  var tally = Tally(lifted)
  for done, plan in @near {
    invariant every button: Button {
      tally.adds(Tally(lifted), button, holders_in(@near[..done], button))
    }

    plan.add_to(edit tally)
  }

  far = @far else return tally
  for done, plan in far.plans {
    invariant every button: Button {
      tally.adds(
        Tally(lifted),
        button,
        holders_in(@near, button) + holders_in(far.plans[..done], button),
      )
    }

    if tally.is_settled() { break }
    plan.add_to(edit tally)
  }

  tally
}

fn Plan.add_to(self, edit tally: Tally) {
  claim tally.lifted == old tally.lifted
  claim every button: Button { tally.adds(old tally, button, @holders(button)) }

  index = tally.lifted.index
  match self {
    :pointer(pointer) => tally.add(pointer.buttons.down_in(index))
    :panel(panel) => tally.add(panel.buttons.down_in(index))
    :slots(slots) => slots.add_to(edit tally)
    :bitmap(bitmap) => bitmap.add_to(edit tally)
    :general(general) => tally.add(general.down.word(index))
    :unknown => {}
  }
}

pub proof fn holders_have_ids(plans: Plans, button: Button) {
  require plans.is_indexed()
  claim (plans.holders(button) > 0) == any id: u8 { plans.plan(id).holders(button) > 0 }

  if plans.near.find_where(plan => plan.holders(button) > 0) is some(place) {
    prove plans.plan(plans.near_ids[place]).holders(button) > 0
  } else if plans.far is some(far)
      and far.plans.find_where(plan => plan.holders(button) > 0) is some(index) {
    prove any id: u8 {
      far.index_by_id[id] == index and plans.near_ids[id % near_count] != id
    }
  }
}
