// Invents a busy office: its devices, a table of quirks, and the reports that the devices send.

import random { Rng }
import inputs/describe { Overflow, buttons, distance, group, keys, note, padding, position, report }
import inputs/device { Identity }
import inputs/events { Axis }
import inputs/quirks { Patch, Quirk, Target }

const model_count = 300
const quirk_count = 1000
const vendor_count = 40

pub data Office {
  models: List<Model>,
  quirks: List<Quirk>,
  devices: List<Int>,  // The model of each.
  arrivals: List<Arrival>,
  bytes: List<u8>,  // The arrivals' reports, end to end.
}

pub data Model { identity: Identity, description: List<u8>, kinds: List<Kind> }
pub data Arrival { device: u16, size: u8 }

// One kind of report.
pub data Kind { id: u8, size: u8, form: Form }

pub type Form =
  | mouse(MouseForm)
  | slot_keyboard
  | bitmap_keyboard(Int)  // How many keys.
  | pedals(Int)           // How many axes.
  | switches(Int)         // How many buttons.

pub data MouseForm { button_count: Int, width: Int }

// What a device's user is doing: the buttons that are down, oldest first, and the pedals' places.
type Hands { down: List<Int> = [], positions: [Int; 3] = [0; 3] }

pub fn Office.new(seed: u64, device_count: Size, report_count: Size) -> Office {
  var rng = random.new(seed)
  models = List.filled_by(model_count, number => new_model(edit rng, number))
  quirks = List.filled_by(quirk_count, number => new_quirk(edit rng, number, models))
  devices = List.filled_by(device_count, number => number % model_count)

  var hands = List.filled(device_count, List.filled(4, Hands {}))
  var arrivals = List<Arrival>(), bytes = List<u8>()
  for _ in 0..report_count {
    sender = rng.below(device_count)
    kinds = models[devices[sender]].kinds
    which = if rng.chance(0.95) { 0 } else { rng.below(kinds.size) }
    sent = kinds[which].next_report(edit rng, edit hands[sender][which])
    arrivals.push(Arrival { device: u16(sender), size: u8(sent.size) })
    bytes.extend(sent)
  }

  Office { models, quirks, devices, arrivals, bytes }
}

// A model's first kind of report is its main one, though its id and its place may be any.
fn new_model(edit rng: Rng, number: Int) -> Model {
  var forms = [main_form(edit rng, number)].list()
  for _ in 0..rng.below(4) {
    forms.push(if rng.chance(0.3) { main_form(edit rng, number) } else { :switches(8) })
  }

  var ids = List.filled_by(forms.size, i => u8(i + 1))
  rng.shuffle(edit ids)
  kinds =
    List.filled_by(forms.size, i => Kind { id: ids[i], size: forms[i].size(), form: forms[i] })
  items = kinds.sorted_by(kind => kind.id).flat_map(kind => kind.description())
  label = note("n".repeat(rng.below(min(300 - 3 - items.size, 100))))
  identity = Identity {
    vendor: u16(0x100 + number % vendor_count),
    model: u16(number),
    revision: u16(rng.below(8)),
  }

  Model { identity, description: items + label, kinds }
}

fn main_form(edit rng: Rng, number: Int) -> Form {
  match number % 20 {
    0..=13 => :mouse(MouseForm { button_count: 3 + rng.below(6), width: 8 + 4 * rng.below(3) })
    14 | 15 => :slot_keyboard
    16 | 17 => :bitmap_keyboard(101 + rng.below(120))
    18 => :pedals(1 + rng.below(3))
    else => :switches(3 + rng.below(6))
  }
}

// Some of them match a model, and reverse its wheel if it has one.
fn new_quirk(edit rng: Rng, number: Int, models: [Model]) -> Quirk {
  name = "Quirk {number}: the wheel runs backward"
  if number % 10 != 0 {
    target = Target { vendor: u16(0x100 + rng.below(4 * vendor_count)), model: u16(1000 + number) }
    return Quirk { name, target, repair: :patch([]) }
  }

  model = models[rng.below(models.size)]
  target = Target { vendor: model.identity.vendor, model: model.identity.model }
  expected = distance(:wheel, 8)
  at = model.description.find_bytes(expected) else return Quirk { name, target, repair: :patch([]) }
  replacement = distance(:wheel, 8, is_reversed: true)
  Quirk { name, target, repair: :patch([Patch { at, expected, replacement }]) }
}

fn Form.size(self) -> u8 {
  u8(match self {
    :mouse(mouse) => 2 + mouse.width / 4
    :slot_keyboard => 8
    :bitmap_keyboard(count) => 1 + count.ceil_div(8)
    :pedals(count) => 1 + 2 * count
    :switches(_) => 1
  })
}

const pedal_axes: List<Axis> = [:throttle, :brake, :clutch]

fn Kind.description(self) -> List<u8> {
  modifiers = buttons(224, 231)
  match @form {
    :mouse(MouseForm { button_count, width }) => group(:pointer, [
      report(@id, @size, [
        padded_buttons(1, button_count),
        distance(:x, u8(width)),
        distance(:y, u8(width)),
        distance(:wheel, 8),
      ]),
    ])
    :slot_keyboard => {
      overflow = Overflow { offset: 16, width: 8, value: 1 }
      fields = [modifiers, padding(8), keys(4, 164, slots: 6)]
      group(:keyboard, [report(@id, @size, fields, overflow)])
    }
    :bitmap_keyboard(count) =>
      group(:keyboard, [report(@id, @size, [modifiers, padded_buttons(4, count)])])
    :pedals(count) => {
      axes = pedal_axes[..count].flat_map(axis => position(axis, 10) + padding(6))
      group(:pedal, [report(@id, @size, [padded_buttons(1, 3), axes])])
    }
    :switches(count) => group(:headset, [report(@id, @size, [padded_buttons(8 * @id, count)])])
  }
}

fn padded_buttons(first: u8, count: Int) -> List<u8> {
  field = buttons(first, u8(first + count - 1))
  if count % 8 == 0 { field } else { field + padding(u16(8 - count % 8)) }
}

fn Kind.next_report(self, edit rng: Rng, edit hands: Hands) -> List<u8> {
  var payload = List.filled(@size, u8(0))
  match @form {
    :mouse(MouseForm { button_count, width }) => {
      if rng.chance(0.02) { hands.change_one(edit rng, button_count) }
      put(edit payload, 8, width, rng.below(17) - 8)
      put(edit payload, 8 + width, width, rng.below(17) - 8)
      if rng.chance(0.05) { put(edit payload, 8 + 2 * width, 8, 2 * rng.below(2) - 1) }
    }
    :slot_keyboard => if rng.chance(0.002) {
      payload[2..].fill(1)
    } else {
      hands.change_one(edit rng, 8 + 96)
      for slot, key in hands.down.filter(key => key >= 8) { payload[2 + slot] = u8(key - 4) }
    }
    :bitmap_keyboard(count) => hands.change_one(edit rng, 8 + count)
    :pedals(count) => {
      if rng.chance(0.05) { hands.change_one(edit rng, 3) }
      moved = rng.below(count)
      hands.positions[moved] = (hands.positions[moved] + rng.below(33) - 16).clamp(0, 1023)
      for axis in 0..count { put(edit payload, 8 + 16 * axis, 10, hands.positions[axis]) }
    }
    :switches(count) => hands.change_one(edit rng, count)
  }

  for button in hands.down {
    if button < 8 or @form is not :slot_keyboard { put(edit payload, button, 1, 1) }
  }

  concat([[@id], payload])
}

// Presses or releases one of `count` buttons. The more are down, the likelier a release is.
fn Hands.change_one(edit self, edit rng: Rng, count: Int) {
  button = if rng.below(4) < @down.size { @down[rng.below(@down.size)] } else { rng.below(count) }
  if @down.find(button) is some(at) { @down.remove(at) } else { @down.push(button) }
}

fn put(edit payload: [u8], offset: Int, width: Int, value: Int) {
  for i in 0..width {
    payload[(offset + i) / 8] |= u8((value >> i) & 1) << ((offset + i) % 8)
  }
}
