// The quick plan for a keyboard that lists its keys in slots of 8 bits, after any modifiers, all in
// the payload's first word.

import ../../events { Button }
import ../bit_field { BitField, Shift, WordField, first_word, is_word_at, word_field_is_exact }
import ../buttons { ButtonList, ButtonWord, count_in }
import ../held { Tally }
import ../layout { Extraction, KeyRange, Layout, any_shows, axes_in }
import ./marker { WordMarker, marker_is_exact }
import ./step { Step }
import ./strip { Strip }

const low_bits: u64 = 0x0101_0101_0101_0101
const high_bits: u64 = 0x8080_8080_8080_8080

pub type Slots {
  pub readonly layout: ProofOnly<Layout>,
  size: u8,
  marker: WordMarker,
  modifiers: Strip,
  range: KeyRange,
  up: Shift,  // These two shifts cut the slots out of the word, as a WordField's do.
  down: Shift,
  last: u64? = none,  // The slots as they last were, with the first in the lowest byte.
}
  // No field lies beyond the end of the payload.
  claim @marker.fits(@size), @modifiers.fits(@size), 64 - @up <= 8 * @size
  claim @size == @layout.size, WordMarker.of(@layout) == @marker, @layout.axes().is_empty()
  claim @up <= @down, stand_for(@modifiers, @range, @down - @up, 64 - @up, @layout.extractions)
  claim @down % 8 == 0, if @last is some(last) { last <= u64.max_value() >> @down }

// Says that some modifiers, and the slots between two bits, have just these extractions' buttons.
spec fn stand_for(
  modifiers: Strip,
  range: KeyRange?,
  start: Int,
  end: Int,
  extractions: [Extraction],
) -> Bool {
  every payload: List<u8> {
    every button: Button {
      is_listed = range is some(keys)
        and keys.has(button)
        and any_slot_has(payload, start, (end - start) / 8, button.code)
      (modifiers.finds(payload, 0, button) or is_listed) == any_shows(extractions, payload, button)
    }
  }
}

spec fn any_slot_has(payload: [u8], start: Int, count: Int, code: u8) -> Bool {
  if count <= 0 { return false }
  slot_at(start + 8 * (count - 1)).number(payload) == code
    or any_slot_has(payload, start, count - 1, code)
}

spec fn slot_at(bit: Int) -> BitField {
  BitField { offset: u16(max(0, min(bit, 0xffff))), width: 8 }
}

// The modifiers are one holder, and all of the slots are another.
pub spec fn Slots.holders(self, button: Button) -> Int {
  Int(@modifiers.holds(button)) + Int(@last is some(last) and @shows(last, button))
}

spec fn Slots.shows(self, slots: u64, button: Button) -> Bool {
  @range.has(button) and has_byte(slots, 8 - @down / 8, button.code)
}

spec fn has_byte(word: u64, count: Int, byte: u8) -> Bool {
  any i in 0..8 { i < count and byte_at(word, i) == byte }
}

spec fn byte_at(word: u64, i: Int) -> u8 {
  require 0 <= i < 8

  u8.wrap(word >> (8 * i))
}

pub fn Slots.of(layout: Layout) -> Slots? {
  claim if result is some(plan) { plan.layout == layout }
  claim if result is some(plan) {
    every button: Button { plan.holders(button) == 0 }
  }

  var modifiers = Strip(), range: KeyRange? = none
  var start = 0, end = 0
  for done, extraction in layout.extractions {
    invariant axes_in(layout.extractions[..done]).is_empty()
    invariant stand_for(modifiers, range, start, end, layout.extractions[..done]), 0 <= start <= end
    invariant modifiers.is_at_rest(), (end - start) % 8 == 0

    bits = extraction.bits
    match extraction.meaning {
      :buttons(first) => if range is not none or not modifiers.add(first, bits) { return none }
      :key(keys) => {
        if range is none { (range, start, end) = (keys, bits.offset, bits.offset) }
        if range != keys or bits.offset != end or bits.width != 8 { return none }
        end = bits.offset + 8
      }
      :distance(_) | :reversed_distance(_) | :position(_) => return none
    }
  }

  Slots {
    layout: proof_only(layout),
    size: layout.size,
    marker: try WordMarker.of(layout),
    modifiers,
    range: try range,
    up: try Shift.of(64 - end),
    down: try Shift.of(64 - (end - start)),
  }
}

pub inline fn Slots.step(edit self, payload: [u8], word: u64) -> Step {
  spec is_first_word = is_word_at(word, payload, 0)

  claim (result is :too_short) == (payload.size < @size)
  claim if is_first_word { result.outcome() == @layout.outcome(payload) }
  claim if is_first_word and result.is_remembered() {
    every button: Button { (@holders(button) > 0) == @layout.shows(payload, button) }
  }

  claim every button: Button {
    @holders(button) == (old self).holders(button) + result.adds(button)
  }

  if payload.size < @size { return :too_short }
  proof if is_first_word { marker_is_exact(@marker, @layout, word, payload, 0) }
  if @marker.is_set(word) { return :overflow }
  proof if is_first_word { slots_show(self, word, payload) }
  now = @slots(word)
  before = @last else return :several
  changes = now ^ before
  if changes == 0 { return @modifiers.step(word) }

  // One key can change in two ways. Either its slot is overwritten, or the later slots move down
  // over it and a 0 fills the last. These are the slots from the first that differs.
  at = changes.trailing_zeros() / 8 * 8
  (rest_now, rest_before) = (now >> at, before >> at)
  is_overwritten = rest_now ^ rest_before <= 0xff
  has_moved_down = rest_now == rest_before >> 8
  if not (is_overwritten | has_moved_down) or @modifiers.changes(word) != 0 { return :several }
  gone = u8.wrap(rest_before)
  come = if is_overwritten { u8.wrap(rest_now) } else { 0 }
  proof one_slot_changes(before, now, 8 - @down / 8, at / 8)

  is_released = @is_key(gone) & (not @lists(now, gone))
  is_pressed = @is_key(come) & (not @lists(before, come))
  if is_released & is_pressed { return :several }
  @last = now
  if is_pressed { return :pressed(@key(come)) }
  if is_released { :released(@key(gone)) } else { :unchanged }
}

pub fn Slots.store(edit self, payload: [u8]) {
  claim every button: Button { (@holders(button) > 0) == @layout.shows(payload, button) }

  word = first_word(payload)
  proof slots_show(self, word, payload)
  @modifiers.store(word)
  @last = @slots(word)
}

pub inline fn Slots.list_down(self, edit list: ButtonList) {
  require list.size == 0
  claim every button: Button { list.covers(button, @holders(button)) }

  @modifiers.list_down(edit list)
  last = @last else return
  for slot in 0..8 - Int(@down) / 8 {
    invariant every button: Button {
      is_listed =
        button.page == @range.page and @is_key(button.code) and has_byte(last, slot, button.code)
      list.covers(button, Int(@modifiers.holds(button)) + Int(is_listed))
    }

    code = u8.wrap(last >> (8 * slot))
    if @is_key(code) { list.add(ButtonWord.of(@key(code))) }
  }
}

pub fn Slots.add_to(self, edit tally: Tally) {
  claim tally.lifted == old tally.lifted
  claim every button: Button { tally.adds(old tally, button, @holders(button)) }

  var list = ButtonList()
  @list_down(edit list)
  for done, buttons in list.words() {
    invariant every button: Button {
      tally.adds(old tally, button, count_in(list.words()[..done], button))
    }

    tally.add(buttons)
  }
}

inline fn Slots.slots(self, word: u64) -> u64 { (word <<% @up) >> @down }
inline fn Slots.key(self, code: u8) -> Button { Button { page: @range.page, code } }
inline fn Slots.is_key(self, code: u8) -> Bool { (code >= @range.first) & (code <= @range.last) }

// Says whether any slot holds a code. Only a byte that's 0 gains a high bit by losing 1, apart from
// those above it that the borrow reaches.
inline fn Slots.lists(self, slots: u64, code: u8) -> Bool {
  claim result == has_byte(slots, 8 - @down / 8, code) by bits

  differences = slots ^ (low_bits * code)
  (differences -% low_bits) & ~differences & (high_bits >> @down) != 0
}

// In either of the two ways that `step` knows, one code goes and one comes, and no other changes.
proof fn one_slot_changes(before: u64, now: u64, count: Int, slot: Int) {
  spec is_overwritten = (now >> (8 * slot)) ^ (before >> (8 * slot)) <= 0xff
  spec gone = byte_at(before, slot)
  spec come = if is_overwritten { byte_at(now, slot) } else { 0 }

  require 1 <= count <= 8, max(before, now) <= u64.max_value() >> (64 - 8 * count)
  require now != before, slot == (now ^ before).trailing_zeros() / 8
  require is_overwritten or now >> (8 * slot) == (before >> (8 * slot)) >> 8

  claim has_byte(before, count, gone), has_byte(now, count, come)
  claim every code: u8 {
    code == gone or code == come or has_byte(now, count, code) == has_byte(before, count, code)
  }

  prove slot < count by bits
  prove every i in 0..8 { i >= slot or byte_at(now, i) == byte_at(before, i) } by bits
  if is_overwritten {
    prove every i in 0..8 { i <= slot or byte_at(now, i) == byte_at(before, i) }
  } else {
    prove every i in 0..7 { i < slot or byte_at(now, i) == byte_at(before, i + 1) }

    prove byte_at(now, count - 1) == 0
  }
}

// The buttons that the plan finds in a payload's first word are the ones that its layout shows.
proof fn slots_show(plan: Slots, word: u64, payload: [u8]) {
  require is_word_at(word, payload, 0)
  claim every button: Button {
    (plan.modifiers.shows(word, button) or plan.shows(plan.slots(word), button))
      == plan.layout.shows(payload, button)
  }

  first_slots_show(plan, word, payload, 8 - plan.down / 8)
}

proof fn first_slots_show(plan: Slots, word: u64, payload: [u8], count: Int) {
  spec start = plan.down - plan.up

  require is_word_at(word, payload, 0), 0 <= count <= 8 - plan.down / 8

  claim every code: u8 {
    has_byte(plan.slots(word), count, code) == any_slot_has(payload, start, count, code)
  }

  if count > 0 {
    first_slots_show(plan, word, payload, count - 1)
    cut = WordField { up: u8(64 - start - 8 * count), down: 56 }
    word_field_is_exact(slot_at(start + 8 * (count - 1)), cut, word, payload, 0)
    bit_field.equal_by_bits(u64.wrap(cut.unsigned(word)), byte_at(plan.slots(word), count - 1))
  }
}
