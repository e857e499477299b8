// The quick plan for a keyboard that lists its keys in slots of 8 bits, after any modifiers, all in
// the payload's first word.

import ../events { Button }
import ./bit_field { Shift }
import ./buttons { ButtonWord }
import ./layout { KeyRange, Layout }
import ./marker { WordMarker }
import ./strip { Step, Strip }

const low_bits: u64 = 0x0101_0101_0101_0101
const high_bits: u64 = 0x8080_8080_8080_8080

pub type Slots {
  size: u8,
  marker: WordMarker,
  modifiers: Strip,
  range: KeyRange,
  up: Shift,  // These two shifts cut the slots out of the word, as a WordField's do.
  down: Shift,
  last: u64? = none,  // The slots as they last were, with the first in the lowest byte.
}
  // No field lies beyond the end of the payload.
  claim @marker.fits(@size), @modifiers.fits(@size), 64 - @up <= 8 * @size

pub fn Slots.of(layout: Layout) -> Slots? {
  var modifiers = Strip(), range: KeyRange? = none
  var start = 0, end = 0
  for extraction in layout.extractions {
    bits = extraction.bits
    match extraction.meaning {
      :buttons(first) => if range is not none or not modifiers.add(first, bits) { return none }
      :key(keys) => {
        if range is none { (range, start, end) = (keys, bits.offset, bits.offset) }
        if range != keys or bits.offset != end or bits.width != 8 { return none }
        end = bits.offset + 8
      }
      :distance(_) | :reversed_distance(_) | :position(_) => return none
    }
  }

  Slots {
    size: layout.size,
    marker: try WordMarker.of(layout),
    modifiers,
    range: try range,
    up: try Shift.of(64 - end),
    down: try Shift.of(64 - (end - start)),
  }
}

pub inline fn Slots.step(edit self, payload: [u8], word: u64) -> Step {
  claim (result is :too_short) == (payload.size < @size)

  if payload.size < @size { return :too_short }
  if @marker.is_set(word) { return :overflow }
  now = @slots(word)
  before = @last else return :several
  changes = now ^ before
  if changes == 0 { return @modifiers.step(word) }

  // One key can change in two ways. Either its slot is overwritten, or the later slots move down
  // over it and a 0 fills the last. These are the slots from the first that differs.
  at = changes.trailing_zeros() / 8 * 8
  (rest_now, rest_before) = (now >> at, before >> at)
  is_overwritten = rest_now ^ rest_before <= 0xff
  has_moved_down = rest_now == rest_before >> 8
  if not (is_overwritten | has_moved_down) or @modifiers.changes(word) != 0 { return :several }
  gone = u8.wrap(rest_before)
  come = if is_overwritten { u8.wrap(rest_now) } else { 0 }

  is_released = @is_key(gone) & (not @lists(now, gone))
  is_pressed = @is_key(come) & (not @lists(before, come))
  if is_released & is_pressed { return :several }
  @last = now
  if is_pressed { return :pressed(@key(come)) }
  if is_released { :released(@key(gone)) } else { :unchanged }
}

pub fn Slots.store(edit self, word: u64) {
  @modifiers.store(word)
  @last = @slots(word)
}

pub inline fn Slots.each_down(self, visit: fn(ButtonWord)) {
  @modifiers.each_down(visit)
  last = @last else return
  for at in 0..64 - Int(@down) by 8 {
    code = u8.wrap(last >> at)
    if @is_key(code) { visit(ButtonWord(@key(code), 1)) }
  }
}

inline fn Slots.slots(self, word: u64) -> u64 { (word <<% @up) >> @down }
inline fn Slots.key(self, code: u8) -> Button { Button { page: @range.page, code } }
inline fn Slots.is_key(self, code: u8) -> Bool { (code >= @range.first) & (code <= @range.last) }

// Says whether any slot holds a code. Only a byte that's 0 gains a high bit by losing 1, apart from
// those above it that the borrow reaches.
inline fn Slots.lists(self, slots: u64, code: u8) -> Bool {
  differences = slots ^ (low_bits * code)
  (differences -% low_bits) & ~differences & (high_bits >> @down) != 0
}
