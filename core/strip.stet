// Watches a run of buttons in one word of a payload, by comparing the word with the one before.

import ../events { Button, Page }
import ./bit_field { BitField }
import ./buttons { ButtonWord }

// How far a quick plan got with a report. It has emitted any movements.
pub type Step =
  | unchanged
  | pressed(Button)  // This is the only change, and the plan has remembered it.
  | released(Button)
  | several  // More has changed, and the plan has remembered none of it.
  | overflow
  | too_short
  | not_quick

// Each bit of the word stands for the code after that of the bit below it. An empty strip has no
// buttons, and so never changes.
pub type Strip {
  mask: u64 = 0,  // The bits that are buttons.
  last: u64 = 0,  // The word as it last was. Only the mask's bits matter.
  page: Page = :keyboard,
  code_of_bit_0: u8 = 0,  // Modulo 256, since the buttons may start further up.
  is_active_low: Bool = false,
}

pub fn Strip.new() -> Strip { Strip {} }

pub fn Strip.is_empty(self) -> Bool { @mask == 0 }

// Says whether the buttons are within the first `size` bytes of their word.
pub spec fn Strip.fits(self, size: Int) -> Bool { @mask.bit_width() <= 8 * size }

// Adds the buttons in `bits`, unless they're outside the word or don't continue this strip. The
// word starts at byte `at` of the payload.
pub fn Strip.add(edit self, first: Button, bits: BitField, at: Size = 0) -> Bool {
  claim @mask.bit_width() <= max((old @mask).bit_width(), bits.offset + bits.width - 8 * at)

  offset = bits.offset - 8 * at
  if offset < 0 or offset + bits.width > 64 { return false }
  code_of_bit_0 = u8.wrap(first.code - offset)
  if @is_empty() {
    self = Strip {
      last: if bits.is_inverted { u64.max_value() } else { 0 },
      page: first.page,
      code_of_bit_0,
      is_active_low: bits.is_inverted,
    }
  } else if first.code == 0
      or offset != @mask.bit_width()
      or (first.page, code_of_bit_0, bits.is_inverted) != (@page, @code_of_bit_0, @is_active_low) {
    return false
  }

  @mask |= ((u64(1) << bits.width) - 1) <<% offset
  true
}

pub inline fn Strip.changes(self, word: u64) -> u64 { (word ^ @last) & @mask }

pub inline fn Strip.step(edit self, word: u64) -> Step {
  changes = @changes(word)
  if changes == 0 { return :unchanged }
  if changes & (changes - 1) != 0 { return :several }
  @last = word
  button = @button(changes.trailing_zeros())
  if (word & changes == 0) == @is_active_low { :pressed(button) } else { :released(button) }
}

pub fn Strip.store(edit self, word: u64) { @last = word }

// Visits the buttons that are down, in order.
pub inline fn Strip.each_down(self, visit: fn(ButtonWord)) { @each(@down(@last), visit) }

pub inline fn Strip.each_lifted_by(self, word: u64, visit: fn(ButtonWord)) {
  @each(@changes(word) & @down(@last), visit)
}

pub inline fn Strip.each_added_by(self, word: u64, visit: fn(ButtonWord)) {
  @each(@changes(word) & @down(word), visit)
}

inline fn Strip.down(self, word: u64) -> u64 {
  @mask & if @is_active_low { ~word } else { word }
}

// Visits each word of a ButtonSet just once, as `Held.release` needs.
inline fn Strip.each(self, bits: u64, visit: fn(ButtonWord)) {
  var rest = bits
  while rest != 0 {
    bit = rest.trailing_zeros()
    first = @button(bit)
    buttons = ButtonWord(first, rest >> bit)
    visit(buttons)
    run = buttons.bits >> (first.code % 64)
    rest &= (rest - 1) & ~(run <<% bit)
  }
}

inline fn Strip.button(self, bit: Int) -> Button {
  require 0 <= bit < 64

  Button { page: @page, code: @code_of_bit_0 +% u8(bit) }
}
