// Watches a run of buttons in one word of a payload, by comparing the word with the one before.

import ../../events { Button, Page }
import ../bit_field { BitField, is_word_at }
import ../buttons { ButtonList, ButtonWord, WordIndex, list_capacity, word_of }
import ../layout { Extraction, Layout, any_shows, run_shows }
import ./step { Step }

// Each bit of the word stands for the code after that of the bit below it. An empty strip has no
// buttons, and so never changes.
pub type Strip {
  mask: u64 = 0,  // The bits that are buttons.
  last: u64 = 0,  // The word as it last was. Only the mask's bits matter.
  page: Page = :keyboard,
  code_of_bit_0: u8 = 0,  // Modulo 256, since the buttons may start further up.
  is_active_low: Bool = false,
}

pub fn Strip.new() -> Strip { Strip {} }

pub fn Strip.is_empty(self) -> Bool { @mask == 0 }

pub spec fn Strip.holds(self, button: Button) -> Bool { @shows(@last, button) }

// Says whether a word has a button down.
pub spec fn Strip.shows(self, word: u64, button: Button) -> Bool { @names(@down(word), button) }

// The same, of the word at byte `at` of a payload.
pub spec fn Strip.finds(self, payload: [u8], at: Int, button: Button) -> Bool {
  opaque

  bit = button.code -% @code_of_bit_0
  @names(@mask, button) and has_bit(payload.get(at + bit / 8) else 0, bit % 8) != @is_active_low
}

// Says that a strip in the first word has just the buttons of these extractions.
pub spec fn Strip.stands_for(self, extractions: [Extraction]) -> Bool {
  every payload: List<u8> {
    every button: Button {
      @finds(payload, 0, button) == any_shows(extractions, payload, button)
    }
  }
}

pub spec fn Strip.remembers(self, layout: Layout, payload: [u8]) -> Bool {
  every button: Button { @holds(button) == layout.shows(payload, button) }
}

// Says that a plan's only strip has changed by just this step. If the plan was given the payload's
// first word, a step that's remembered leaves the strip with just the payload's buttons.
pub spec fn Strip.has_stepped(
  self,
  before: Strip,
  step: Step,
  layout: Layout,
  payload: [u8],
  word: u64,
) -> Bool {
  (every button: Button {
    Int(@holds(button)) == Int(before.holds(button)) + step.adds(button)
  }) and if is_word_at(word, payload, 0) and step.is_remembered() { @remembers(layout, payload) }
}

// Says that two strips differ only in what they remember.
pub spec fn Strip.is_like(self, other: Strip) -> Bool { self == Strip { ..other, last: @last } }

spec fn Strip.names(self, bits: u64, button: Button) -> Bool {
  button.page == @page and has_bit(bits, button.code -% @code_of_bit_0)
}

// Says that no button is held, and that none would be if the strip grew.
pub spec fn Strip.is_at_rest(self) -> Bool {
  @last == if @is_active_low { u64.max_value() } else { 0 }
}

// Says whether the buttons are within the first `size` bytes of their word.
pub spec fn Strip.fits(self, size: Int) -> Bool { @mask.bit_width() <= 8 * size }

// Adds the buttons in `bits`, unless they're outside the word or don't continue this strip. The
// word starts at byte `at` of the payload.
pub fn Strip.add(edit self, first: Button, bits: BitField, at: Size = 0) -> Bool {
  require first.code + bits.width <= 256
  claim result or self == old self
  claim every payload: List<u8> {
    every button: Button {
      @finds(payload, at, button)
        == ((old self).finds(payload, at, button)
          or (result and run_shows(first, bits, payload, button)))
    }
  }

  claim @mask.bit_width() <= max((old @mask).bit_width(), bits.offset + bits.width - 8 * at)
  claim if (old self).is_at_rest() { @is_at_rest() }

  offset = bits.offset - 8 * at
  if offset < 0 or offset + bits.width > 64 { return false }
  code_of_bit_0 = u8.wrap(first.code - offset)
  if @is_empty() {
    self = Strip {
      last: if bits.is_inverted { u64.max_value() } else { 0 },
      page: first.page,
      code_of_bit_0,
      is_active_low: bits.is_inverted,
    }
  } else if first.code == 0
      or offset != @mask.bit_width()
      or (first.page, code_of_bit_0, bits.is_inverted) != (@page, @code_of_bit_0, @is_active_low) {
    return false
  }

  run = ((u64(1) << bits.width) - 1) <<% offset
  prove every i in 0..64 { has_bit(run, i) == (offset <= i < offset + bits.width) } by bits
  @mask |= run
  true
}

pub inline fn Strip.changes(self, word: u64) -> u64 { (word ^ @last) & @mask }

pub inline fn Strip.step(edit self, word: u64) -> Step {
  claim result.outcome() == :decoded, @is_like(old self)
  claim if result.is_remembered() {
    every button: Button { @holds(button) == @shows(word, button) }
  }

  claim every button: Button {
    Int(@holds(button)) == Int((old self).holds(button)) + result.adds(button)
  }

  changes = @changes(word)
  if changes == 0 { return :unchanged }
  if changes & (changes - 1) != 0 { return :several }
  proof one_change(self, word)
  @last = word
  button = @button(changes.trailing_zeros())
  if (word & changes == 0) == @is_active_low { :pressed(button) } else { :released(button) }
}

pub fn Strip.store(edit self, word: u64) { @last = word }

pub inline fn Strip.list_down(self, edit list: ButtonList) {
  require list.size + 2 <= list_capacity
  claim list.size <= old list.size + 2
  claim every button: Button {
    list.count(button) == (old list).count(button) + Int(@holds(button))
  }

  (low, high) = @buttons(@down(@last))
  list.add(low)
  list.add(high)
}

// Returns the held buttons that are in one word of a ButtonSet.
pub inline fn Strip.down_in(self, index: WordIndex) -> ButtonWord {
  claim every button: Button {
    result.has(button) == (@holds(button) and word_of(button) == index)
  }

  (low, high) = @buttons(@down(@last))
  ButtonWord {
    index,
    bits: if low.index == index { low.bits } else if high.index == index { high.bits } else { 0 },
  }
}

pub inline fn Strip.lifted_by(self, word: u64) -> (ButtonWord, ButtonWord) {
  claim result.0.index != result.1.index
  claim every button: Button {
    (result.0.has(button) or result.1.has(button)) == (@holds(button) and not @shows(word, button))
  }

  @buttons(@changes(word) & @down(@last))
}

pub inline fn Strip.added_by(self, word: u64) -> (ButtonWord, ButtonWord) {
  claim every button: Button {
    (result.0.has(button) or result.1.has(button)) == (@shows(word, button) and not @holds(button))
  }

  @buttons(@changes(word) & @down(word))
}

inline fn Strip.down(self, word: u64) -> u64 {
  @mask & if @is_active_low { ~word } else { word }
}

// Returns the buttons that some bits stand for, which lie in at most two words of a ButtonSet.
inline fn Strip.buttons(self, bits: u64) -> (ButtonWord, ButtonWord) {
  claim result.0.index != result.1.index
  claim every button: Button {
    (result.0.has(button) or result.1.has(button)) == @names(bits, button)
  }

  low_count = 64 - @code_of_bit_0 % 64
  next = Button { page: @page, code: @code_of_bit_0 +% low_count }
  (ButtonWord(@button(0), bits), ButtonWord(next, (bits >> 1) >> (low_count - 1)))
}

inline fn Strip.button(self, bit: Int) -> Button {
  require 0 <= bit < 64

  Button { page: @page, code: @code_of_bit_0 +% u8(bit) }
}

// If just one bit has changed, so has just its button.
proof fn one_change(strip: Strip, word: u64) {
  spec changes = strip.changes(word)
  spec bit = changes.trailing_zeros()
  spec is_down = (word & changes == 0) == strip.is_active_low

  require changes != 0, changes & (changes - 1) == 0

  claim strip.shows(word, strip.button(bit)) == is_down, strip.holds(strip.button(bit)) != is_down
  claim every other: Button {
    other == strip.button(bit) or strip.shows(word, other) == strip.holds(other)
  }

  lone_bit(changes, word)
}

proof fn lone_bit(bits: u64, word: u64) {
  require bits != 0, bits & (bits - 1) == 0
  claim every i in 0..64 { has_bit(bits, i) == (i == bits.trailing_zeros()) } by bits
  claim (word & bits != 0) == has_bit(word, bits.trailing_zeros()) by bits
}

pub proof fn word_shows(strip: Strip, word: u64, payload: [u8], at: Int) {
  require is_word_at(word, payload, at)
  claim every button: Button {
    strip.shows(word, button) == strip.finds(payload, at, button)
  }
}
