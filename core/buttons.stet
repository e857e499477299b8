// Sets of buttons, kept as bits. Their claims say which buttons are in them, so that other proofs
// needn't mind the bits.

must not panic

import ../events { Button, Page }

const words_per_page = 256 / 64
pub const word_count = Page.all.size * words_per_page

pub type WordIndex = Int where 0 <= it < word_count

pub spec fn word_of(button: Button) -> Int { Int(button.page) * words_per_page + button.code / 64 }

// Some buttons that share a word of a ButtonSet.
pub data ButtonWord { index: WordIndex, bits: u64 }

pub spec fn ButtonWord.has(self, button: Button) -> Bool {
  @index == word_of(button) and has_bit(@bits, button.code % 64)
}

// Bit 0 of `run` stands for `first`, and each bit above it for the next code. Those that are past
// the end of the word are left out.
pub fn ButtonWord.new(first: Button, run: u64) -> ButtonWord {
  claim result.index == word_of(first)
  claim every button: Button {
    result.has(button)
      == (word_of(button) == word_of(first) and has_bit(run, button.code - first.code))
  }

  index = Int(first.page) * words_per_page + first.code / 64
  ButtonWord { index, bits: run <<% (first.code % 64) }
}

pub fn ButtonWord.of(only: Button) -> ButtonWord {
  claim every button: Button { result.has(button) == (button == only) }

  ButtonWord(only, 1)
}

// Removes the button with the lowest code.
pub inline fn ButtonWord.pop(edit self) -> Button {
  require @bits != 0
  claim (old self).has(result), @bits < old @bits
  claim every button: Button {
    @has(button) == (button != result and (old self).has(button))
  }

  code = u8(@index % words_per_page * 64 + @bits.trailing_zeros())
  @bits &= @bits - 1
  Button { page: Page.all[@index / words_per_page], code }
}

// A bit for each code on each page.
pub type ButtonSet {
  words: [u64; word_count] = [0; word_count],
  pub readonly touched: u16 = 0,  // A bit for each word that has been added to. Most have just one.
}
  claim every index, word in @words { word == 0 or has_bit(@touched, index) }

pub spec fn ButtonSet.has(self, button: Button) -> Bool {
  has_bit(@words[word_of(button)], button.code % 64)
}

pub fn ButtonSet.new() -> ButtonSet {
  claim every button: Button { not result.has(button) }

  ButtonSet {}
}

pub fn ButtonSet.add(edit self, buttons: ButtonWord) {
  claim every button: Button {
    @has(button) == ((old self).has(button) or buttons.has(button))
  }

  @words[buttons.index] |= buttons.bits
  @touched |= u16(1) << buttons.index
}

pub fn ButtonSet.remove(edit self, buttons: ButtonWord) {
  claim every button: Button {
    @has(button) == ((old self).has(button) and not buttons.has(button))
  }

  @words[buttons.index] &= ~buttons.bits
}

pub fn ButtonSet.word(self, index: WordIndex) -> ButtonWord {
  ButtonWord { index, bits: @words[index] }
}

// Removes the first word that may have buttons, in order of page and then of code.
pub inline fn ButtonSet.pop(edit self) -> ButtonWord {
  require @touched != 0
  claim @touched < old @touched
  claim every button: Button {
    result.has(button) == ((old self).has(button) and word_of(button) == result.index)
      and @has(button) == ((old self).has(button) and word_of(button) != result.index)
  }

  index = pop_index(edit @touched)
  ButtonWord { index, bits: replace(edit @words[index], 0) }
}

pub type Gain = nothing | one(ButtonWord) | several

// Says whether a gain is right about whether a button is new.
pub spec fn Gain.tells(self, button: Button, is_new: Bool) -> Bool {
  match self {
    :nothing => not is_new
    :one(gained) => gained.has(button) == is_new
    :several => true
  }
}

// Makes this set the same as `now`, and adds the buttons that it loses to `lifted`.
pub inline fn ButtonSet.change_to(edit self, now: ButtonSet, edit lifted: ButtonSet) -> Gain {
  claim every button: Button {
    had = (old self).has(button)
    @has(button) == now.has(button)
      and lifted.has(button) == ((old lifted).has(button) or (had and not now.has(button)))
      and result.tells(button, now.has(button) and not had)
  }

  var gain = Gain.nothing, rest = now.touched | replace(edit @touched, now.touched)
  while rest != 0 {
    invariant every i in 0..word_count {
      @words[i] == if has_bit(rest, i) { (old @words)[i] } else { now.words[i] }
    }

    invariant every button: Button {
      (had, has) = ((old self).has(button), @has(button))
      lifted.has(button) == ((old lifted).has(button) or (had and not has))
        and gain.tells(button, has and not had)
    }

    decreases rest

    index = pop_index(edit rest)
    before = @words[index]
    after = now.words[index]
    if before == after { continue }
    @words[index] = after
    if before & ~after != 0 { lifted.add(ButtonWord { index, bits: before & ~after }) }
    bits = after & ~before
    if bits != 0 {
      is_alone = gain is :nothing and bits & (bits - 1) == 0
      gain = if is_alone { :one(ButtonWord { index, bits }) } else { :several }
    }
  }

  gain
}

inline fn pop_index(edit indexes: u16) -> WordIndex {
  require indexes != 0
  claim has_bit(old indexes, result), indexes < old indexes
  claim every i in 0..16 {
    has_bit(indexes, i) == (i != result and has_bit(old indexes, i))
  }

  index = indexes.trailing_zeros()
  indexes &= indexes - 1
  index
}

// A bitmap's five strips have two words each, and a keyboard has two of modifiers and eight slots.
pub const list_capacity = 10

type ListSize = Int where 0 <= it <= list_capacity

// The buttons that a quick plan holds, in the order of its fields. A button may be there twice.
pub type ButtonList {
  room: [ButtonWord; list_capacity] = [ButtonWord { index: 0, bits: 0 }; list_capacity],
  pub readonly size: ListSize = 0,
}

pub fn ButtonList.new() -> ButtonList { ButtonList {} }
pub fn ButtonList.words(self) -> [ButtonWord] { @room[..@size] }

pub spec fn ButtonList.count(self, button: Button) -> Int { count_in(@room[..@size], button) }

// Says that a button is listed at least once for each of its holders, and never if it has none.
pub spec fn ButtonList.covers(self, button: Button, holders: Int) -> Bool {
  if holders == 0 { @count(button) == 0 } else { @count(button) >= holders }
}

pub inline fn ButtonList.add(edit self, buttons: ButtonWord) {
  require @size < list_capacity
  claim @size <= old @size + 1
  claim every button: Button {
    @count(button) == (old self).count(button) + Int(buttons.has(button))
  }

  @room[@size] = buttons
  @size += Int(buttons.bits != 0)
}

pub inline fn ButtonList.without(self, other: ButtonList) -> ButtonSet {
  claim every button: Button {
    result.has(button) == (@count(button) > 0 and other.count(button) == 0)
  }

  var set = ButtonSet()
  for done, buttons in @words() {
    invariant every button: Button { set.has(button) == (count_in(@room[..done], button) > 0) }

    set.add(buttons)
  }

  for done, buttons in other.words() {
    invariant every button: Button {
      set.has(button) == (@count(button) > 0 and count_in(other.room[..done], button) == 0)
    }

    set.remove(buttons)
  }

  set
}

pub spec fn count_in(words: [ButtonWord], button: Button) -> Int {
  words.count(word => word.has(button))
}
