// Tracks which buttons a device holds, and turns changes into events. Several fields or kinds of
// report may name the same button, which is then held for as long as any of these holders says so.

import ../events { Button, Event, Page }

const words_per_page = 256 / 64
const word_count = Page.all.size * words_per_page

type WordIndex = Int where 0 <= it < word_count

// A bit for each code on each page.
pub type ButtonSet {
  words: [u64; word_count] = [0; word_count],
  touched: u16 = 0,  // A bit for each word that has been added to. Most reports touch just one.
}

// Some buttons that share a word of a ButtonSet.
pub type ButtonWord { pub readonly index: WordIndex, pub readonly bits: u64 }

// Bit 0 of `run` stands for `first`, and each bit above it for the next code. Those that are past
// the end of the word are left out.
pub fn ButtonWord.new(first: Button, run: u64) -> ButtonWord {
  index = Int(first.page) * words_per_page + first.code / 64
  ButtonWord { index, bits: run <<% (first.code % 64) }
}

pub fn ButtonSet.new() -> ButtonSet { ButtonSet {} }

pub fn ButtonSet.add(edit self, buttons: ButtonWord) {
  @words[buttons.index] |= buttons.bits
  @touched |= u16(1) << buttons.index
}

pub fn ButtonSet.word(self, index: WordIndex) -> ButtonWord {
  ButtonWord { index, bits: @words[index] }
}

// Visits the words that may have buttons, in order of page and then of code.
pub inline fn ButtonSet.each_word(self, visit: fn(ButtonWord)) {
  each_index(@touched, index => visit(@word(index)))
}

pub type Gain = nothing | one(ButtonWord) | several

// Makes this set the same as `now`, and adds the buttons that it loses to `lifted`.
pub inline fn ButtonSet.change_to(edit self, now: ButtonSet, edit lifted: ButtonSet) -> Gain {
  var gain = Gain.nothing
  each_index(now.touched | replace(edit @touched, now.touched), index => {
    before = @words[index]
    after = now.words[index]
    if before == after { return }
    @words[index] = after
    if before & ~after != 0 { lifted.add(ButtonWord { index, bits: before & ~after }) }
    bits = after & ~before
    if bits != 0 {
      is_alone = gain is :nothing and bits & (bits - 1) == 0
      gain = if is_alone { :one(ButtonWord { index, bits }) } else { :several }
    }
  })

  gain
}

inline fn each_index(indexes: u16, visit: fn(WordIndex)) {
  var rest = indexes
  while rest != 0 {
    visit(rest.trailing_zeros())
    rest &= rest - 1
  }
}

// Counts the holders of one word's buttons, as far as two, to find out if `lifted` still have any.
pub type Tally { pub readonly lifted: ButtonWord, once: u64 = 0, twice: u64 = 0 }

pub fn Tally.new(lifted: ButtonWord) -> Tally { Tally { lifted } }

pub fn Tally.add(edit self, buttons: ButtonWord) {
  bits = if buttons.index == @lifted.index { buttons.bits } else { 0 }
  @twice |= @once & bits
  @once |= bits
}

// Once all of them have a holder, there's no need to count the rest.
pub fn Tally.is_settled(self) -> Bool { @lifted.bits & ~@once == 0 }

pub type Held {
  announced: [u64; word_count] = [0; word_count],  // The buttons whose latest event was a press.

  // A bit for each word in which a button may have two holders. In the other words, a button can be
  // released without asking who else holds it.
  shared: u16 = 0,
}

pub fn Held.new() -> Held { Held {} }

pub fn Held.has(self, button: Button) -> Bool {
  word = ButtonWord(button, 1)
  @announced[word.index] & word.bits != 0
}

// One holder has these buttons. Announces those that aren't held already.
pub inline fn Held.press(edit self, buttons: ButtonWord, emit: fn(Event)) {
  already = @announced[buttons.index]
  @shared |= u16(buttons.bits & already != 0) << buttons.index
  @announced[buttons.index] = already | buttons.bits
  fresh = ButtonWord { ..buttons, bits: buttons.bits & ~already }
  fresh.each(button => emit(:pressed(button)))
}

// One holder has let go of these buttons. Releases those that have no other, according to `tally`.
// All that a report lets go of in one word have to come in one call, since a tally already leaves
// them all out, and so may find that the word is no longer shared.
pub inline fn Held.release(
  edit self,
  buttons: ButtonWord,
  tally: fn(ButtonWord) -> Tally,
  emit: fn(Event),
) {
  free = ButtonWord { ..buttons, bits: @without_holder(buttons, tally) }
  @announced[buttons.index] &= ~free.bits
  free.each(button => emit(:released(button)))
}

pub inline fn Held.press_one(edit self, button: Button, emit: fn(Event)) {
  word = ButtonWord(button, 1)
  if @announced[word.index] & word.bits != 0 {
    @shared |= u16(1) << word.index
    return
  }

  @announced[word.index] |= word.bits
  emit(:pressed(button))
}

pub inline fn Held.release_one(
  edit self,
  button: Button,
  tally: fn(ButtonWord) -> Tally,
  emit: fn(Event),
) {
  word = ButtonWord(button, 1)
  if @without_holder(word, tally) == 0 { return }
  @announced[word.index] &= ~word.bits
  emit(:released(button))
}

pub fn Held.release_all(edit self, emit: fn(Event)) {
  for index, bits in @announced {
    ButtonWord { index, bits }.each(button => emit(:released(button)))
  }

  self = Held()
}

// Returns those of the buttons that one holder has let go of, and no other has.
inline fn Held.without_holder(
  edit self,
  lifted: ButtonWord,
  tally: fn(ButtonWord) -> Tally,
) -> u64 {
  flag = u16(1) << lifted.index
  if @shared & flag == 0 { return lifted.bits }
  holders = tally(lifted)
  if holders.twice == 0 and not holders.is_settled() { @shared &= ~flag }
  lifted.bits & ~holders.once
}

inline fn ButtonWord.each(self, visit: fn(Button)) {
  page = Page.all[@index / words_per_page]
  var rest = @bits
  while rest != 0 {
    visit(Button { page, code: u8(@index % words_per_page * 64 + rest.trailing_zeros()) })
    rest &= rest - 1
  }
}
