// Tracks which buttons a device holds, and turns changes into events. Several fields or kinds of
// report may name the same button, which is then held for as long as any of these holders says so.

import ../events { Button, Event, Page }

const words_per_page = 256 / 64
const word_count = Page.all.size * words_per_page

pub type WordIndex = Int where 0 <= it < word_count

// A bit for each code on each page.
pub type ButtonSet {
  words: [u64; word_count] = [0; word_count],
  touched: u16 = 0,  // A bit for each word that has been added to. Most reports touch just one.
}

// Some buttons that share a word of a ButtonSet.
pub type ButtonWord { pub readonly index: WordIndex, pub readonly bits: u64 }

// Bit 0 of `run` stands for `first`, and each bit above it for the next code.
pub fn ButtonWord.new(first: Button, run: u32) -> ButtonWord {
  index = Int(first.page) * words_per_page + first.code / 64
  ButtonWord { index, bits: u64(run) <<% (first.code % 64) }
}

pub fn ButtonSet.new() -> ButtonSet { ButtonSet {} }

pub fn ButtonSet.add(edit self, buttons: ButtonWord) {
  @words[buttons.index] |= buttons.bits
  @touched |= u16(1) << buttons.index
}

pub fn ButtonSet.word(self, index: WordIndex) -> ButtonWord {
  ButtonWord { index, bits: @words[index] }
}

// Visits the words that may have buttons, in order of page and then of code.
pub inline fn ButtonSet.each_word(self, visit: fn(ButtonWord)) {
  each_index(@touched, index => visit(@word(index)))
}

// Makes this set the same as `now`, and adds the buttons that it loses to `lifted`. Returns true if
// it gains any.
pub inline fn ButtonSet.change_to(edit self, now: ButtonSet, edit lifted: ButtonSet) -> Bool {
  var gained = u64(0)
  each_index(now.touched | replace(edit @touched, now.touched), index => {
    before = replace(edit @words[index], now.words[index])
    gained |= now.words[index] & ~before
    lost = before & ~now.words[index]
    lifted.words[index] |= lost
    lifted.touched |= u16(lost != 0) << index
  })

  gained != 0
}

inline fn each_index(indexes: u16, visit: fn(WordIndex)) {
  var rest = indexes
  while rest != 0 {
    visit(rest.trailing_zeros())
    rest &= rest - 1
  }
}

// Which buttons of one word have at least one holder, and which have at least two.
pub type Tally { pub readonly index: WordIndex, once: u64 = 0, twice: u64 = 0 }

pub fn Tally.new(index: WordIndex) -> Tally { Tally { index } }

pub fn Tally.add(edit self, buttons: ButtonWord) {
  bits = if buttons.index == @index { buttons.bits } else { 0 }
  @twice |= @once & bits
  @once |= bits
}

pub type Held {
  announced: [u64; word_count] = [0; word_count],  // The buttons whose latest event was a press.

  // A bit for each word in which a button may have two holders. In the other words, a button can be
  // released without asking who else holds it.
  shared: u16 = 0,
}

pub fn Held.new() -> Held { Held {} }

pub fn Held.has(self, button: Button) -> Bool {
  word = ButtonWord(button, 1)
  @announced[word.index] & word.bits != 0
}

// One holder has these buttons. Announces those that aren't held already.
pub inline fn Held.press(edit self, buttons: ButtonWord, emit: fn(Event)) {
  already = @announced[buttons.index]
  @shared |= u16(buttons.bits & already != 0) << buttons.index
  @announced[buttons.index] = already | buttons.bits
  fresh = ButtonWord { ..buttons, bits: buttons.bits & ~already }
  fresh.each(button => emit(:pressed(button)))
}

// One holder has let go of these buttons. Releases those that have no other, according to `tally`.
pub inline fn Held.release(
  edit self,
  buttons: ButtonWord,
  tally: fn(WordIndex) -> Tally,
  emit: fn(Event),
) {
  free = ButtonWord { ..buttons, bits: buttons.bits & ~@still_held(buttons.index, tally) }
  @announced[buttons.index] &= ~free.bits
  free.each(button => emit(:released(button)))
}

pub inline fn Held.press_one(edit self, button: Button, emit: fn(Event)) {
  word = ButtonWord(button, 1)
  if @announced[word.index] & word.bits != 0 {
    @shared |= u16(1) << word.index
    return
  }

  @announced[word.index] |= word.bits
  emit(:pressed(button))
}

pub inline fn Held.release_one(
  edit self,
  button: Button,
  tally: fn(WordIndex) -> Tally,
  emit: fn(Event),
) {
  word = ButtonWord(button, 1)
  if @still_held(word.index, tally) & word.bits != 0 { return }
  @announced[word.index] &= ~word.bits
  emit(:released(button))
}

pub fn Held.release_all(edit self, emit: fn(Event)) {
  for index, bits in @announced {
    ButtonWord { index, bits }.each(button => emit(:released(button)))
  }

  self = Held()
}

// Returns buttons in a word that a holder is letting go of, but that another still has.
inline fn Held.still_held(edit self, index: WordIndex, tally: fn(WordIndex) -> Tally) -> u64 {
  flag = u16(1) << index
  if @shared & flag == 0 { return 0 }
  holders = tally(index)
  if holders.twice == 0 { @shared &= ~flag }
  holders.once
}

inline fn ButtonWord.each(self, visit: fn(Button)) {
  page = Page.all[@index / words_per_page]
  var rest = @bits
  while rest != 0 {
    visit(Button { page, code: u8(@index % words_per_page * 64 + rest.trailing_zeros()) })
    rest &= rest - 1
  }
}
