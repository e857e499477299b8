// Tracks which buttons a device holds, and turns changes into events. Several kinds of report may
// name the same button, which is then held for as long as any of them says so.

import ../events { Button, Event, Page }

const words_per_page = 256 / 64
const word_count = Page.all.size * words_per_page

type WordIndex = Int where 0 <= it < word_count

// A bit for each code on each page.
pub type ButtonSet {
  words: [u64; word_count] = [0; word_count],
  touched: u16 = 0,  // A bit for each word that has been added to. Most reports touch just one.
}

// Some buttons that share a word of a ButtonSet.
pub type ButtonWord { index: WordIndex, bits: u64 }

// Bit 0 of `run` stands for `first`, and each bit above it for the next code.
pub fn ButtonWord.new(first: Button, run: u32) -> ButtonWord {
  index = Int(first.page) * words_per_page + first.code / 64
  ButtonWord { index, bits: u64(run) <<% (first.code % 64) }
}

pub fn ButtonSet.new() -> ButtonSet { ButtonSet {} }

pub fn ButtonSet.add(edit self, buttons: ButtonWord) {
  @words[buttons.index] |= buttons.bits
  @touched |= u16(1) << buttons.index
}

pub type Held {
  by_report: List<ButtonSet>,  // What the latest report of each kind said.
  announced: ButtonSet,        // The buttons whose latest event was a press.
}

pub fn Held.new(report_count: Size) -> Held {
  Held { by_report: List.filled(report_count, ButtonSet()), announced: ButtonSet() }
}

pub fn Held.report_count(self) -> Size { @by_report.size }

pub fn Held.has(self, button: Button) -> Bool {
  word = ButtonWord(button, 1)
  @announced.words[word.index] & word.bits != 0
}

// Stores what one kind of report now says, and releases the buttons that no report holds any more.
// Returns true if there are new buttons, which the caller then has to `press` in its own order.
pub inline fn Held.update(edit self, report: Size, down: ButtonSet, emit: fn(Event)) -> Bool {
  require report < @report_count()

  var unannounced = u64(0)
  var to_compare = down.touched | replace(edit @by_report[report].touched, down.touched)
  while to_compare != 0 {
    index = to_compare.trailing_zeros()
    to_compare &= to_compare - 1
    now = down.words[index]
    before = @by_report[report].words[index]
    if now == before { continue }
    @by_report[report].words[index] = now
    unannounced |= now & ~@announced.words[index]

    var lifted = before & ~now
    if lifted == 0 { continue }
    for other in @by_report { lifted &= ~other.words[index] }
    @announced.words[index] &= ~lifted
    ButtonWord { index, bits: lifted }.each(button => emit(:released(button)))
  }

  unannounced != 0
}

// Announces those of the buttons that aren't held already.
pub inline fn Held.press(edit self, buttons: ButtonWord, emit: fn(Event)) {
  fresh = ButtonWord { ..buttons, bits: buttons.bits & ~@announced.words[buttons.index] }
  @announced.add(fresh)
  fresh.each(button => emit(:pressed(button)))
}

pub fn Held.release_all(edit self, emit: fn(Event)) {
  for index, bits in @announced.words {
    ButtonWord { index, bits }.each(button => emit(:released(button)))
  }

  @announced = ButtonSet()
  @by_report.fill(ButtonSet())
}

inline fn ButtonWord.each(self, visit: fn(Button)) {
  page = Page.all[@index / words_per_page]
  var rest = @bits
  while rest != 0 {
    visit(Button { page, code: u8(@index % words_per_page * 64 + rest.trailing_zeros()) })
    rest &= rest - 1
  }
}
