// Tracks which buttons a device holds, and turns changes into events. Several fields or kinds of
// report may name the same button, which is then held for as long as any of these holders says so.

import ../events { Button, Event }
import ./buttons { ButtonWord, word_count, word_of }
import ./history { History }

// Counts the holders of one word's buttons, as far as two, to find out if `lifted` still have any.
pub type Tally { pub readonly lifted: ButtonWord, once: u64 = 0, twice: u64 = 0 }
  claim @twice & ~@once == 0

pub spec fn Tally.count(self, button: Button) -> Int {
  Int(has_bit(@once, button.code % 64)) + Int(has_bit(@twice, button.code % 64))
}

// Says that a button's holders have been counted since `before`. One may have been counted twice.
pub spec fn Tally.adds(self, before: Tally, button: Button, holders: Int) -> Bool {
  if word_of(button) != before.lifted.index { return true }
  if holders == 0 { return @count(button) == before.count(button) }
  @count(button) >= min(before.count(button) + holders, 2)
}

// Says that a finished tally knows all that a release needs to about a button's holders.
pub spec fn Tally.knows(self, button: Button, holders: Int) -> Bool {
  if @lifted.has(button) and (@count(button) > 0) != (holders > 0) { return false }
  word_of(button) != @lifted.index or @is_settled() or holders < 2 or @count(button) == 2
}

pub fn Tally.new(lifted: ButtonWord) -> Tally { Tally { lifted } }

pub fn Tally.add(edit self, buttons: ButtonWord) {
  claim every button: Button { @adds(old self, button, Int(buttons.has(button))) }

  bits = if buttons.index == @lifted.index { buttons.bits } else { 0 }
  @twice |= @once & bits
  @once |= bits
}

// Once all of them have a holder, there's no need to count the rest.
pub fn Tally.is_settled(self) -> Bool {
  claim every button: Button {
    if result and @lifted.has(button) { @count(button) > 0 }
  }

  @lifted.bits & ~@once == 0
}

pub type Held {
  announced: [u64; word_count] = [0; word_count],  // The buttons whose latest event was a press.

  // A bit for each word in which a button may have two holders. In the other words, a button can be
  // released without asking who else holds it.
  shared: u16 = 0,
  pub readonly history: History = History(),
}

pub fn Held.new() -> Held { Held {} }

// A button is announced just while it has a holder, and its word is shared if it has two.
pub spec fn Held.agrees(self, button: Button, holders: Int) -> Bool {
  @is_down(button) == (holders > 0) and (holders < 2 or @is_shared(button))
}

pub spec fn Held.is_shared(self, button: Button) -> Bool { has_bit(@shared, word_of(button)) }

pub spec fn Held.is_down(self, button: Button) -> Bool {
  has_bit(@announced[word_of(button)], button.code % 64)
}

pub fn Held.has(self, button: Button) -> Bool {
  claim result == @is_down(button)

  word = ButtonWord.of(button)
  @announced[word.index] & word.bits != 0
}

// One holder has these buttons. Announces those that aren't held already.
pub inline fn Held.press(edit self, buttons: ButtonWord, emit: fn(Event)) {
  claim every button: Button { @gains(old self, button, Int(buttons.has(button))) }

  already = @announced[buttons.index]
  @shared |= u16(buttons.bits & already != 0) << buttons.index
  @announced[buttons.index] = already | buttons.bits
  fresh = ButtonWord { ..buttons, bits: buttons.bits & ~already }
  announce(fresh, :press, edit @history, emit)
}

// One holder has let go of these buttons. Releases those that have no other, according to `tally`.
// All that a report lets go of in one word have to come in one call, since a tally already leaves
// them all out, and so may find that the word is no longer shared.
pub inline fn Held.release(
  edit self,
  buttons: ButtonWord,
  tally: fn(ButtonWord) -> Tally,
  emit: fn(Event),
) {
  claim every button: Button { @loses(old self, button, buttons, tally(buttons)) }

  free = ButtonWord { ..buttons, bits: @without_holder(buttons, tally) }
  @announced[buttons.index] &= ~free.bits
  announce(free, :release, edit @history, emit)
}

pub inline fn Held.press_one(edit self, button: Button, emit: fn(Event)) {
  claim every other: Button { @gains(old self, other, Int(other == button)) }

  word = ButtonWord.of(button)
  if @announced[word.index] & word.bits != 0 {
    @shared |= u16(1) << word.index
    return
  }

  @announced[word.index] |= word.bits
  @history.send(:pressed(button), emit)
}

pub inline fn Held.release_one(
  edit self,
  button: Button,
  tally: fn(ButtonWord) -> Tally,
  emit: fn(Event),
) {
  spec lifted = ButtonWord.of(button)

  claim every other: Button { @loses(old self, other, lifted, tally(lifted)) }

  word = ButtonWord.of(button)
  free = @without_holder(word, tally)
  if free == 0 { return }

  // The word has only one button that could be free.
  prove free == word.bits
  @announced[word.index] &= ~word.bits
  @history.send(:released(button), emit)
}

pub fn Held.release_all(edit self, emit: fn(Event)) {
  claim every button: Button { not @is_down(button) and @tells_change(old self, button) }

  for index, bits in @announced {
    invariant every button: Button {
      @history.adds(
        old @history,
        button,
        false,
        word_of(button) < index and (old self).is_down(button),
      )
    }

    announce(ButtonWord { index, bits }, :release, edit @history, emit)
  }

  self = Held { history: @history }
}

// Since `before`, a button has had one event if it has changed, and none if it hasn't.
pub spec fn Held.tells_change(self, before: Held, button: Button) -> Bool {
  (was, now) = (before.is_down(button), @is_down(button))
  @history.adds(before.history, button, now and not was, was and not now)
}

// What becomes of a button when this many holders press it.
pub spec fn Held.gains(self, before: Held, button: Button, presses: Int) -> Bool {
  @agrees(button, Int(before.is_down(button)) + presses)
    and (@is_shared(button) or not before.is_shared(button))
    and @tells_change(before, button)
}

// What a release does to a button that's left with this many holders. If it was lifted, this only
// speaks of a Held that agreed with the holders that it had.
pub spec fn Held.lets_go(
  self,
  before: Held,
  button: Button,
  is_lifted: Bool,
  holders: Int,
) -> Bool {
  if is_lifted and not before.agrees(button, holders + 1) { return true }
  @is_down(button) == (if is_lifted { holders > 0 } else { before.is_down(button) })
    and (holders < 2 or @is_shared(button) or not before.is_shared(button))
    and @tells_change(before, button)
}

// What a release does to a button, going by a tally.
spec fn Held.loses(self, before: Held, button: Button, lifted: ButtonWord, tally: Tally) -> Bool {
  @is_down(button) == (before.is_down(button) and not before.frees(button, lifted, tally))
    and @keeps_shared(before, button, lifted, tally)
    and @history.adds(before.history, button, false, before.frees(button, lifted, tally))
}

spec fn Held.frees(self, button: Button, lifted: ButtonWord, tally: Tally) -> Bool {
  lifted.has(button) and (not @is_shared(button) or tally.count(button) == 0)
}

// A word only stops being shared after a full count has found no button with two holders.
spec fn Held.keeps_shared(
  self,
  before: Held,
  button: Button,
  lifted: ButtonWord,
  tally: Tally,
) -> Bool {
  if @is_shared(button) or not before.is_shared(button) { return true }
  word_of(button) == lifted.index and not tally.is_settled() and tally.count(button) < 2
}

// Returns those of the buttons that one holder has let go of, and no other has.
inline fn Held.without_holder(
  edit self,
  lifted: ButtonWord,
  tally: fn(ButtonWord) -> Tally,
) -> u64 {
  spec counted = tally(lifted)

  claim @announced == old @announced, @history == old @history, result & ~lifted.bits == 0
  claim every button: Button {
    ButtonWord { ..lifted, bits: result }.has(button) == (old self).frees(button, lifted, counted)
  }

  claim every button: Button { @keeps_shared(old self, button, lifted, counted) }

  flag = u16(1) << lifted.index
  if @shared & flag == 0 { return lifted.bits }
  holders = tally(lifted)
  if holders.twice == 0 and not holders.is_settled() { @shared &= ~flag }
  lifted.bits & ~holders.once
}

type Change = press | release

inline fn announce(buttons: ButtonWord, change: Change, edit history: History, emit: fn(Event)) {
  claim every button: Button {
    history.adds(
      old history,
      button,
      change is :press and buttons.has(button),
      change is :release and buttons.has(button),
    )
  }

  var rest = buttons
  while rest.bits != 0 {
    invariant every button: Button { buttons.has(button) or not rest.has(button) }
    invariant every button: Button {
      is_sent = buttons.has(button) and not rest.has(button)
      history.adds(
        old history,
        button,
        change is :press and is_sent,
        change is :release and is_sent,
      )
    }

    decreases rest.bits

    next = rest.pop()
    history.send(if change is :press { :pressed(next) } else { :released(next) }, emit)
  }
}
