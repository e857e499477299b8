// Reads the lines of a table of quirks. README.md has their grammar.

must not panic

import ../events { Axis }
import ../quirks { Target }
import ./flags { AxisFlags, ButtonFlags }
import ./format { KeysField }
import ./lines { Line }
import ./terms { AxisTerm, ButtonsTerm, Marker, Pattern, Term }

// Why a line is refused. Each Text is the words that were at fault, unless it says otherwise.
pub type Mistake =
  | expected(Text, Text)  // What was expected, and what was there.
  | too_large(Text, Int)  // With the most that the format can hold there.
  | too_wide(Text)
  | backward(Text)
  | spaced_range
  | unlike_sides
  | item_in_new
  | no_quirk
  | stray_return

Mistake is Shown {
  fn text(self) -> Text {
    match self {
      :expected(wanted, "") => "expected {wanted}, and found nothing"
      :expected(wanted, found) => "expected {wanted}, and found \"{found}\""
      :too_large(number, limit) => "{number} is more than the format can hold, which is {limit}"
      :too_wide(bits) => "bits {bits} are more than the 255 that a marker's width can hold"
      :backward(range) => "the range {range} runs backward"
      :spaced_range => "a range of revisions can't have a space in it"
      :unlike_sides => "both sides must be one size, or one marker, or a run of fields"
      :item_in_new => "an item can only be on the left of ->"
      :no_quirk => "a repair needs a quirk line above it"
      :stray_return => "there's a carriage return in the middle of the line"
    }
  }
}

// Reads `quirk VENDOR:MODEL REVISIONS NAME`, and returns the target and the name.
pub fn quirk_line(text: Str) -> (Target, Text) fails Mistake {
  ["quirk", device, range, name] =
    text.words_n(4) else fail :expected("quirk VENDOR:MODEL REVISIONS NAME", text)
  (vendor_word, some(model_word)) = device.cut(':') else fail :expected("VENDOR:MODEL", device)

  vendor = hex_id(vendor_word)
  model: u16? = if model_word == "*" { none } else { hex_id(model_word) }
  (first_revision, last_revision) = revisions(range)
  if first_revision > last_revision { fail :backward(range) }
  if is_spaced_range(range, name) { fail :spaced_range }
  (Target { vendor, model, first_revision, last_revision }, name)
}

fn revisions(word: Str) -> (u16, u16) fails Mistake {
  if word == "*" { return (0, u16.max_value()) }
  (first, last) = word.cut('-')
  (two_bytes(first), two_bytes(last else first))
}

// Says whether a single revision and the name after it look like a range, as `0 - 3 Name` does.
fn is_spaced_range(word: Str, name: Str) -> Bool {
  if word == "*" or word.has('-') { return false }
  rest = name.strip_prefix("-") else return false
  rest.trim_start().get(0) is some(next) and next.is_digit()
}

fn hex_id(word: Str) -> u16 fails Mistake {
  if word.size == 4 and word.parse_digits(16) is some(digits) and u16.of(digits) is some(id) {
    return id
  }

  fail :expected("four hex digits", word)
}

// Reads `report ID: OLD -> NEW`.
pub fn repair_line(text: Str) -> Line fails Mistake {
  form = "report ID: OLD -> NEW"
  (head, some(sides)) = text.cut(':') else fail :expected(form, text)
  ["report", id] = head.words().list() else fail :expected(form, text)
  (left, some(right)) = sides.cut_text("->") else fail :expected(form, text)

  report = byte(id)
  faulty = patterns(left)
  replacement = patterns(right)
  if kind(faulty) != kind(replacement) { fail :unlike_sides }

  var mended = List<Term>()
  for pattern in replacement {
    :term(term) = pattern else fail :item_in_new
    mended.push(term)
  }

  Line { text, report, faulty, mended }
}

type Kind = size | marker | fields

fn kind(side: [Pattern]) -> Kind fails Mistake {
  if side is [:term(:size(_))] { return :size }
  if side is [:term(:overflow(_))] { return :marker }
  if side.any(pattern => pattern is :term(:size(_) | :overflow(_))) { fail :unlike_sides }
  :fields
}

fn patterns(side: Str) -> List<Pattern> fails Mistake {
  var found = List<Pattern>()
  for phrase in side.split(',') {
    found.push(match phrase.words().list() {
      ["item", tag] => :item(hex_tag(tag))
      else => :term(term(phrase.trim()))
    })
  }

  found
}

fn term(phrase: Str) -> Term fails Mistake {
  words = phrase.words().list()
  match words {
    ["size", bytes] => :size(byte(bytes))
    ["overflow", "none"] => :overflow(none)
    ["overflow", value, "in", bits] => :overflow(marker(value, bits))
    ["padding", bits] => :padding(two_bytes(bits))
    ["buttons", codes] => buttons(codes, is_active_low: false)
    ["buttons", codes, "active", "low"] => buttons(codes, is_active_low: true)
    ["keys", codes, slots, width] => {
      (first, last) = range(codes)
      :keys(KeysField {
        first: byte(first),
        last: byte(last),
        slots: byte(slots),
        width: byte(width),
      })
    }
    [name, width, ..] if Axis.from_name(name) is some(axis) => axis_term(axis, width, words[2..])
    else => fail :expected(form_of(words.first() else ""), phrase)
  }
}

table form_of(first_word: Str) -> Str {
  "size"     => "size BYTES"
  "overflow" => "overflow none, or overflow VALUE in FIRST-LAST"
  "padding"  => "padding BITS"
  "buttons"  => "buttons FIRST-LAST, perhaps followed by active low"
  "keys"     => "keys FIRST-LAST SLOTS WIDTH"
  "item"     => "item TAG"
  else       => "size, overflow, padding, buttons, keys, item, or an axis and its width"
}

fn marker(value: Str, bits: Str) -> Marker fails Mistake {
  (first, last) = range(bits)
  offset = two_bytes(first)
  end = number(last, Int(u16.max_value()) + u8.max_value() - 1) + 1
  if end <= offset { fail :backward(bits) }
  width = u8.of(end - offset) else fail :too_wide(bits)
  Marker { offset, width, value: byte(value) }
}

fn buttons(codes: Str, is_active_low: Bool) -> Term fails Mistake {
  (first, last) = range(codes)
  :buttons(ButtonsTerm {
    first: byte(first),
    last: byte(last),
    flags: ButtonFlags { is_active_low },
  })
}

fn axis_term(axis: Axis, width: Str, words: [Str]) -> Term fails Mistake {
  if words != ["signed", "position", "reversed"].filter(word => words.has(word)) {
    fail :expected("any of signed, position and reversed, in that order", words.join(" "))
  }

  flags = AxisFlags {
    is_signed: words.has("signed"),
    is_position: words.has("position"),
    is_reversed: words.has("reversed"),
  }

  :axis(AxisTerm { axis, width: byte(width), flags })
}

fn range(word: Str) -> (Str, Str) fails Mistake {
  (first, some(last)) = word.cut('-') else fail :expected("a range such as 1-3", word)
  (first, last)
}

fn hex_tag(word: Str) -> u8 fails Mistake {
  tag = word.parse_size_clamped(radix: 16) else fail :expected("a tag in hex, such as 44", word)
  u8.of(tag) else fail :too_large("0x{word}", u8.max_value())
}

fn byte(word: Str) -> u8 fails Mistake { u8(number(word, u8.max_value())) }
fn two_bytes(word: Str) -> u16 fails Mistake { u16(number(word, u16.max_value())) }

fn number(word: Str, limit: Int) -> Size fails Mistake {
  claim if succeeds { result <= limit }

  value = word.parse_size_clamped() else fail :expected("a number", word)
  if value > limit { fail :too_large(word, limit) }
  value
}
