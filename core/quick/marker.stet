// Recognizes an overflow report from one word of its payload.

import ../bit_field { WordField, is_word_at, word_field_is_exact }
import ../layout { Layout }

// Having no marker takes the same steps as having one, since one bit is never 2.
pub type WordMarker { bits: WordField = WordField { up: 63, down: 63 }, value: u8 = 2 }

// Returns none if the layout has a marker that's outside the word at byte `at`.
pub fn WordMarker.of(layout: Layout, at: Size = 0) -> WordMarker? {
  marker = layout.marker else return WordMarker {}
  WordMarker { bits: try marker.bits.in_word(at), value: marker.value }
}

pub spec fn WordMarker.fits(self, size: Int) -> Bool { self == WordMarker {} or @bits.fits(size) }

pub inline fn WordMarker.is_set(self, word: u64) -> Bool { @bits.unsigned(word) == @value }

pub proof fn marker_is_exact(
  marker: WordMarker,
  layout: Layout,
  word: u64,
  payload: [u8],
  at: Size,
) {
  require WordMarker.of(layout, at) == marker, is_word_at(word, payload, at)
  claim marker.is_set(word) == layout.is_marked(payload)

  if layout.marker is some(field) {
    word_field_is_exact(field.bits, marker.bits, word, payload, at)
  }
}
