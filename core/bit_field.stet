// Reads one number out of a report. The general plan reads every field this way, and the quick
// plans their axes and markers. Strips and slots take a word from here, and read their own bits.

must not panic

pub const max_width = 32

pub type Width = Int where 1 <= it <= max_width

// A run of bits in a report's payload. Bit 0 is the lowest bit of the first byte.
pub data BitField {
  offset: u16,
  width: Width,
  is_signed: Bool = false,    // The bits are a two's complement number.
  is_inverted: Bool = false,  // Each bit is flipped before anything else is done with it.
}

// A report without its id. A 64-bit load near the end would pass it, so the last eight bytes (which
// for most devices is all of them) are gathered into a word once, for all the fields there to
// share.
pub type Payload { pub readonly bytes: [u8], tail: u64 }
  claim every i in 0..8 {
    u8.wrap(@tail >> (8 * i)) == (@bytes.get(tail_start(@bytes) + i) else 0)
  }

pub inline fn Payload.new(bytes: [u8]) -> Payload {
  Payload { bytes, tail: bytes[tail_start(bytes)..].load_le64_padded() }
}

pub spec fn BitField.end(self) -> Int { @offset + @width }

pub fn BitField.fits(self, payload_size: Size) -> Bool {
  claim result == ((@offset + @width - 1) / 8 < payload_size)

  Int(@offset) + @width <= 8 * payload_size
}

pub inline fn BitField.read(self, payload: Payload) -> Int {
  require @fits(payload.bytes.size)
  claim result == @number(payload.bytes)
  claim @has_bits_of(payload.bytes, u64.wrap(result))

  word = payload.word_at(@offset / 8)
  value = extend(align(word, @offset % 8, @is_inverted), @width, @is_signed)
  proof bits_give_number(self, payload.bytes, value)
  value
}

pub spec fn BitField.bit(self, payload: [u8], i: Int) -> Bool {
  at = @offset + i
  has_bit(payload.get(at / 8) else 0, at % 8) != @is_inverted
}

// The number that a field stands for. The top bit of a signed one has a negative weight.
pub spec fn BitField.number(self, payload: [u8]) -> Int {
  opaque

  claim -(1 << max_width) <= result <= 1 << max_width

  is_negative = @is_signed and @bit(payload, @width - 1)
  @low_bits(payload, @width) - if is_negative { 1 << @width } else { 0 }
}

spec fn BitField.low_bits(self, payload: [u8], count: Int) -> Int {
  claim 0 <= result < 1 << max(count, 0)

  if count <= 0 { return 0 }
  @low_bits(payload, count - 1) + if @bit(payload, count - 1) { 1 << (count - 1) } else { 0 }
}

// A word's low bits are the field's. Those above repeat its sign, or are 0 if it has none.
spec fn BitField.has_bits_of(self, payload: [u8], word: u64) -> Bool {
  every i in 0..64 {
    has_bit(word, i)
      == if i < @width { @bit(payload, i) } else { @is_signed and @bit(payload, @width - 1) }
  }
}

proof fn bits_give_number(field: BitField, payload: [u8], value: Int) {
  require Int.min_value() <= value <= Int.max_value(), field.has_bits_of(payload, u64.wrap(value))
  claim value == field.number(payload)

  low_bits_are_remainder(field, payload, u64.wrap(value), field.width)
  equal_by_bits(u64.wrap(value), u64.wrap(extend(u64.wrap(value), field.width, field.is_signed)))
  prove value == extend(u64.wrap(value), field.width, field.is_signed)
}

pub proof fn equal_by_bits(a: u64, b: u64) {
  require every i in 0..64 { has_bit(a, i) == has_bit(b, i) }
  claim a == b by bits
}

proof fn low_bits_are_remainder(field: BitField, payload: [u8], word: u64, count: Int) {
  require 0 <= count <= max_width, every i in 0..count { has_bit(word, i) == field.bit(payload, i) }
  claim field.low_bits(payload, count) == word % (1 << count)

  if count > 0 {
    low_bits_are_remainder(field, payload, word, count - 1)
    prove word % (1 << count)
      == word % (1 << (count - 1)) + if has_bit(word, count - 1) { 1 << (count - 1) } else { 0 }
  }
}

// Returns the eight bytes from `at` on, with zeros in place of any that the payload doesn't have.
inline fn Payload.word_at(self, at: Size) -> u64 {
  require at < @bytes.size
  claim every i in 0..8 { u8.wrap(result >> (8 * i)) == (@bytes.get(at + i) else 0) }
  claim every i in 0..64 {
    has_bit(result, i) == has_bit(@bytes.get(at + i / 8) else 0, i % 8)
  }

  start = tail_start(@bytes)
  if at < start { @bytes.load_le64(at) } else { @tail >> (8 * (at - start)) }
}

fn tail_start(bytes: [u8]) -> Size { max(bytes.size - 8, 0) }

// Moves a field's first bit to the bottom of the word.
inline fn align(word: u64, shift: Int, is_inverted: Bool) -> u64 {
  require 0 <= shift < 8
  claim every i in 0..32 {
    has_bit(result, i) == (has_bit(word, shift + i) != is_inverted)
  } by bits

  (if is_inverted { ~word } else { word }) >> shift
}

// Returns the number that the lowest `width` bits of a word stand for.
inline fn extend(word: u64, width: Width, is_signed: Bool) -> Int {
  spec low_bits = word % (1 << width)

  claim result
    == if is_signed and low_bits >= 1 << (width - 1) { low_bits - (1 << width) } else { low_bits }

  claim every i in 0..64 {
    has_bit(u64.wrap(result), i)
      == if i < width { has_bit(word, i) } else { is_signed and has_bit(word, width - 1) }
  } by bits

  bits = word & ((u64(1) << width) - 1)
  sign = bits & (u64(is_signed) << (width - 1))
  Int(bits) - 2 * Int(sign)
}

// Returns a payload's first eight bytes, with zeros in place of any that it doesn't have. Unlike
// `load_le64_padded`, it's sure to be inlined. The loads of a short payload overlap.
pub inline fn first_word(payload: [u8]) -> u64 {
  claim every i in 0..8 { u8.wrap(result >> (8 * i)) == (payload.get(i) else 0) }
  claim every i in 0..64 {
    has_bit(result, i) == has_bit(payload.get(i / 8) else 0, i % 8)
  }

  size = payload.size
  if size >= 8 { return payload.load_le64(0) }
  if size >= 4 {
    return u64(payload.load_le32(0)) | (u64(payload.load_le32(size - 4)) << (8 * (size - 4)))
  }

  if size == 0 { return 0 }
  u64(payload[0])
    | (u64(payload[size / 2]) << (8 * (size / 2)))
    | (u64(payload[size - 1]) << (8 * (size - 1)))
}

pub inline fn word_at(payload: [u8], at: Size) -> u64 {
  require at + 8 <= payload.size
  claim every i in 0..8 { u8.wrap(result >> (8 * i)) == payload[at + i] }
  claim is_word_at(result, payload, at)

  payload.load_le64(at)
}

pub type Shift = u8 where it < 64

// A field that lies within one word of a payload, and so can be read by two shifts. The first drops
// the bits above it, and the second those below it.
pub data WordField { up: Shift, down: Shift } where up <= down, down >= 64 - max_width

// Returns none unless the field is within the eight bytes from `at` on. It's up to the reader of a
// WordField to mind the sign and the inversion.
pub fn BitField.in_word(self, at: Size = 0) -> WordField? {
  offset = @offset - 8 * at
  if offset < 0 or offset + @width > 64 { return none }
  WordField { up: u8(64 - offset - @width), down: u8(64 - @width) }
}

// Says whether the field is within the first `size` bytes of its word.
pub spec fn WordField.fits(self, size: Int) -> Bool { 64 - @up <= 8 * size }

pub inline fn WordField.unsigned(self, word: u64) -> Int {
  claim every i in 0..64 {
    has_bit(u64.wrap(result), i) == (i < 64 - @down and has_bit(word, @down - @up + i))
  } by bits

  Int((word <<% @up) >> @down)
}

pub inline fn WordField.signed(self, word: u64) -> Int {
  claim -(1 << 31) <= result < 1 << 31 by bits
  claim every i in 0..64 {
    has_bit(u64.wrap(result), i) == has_bit(word, min(@down - @up + i, 63 - @up))
  } by bits

  Int.wrap(word <<% @up) >> @down
}

// Says that a word is a payload's eight bytes from `at` on, with zeros for any that it doesn't
// have.
pub spec fn is_word_at(word: u64, payload: [u8], at: Int) -> Bool {
  every i in 0..64 {
    has_bit(word, i) == has_bit(payload.get(at + i / 8) else 0, i % 8)
  }
}

// Reading a field from a word gives exactly its number, as `read` does.
pub proof fn word_field_is_exact(
  field: BitField,
  cut: WordField,
  word: u64,
  payload: [u8],
  at: Size,
) {
  spec bits = if field.is_inverted { ~word } else { word }
  spec value = if field.is_signed { cut.signed(bits) } else { cut.unsigned(bits) }

  require field.in_word(at) == cut, is_word_at(word, payload, at)

  claim value == field.number(payload)

  bits_give_number(field, payload, value)
}
