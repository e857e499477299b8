import ../tests/helpers { read_plainly }

test "two 12-bit numbers that share a byte" {
  bytes: List<u8> = [0xff, 0x07, 0x80]
  payload = Payload(bytes)
  expect BitField { offset: 0, width: 12, is_signed: true }.read(payload) == 2047
  expect BitField { offset: 12, width: 12, is_signed: true }.read(payload) == -2048
  expect BitField { offset: 12, width: 12 }.read(payload) == 2048
}

test extend {
  1, 1, true             => -1
  1, 1, false            => 1
  0xf7f, 8, true         => 127
  0x8000_0000, 32, true  => -2_147_483_648
  0xffff_ffff, 32, false => 4_294_967_295
}

test "every width at every offset agrees with a plain version" (
  bytes: [u8; 10],
  is_signed: Bool,
  is_inverted: Bool,
) {
  for width in 1..=max_width {
    for offset in 0..=80 - width {
      field = BitField { offset: u16(offset), width, is_signed, is_inverted }
      expected = read_plainly(field, bytes)
      expect field.read(Payload(bytes)) == expected

      // A word that holds the whole field gives that answer too.
      for at in 0..=2 {
        cut = field.in_word(at)
        expect (cut is not none) == (8 * at <= offset and offset + width <= 8 * at + 64)
        word = if is_inverted { ~bytes.load_le64(at) } else { bytes.load_le64(at) }
        if cut is some(bits) {
          expect expected == if is_signed { bits.signed(word) } else { bits.unsigned(word) }
        }
      }

      // The answer is the same if the payload ends with the field's last byte.
      expect field.read(Payload(bytes[..(offset + width).ceil_div(8)])) == expected
    }
  }
}

test "the first word of a payload of any size is padded with zeros" (bytes: [u8; 10]) {
  for size in 0..=10 {
    expect first_word(bytes[..size]) == bytes[..size].load_le64_padded()
  }
}
