test "each item has the bytes that FORMAT.md gives" {
  expect padding(258) == [0x10, 2, 0, 2, 1]
  expect buttons(1, 3) == [0x11, 3, 0, 1, 3, 0]
  expect buttons(1, 3, is_active_low: true) == [0x11, 3, 0, 1, 3, 1]
  expect keys(4, 99, slots: 6) == [0x12, 4, 0, 4, 99, 6, 8]
  expect distance(:wheel, 4) == [0x13, 3, 0, 3, 4, 1]
  expect position(:clutch, 10, is_reversed: true) == [0x13, 3, 0, 8, 10, 6]
  expect note("hi") == [0x80, 2, 0, 'h', 'i']
}

test "a length covers the items inside" {
  overflow = Overflow { offset: 259, width: 1, value: 1 }
  expect group(:pedal, [report(7, 40, [padding(8)], overflow)])
    == [0x01, 15, 0, 3, 0x02, 11, 0, 7, 40, 3, 1, 1, 1, 0x10, 2, 0, 8, 0]
}

test "pages have the numbers that FORMAT.md gives" {
  pages: List<Page> = [:keyboard, :pointer, :headset, :pedal]
  for number, page in pages { expect group(page, []) == [0x01, 1, 0, u8(number)] }
}
