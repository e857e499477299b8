import ../describe

fn tag_and_content(bytes: [u8]) -> (u8, Content) {
  item = read_item(bytes)
  (item.tag, item.content)
}

test "a field is read back, without what follows it" {
  item = read_item(describe.keys(4, 99, slots: 6) + describe.padding(1))
  expect item.content == :field(:keys(KeysField { first: 4, last: 99, slots: 6, width: 8 }))
  expect item.size == 7 and item.own_size == 7 and not item.is_cut_off
}

test "a group that's cut off can still be entered, but a field is lost" {
  bytes = describe.group(:pedal, [describe.padding(1)])
  expect read_item(bytes)
    == Item { tag: group_tag, content: :group(3), size: 9, own_size: 4, is_cut_off: false }
  expect read_item(bytes[..6])
    == Item { tag: group_tag, content: :group(3), size: 6, own_size: 4, is_cut_off: true }
  expect read_item(bytes[4..each(5..9)]) is Item { content: :incomplete, is_cut_off: true, .. }
}

test "a known tag with an impossible body is malformed" {
  tag: u8 = each(group_tag, report_tag, padding_tag, buttons_tag, keys_tag, axis_tag)
  expect tag_and_content([tag, 0, 0]) == (tag, :malformed)
  expect tag_and_content([padding_tag, 3, 0, 1, 0, 0]) == (padding_tag, :malformed)
}

test "buttons whose codes run backward are read, but aren't a field, since their size is unknown" {
  expect tag_and_content(describe.buttons(3, 2))
    == (buttons_tag, :backward_buttons(ButtonsField { first: 3, last: 2, flags: 0 }))
}

test "a list of keys whose codes run backward is still a field, since its size is known" {
  expect read_item(describe.keys(3, 2, slots: 1)).content
    == :field(:keys(KeysField { first: 3, last: 2, slots: 1, width: 8 }))
}

test "an unknown tag is a note only from 0x80 up" {
  expect tag_and_content([0x7f, 0, 0]) == (0x7f, :unknown)
  expect read_item([each(0x80, 0xff), 0, 0]).content == :note
}
