fn quirk(name: Str, target: Target) -> Quirk { Quirk { name, target, repair: :patch([]) } }

fn winner(quirks: [Quirk], vendor: u16, model: u16, revision: u16) -> Text? {
  quirks[try choose(quirks, Identity { vendor, model, revision })].name
}

test "the most specific quirk wins, in every order of the table" {
  var quirks = [
    quirk("vendor", Target { vendor: 1 }),
    quirk("vendor's revision", Target { vendor: 1, first_revision: 9, last_revision: 9 }),
    quirk("model", Target { vendor: 1, model: 2 }),
    quirk("range", Target { vendor: 1, model: 2, first_revision: 3, last_revision: 5 }),
    quirk("revision", Target { vendor: 1, model: 2, first_revision: 4, last_revision: 4 }),
  ]

  for i in 1..quirks.size { quirks.swap(i, each(0..=i)) }
  expect winner(quirks, 1, 2, 4) == "revision"
  for revision in [u16(3), 5] { expect winner(quirks, 1, 2, revision) == "range" }
  for revision in [u16(0), 2, 6, 9, 0xffff] { expect winner(quirks, 1, 2, revision) == "model" }
  expect winner(quirks, 1, 3, 9) == "vendor's revision"
  expect winner(quirks, 1, 3, 4) == "vendor"
  expect winner(quirks, 2, 2, 4) is none
}

test "the earlier quirk wins a tie" {
  low = quirk("low", Target { vendor: 1, model: 2, first_revision: 1, last_revision: 3 })
  high = quirk("high", Target { vendor: 1, model: 2, first_revision: 3, last_revision: 5 })
  expect winner([low, high], 1, 2, 3) == "low"
  expect winner([high, low], 1, 2, 3) == "high"
}

expect winner([], 1, 2, 3) is none

test "patches apply only if they all find what they expect" {
  first = Patch { at: 0, expected: [1], replacement: [7] }
  second = Patch { at: 2, expected: [3, 4], replacement: [8, 9] }
  repair = Repair.patch([first, second])
  expect repair.apply([1, 2, 3, 4]) == [7, 2, 8, 9]
  expect repair.apply([1, 2, 3, 5]) fails Mismatch { at: 2 }
  expect repair.apply([1, 2, 3]) fails Mismatch { at: 2 }
}

expect Repair.replace([5]).apply([1, 2]) == [5]

test "patches that overlap each expect the original bytes, and the later one wins" {
  first = Patch { at: 0, expected: [1, 2], replacement: [7, 7] }
  second = Patch { at: 1, expected: [2, 3], replacement: [8, 8] }
  expect Repair.patch([first, second]).apply([1, 2, 3]) == [7, 8, 8]
  expect Repair.patch([first, Patch { ..second, expected: [7, 3] }])
    .apply([1, 2, 3]) fails Mismatch { at: 1 }
}

type Faults = List<(u8, u8, Bool)> where it.size <= 8

test "whichever of its faults a maker has mended, a device gets the same repair" (faults: Faults) {
  var patches = List<Patch>(), sent = List<u8>(), right = List<u8>()
  for (wrong, mended, is_mended) in faults {
    patch = Patch { at: sent.size, expected: [wrong, 0], replacement: [mended, 1] }
    sent.extend(if is_mended { patch.replacement } else { patch.expected })
    right.extend(patch.replacement)
    patches.push(patch)
  }

  expect Repair.patch(patches).apply(sent) == right
}

test "each patch needs the whole of what it expects or of its replacement, in the bytes as sent" {
  first = Patch { at: 1, expected: [1, 2], replacement: [7, 8] }
  second = Patch { at: 0, expected: [5, 5], replacement: [0, 7] }
  expect Repair.patch([first]).apply([0, 7, 2]) fails Mismatch { at: 1 }
  expect Repair.patch([first]).apply([0, 7]) fails Mismatch { at: 1 }
  expect Repair.patch([first, second]).apply([0, 1, 2]) fails Mismatch { at: 0 }
  expect Repair.patch([first, second]).apply([9, 9, 9]) fails Mismatch { at: 1 }
}

test "a patch that's already there is still written over an earlier one" {
  first = Patch { at: 0, expected: [1, 2], replacement: [7, 7] }
  second = Patch { at: 1, expected: [9], replacement: [2] }
  expect Repair.patch([first, second]).apply([1, 2]) == [7, 2]
}
