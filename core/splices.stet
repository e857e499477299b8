// Replaces some of a description's bytes with others, and keeps its items' lengths true.

must not panic

import ./outline { Entry }

// Puts `bytes` in place of those from `at` to `end`.
pub data Splice { at: Size, end: Size, bytes: List<u8> }

// This group or report would be longer than the format allows.
pub data TooLong { container: Entry }

// Returns a splice for the length of each group or report whose size these ones change. One that's
// cut off goes on lacking as many bytes, so that a repair doesn't hide that fault.
pub fn lengths(description: [u8], splices: [Splice]) -> List<Splice> fails TooLong {
  claim if succeeds {
    every splice in result { is_length(splice, description) }
  }

  var found = List<Splice>()
  for entry in outline.walk(description, 0, description.size, enters_reports: true) {
    if entry.item.content is :group(_) | :report(_)
        and description.le16(entry.at + 1) is some(length) {
      change = growth(splices, entry)
      if change == 0 { continue }

      changed = u16.of(length + change) else fail TooLong { container: entry }
      found.push(Splice { at: entry.at + 1, end: entry.at + 3, bytes: copy changed.le_bytes()[..] })
    }
  }

  found
}

// How many bytes these splices add inside a group or a report. Replacing all of it doesn't count.
pub fn growth(splices: [Splice], container: Entry) -> i128 {
  var total: i128 = 0
  for splice in splices {
    if container.at < splice.at < container.at + container.item.size {
      total += splice.bytes.size - (splice.end - splice.at)
    }
  }

  total
}

// The splices may be in any order.
pub fn apply(description: [u8], splices: [Splice]) -> List<u8> {
  claim result == spliced(description, splices)

  var owners = Map<Int, Size>()
  for index, splice in splices {
    invariant every i: Int { owners.get(i) == owner_of(splices[..index], i) }

    for at in splice.at..splice.end {
      invariant every i: Int {
        owners.get(i) == if splice.at <= i < at { index } else { owner_of(splices[..index], i) }
      }

      owners[at] = index
    }
  }

  var written = List<u8>()
  for at, byte in description {
    invariant written == range_list(0, at).flat_map(i => fate(description, splices, i))

    match owners.get(at) {
      none => written.push(byte)
      some(index) => if splices[index].at == at { written.extend(splices[index].bytes) }
    }
  }

  written
}

pub spec fn spliced(description: [u8], splices: [Splice]) -> [u8] {
  range_list(0, description.size).flat_map(at => fate(description, splices, at))
}

// What the byte at this offset becomes.
pub spec fn fate(description: [u8], splices: [Splice], at: Int) -> [u8] {
  index = owner_of(splices, at) else return description.slice(at, at + 1) else []
  if splices[index].at == at { splices[index].bytes } else { [] }
}

// The last splice that covers this offset.
pub spec fn owner_of(splices: [Splice], at: Int) -> Int? {
  claim if result is some(index) {
    0 <= index < splices.size and splices[index].at <= at < splices[index].end
  }

  claim every i, splice in splices {
    if splice.at <= at < splice.end { result is some(index) and i <= index }
  }

  last = try splices.last()
  if last.at <= at < last.end {
    splices.size - 1
  } else {
    owner_of(splices[..splices.size - 1], at)
  }
}

// Says whether a splice puts two bytes in place of a group's or a report's length.
pub spec fn is_length(splice: Splice, description: [u8]) -> Bool {
  splice.bytes.size == 2
    and splice.end == splice.at + 2
    and any entry in outline.walk(description, 0, description.size, enters_reports: true) {
      entry.item.content is :group(_) | :report(_) and splice.at == entry.at + 1
    }
}
