// Replaces some of a description's bytes with others, and keeps its items' lengths true.

must not panic

import ./outline { Entry }

// Puts `bytes` in place of those from `at` to `end`.
pub data Splice { at: Size, end: Size, bytes: List<u8> }

// This group or report would be longer than the format allows.
pub data TooLong { container: Entry }

// Returns a splice for the length of each group or report whose size these ones change. One that's
// cut off goes on lacking as many bytes, so that a repair doesn't hide that fault.
pub fn lengths(description: [u8], splices: [Splice]) -> List<Splice> fails TooLong {
  var found = List<Splice>()
  for entry in outline.walk(description, 0, description.size, enters_reports: true) {
    if entry.item.content is :group(_) | :report(_)
        and description.le16(entry.at + 1) is some(length) {
      change = growth(splices, entry)
      if change == 0 { continue }

      changed = u16.of(length + change) else fail TooLong { container: entry }
      found.push(Splice { at: entry.at + 1, end: entry.at + 3, bytes: copy changed.le_bytes()[..] })
    }
  }

  found
}

// How many bytes these splices add inside a group or a report. Replacing all of it doesn't count.
pub fn growth(splices: [Splice], container: Entry) -> i128 {
  var total: i128 = 0
  for splice in splices {
    if container.at < splice.at < container.at + container.item.size {
      total += splice.bytes.size - (splice.end - splice.at)
    }
  }

  total
}

// The splices may be in any order.
pub fn apply(description: [u8], splices: [Splice]) -> List<u8> {
  require every splice in splices { splice.end <= description.size }

  var owners = List<Size?>.filled(description.size, none)
  for index, splice in splices {
    for at in splice.at..splice.end { owners[at] = index }
  }

  var spliced = List<u8>()
  for at, byte in description {
    match owners[at] {
      none => spliced.push(byte)
      some(index) => if splices[index].at == at { spliced.extend(splices[index].bytes) }
    }
  }

  spliced
}
