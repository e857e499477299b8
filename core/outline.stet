// Reads each report of a description as a row of parts: its size, its marker and then its fields.
// Unlike the compiler, it judges nothing, so it also reads what would be left out.

must not panic

import ./format { Item, ReportHeader }
import ./terms { Pattern, Term }

// The outline shows a part's words, and a line finds it by them and by nothing else.
pub data Part {
  at: Size,
  end: Size,
  words: Pattern?,   // An item that's cut off has none.
  page: u8? = none,  // That of a field's innermost group, if it's in any.
}

// Notes and the edges of groups aren't among its parts.
pub data Row { id: u8, at: Size, parts: List<Part> }

pub spec fn are_in_order(parts: [Part]) -> Bool {
  every j, later in parts {
    later.at < later.end and every i in 0..j { parts[i].end <= later.at }
  }
}

// `page` is that of the innermost group around the item, among those that the walk entered.
pub data Entry { at: Size, item: Item, page: u8? }

// A group or a report that the walk is inside.
type Scope { end: Size, page: u8? }

// Has a line for each row.
pub fn text(description: [u8]) -> Text {
  var lines = List<Text>()
  for row in rows(description) {
    patterns = row.parts.filter_map(part => part.words)
    lines.push("report {row.id}: {patterns.map(pattern => "{pattern}").join(", ")}")
  }

  lines.join("\n")
}

// Returns the first report with each id, in order.
pub fn rows(description: [u8]) -> List<Row> {
  claim every row in result { are_in_order(row.parts) }

  var found = List<Row>(), is_id_taken = [false; 256]
  for entry in walk(description, 0, description.size, enters_reports: true) {
    if entry.item.content is :report(header) and not replace(edit is_id_taken[header.id], true) {
      found.push(read_row(description, entry, header))
    }
  }

  found
}

fn read_row(description: [u8], report: Entry, header: ReportHeader) -> Row {
  require report.item.own_size <= report.item.size
  require report.at + report.item.size <= description.size
  claim if report.item.own_size == 9 { are_in_order(result.parts) }

  size_at = report.at + format.report_size_offset
  items_at = report.at + report.item.own_size
  var parts: List<Part> = [
    Part { at: size_at, end: size_at + 1, words: :term(:size(header.size)) },
    Part { at: size_at + 1, end: items_at, words: :term(Term.of_marker(header)) },
  ]

  for entry in walk(description, items_at, report.at + report.item.size, enters_reports: false) {
    if entry.item.content is :group(_) | :note { continue }

    (at, end) = (entry.at, entry.at + entry.item.size)
    words = words_for(entry.item)
    parts.push(Part { at, end, words, page: entry.page else report.page })
  }

  Row { id: header.id, at: report.at, parts }
}

fn words_for(item: Item) -> Pattern? {
  if item.is_cut_off { return none }
  if Term.of_item(item) is some(term) { :term(term) } else { :item(item.tag) }
}

// Returns the items from `start` to `end` in order, with those that are inside groups, and also
// those inside reports if it `enters_reports`.
pub fn walk(description: [u8], start: Size, end: Size, enters_reports: Bool) -> List<Entry> {
  require end <= description.size
  claim every entry in result {
    0 < entry.item.own_size <= entry.item.size
      and entry.at + entry.item.size <= description.size
      and if entry.item.content is :report(_) { entry.item.own_size == 9 }
  }

  claim every j, later in result {
    start <= later.at and every i in 0..j {
      enters_reports
        or result[i].item.content is :group(_)
        or result[i].at + result[i].item.size <= later.at
    }
  }

  // The scopes are on the heap, so that no depth can overflow the stack.
  var entries = List<Entry>(), scopes: List<Scope> = [Scope { end, page: none }], at = start
  while scopes.last() is some(scope) {
    invariant every each in scopes { each.end <= description.size }
    decreases (max(description.size - at, 0), scopes.size)

    if at >= scope.end {
      _ = scopes.pop()
      continue
    }

    item = format.read_item(description[at..scope.end])
    entries.push(Entry { at, item, page: scope.page })
    if item.content is :group(_) or (enters_reports and item.content is :report(_)) {
      page: u8? = if item.content is :group(own) { own } else { scope.page }
      scopes.push(Scope { end: at + item.size, page })
      at += item.own_size
    } else {
      at += item.size
    }
  }

  entries
}
