// Writes the diagnostic listing: what the driver made of a device, and what it had to leave out.

import ../device { Identity }
import ../problems { Problem }
import ./bit_field { BitField }
import ./layout { Extraction, Layout }
import ./lines { Misfit }

// The names of the quirks that matched a device, and the winner's line that didn't fit, if any.
pub data QuirkChoice { winner: Text, outranked: List<Text>, misfit: Misfit? = none }

pub fn text(
  identity: Identity,
  choice: Box<QuirkChoice>?,
  layouts: [Layout],
  problems: [Problem],
) -> Text {
  var lines: List<Text> = ["Device {identity}: {verdict(layouts, problems)}"]
  if choice is some(quirks) {
    lines.push("Quirk chosen: {quirks.winner}")
    for name in quirks.outranked { lines.push("  in place of: {name}") }
  }

  for layout in layouts {
    lines.push(heading(layout))
    for extraction in layout.extractions {
      lines.push("  byte {extraction.source}: {bit_range(extraction.bits)} = {meaning(extraction)}")
    }
  }

  if not problems.is_empty() { lines.push("Problems") }
  for problem in problems {
    if problem.reason is :quirk_mismatch
        and choice is some(quirks)
        and quirks.misfit is some(misfit) {
      lines.push("  byte {problem.at}: {misfit}")
    } else {
      lines.push("  {problem}")
    }
  }

  lines.join("\n")
}

fn verdict(layouts: [Layout], problems: [Problem]) -> Str {
  if problems.is_empty() { return "fully understood" }
  if layouts.all(layout => layout.extractions.is_empty()) { return "not understood" }
  "partly understood"
}

fn heading(layout: Layout) -> Text {
  start = "Report {layout.id}, {Int(layout.size).with_noun("byte", "bytes")}"
  marker = layout.marker else return start
  "{start}, overflow marked by {marker.value} in {bit_range(marker.bits)}"
}

fn bit_range(bits: BitField) -> Text { numbered("bit", bits.offset, bits.width) }

fn meaning(extraction: Extraction) -> Text {
  bits = extraction.bits
  sign = if bits.is_signed { "signed" } else { "unsigned" }
  match extraction.meaning {
    :buttons(first) => {
      polarity = if bits.is_inverted { ", active low" } else { "" }
      "{first.page} {numbered("button", first.code, bits.width)}{polarity}"
    }
    :key(range) => "slot for a {range.page} button from {range.first} to {range.last}"
    :distance(axis) => "{axis} distance, {sign}"
    :reversed_distance(axis) => "{axis} distance, {sign}, reversed"
    :position(axis) if bits.is_inverted => "{axis} position, {sign}, reversed"
    :position(axis) => "{axis} position, {sign}"
  }
}

// For example, "bit 3" or "bits 3-7".
fn numbered(noun: Str, first: Int, count: Int) -> Text {
  if count == 1 { "{noun} {first}" } else { "{noun}s {first}-{first + count - 1}" }
}
