// Writes the diagnostic listing: what the driver made of a device, what it had to leave out, and
// which reports it has refused.

import ../device { Identity }
import ./bit_field { BitField }
import ./compiler { Compiled }
import ./layout { Extraction, Layout }
import ./misfit { Misfit }
import ./refusals { Refusals, Refused }

// The names of the quirks that matched a device, and why the winner didn't fit, if it didn't.
pub data QuirkChoice { winner: Text, outranked: List<Text>, misfit: Misfit? }

pub fn text(
  identity: Identity,
  choice: Box<QuirkChoice>?,
  compiled: Compiled,
  refusals: Refusals,
) -> Text {
  layouts = compiled.layouts
  misfit = choice?.misfit
  has_problems = misfit is not none or not compiled.problems.is_empty()

  var lines: List<Text> = ["Device {identity}: {verdict(layouts, has_problems)}"]
  if choice is some(quirks) {
    lines.push("Quirk chosen: {quirks.winner}")
    for name in quirks.outranked { lines.push("  in place of: {name}") }
  }

  for layout in layouts {
    lines.push(heading(layout))
    for extraction in layout.extractions {
      lines.push("  byte {extraction.source}: {bit_range(extraction.bits)} = {meaning(extraction)}")
    }
  }

  if has_problems { lines.push("Problems") }
  if misfit is some(failure) { lines.push("  {failure}") }
  for problem in compiled.problems { lines.push("  {problem}") }

  lines.extend(refused_section(refusals, layouts))
  lines.join("\n")
}

fn refused_section(refusals: Refusals, layouts: [Layout]) -> List<Text> {
  short = refusals.too_short
  unknown = refusals.unknown_id

  var lines = List<Text>()
  if short.count > 0 or unknown.count > 0 { lines.push("Refused reports") }
  if short.count > 0 {
    lines.push("  {short.count} too short, last: {short_report(short.last_bytes(), layouts)}")
  }

  if unknown.count > 0 {
    lines.push("  {unknown.count} with an unknown id, last: {unknown_report(unknown)}")
  }

  lines
}

fn short_report(report: [u8], layouts: [Layout]) -> Text {
  id = report.first() else return "empty"
  layout = layouts.first_where(each => each.id == id)
    else panic("a report that's too short has a known id")
  "{in_hex(report)} (size {report.size - 1}, not {layout.size})"
}

fn unknown_report(refused: Refused) -> Text {
  kept = refused.last_bytes()
  if kept.size == refused.last_size { return in_hex(kept) }
  "{in_hex(kept)} (first {kept.size} of {refused.last_size} bytes)"
}

fn in_hex(bytes: [u8]) -> Text { bytes.map(byte => byte.hex(2)).join(" ") }

fn verdict(layouts: [Layout], has_problems: Bool) -> Str {
  if not has_problems { return "fully understood" }
  if layouts.all(layout => layout.extractions.is_empty()) { return "not understood" }
  "partly understood"
}

fn heading(layout: Layout) -> Text {
  start = "Report {layout.id}, {Int(layout.size).with_noun("byte", "bytes")}"
  marker = layout.marker else return start
  "{start}, overflow marked by {marker.value} in {bit_range(marker.bits)}"
}

fn bit_range(bits: BitField) -> Text { numbered("bit", bits.offset, bits.width) }

fn meaning(extraction: Extraction) -> Text {
  bits = extraction.bits
  sign = if bits.is_signed { "signed" } else { "unsigned" }
  match extraction.meaning {
    :buttons(first) => {
      polarity = if bits.is_inverted { ", active low" } else { "" }
      "{first.page} {numbered("button", first.code, bits.width)}{polarity}"
    }
    :key(range) => "slot for a {range.page} button from {range.first} to {range.last}"
    :distance(axis) => "{axis} distance, {sign}"
    :reversed_distance(axis) => "{axis} distance, {sign}, reversed"
    :position(axis) if bits.is_inverted => "{axis} position, {sign}, reversed"
    :position(axis) => "{axis} position, {sign}"
  }
}

// For example, "bit 3" or "bits 3-7".
fn numbered(noun: Str, first: Int, count: Int) -> Text {
  if count == 1 { "{noun} {first}" } else { "{noun}s {first}-{first + count - 1}" }
}
