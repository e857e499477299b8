// Counts the reports that a driver has refused, and keeps the latest for each reason.

must not panic

import ../events { Outcome }
import ./layout { max_report_size }

pub type Refusals {
  pub readonly too_short: Refused = Refused {},
  pub readonly unknown_id: Refused = Refused {},
}

// The reports that were refused for one reason. Decoding never allocates, so a report that's longer
// than any description could declare has only its start kept.
pub type Refused {
  pub readonly count: u64 = 0,
  pub readonly last_size: Size = 0,  // This includes the id, and any bytes that weren't kept.
  buffer: [u8; max_report_size] = [0; max_report_size],
}

// Says that a report has been counted under its own reason if it was refused, and under no other.
pub spec fn Refusals.follows(self, before: Refusals, report: [u8], outcome: Outcome) -> Bool {
  @too_short.follows(before.too_short, report, outcome is :too_short)
    and @unknown_id.follows(before.unknown_id, report, outcome is :unknown_id)
}

spec fn Refused.follows(self, before: Refused, report: [u8], is_counted: Bool) -> Bool {
  if not is_counted { return self == before }
  @count == min(before.count + 1, u64.max_value())
    and @last_size == report.size
    and @last_bytes() == report[..min(report.size, 256)]
}

pub fn Refusals.new() -> Refusals { Refusals {} }

pub inline fn Refusals.record(edit self, report: [u8], outcome: Outcome) {
  match outcome {
    :too_short => @too_short.add(report)
    :unknown_id => @unknown_id.add(report)
    :decoded | :overflow | :unplugged => {}
  }
}

pub fn Refused.last_bytes(self) -> [u8] { @buffer.first_items(@last_size) }

fn Refused.add(edit self, report: [u8]) {
  claim @follows(old self, report, is_counted: true)

  // Decoding can't be allowed to panic, though at a report a nanosecond the limit is 584 years off.
  @count = @count.saturating_add(1)

  kept = report.first_items(max_report_size)
  @buffer[..kept.size].copy_from(kept)
  @last_size = report.size
}
