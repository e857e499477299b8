// A generic driver for mice, keypads, pedals and other devices that describe their own reports.
// It compiles a device's description once, and then decodes each report without allocating.

pub module

import ./core/compiler
import ./core/decoder { Decoder }
import ./core/known_quirks as known
import ./core/layout { layout_for, max_report_size }
import ./core/listing { QuirkChoice }
import ./core/misfit { Misfit }
import ./core/outline
import ./core/placement { is_described }
import ./core/refusals { Refusals }
import ./device { Device, Identity }
import ./events { Button, Event, Outcome }
import ./problems { Problem }
import ./quirks { Quirk, choose, is_for, wins }

pub const known_quirks: List<Quirk> = known.all

// A faulty device could send a description forever. This is as much as one group can hold.
const default_max_description_size = 3 + 0xffff

// Each poll has to clear its buffer, so it only uses the largest for a device that needs more than
// this.
const usual_buffer_size = 64

pub type AttachError = unplugged | description_too_long(Size)

AttachError is Shown {
  fn text(self) -> Text {
    match self {
      :unplugged => "the device was unplugged before it had described itself"
      :description_too_long(limit) =>
        "the description is over max_description_size, which is {limit} bytes"
    }
  }
}

// The driver of one device, from when it's plugged in until it's unplugged.
pub type Driver {
  pub readonly identity: Identity,
  pub readonly problems: List<Problem>,  // This is empty if the device was fully understood.
  choice: Box<QuirkChoice>?,
  description: List<u8>,  // After any repair. It's smaller than the layouts that the listing needs.
  internal readonly decoder: Decoder,
  has_long_reports: Bool,

  // This is boxed because it's large, and good reports never need it.
  internal readonly refusals: Box<Refusals> = Box.of(Refusals()),
}
  // A call sends one event for each button that it changes, and none for any other.
  claim every method {
    if (old self).is_sound() { @is_sound() and @decoder.follows(old @decoder) }
  }

// This is true of a new driver, and every call keeps it true.
internal spec fn Driver.is_sound(self) -> Bool {
  @decoder.is_sound() and every id: u8 {
    if @decoder.layout(id) is some(layout) {
      layout.id == id
        and is_described(layout, @description)
        and (@decoder.axes.has_table() or not layout.has_position())
        and (@has_long_reports or 1 + layout.size <= usual_buffer_size)
    }
  }
}

// Fetches the description of the current Device, and makes its driver.
pub fn attach(
  quirks: [Quirk] = known_quirks,
  max_description_size: Size = default_max_description_size,
) -> Driver fails AttachError uses device.Device {
  claim never panics
  claim terminates

  // It only says that a device has gone if it has.
  claim if fails :unplugged {
    Device.identify returned :unplugged or Device.read_description returned :unplugged
  }

  // The driver is made for this device, with the caller's whole table of quirks.
  claim if succeeds {
    any Driver.new returned driver { identical(result, driver) }
  }

  claim before Driver.new(found, _, quirk_table) {
    Device.identify returned :found(found) and quirk_table == quirks
  }

  // A device that stays plugged in gets the replacement that wins for it, whatever it sends.
  claim after Device.identify returned :found(found) {
    Device.read_description returned :unplugged or every at, quirk in quirks {
      if wins(at, quirks, found) and quirk.repair is :replace(replacement) {
        succeeds and result.description == replacement
      }
    }
  }

  :found(identity) = Device.identify() else fail :unplugged

  // A description that's going to be replaced isn't fetched, since its fault may be that it's too
  // long.
  if choose(quirks, identity) is some(winner) and quirks[winner].repair is :replace(_) {
    return Driver(identity, [], quirks)
  }

  var description = List<u8>()
  loop {
    decreases max_description_size - description.size

    :chunk(chunk) = Device.read_description(description.size) else fail :unplugged
    if chunk.is_empty() { return Driver(identity, description, quirks) }
    if description.size + chunk.size > max_description_size {
      fail :description_too_long(max_description_size)
    }

    description.extend(chunk)
  }
}

// Repairs and compiles a description. Whatever isn't understood is left out, and is in `problems`.
pub fn Driver.new(identity: Identity, description: [u8], quirks: [Quirk] = known_quirks) -> Driver {
  claim never panics
  claim terminates
  claim result.is_sound(), every button: Button { not result.is_held(button) }
  claim result.identity == identity, not result.decoder.is_unplugged
  claim result.refusals.too_short.count == 0, result.refusals.unknown_id.count == 0

  // It decodes by the layouts that its listing shows, and has all of the compiler's problems.
  claim if compiler.compile(result.description) returns compiled {
    (every id: u8 {
      result.decoder.layout(id) == layout_for(compiled.layouts, id)
    }) and every problem in compiled.problems { result.problems.has(problem) }
  }

  // The winning quirk is applied whole. If it doesn't fit, or none matches, nothing is changed.
  claim every at, quirk in quirks {
    if wins(at, quirks, identity) {
      result.description
        == if quirk.repair.fits(description) {
          quirk.repair.applied(description)
        } else {
          description
        }
    }
  }

  claim result.description == description or any quirk in quirks { is_for(quirk.target, identity) }

  var repaired = copy description, problems = List<Problem>()
  var choice: Box<QuirkChoice>? = none
  if choose(quirks, identity) is some(winner) {
    var misfit: Misfit? = none
    {
      repaired = quirks[winner].repair.attempt(description)
    } catch failure {
      problems.push(failure.problem())
      misfit = failure
    }

    outranked = outranked_names(quirks, winner, identity)
    choice = Box.of(QuirkChoice { winner: quirks[winner].name, outranked, misfit })
  }

  compiled = compiler.compile(repaired)
  Driver {
    identity,
    problems: problems + compiled.problems,
    choice,
    description: repaired,
    has_long_reports: compiled.layouts.any(layout => layout.size >= usual_buffer_size),
    decoder: Decoder(compiled.layouts),
  }
}

// Decodes the current Device's next report, or returns none if it has none waiting. If the device
// has gone, this releases its buttons and returns `:unplugged`, as does every later call.
pub inline fn Driver.poll(edit self, emit: fn(Event)) -> Outcome? uses device.Device {
  // Any report now would be from another device, and belongs to that one's driver.
  if @decoder.is_unplugged { return :unplugged }
  if @has_long_reports { return @poll_long(emit) }

  var buffer = [u8(0); usual_buffer_size]
  @poll_into(edit buffer, emit)
}

fn Driver.poll_long(edit self, emit: fn(Event)) -> Outcome? {
  var buffer = [u8(0); max_report_size]
  @poll_into(edit buffer, emit)
}

inline fn Driver.poll_into(edit self, edit buffer: [u8], emit: fn(Event)) -> Outcome? {
  match Device.read_report(edit buffer) {
    :received(size) => @decode(buffer.first_items(size), emit)
    :idle => none
    :unplugged => {
      @unplug(emit)
      :unplugged
    }
  }
}

// Calls `emit` with a report's movements, then its releases, and then its presses. The report
// starts with its id.
pub inline fn Driver.decode(edit self, report: [u8], emit: fn(Event)) -> Outcome {
  // Only the report's size and its marker decide the outcome, and its movements are its fields'.
  claim @decoder.has_decoded(old @decoder, report, result)
  claim if (old self).is_sound() { @decoder.has_noted(old @decoder, report, result) }
  claim @refusals.follows(old @refusals, report, result)

  outcome = @decoder.decode(report, emit)
  @refusals.record(report, outcome)
  outcome
}

// Releases every held button. Later reports are refused, so a device that comes back needs a new
// driver.
pub fn Driver.unplug(edit self, emit: fn(Event)) { @decoder.unplug(emit) }

pub fn Driver.is_held(self, button: Button) -> Bool { @decoder.is_held(button) }

// Says which quirk was chosen, what each report's bits mean, what was left out and why, and which
// reports have been refused. Each "byte N" is an offset in the repaired description. A text quirk
// can move items, so take a Patch's offsets from the listing of a driver that has no quirks.
pub fn Driver.listing(self) -> Text {
  listing.text(@identity, @choice, compiler.compile(@description), @refusals)
}

// Gives the description, after any repair, in the words of a table of quirks. It has a line for
// each id's first report, even one that's left out.
pub fn Driver.outline(self) -> Text {
  claim never panics
  claim terminates

  outline.text(@description)
}

fn outranked_names(quirks: [Quirk], winner: Size, identity: Identity) -> List<Text> {
  var outranked = List<Text>()
  for at, quirk in quirks {
    if at != winner and quirk.target.matches(identity) { outranked.push(quirk.name) }
  }

  outranked
}
