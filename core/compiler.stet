// Walks a nested description once, and flattens it into a layout for each report. It keeps whatever
// it can be sure of, and records a problem for each thing that it leaves out.

must not panic

import ../problems { Problem, Reason }
import ./bit_field { BitField, Width }
import ./fields { Place, bits_read }
import ./format { Field, Item, ReportHeader }
import ./layout { Layout, OverflowMarker, have_distinct_ids }
import ./placement { bits_between, field_at, is_described, is_item_at, width_of }

pub data Compiled { layouts: List<Layout>, problems: List<Problem> }

pub fn compile(description: [u8]) -> Compiled {
  claim terminates
  claim every layout in result.layouts { is_described(layout, description) }
  claim have_distinct_ids(result.layouts)

  var compiler = Compiler { description: proof_only(description) }
  var at: Size = 0
  loop {
    invariant every scope in compiler.scopes { scope.end <= description.size }
    invariant compiler.description == description, compiler.is_right(), compiler.has_counted_to(at)
    decreases (description.size - at, compiler.scopes.size)

    end = compiler.scopes.last()?.end else description.size
    if at < end {
      prove is_item_at(format.read_item(description[at..end]), description, at)
      at += compiler.accept(format.read_item(description[at..end]), at)
    } else {
      scope = compiler.scopes.pop() else break
      compiler.leave(scope)
    }
  }

  if compiler.layouts.is_empty() { compiler.record(0, :no_reports) }
  compiler.problems.sort_by(problem => problem.at)
  Compiled { layouts: compiler.layouts, problems: compiler.problems }
}

type Compiler {
  description: ProofOnly<List<u8>>,
  scopes: List<Scope> = [],  // These are on the heap, so that no depth can overflow the stack.
  report: OpenReport? = none,
  is_id_taken: [Bool; 256] = [false; 256],
  layouts: List<Layout> = [],
  problems: List<Problem> = [],
}

// A group or a report that the walk is inside.
type Scope { at: Size, end: Int, page: u8?, is_report: Bool, is_cut_off: Bool }

type OpenReport { layout: Layout, next: NextField }
  claim if @next is :at_bit(bit) { @layout.is_free_from(bit) }

// Where a report's next field starts.
type NextField = at_bit(u16) | past_end | unknown_since(Size)

// Each layout so far is as the description says, and has an id of its own.
spec fn Compiler.is_right(self) -> Bool {
  have_distinct_ids(@layouts)
    and (every layout in @layouts {
      is_described(layout, @description) and @is_id_taken[layout.id]
    })
    and if @report is some(open) {
      is_described(open.layout, @description)
        and @is_id_taken[open.layout.id]
        and every layout in @layouts { layout.id != open.layout.id }
    }
}

// If the next field's place is known, it's just after all of the fields before `at`.
spec fn Compiler.has_counted_to(self, at: Int) -> Bool {
  if @report is some(open) and open.next is :at_bit(bit) {
    bits_between(@description, open.layout.source + 9, at) == Int(bit)
  }
}

spec fn Compiler.has_used(self, before: Compiler, item: Item, at: Int) -> Bool {
  @problems == before.problems and match item.content {
    :group(_) | :note => true
    :report(_) => before.report is none and @report is some(open) and open.layout.source == at
    :field(field) => @has_read(before, field)
    :unknown | :malformed | :backward_buttons(_) | :incomplete => false
  }
}

spec fn Compiler.has_read(self, before: Compiler, field: Field) -> Bool {
  bits = if field is :padding(_) { 0 } else { width_of(field) }
  before.report is some(was)
    and @report is some(now)
    and bits_read(now.layout) == bits_read(was.layout) + bits
}

spec fn Compiler.has_recorded(self, before: Compiler, at: Int) -> Bool {
  @problems.last() is some(problem)
    and problem.at == at
    and @problems == before.problems + [problem]
}

// Returns how many bytes to move on, which either enters the item or passes over it.
fn Compiler.accept(edit self, item: Item, at: Size) -> Size {
  claim if is_item_at(item, @description, at)
      and (old self).is_right()
      and (old self).has_counted_to(at) {
    @is_right() and @has_counted_to(at + result)
  }

  // An item is either used whole, or has a problem to say that it wasn't.
  claim @has_used(old self, item, at) or @has_recorded(old self, at)

  // A field that fits in its report never costs the later ones their places, even if it's left out.
  claim if item.content is :field(field)
      and old @report is some(before)
      and before.next is :at_bit(start)
      and start + width_of(field) <= 8 * before.layout.size {
    @report is some(open) and open.next is :at_bit(end) and end == start + width_of(field)
  }

  proof if @report is some(open) {
    placement.one_more_item(@description, open.layout.source + 9, at)
  }

  match item.content {
    :group(page) => return @enter(item, at, page)
    :report(header) => if @open_report(header, at) { return @enter(item, at, @page()) }
    :field(field) => @add_field(field, at) catch reason { @record(at, reason) }
    :note => {}
    :unknown => @lose_place(at, :unknown_item(item.tag))
    :malformed | :backward_buttons(_) => @lose_place(at, :malformed_item(item.tag))
    :incomplete => @lose_place(at, :cut_off)
  }

  item.size
}

fn Compiler.enter(edit self, item: Item, at: Size, page: u8?) -> Size {
  is_report = item.content is :report(_)
  @scopes.push(Scope { at, end: at + item.size, page, is_report, is_cut_off: item.is_cut_off })
  item.own_size
}

fn Compiler.leave(edit self, scope: Scope) {
  if scope.is_cut_off { @lose_place(scope.at, :cut_off) }
  if scope.is_report and @report.take() is some(report) {
    bits = 8 * u16(report.layout.size)
    if report.next is :at_bit(used) and used < bits {
      @record(scope.at, :undescribed_bits(bits - used))
    }

    @layouts.push(report.layout)
  }
}

fn Compiler.page(self) -> u8? { (try @scopes.last()).page }

// Returns false if the report has to be left out.
fn Compiler.open_report(edit self, header: ReportHeader, at: Size) -> Bool {
  // Even a report that's left out keeps its id. The device still sends it, and a later report's
  // layout would misread its fields and miss its overflows.
  is_repeat = replace(edit @is_id_taken[header.id], true)
  layout = @new_layout(header, at, is_repeat) catch reason {
    @lose_place(at, reason)
    return false
  }

  @report = OpenReport { layout, next: :at_bit(0) }
  true
}

fn Compiler.new_layout(self, header: ReportHeader, at: Size, is_repeat: Bool) -> Layout
    fails Reason {
  if @report is not none { fail :nested_report(header.id) }
  if is_repeat { fail :duplicate_report(header.id) }
  if header.marker_width == 0 { return Layout(header.id, header.size, none, at) }

  // Without its marker, an overflow would pass for a real report, and release the held buttons.
  marker = usable_marker(header) else fail :unusable_marker(header.id)
  Layout(header.id, header.size, marker, at)
}

fn usable_marker(header: ReportHeader) -> OverflowMarker? {
  bits = BitField { offset: header.marker_offset, width: try Width.of(header.marker_width) }
  if not bits.fits(header.size) or Int(header.marker_value) >= 1 << bits.width { return none }
  OverflowMarker { bits, value: header.marker_value }
}

// A field that isn't understood still takes its bits, so that the later ones stay in place.
fn Compiler.add_field(edit self, field: Field, at: Size) fails Reason {
  claim if field_at(@description, at) == field
      and (old self).is_right()
      and (old self).has_counted_to(at) {
    @is_right()
  }

  claim @problems == old @problems
  claim if succeeds { @has_read(old self, field) }
  claim if @report is some(open) and open.next is :at_bit(end) {
    old @report is some(before)
      and before.next is :at_bit(start)
      and end == start + width_of(field)
      and open.layout.source == before.layout.source
  }

  page = @page()
  edit report = @report else fail :outside_report
  offset = match report.next {
    :at_bit(bit) => bit
    :past_end => fail :past_end(report.layout.size)
    :unknown_since(cause) => fail :place_unknown(cause)
  }

  end = Int(offset) + fields.bit_count(field)
  if end > 8 * Int(report.layout.size) {
    report.next = :past_end
    fail :past_end(report.layout.size)
  }

  report.next = :at_bit(u16(end))
  fields.add(edit report.layout, field, Place { source: at, offset, page })
}

// Records an item that may take any number of bits. Guessing where the report's later fields start
// could turn a movement into key presses, so they're all left out.
fn Compiler.lose_place(edit self, at: Size, reason: Reason) {
  @record(at, reason)
  if edit @report is some(report) and report.next is :at_bit(_) { report.next = :unknown_since(at) }
}

fn Compiler.record(edit self, at: Size, reason: Reason) { @problems.push(Problem { at, reason }) }
