// Reads a dump one row at a time, and keeps little more than that row in memory.
import io
import json
import ./bad_plan { BadPlan }
import ./encoding { Encoding }
import ./framing { Record }
import ./plan { Plan }
import ./syntax { Syntax, byte_order_mark }

// Rows and lines are counted from 1. A header has a line, but isn't a row.
pub data Row { number: Int, line: Int, record: Record, is_past_end: Bool }

pub data WrongHeader { message: Text }
pub data RecordTooLong { line: Int, max_bytes: Int }

pub unique type Dump {
  // The byte-order mark and the header, as far as the dump has them.
  pub readonly preamble: List<u8> = [],
  reader: io.Reader,
  file: DumpFile?,
  syntax: Syntax,
  pub readonly max_record_bytes: Int,
  is_exhausted: Bool = false,
  is_past_end: Bool = false,
  pub readonly row_count: Int = 0,
  line: Int = 1,
}

type DumpFile { origin: Origin, at_start: io.Stat }
type Origin = named(Path) | redirected(io.File)

// Returns none for a pipe.
fn DumpFile.at(path: Path) -> DumpFile? {
  at_start = try io.stat(path)
  if at_start.kind is :file { DumpFile { origin: :named(path), at_start } } else { none }
}

// A reader stops at the size that the file had at first, so a dump that's still being copied would
// seem to be complete.
fn DumpFile.check_unchanged(self) {
  match @origin {
    :named(path) => if io.stat(path) != @at_start { fail io.error(path, :changed) }
    :redirected(file) => if file.stat() != @at_start { fail file.error(:changed) }
  }
}

fn open_input(path: Path?) -> (io.Reader, DumpFile?) {
  if path is some(named) {
    file = DumpFile.at(named)
    return (io.reader(named), file)
  }

  redirected = io.open_stdin() else return (io.stdin(), none)
  at_start = redirected.stat()
  (redirected.reader(), DumpFile { origin: :redirected(redirected), at_start })
}

// Reads standard input if there's no path.
pub fn Dump.open(path: Path?, plan: Plan, max_record_bytes: Int) -> Dump {
  (reader, file) = open_input(path)
  var dump = Dump { reader, file, syntax: plan.source.syntax, max_record_bytes }
  dump.read_bom(plan.source.encoding)
  if dump.syntax.has_header { dump.read_header(plan) }
  dump
}

fn Dump.read_bom(edit self, encoding: Encoding) {
  match @syntax.skips_bom {
    some(false) => {}  // A mark is part of the first value.
    some(true) if encoding.is_subset_of_utf8() => @skip_bom()
    some(true) => @refuse_bom(
      "the source is {encoding.name_in_plan}, but the dump starts with UTF-8's byte-order mark. "
        + "Change the encoding, or set skips_bom to false if that's data"
    )
    none => @refuse_bom(
      "the dump starts with UTF-8's byte-order mark. "
        + "Set the source's skips_bom to true to skip it, or to false if it's data"
    )
  }
}

fn Dump.starts_with_bom(edit self) -> Bool {
  _ = @reader.fill(byte_order_mark.size)
  @reader.buffered().starts_with(byte_order_mark)
}

fn Dump.refuse_bom(edit self, message: Str) {
  if @starts_with_bom() { fail BadPlan { message } }
}

fn Dump.skip_bom(edit self) {
  if not @starts_with_bom() { return }
  @reader.skip(byte_order_mark.size)
  @preamble.extend(byte_order_mark)
}

fn Dump.read_header(edit self, plan: Plan) {
  header = @read_row(row => {
    check_header(plan, row.record.fields)
    if row.record.may_be_cut_short(plan.source.syntax) {
      fail WrongHeader { message: "the dump ends inside its header, so it may be cut short" }
    }

    copy row.record.bytes
  })

  @preamble.append(header
    else fail WrongHeader { message: "the dump is empty, so it has no header" })
  @row_count = 0
}

// Columns in the wrong order would load without complaint, so the names have to match.
fn check_header(plan: Plan, fields: [[u8]]) {
  if fields.size != plan.columns.size {
    found = fields.size.with_noun("column", "columns")
    fail WrongHeader { message: "the header has {found}, but the plan has {plan.columns.size}" }
  }

  for index, column in plan.columns {
    mismatch = WrongHeader {
      message: "column {index + 1} of the header isn't {json.quote(column.name)}",
    }

    name = plan.source.read(:text(:unlimited), fields[index]) catch _ { fail mismatch }
    if name != :text(column.name) { fail mismatch }
  }
}

pub fn Dump.is_finished(self) -> Bool { @is_exhausted and @reader.buffered().is_empty() }

// Passes the next row to `handle`, and returns its result. Returns none after the last row.
pub fn Dump.read_row<T: Owned, E>(edit self, handle: fn(Row) -> T fails E) -> T? {
  claim if succeeds { @row_count == old @row_count + Int(result is not none) }
  claim if succeeds and result is none { @is_finished() }

  // However long a record is, no more of it is asked for than would show that it's too long.
  claim before io.Reader.fill(_, wanted) { wanted <= old @max_record_bytes + 1 }

  loop {
    record = framing.first_record(@syntax, @reader.buffered())
    size = record.bytes.size
    if size > @max_record_bytes {
      fail RecordTooLong { line: @line, max_bytes: @max_record_bytes }
    }

    if not record.has_line_end and not @is_exhausted {
      @read_more()
      continue
    }

    if size == 0 { return none }
    line = @line
    @line += record.bytes.count(byte => byte == '\n')

    // pg_dump puts blank lines after its end marker.
    if record.fields is [only]
        and not record.may_be_cut_short(@syntax)
        and (@syntax.is_end_marker(only) or (@is_past_end and only.is_empty())) {
      @is_past_end = true
      @reader.skip(size)
      continue
    }

    @row_count += 1
    handled = handle(Row { number: @row_count, line, record, is_past_end: @is_past_end })
    @reader.skip(size)
    return some(handled)
  }
}

// The record is scanned again from its start, so doubling keeps a long one's cost linear. One
// byte past the limit is enough to show that it's too long.
fn Dump.read_more(edit self) {
  wanted = min(2 * @reader.buffered().size, @max_record_bytes) + 1
  @is_exhausted = @reader.fill(wanted) < wanted
  if @is_exhausted and @file is some(file) { file.check_unchanged() }
}
