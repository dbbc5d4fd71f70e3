// Takes one record from the source's dialect to the destination's, or says why it has to be held.
// Nothing that's written is trusted: it's read back as the destination would read it.
import ./column { Change, Column }
import ./column_type { ColumnType, Length }
import ./dialect { Dialect }
import ./framing { Record, is_whole_field }
import ./plan { Plan }
import ./problem { Problem }
import ./spec/fitting { can_store, is_fair_change, is_all_zero_date, is_within_limits }
import ./spec/spelling { can_spell_anything }
import ./spec/zoning { is_same_instant, is_zoned }
import ./syntax { Syntax, byte_order_mark }
import ./value { Value }

part proofs/bridge

// A field for the destination, and what its column's rules did to the value, in order.
pub data Converted { field: List<u8>, changes: List<Change> = [] }

// A problem with the record as a whole has no column.
pub data Finding { column: Size?, problem: Problem }

pub type Verdict = loadable(record: List<u8>, values: List<Converted>) | held(List<Finding>)

// The destination stores the value that the source held. Or else it couldn't, or a zone applies,
// and then any change is on record, and it stores what the column's rules name.
spec fn is_faithful(plan: Plan, column: Column, field: [u8], converted: Converted) -> Bool {
  plan.source.read(column.column_type, field) returns original
    and plan.destination.read(column.column_type, converted.field) returns loaded
    and if converted.changes.is_empty() and not is_zoned(column.zones, original) {
      loaded == original and can_store(column, plan.destination, loaded)
    } else {
      is_fair_change(column, plan.destination, converted.changes, original, loaded)
    }
}

// The value's field reads back, and none of its later lines is the end marker.
spec fn is_writable(destination: Dialect, column_type: ColumnType, value: Value) -> Bool {
  destination.write(value) returns field
    and is_whole_field(destination.syntax, field)
    and not (field.cut('\n') is (_, some(rest)) and destination.syntax.has_end_marker_line(rest))
    and destination.read(column_type, field) returns loaded
    and loaded == value
}

// A loader would take part of this record for the end marker, or for a byte-order mark.
spec fn misleads_loader(syntax: Syntax, bytes: [u8]) -> Bool {
  syntax.has_end_marker_line(bytes)
    or (syntax.skips_bom == true and bytes.starts_with(byte_order_mark))
}

pub fn convert(plan: Plan, record: Record) -> Verdict {
  claim if result is :loadable(bytes, values) {
    values.size == plan.columns.size
      and record.fields.size == plan.columns.size
      and splits_into(plan.destination.syntax, bytes, values)
      and every at in 0..values.size {
        is_faithful(plan, plan.columns[at], record.fields[at], values[at])
      }
  }

  // A row that may have been cut short is never loaded.
  claim if result is :loadable(..) {
    record.has_line_end or plan.source.syntax.last_line_end_optional
  }

  // A CR that may be part of the line end is neither kept nor dropped, but holds its value.
  claim if record.ends_in_doubtful_cr(plan.source.syntax)
      and record.fields.size == plan.columns.size {
    result is :held(findings)
      and findings.any(
        finding => finding.column == plan.columns.size - 1 and finding.problem is :stray_line_break
      )
  }

  // No row is held without a reason.
  claim if result is :held(findings) { findings.size > 0 }

  // Every value that can't cross is named, and not just the first.
  claim if record.has_line_end and record.fields.size == plan.columns.size {
    every at in 0..plan.columns.size {
      if convert_field(plan, record, at) fails {
        result is :held(findings) and findings.any(finding => finding.column == at)
      }
    }
  }

  // No good value is blamed.
  claim if result is :held(findings) {
    every finding in findings {
      if finding.column is some(at) {
        at < plan.columns.size and at < record.fields.size and convert_field(plan, record, at) fails
      }
    }
  }

  // A whole record of good values is loadable, unless its bytes would mislead the loader.
  claim if record.has_line_end
      and record.fields.size == plan.columns.size
      and plan.columns.size > 0
      and can_spell_anything(plan.destination.syntax)
      and every at in 0..plan.columns.size { convert_field(plan, record, at) succeeds } {
    result is :loadable(..)
      or any framing.join(_, _) returned bytes { misleads_loader(plan.destination.syntax, bytes) }
  }

  if record.may_be_cut_short(plan.source.syntax) { return hold_for(:no_line_end) }
  if record.fields.size != plan.columns.size { return hold_for(:wrong_field_count) }

  var values = List<Converted>(), findings = List<Finding>()
  values.reserve(plan.columns.size)
  for index in 0..plan.columns.size {
    invariant if findings.is_empty() {
      values.size == index and every at in 0..index {
        is_faithful(plan, plan.columns[at], record.fields[at], values[at])
      }
    }

    invariant every value in values { is_whole_field(plan.destination.syntax, value.field) }

    converted = convert_field(plan, record, index) catch problem {
      findings.push(Finding { column: index, problem })
      continue
    }

    values.push(converted)
  }

  if not findings.is_empty() { return :held(findings) }
  bytes = assemble(plan.destination.syntax, values) catch problem { return hold_for(problem) }
  :loadable(bytes, values)
}

pub fn hold_for(problem: Problem) -> Verdict { :held([Finding { column: none, problem }]) }

// Returns what each chunk starts with, which is nothing unless the destination has a header.
pub fn header(plan: Plan) -> List<u8> {
  if not plan.destination.syntax.has_header { return [] }
  names = plan.columns.map(column => Converted {
    field: write_checked(plan.destination, :text(:unlimited), :text(column.name)),
  })

  assemble(plan.destination.syntax, names)
}

// Converts a value where it stands, since the last one may run into the line end.
fn convert_field(plan: Plan, record: Record, at: Size) -> Converted {
  require at < plan.columns.size, at < record.fields.size

  // A field is refused just if its value is, or it ends in a CR that's in doubt.
  claim fails
    == ((convert_value(plan, plan.columns[at], record.fields[at]) fails)
      or (at == plan.columns.size - 1 and record.ends_in_doubtful_cr(plan.source.syntax)))

  is_last = at == plan.columns.size - 1
  if is_last and record.ends_in_doubtful_cr(plan.source.syntax) { fail Problem.stray_line_break }
  convert_value(plan, plan.columns[at], record.fields[at])
}

fn convert_value(plan: Plan, column: Column, field: [u8]) -> Converted {
  proved require plan.has_column(column)

  claim if succeeds { is_faithful(plan, column, field, result) }
  claim if succeeds { is_whole_field(plan.destination.syntax, result.field) }

  // No value is refused that the destination can store and spell, unless a zone applies.
  claim if plan.source.read(column.column_type, field) returns original
      and can_store(column, plan.destination, original)
      and not is_zoned(column.zones, original)
      and is_writable(plan.destination, column.column_type, original) {
    succeeds
  }

  // Nor is one that a rule or a zone has made fit.
  claim if plan.source.read(column.column_type, field) returns original
      and column.fit(plan.destination, original) returns :changed(_, changed)
      and is_writable(plan.destination, column.column_type, changed) {
    succeeds
  }

  value = plan.source.read(column.column_type, field)
  match column.fit(plan.destination, value) {
    :exact => Converted { field: write_checked(plan.destination, column.column_type, value) }
    :changed(changes, changed) => Converted {
      field: write_checked(plan.destination, column.column_type, changed),
      changes,
    }
  }
}

fn write_checked(destination: Dialect, column_type: ColumnType, value: Value) -> List<u8> {
  claim if succeeds {
    destination.read(column_type, result) returns loaded and loaded == value
  }

  claim succeeds == is_writable(destination, column_type, value)

  field = destination.write(value)
  if not framing.is_one_field(destination.syntax, field) { fail Problem.unwritable }

  // A field's first line is shared with the fields before it, so `assemble` looks at that one.
  if field.cut('\n') is (_, some(rest)) and destination.syntax.has_end_marker_line(rest) {
    fail Problem.ends_the_data
  }

  loaded = destination.read(column_type, field) catch problem {
    fail if problem is :unreadable { Problem.reads_back_changed } else { Problem.unwritable }
  }

  if loaded == value { return field }
  fail if loaded is :missing { Problem.becomes_missing } else { Problem.reads_back_changed }
}

fn assemble(syntax: Syntax, values: [Converted]) -> List<u8> {
  spec can_join = can_spell_anything(syntax)
    and values.size > 0
    and every converted in values { is_whole_field(syntax, converted.field) }
  claim if fails and can_join {
    any framing.join(_, _) returned bytes { misleads_loader(syntax, bytes) }
  }

  claim if succeeds { splits_into(syntax, result, values) }

  bytes = framing.join(syntax, values.map(converted => converted.field[..]))
  proof if can_join {
    framing.joined_fields_split(syntax, values.map(converted => converted.field[..]), bytes)
  }

  if not splits_into(syntax, bytes, values) { fail Problem.unwritable }
  if syntax.has_end_marker_line(bytes) { fail Problem.ends_the_data }

  // Any record may come first in a chunk.
  if syntax.skips_bom == true and bytes.starts_with(byte_order_mark) {
    fail Problem.reads_back_changed
  }

  bytes
}

// Whether the bytes are one whole record, with just these fields.
fn splits_into(syntax: Syntax, bytes: [u8], values: [Converted]) -> Bool {
  record = framing.first_record(syntax, bytes)
  if not record.has_line_end or record.bytes.size != bytes.size { return false }
  if record.fields.size != values.size { return false }
  every at in 0..values.size { record.fields[at] == values[at].field }
}
