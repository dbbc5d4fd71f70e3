// The promises about any converted value that follow from the bridge's claims.
part of bridge

// Whatever the dialects and the rules, a value arrives as missing only if it was missing, or was a
// zero date whose column says so, and as an empty string only if it was one. So no other text, such
// as a marker's, can arrive as either. A missing value that's filled in is never a marker's text.
pub proof fn missing_and_empty_stay_distinct(plan: Plan, column: Column, field: [u8]) {
  require plan.has_column(column)

  claim if convert_value(plan, column, field) returns converted {
    plan.source.read(column.column_type, field) returns original
      and plan.destination.read(column.column_type, converted.field) returns loaded
      and (loaded is :missing)
        == ((original is :missing and column.if_missing is none)
          or (is_all_zero_date(original)
            and column.zero_date is some(:missing)
            and converted.changes is [:zero_replaced]))
      and loaded.is_empty_text() == original.is_empty_text()
      and not (original is :missing and is_empty_or_marker_text(plan, loaded))
  }
}

spec fn is_empty_or_marker_text(plan: Plan, value: Value) -> Bool {
  value is :text(text)
    and (text.size == 0
      or plan.source.syntax.null_markers.has(text)
      or plan.destination.syntax.null_markers.has(text))
}

pub proof fn nothing_changes_without_a_rule(plan: Plan, column: Column, field: [u8]) {
  require plan.has_column(column)
  require column.rounding is none, not column.may_truncate, column.zero_date is none
  require column.zones.source is none, column.zones.destination is none, column.if_missing is none

  claim if convert_value(plan, column, field) returns converted {
    plan.source.read(column.column_type, field) returns original
      and plan.destination.read(column.column_type, converted.field) returns loaded
      and loaded == original
      and can_store(column, plan.destination, loaded)
  }
}

// A missing value arrives as its own column's stand-in if there is one, with no other change. No
// other value is filled in.
pub proof fn only_missing_values_are_filled(plan: Plan, record: Record, at: Size) {
  require at < plan.columns.size

  spec column = plan.columns[at]
  claim if convert(plan, record) returns :loadable(_, values) {
    plan.source.read(column.column_type, record.fields[at]) returns original
      and plan.destination.read(column.column_type, values[at].field) returns loaded
      and if original is :missing and column.if_missing is some(stand_in) {
        loaded == stand_in and values[at].changes is [:filled]
      } else {
        not values[at].changes.has(:filled) and (original is not :missing or loaded is :missing)
      }
  }
}

pub proof fn a_zoned_time_keeps_its_instant(
  plan: Plan,
  column: Column,
  field: [u8],
  meant: Moment,
  taken: Moment,
) {
  require plan.has_column(column)

  claim if convert_value(plan, column, field) returns converted
      and plan.source.read(column.column_type, field) returns original
      and is_zoned(column.zones, original)
      and original is :stamp(_, exact)
      and plan.destination.read(column.column_type, converted.field) returns :stamp(_, loaded) {
    is_same_instant(column.zones, converted.changes, exact, loaded, meant, taken)
  }
}

// Whatever the plan, the database needn't round, cut or refuse what it reads from a loadable row.
pub proof fn loadable_values_keep_the_limits(plan: Plan, record: Record, at: Size) {
  require at < plan.columns.size

  spec database = plan.destination.database
  spec column_type = plan.columns[at].column_type
  claim if convert(plan, record) returns :loadable(_, values)
      and plan.destination.read(column_type, values[at].field) returns loaded {
    is_within_limits(plan.destination, column_type, loaded) and match (database, loaded) {
      (some(_), :stamp(_, stamp)) => stamp.fraction.size <= 6
      (some(:mysql), :number(number)) if column_type is :decimal(..) | :any_decimal =>
        number.scale <= 30 and number.whole_digit_count() + number.scale <= 65
      else => true
    }
  }
}

// With quotes or escapes, any text reads back from UTF-8, even if it's empty or spells a marker.
pub proof fn any_text_reads_back(destination: Dialect, length: Length, text: Text) {
  require can_spell_anything(destination.syntax), destination.encoding is :utf8

  claim is_whole_field(destination.syntax, destination.write(:text(text)))
  claim destination.read(:text(length), destination.write(:text(text))) == :text(text)

  field = destination.write(:text(text))
  framing.spelling_is_whole_field(destination.syntax, field, text)
}

// With a quote, LOAD DATA reads a bare NULL as missing, whatever markers the plan lists.
pub proof fn no_value_reaches_mysql_as_null(plan: Plan, value: Value) {
  require plan.destination.database == :mysql, plan.destination.syntax.quote is not none
  require value is not :missing

  claim if plan.destination.write(value) returns field { field != "NULL".bytes }
}

pub proof fn missing_reads_back(destination: Dialect, column_type: ColumnType) {
  require destination.syntax.null_markers.size > 0

  claim destination.read(column_type, destination.write(:missing)) is :missing
}
