// Refuses a plan whose settings are each valid, but don't go together.
import json
import ./bad_plan { BadPlan, ensure }
import ./column { Column }
import ./column_type { ColumnType }
import ./dialect { Database, Dialect }
import ./framing
import ./spec/fitting {
  can_store_its_stand_in, can_store_its_zero_date, has_type, has_well_formed_rules,
  keeps_missing_distinct,
}
import ./syntax { Syntax }
import ./value { Value }

const max_places = 6  // PostgreSQL and MySQL both keep microseconds.
const mysql_max_precision = 65
const mysql_max_scale = 30

// Refuses a dialect whose markers or booleans can't be written, or clash with each other.
pub fn check_spellings(dialect: Dialect) {
  for marker in dialect.syntax.null_markers { check_marker(dialect.syntax, marker) }
  if dialect.syntax.end_marker is some(marker) {
    ensure(not marker.is_empty(), "end_marker can't be empty, but it can be null")
    ensure(
      not dialect.syntax.is_null_marker(marker),
      "{json.quote(marker)} can't both be a missing value and end the data",
    )
    check_marker(dialect.syntax, marker)
  }

  for word in dialect.true_as + dialect.false_as {
    ensure(word.bytes.is_ascii(), "{json.quote(word)} isn't ASCII")
    ensure(
      dialect.true_as.has(word) != dialect.false_as.has(word),
      "{json.quote(word)} can't be both true and false",
    )
  }
}

fn check_marker(syntax: Syntax, marker: Str) {
  ensure(
    marker.bytes.is_ascii() and framing.is_one_field(syntax, marker),
    "the marker {json.quote(marker)} has to be one whole field, in ASCII",
  )
}

// Refuses a source in which the same bytes could mean two things, so that reading them would be a
// guess. A destination needs no such check, since all that's written is read back.
pub fn check_source(source: Dialect, columns: [Column]) {
  ensure(
    source.syntax.backslash is not :mysql or source.syntax.line_end is not some(:either),
    `with MySQL's escapes a value may end in a bare CR, `
      + `so line_end has to be "lf" or "crlf", and not "either"`,
  )
  if columns.any(column => column.column_type is :boolean) {
    check_booleans(source.syntax, "true_as", source.true_as)
    check_booleans(source.syntax, "false_as", source.false_as)
  }
}

fn check_booleans(source: Syntax, setting: Str, words: [Text]) {
  for word in words {
    ensure(
      not source.is_null_marker(word) and not (source.empty_is_null and word.is_empty()),
      "{setting} has {json.quote(word)}, which would be read as a missing value",
    )
  }
}

// Refuses a column whose type, zero_date or stand-in the destination can't store.
pub fn check_column(destination: Dialect, column: Column) {
  proved require has_well_formed_rules(column)
  claim succeeds
    == (has_type(destination.database, column.column_type)
      and can_store_its_zero_date(column, destination)
      and can_store_its_stand_in(column, destination))

  if destination.database is some(database) { check_type(database, column.column_type) }
  if column.zero_date is some(value) { check_stored(destination, column, "zero_date", value) }
  if column.if_missing is some(value) { check_stored(destination, column, "if_missing", value) }
}

fn check_type(database: Database, column_type: ColumnType) {
  claim succeeds == has_type(database, column_type)

  match (database, column_type) {
    (_, :stamp(shape, places, has_offset)) => {
      name = if has_offset { "timestamptz" } else { shape.name }
      ensure(
        places <= max_places,
        "{database.title} keeps at most {max_places} places of a second, "
          + "so write {name}({max_places}), and add \"round\" if longer values may be rounded",
      )
    }
    (:mysql, :any_decimal) => fail BadPlan {
      message: "MySQL takes a bare decimal for decimal(10,0), and would round it, "
        + "so write decimal(PRECISION,SCALE) with the column's sizes",
    }
    (:mysql, :decimal(precision, scale)) => ensure(
      precision <= mysql_max_precision and scale <= mysql_max_scale,
      "MySQL's decimal has a precision of at most {mysql_max_precision} "
        + "and a scale of at most {mysql_max_scale}, so write sizes within those, such as "
        + "decimal({min(precision, mysql_max_precision)},{min(scale, mysql_max_scale)})",
    )
    else => {}
  }
}

fn check_stored(destination: Dialect, column: Column, setting: Str, value: Value) {
  proved require value.is_read_as(column.column_type)

  if column.refusal(destination, value) is some(problem) {
    fail BadPlan { message: "{setting} can't be stored as it stands: {problem.explanation}" }
  }
}

pub fn check_distinct(source: Dialect, destination: Dialect, column: Column) {
  claim succeeds == keeps_missing_distinct(source, destination, column)

  some(:text(text)) = column.if_missing else return
  reason = "since a missing value has to stay distinct from"
  ensure(not text.is_empty(), "if_missing can't be empty, {reason} an empty string")
  ensure(
    not source.syntax.is_null_marker(text) and not destination.syntax.is_null_marker(text),
    "if_missing can't be {json.quote(text)}, {reason} text that spells either dialect's marker",
  )
}
