// Reads a plan: the JSON file in which support staff describe two dialects and a table's columns.
import json { Json }
import time
import zone { Zone }
import ./binary { BinaryFormat }
import ./column { Column }
import ./column_type { ColumnType }
import ./dialect { Database, Dialect, Spellings }
import ./encoding { EncodingName }
import ./fitting { can_store_its_stand_in, can_store_its_zero_date, has_type }
import ./framing
import ./pattern { Pattern, Shape }
import ./preset { Preset }
import ./syntax { Backslash, LineEnd, Syntax }
import ./value { Value }
import ./zones { Choice, Zones, parse_zone }

const max_places = 6  // PostgreSQL and MySQL both keep microseconds.
const mysql_max_precision = 65
const mysql_max_scale = 30

pub type Plan {
  pub readonly source: Dialect,
  pub readonly destination: Dialect,
  pub readonly columns: List<Column>,
}
  // No column promises more digits than the destination's database keeps.
  claim every column in @columns { has_type(@destination.database, column.column_type) }
  claim every column in @columns { can_store_its_zero_date(column, @destination) }
  claim every column in @columns { can_store_its_stand_in(column, @destination) }
  claim every column in @columns { keeps_missing_distinct(@source, @destination, column) }

  // No CR is dropped on a guess from a dump whose values may end in a bare one.
  claim not (@source.syntax.backslash is :mysql and @source.syntax.line_end is some(:either))

  // No setting changes what LOAD DATA makes of a bare NULL.
  claim if @destination.database == :mysql { @destination.syntax.null_word == "NULL" }

pub spec fn Plan.has_column(self, column: Column) -> Bool {
  any listed in @columns { identical(listed, column) }
}

// No stand-in would make a missing value the same as an empty string or a marker's text.
spec fn keeps_missing_distinct(source: Dialect, destination: Dialect, column: Column) -> Bool {
  some(:text(text)) = column.if_missing else return true
  text.size > 0
    and not source.syntax.null_markers.has(text)
    and not destination.syntax.null_markers.has(text)
}

pub data BadPlan { message: Text }

data PlanEntry { source: DialectEntry, destination: DialectEntry, columns: List<ColumnEntry> }

// Whatever is left out comes from the preset.
data DialectEntry {
  preset: Preset,
  delimiter: Text?,
  quote: Text??,
  backslash: Backslash?,
  line_end: LineEnd?,
  last_line_end_optional: Bool?,
  header: Bool?,
  null_markers: List<Text>?,
  null_after_unescaping: Bool?,
  empty_is_null: Bool?,
  end_marker: Text??,
  skips_bom: Bool?,
  encoding: EncodingName?,
  binary: BinaryFormat?,
  true_as: Spellings?,
  false_as: Spellings?,
  date_pattern: Text?,
  time_pattern: Text?,
  timestamp_pattern: Text?,
  century_start: time.Year = 1970,
  min_year: time.Year?,
  stores_zero_dates: Bool?,
  stores_non_finite: Bool?,
  stores_nul: Bool?,
}

data ColumnEntry {
  name: Text,
  type_name: Text,
  nullable: Bool = true,
  round: Round?,
  truncate: Bool = false,
  source_zone: Text?,
  destination_zone: Text?,
  ambiguous: Text?,  // As a Choice, a wrong one would be refused without the column's name.
  zero_date: Text?,
  if_missing: json.Tree = :null,  // As a Text, a bare 0 would be refused without the column's name.
}

PlanEntry is Json
ColumnEntry is Json { type_name as "type" }

pub fn Plan.parse(text: [u8]) -> Plan {
  entry = json.decode_strict<PlanEntry>(text) catch e { fail BadPlan { message: "{e}" } }
  if entry.columns.is_empty() { fail BadPlan { message: "there are no columns" } }

  var columns = List<Column>(), names = Set<Text>()
  for column in entry.columns {
    invariant every earlier in columns { is_well_formed(earlier) }

    place = column_place(column.name)
    if names.has(column.name) { fail BadPlan { message: "{place} is listed twice" } }
    names.add(column.name)
    columns.push(column.resolve() catch e { fail e.inside(place) })
  }

  source = entry.source.resolve() catch e { fail e.inside("source") }
  destination = entry.destination.resolve() catch e { fail e.inside("destination") }
  for column in columns {
    place = column_place(column.name)
    check_column(destination, column) catch e { fail e.inside(place) }
    check_distinct(source, destination, column) catch e { fail e.inside(place) }
  }

  check_source(source, columns) catch e { fail e.inside("source") }
  Plan { source, destination, columns }
}

// The values in the column's rules are of its type, and it has a stand-in only if it needs a value.
spec fn is_well_formed(column: Column) -> Bool {
  (if column.zero_date is some(value) { value.is_read_as(column.column_type) } else { true })
    and if column.if_missing is some(value) {
      value.is_read_as(column.column_type) and not column.is_nullable
    } else {
      true
    }
}

fn column_place(name: Str) -> Text { "column {json.quote(name)}" }

fn BadPlan.inside(self, place: Str) -> BadPlan { BadPlan { message: "{place}: {@message}" } }

fn ensure(is_valid: Bool, message: Str) {
  if not is_valid { fail BadPlan { message } }
}

fn ColumnEntry.resolve(self) -> Column {
  // A column has only the rules that its entry gives it.
  claim if succeeds {
    result.rounding == @round
      and result.may_truncate == @truncate
      and (result.zero_date is none) == (@zero_date is none)
      and (result.zero_date is some(:missing)) == (@zero_date == "missing")
      and (result.if_missing is none) == (@if_missing is :null)
      and (result.zones.source is none) == (@source_zone is none)
      and (result.zones.destination is none) == (@destination_zone is none)
      and (result.zones.ambiguous == :earlier) == (@ambiguous == "earlier")
      and (result.zones.ambiguous == :later) == (@ambiguous == "later")
  }

  claim if succeeds { is_well_formed(result) }

  column_type = ColumnType.parse(@type_name)
    else fail BadPlan { message: "{json.quote(@type_name)} isn't a type, or needs a size" }
  if @round is some(mode) {
    ensure(can_round(column_type, mode), "{@type_name} can't be rounded {mode}")
  }

  has_length = column_type is :text(:chars(_) | :bytes(_)) | :binary(some(_))
  ensure(not @truncate or has_length, "{@type_name} can't be truncated")
  Column {
    name: @name,
    column_type,
    is_nullable: @nullable,
    rounding: @round,
    may_truncate: @truncate,
    zones: @zones(column_type),
    zero_date: @zero_date.map(text => @parse_zero_date(column_type, text)),
    if_missing: @stand_in(column_type),
  }
}

fn ColumnEntry.zones(self, column_type: ColumnType) -> Zones {
  if @source_zone is none and @destination_zone is none and @ambiguous is none { return Zones {} }
  :stamp(:timestamp, _, has_offset) = column_type
    else fail BadPlan { message: "{@type_name} can't have a zone or ambiguous" }
  ensure(@ambiguous is none or @source_zone is not none, "ambiguous needs a source_zone")
  ensure(
    has_offset or @destination_zone is not none,
    "{@type_name} keeps no offset, so its source_zone needs a destination_zone",
  )
  Zones {
    source: @source_zone.map(text => zone_setting("source_zone", text)),
    destination: @destination_zone.map(text => zone_setting("destination_zone", text)),
    ambiguous: @ambiguous.map(text => choice_setting(text)),
  }
}

fn zone_setting(name: Str, text: Str) -> Zone {
  parse_zone(text) else fail BadPlan {
    message: "{name} {json.quote(text)} isn't an IANA name such as Europe/Berlin, "
      + "or an offset from -12:00 to +14:00",
  }
}

fn choice_setting(text: Str) -> Choice {
  Choice.from_name(text) else fail BadPlan { message: `ambiguous has to be "earlier" or "later"` }
}

fn ColumnEntry.parse_zero_date(self, column_type: ColumnType, text: Str) -> Value {
  shape: Shape = match column_type {
    :stamp(declared, _, _) if declared is not :time => declared
    else => fail BadPlan { message: "{@type_name} can't have zero_date" }
  }

  if text == "missing" { return :missing }
  read_value(column_type, text) else fail BadPlan {
    message: "zero_date has to be \"missing\", or a {shape.name} as the presets spell it",
  }
}

fn ColumnEntry.stand_in(self, column_type: ColumnType) -> Value? {
  // Text is the plan's string itself.
  claim if succeeds and column_type is :text(_) and @if_missing is :text(text) {
    result is some(:text(stand_in)) and stand_in == text
  }

  if @if_missing is :null { return none }
  ensure(not @nullable, `if_missing needs "nullable": false`)
  ensure(column_type is not :binary(_), "{@type_name} can't have if_missing")
  :text(text) = @if_missing else fail BadPlan { message: "if_missing has to be a JSON string" }
  read_value(column_type, text)
    else fail BadPlan { message: "if_missing {json.quote(text)} isn't of the type {@type_name}" }
}

// Whatever its dialects, a plan's values have csv's words for booleans and the presets' patterns.
fn read_value(column_type: ColumnType, text: Str) -> Value? {
  Preset.csv.dialect().read_content(column_type, text.bytes) catch _ { none }
}

fn can_round(column_type: ColumnType, mode: Round) -> Bool {
  match column_type {
    :integer(_, _) | :decimal(_, _) => true
    :float(_) => mode is :half_even
    :stamp(shape, _, _) => shape is not :date
    :text(_) | :binary(_) | :any_decimal | :boolean => false
  }
}

fn check_column(destination: Dialect, column: Column) {
  proved require is_well_formed(column)
  claim succeeds
    == (has_type(destination.database, column.column_type)
      and can_store_its_zero_date(column, destination)
      and can_store_its_stand_in(column, destination))

  if destination.database is some(database) { check_type(database, column.column_type) }
  if column.zero_date is some(value) { check_stored(destination, column, "zero_date", value) }
  if column.if_missing is some(value) { check_stored(destination, column, "if_missing", value) }
}

fn check_stored(destination: Dialect, column: Column, setting: Str, value: Value) {
  proved require value.is_read_as(column.column_type)

  if column.refusal(destination, value) is some(problem) {
    fail BadPlan { message: "{setting} can't be stored as it stands: {problem.explanation}" }
  }
}

fn check_distinct(source: Dialect, destination: Dialect, column: Column) {
  claim succeeds == keeps_missing_distinct(source, destination, column)

  some(:text(text)) = column.if_missing else return
  reason = "since a missing value has to stay distinct from"
  ensure(not text.is_empty(), "if_missing can't be empty, {reason} an empty string")
  ensure(
    not source.syntax.is_null_marker(text) and not destination.syntax.is_null_marker(text),
    "if_missing can't be {json.quote(text)}, {reason} text that spells either dialect's marker",
  )
}

fn check_type(database: Database, column_type: ColumnType) {
  claim succeeds == has_type(database, column_type)

  match (database, column_type) {
    (_, :stamp(shape, places, has_offset)) => {
      name = if has_offset { "timestamptz" } else { shape.name }
      ensure(
        places <= max_places,
        "{database.title} keeps at most {max_places} places of a second, "
          + "so write {name}({max_places}), and add \"round\" if longer values may be rounded",
      )
    }
    (:mysql, :any_decimal) => fail BadPlan {
      message: "MySQL takes a bare decimal for decimal(10,0), and would round it, "
        + "so write decimal(PRECISION,SCALE) with the column's sizes",
    }
    (:mysql, :decimal(precision, scale)) => ensure(
      precision <= mysql_max_precision and scale <= mysql_max_scale,
      "MySQL's decimal has a precision of at most {mysql_max_precision} "
        + "and a scale of at most {mysql_max_scale}, so write sizes within those, such as "
        + "decimal({min(precision, mysql_max_precision)},{min(scale, mysql_max_scale)})",
    )
    else => {}
  }
}

fn DialectEntry.resolve(self) -> Dialect {
  // No setting lifts a database's limits.
  claim if succeeds { result.database == @preset.dialect().database }

  base = @preset.dialect()
  dialect = Dialect {
    syntax: @syntax(base.syntax),
    database: base.database,
    encoding: @encoding.map(name => @preset.encoding(name)) else base.encoding,
    binary: @binary else base.binary,
    true_as: @true_as else base.true_as,
    false_as: @false_as else base.false_as,
    date_pattern: @pattern(@date_pattern, :date) else base.date_pattern,
    time_pattern: @pattern(@time_pattern, :time) else base.time_pattern,
    timestamp_pattern: @pattern(@timestamp_pattern, :timestamp) else base.timestamp_pattern,
    min_year: @min_year else base.min_year,
    stores_zero_dates: @stores_zero_dates else base.stores_zero_dates,
    stores_non_finite: @stores_non_finite else base.stores_non_finite,
    stores_nul: @stores_nul else base.stores_nul,
  }

  check_spellings(dialect)
  dialect
}

fn DialectEntry.syntax(self, base: Syntax) -> Syntax {
  delimiter = if @delimiter is some(text) { symbol("delimiter", text) } else { base.delimiter }
  quote: u8? = match @quote {
    some(some(text)) => symbol("quote", text)
    some(none) => none
    none => base.quote
  }

  ensure(quote != delimiter, "the quote and the delimiter have to differ")
  backslash = @backslash else base.backslash
  null_markers = @null_markers else @preset.null_markers(quote, backslash)
  ensure(
    @null_markers is not none or not null_markers.is_empty(),
    "with no quote and no escapes, {@preset} has no marker for missing values, so list null_markers",
  )
  Syntax {
    delimiter,
    quote,
    backslash,
    line_end: @line_end else base.line_end,
    last_line_end_optional: @last_line_end_optional else base.last_line_end_optional,
    has_header: @header else base.has_header,
    null_markers,
    null_word: base.null_word,
    null_after_unescaping: @null_after_unescaping else base.null_after_unescaping,
    empty_is_null: @empty_is_null else base.empty_is_null,
    end_marker: @end_marker else base.end_marker,
    skips_bom: @skips_bom else base.skips_bom,
  }
}

// After a backslash, a letter, a digit or a period would mean something other than itself.
fn symbol(name: Str, text: Str) -> u8 {
  [byte] = text.bytes else fail BadPlan { message: "the {name} has to be one ASCII character" }
  ensure(
    not (byte.is_letter() or byte.is_digit() or byte is '.' | '\\' | '\r' | '\n'),
    "the {name} can't be a letter, a digit, a period, a backslash or a line break",
  )
  byte
}

fn DialectEntry.pattern(self, text: Text?, shape: Shape) -> Pattern? {
  Pattern.parse(try text, shape, @century_start) catch e {
    fail BadPlan { message: "{shape.name}_pattern {e.message}" }
  }
}

// A destination may have these settings, since what's written is read back.
fn check_source(source: Dialect, columns: [Column]) {
  ensure(
    source.syntax.backslash is not :mysql or source.syntax.line_end is not :either,
    `with MySQL's escapes a value may end in a bare CR, `
      + `so line_end has to be "lf" or "crlf", and not "either"`,
  )
  if columns.any(column => column.column_type is :boolean) {
    check_booleans(source.syntax, "true_as", source.true_as)
    check_booleans(source.syntax, "false_as", source.false_as)
  }
}

fn check_booleans(source: Syntax, setting: Str, words: [Text]) {
  for word in words {
    ensure(
      not source.is_null_marker(word) and not (source.empty_is_null and word.is_empty()),
      "{setting} has {json.quote(word)}, which would be read as a missing value",
    )
  }
}

fn check_spellings(dialect: Dialect) {
  for marker in dialect.syntax.null_markers { check_marker(dialect.syntax, marker) }
  if dialect.syntax.end_marker is some(marker) {
    ensure(not marker.is_empty(), "end_marker can't be empty, but it can be null")
    ensure(
      not dialect.syntax.is_null_marker(marker),
      "{json.quote(marker)} can't both be a missing value and end the data",
    )
    check_marker(dialect.syntax, marker)
  }

  for word in dialect.true_as + dialect.false_as {
    ensure(word.bytes.is_ascii(), "{json.quote(word)} isn't ASCII")
    ensure(
      dialect.true_as.has(word) != dialect.false_as.has(word),
      "{json.quote(word)} can't be both true and false",
    )
  }
}

fn check_marker(syntax: Syntax, marker: Str) {
  ensure(
    marker.bytes.is_ascii() and framing.is_one_field(syntax, marker),
    "the marker {json.quote(marker)} has to be one whole field, in ASCII",
  )
}
