// Reads a plan: the JSON file in which support staff describe two dialects and a table's columns.
import json { Json }
import time
import zone { Zone }
import ./bad_plan { BadPlan, ensure }
import ./binary { BinaryFormat }
import ./column { Column }
import ./column_type { ColumnType }
import ./dialect { Dialect, Spellings }
import ./encoding { EncodingName }
import ./fitting {
  can_store_its_stand_in, can_store_its_zero_date, has_type, has_well_formed_rules,
  keeps_missing_distinct,
}
import ./pattern { Pattern, Shape }
import ./plan_checks { check_column, check_distinct, check_source, check_spellings }
import ./preset { Preset }
import ./syntax { Backslash, LineEnd, Syntax }
import ./value { Value }
import ./zones { Choice, Zones, parse_zone }

pub type Plan {
  pub readonly source: Dialect,
  pub readonly destination: Dialect,
  pub readonly columns: List<Column>,
}
  // No column promises more digits than the destination's database keeps.
  claim every column in @columns { has_type(@destination.database, column.column_type) }
  claim every column in @columns { can_store_its_zero_date(column, @destination) }
  claim every column in @columns { can_store_its_stand_in(column, @destination) }
  claim every column in @columns { keeps_missing_distinct(@source, @destination, column) }

  // No CR is dropped on a guess from a dump whose values may end in a bare one.
  claim not (@source.syntax.backslash is :mysql and @source.syntax.line_end is some(:either))

  // No setting changes what LOAD DATA makes of a bare NULL.
  claim if @destination.database == :mysql { @destination.syntax.null_word == "NULL" }

pub spec fn Plan.has_column(self, column: Column) -> Bool {
  any listed in @columns { identical(listed, column) }
}

data PlanEntry { source: DialectEntry, destination: DialectEntry, columns: List<ColumnEntry> }

// Whatever is left out comes from the preset.
data DialectEntry {
  preset: Preset,
  delimiter: Text?,
  quote: Text??,
  backslash: Backslash?,
  line_end: LineEnd?,
  last_line_end_optional: Bool?,
  header: Bool?,
  null_markers: List<Text>?,
  null_after_unescaping: Bool?,
  empty_is_null: Bool?,
  end_marker: Text??,
  skips_bom: Bool?,
  encoding: EncodingName?,
  binary: BinaryFormat?,
  true_as: Spellings?,
  false_as: Spellings?,
  date_pattern: Text?,
  time_pattern: Text?,
  timestamp_pattern: Text?,
  century_start: time.Year = 1970,
  min_year: time.Year?,
  stores_zero_dates: Bool?,
  stores_non_finite: Bool?,
  stores_nul: Bool?,
}

data ColumnEntry {
  name: Text,
  type_name: Text,
  nullable: Bool = true,
  round: Round?,
  truncate: Bool = false,
  source_zone: Text?,
  destination_zone: Text?,
  ambiguous: Text?,  // As a Choice, a wrong one would be refused without the column's name.
  zero_date: Text?,
  if_missing: json.Tree = :null,  // As a Text, a bare 0 would be refused without the column's name.
}

PlanEntry is Json
ColumnEntry is Json { type_name as "type" }

pub fn Plan.parse(text: [u8]) -> Plan {
  entry = json.decode_strict<PlanEntry>(text) catch e { fail BadPlan { message: "{e}" } }
  if entry.columns.is_empty() { fail BadPlan { message: "there are no columns" } }

  var columns = List<Column>(), names = Set<Text>()
  for column in entry.columns {
    invariant every earlier in columns { has_well_formed_rules(earlier) }

    place = column_place(column.name)
    if names.has(column.name) { fail BadPlan { message: "{place} is listed twice" } }
    names.add(column.name)
    columns.push(column.resolve() catch e { fail e.inside(place) })
  }

  source = checked_dialect(entry.source) catch e { fail e.inside("source") }
  destination = checked_dialect(entry.destination) catch e { fail e.inside("destination") }
  for column in columns {
    place = column_place(column.name)
    check_column(destination, column) catch e { fail e.inside(place) }
    check_distinct(source, destination, column) catch e { fail e.inside(place) }
  }

  check_source(source, columns) catch e { fail e.inside("source") }
  Plan { source, destination, columns }
}

fn checked_dialect(entry: DialectEntry) -> Dialect {
  dialect = entry.resolve()
  check_spellings(dialect)
  dialect
}

fn column_place(name: Str) -> Text { "column {json.quote(name)}" }

fn ColumnEntry.resolve(self) -> Column {
  // A column has only the rules that its entry gives it.
  claim if succeeds {
    result.rounding == @round
      and result.may_truncate == @truncate
      and (result.zero_date is none) == (@zero_date is none)
      and (result.zero_date is some(:missing)) == (@zero_date == "missing")
      and (result.if_missing is none) == (@if_missing is :null)
      and (result.zones.source is none) == (@source_zone is none)
      and (result.zones.destination is none) == (@destination_zone is none)
      and (result.zones.ambiguous == :earlier) == (@ambiguous == "earlier")
      and (result.zones.ambiguous == :later) == (@ambiguous == "later")
  }

  claim if succeeds { has_well_formed_rules(result) }

  column_type = ColumnType.parse(@type_name)
    else fail BadPlan { message: "{json.quote(@type_name)} isn't a type, or needs a size" }
  if @round is some(mode) {
    ensure(can_round(column_type, mode), "{@type_name} can't be rounded {mode}")
  }

  has_length = column_type is :text(:chars(_) | :bytes(_)) | :binary(some(_))
  ensure(not @truncate or has_length, "{@type_name} can't be truncated")
  Column {
    name: @name,
    column_type,
    is_nullable: @nullable,
    rounding: @round,
    may_truncate: @truncate,
    zones: @zones(column_type),
    zero_date: @zero_date.map(text => @parse_zero_date(column_type, text)),
    if_missing: @stand_in(column_type),
  }
}

fn ColumnEntry.zones(self, column_type: ColumnType) -> Zones {
  if @source_zone is none and @destination_zone is none and @ambiguous is none { return Zones {} }
  :stamp(:timestamp, _, has_offset) = column_type
    else fail BadPlan { message: "{@type_name} can't have a zone or ambiguous" }
  ensure(@ambiguous is none or @source_zone is not none, "ambiguous needs a source_zone")
  ensure(
    has_offset or @destination_zone is not none,
    "{@type_name} keeps no offset, so its source_zone needs a destination_zone",
  )
  Zones {
    source: @source_zone.map(text => zone_setting("source_zone", text)),
    destination: @destination_zone.map(text => zone_setting("destination_zone", text)),
    ambiguous: @ambiguous.map(text => choice_setting(text)),
  }
}

fn zone_setting(name: Str, text: Str) -> Zone {
  parse_zone(text) else fail BadPlan {
    message: "{name} {json.quote(text)} isn't an IANA name such as Europe/Berlin, "
      + "or an offset from -12:00 to +14:00",
  }
}

fn choice_setting(text: Str) -> Choice {
  Choice.from_name(text) else fail BadPlan { message: `ambiguous has to be "earlier" or "later"` }
}

fn ColumnEntry.parse_zero_date(self, column_type: ColumnType, text: Str) -> Value {
  shape: Shape = match column_type {
    :stamp(declared, _, _) if declared is not :time => declared
    else => fail BadPlan { message: "{@type_name} can't have zero_date" }
  }

  if text == "missing" { return :missing }
  read_value(column_type, text) else fail BadPlan {
    message: "zero_date has to be \"missing\", or a {shape.name} as the presets spell it",
  }
}

fn ColumnEntry.stand_in(self, column_type: ColumnType) -> Value? {
  // Text is the plan's string itself.
  claim if succeeds and column_type is :text(_) and @if_missing is :text(text) {
    result is some(:text(stand_in)) and stand_in == text
  }

  if @if_missing is :null { return none }
  ensure(not @nullable, `if_missing needs "nullable": false`)
  ensure(column_type is not :binary(_), "{@type_name} can't have if_missing")
  :text(text) = @if_missing else fail BadPlan { message: "if_missing has to be a JSON string" }
  read_value(column_type, text)
    else fail BadPlan { message: "if_missing {json.quote(text)} isn't of the type {@type_name}" }
}

// Whatever its dialects, a plan's values have csv's words for booleans and the presets' patterns.
fn read_value(column_type: ColumnType, text: Str) -> Value? {
  Preset.csv.dialect().read_content(column_type, text.bytes) catch _ { none }
}

fn can_round(column_type: ColumnType, mode: Round) -> Bool {
  match column_type {
    :integer(_, _) | :decimal(_, _) => true
    :float(_) => mode is :half_even
    :stamp(shape, _, _) => shape is not :date
    :text(_) | :binary(_) | :any_decimal | :boolean => false
  }
}

fn DialectEntry.resolve(self) -> Dialect {
  // No setting lifts a database's limits.
  claim if succeeds { result.database == @preset.dialect().database }

  base = @preset.dialect()
  Dialect {
    syntax: @syntax(base.syntax),
    database: base.database,
    encoding: @encoding.map(name => @preset.encoding(name)) else base.encoding,
    binary: @binary else base.binary,
    true_as: @true_as else base.true_as,
    false_as: @false_as else base.false_as,
    date_pattern: @pattern(@date_pattern, :date) else base.date_pattern,
    time_pattern: @pattern(@time_pattern, :time) else base.time_pattern,
    timestamp_pattern: @pattern(@timestamp_pattern, :timestamp) else base.timestamp_pattern,
    min_year: @min_year else base.min_year,
    stores_zero_dates: @stores_zero_dates else base.stores_zero_dates,
    stores_non_finite: @stores_non_finite else base.stores_non_finite,
    stores_nul: @stores_nul else base.stores_nul,
  }
}

fn DialectEntry.syntax(self, base: Syntax) -> Syntax {
  delimiter = if @delimiter is some(text) { symbol("delimiter", text) } else { base.delimiter }
  quote: u8? = match @quote {
    some(some(text)) => symbol("quote", text)
    some(none) => none
    none => base.quote
  }

  ensure(quote != delimiter, "the quote and the delimiter have to differ")
  backslash = @backslash else base.backslash
  null_markers = @null_markers else @preset.null_markers(quote, backslash)
  ensure(
    @null_markers is not none or not null_markers.is_empty(),
    "with no quote and no escapes, {@preset} has no marker for missing values, so list null_markers",
  )
  Syntax {
    delimiter,
    quote,
    backslash,
    line_end: @line_end else base.line_end,
    last_line_end_optional: @last_line_end_optional else base.last_line_end_optional,
    has_header: @header else base.has_header,
    null_markers,
    null_word: base.null_word,
    null_after_unescaping: @null_after_unescaping else base.null_after_unescaping,
    empty_is_null: @empty_is_null else base.empty_is_null,
    end_marker: @end_marker else base.end_marker,
    skips_bom: @skips_bom else base.skips_bom,
  }
}

// After a backslash, a letter, a digit or a period would mean something other than itself.
fn symbol(name: Str, text: Str) -> u8 {
  [byte] = text.bytes else fail BadPlan { message: "the {name} has to be one ASCII character" }
  ensure(
    not (byte.is_letter() or byte.is_digit() or byte is '.' | '\\' | '\r' | '\n'),
    "the {name} can't be a letter, a digit, a period, a backslash or a line break",
  )
  byte
}

fn DialectEntry.pattern(self, text: Text?, shape: Shape) -> Pattern? {
  Pattern.parse(try text, shape, @century_start) catch e {
    fail BadPlan { message: "{shape.name}_pattern {e.message}" }
  }
}
