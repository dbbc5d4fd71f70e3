// Turns a plan's entry for a column into its type and its rules.
import json { Json }
import zone { Zone }
import ./bad_plan { BadPlan, ensure }
import ./column { Column }
import ./column_type { ColumnType }
import ./pattern { Shape }
import ./preset { Preset }
import ./spec/fitting { has_well_formed_rules }
import ./value { Value }
import ./zones { Choice, Zones, parse_zone }

pub data ColumnEntry {
  name: Text,
  type_name: Text,
  nullable: Bool = true,
  round: Round?,
  truncate: Bool = false,
  source_zone: Text?,
  destination_zone: Text?,
  ambiguous: Text?,  // As a Choice, a wrong one would be refused without the column's name.
  zero_date: Text?,
  if_missing: json.Tree = :null,  // As a Text, a bare 0 would be refused without the column's name.
}

pub ColumnEntry is Json { type_name as "type" }

pub fn ColumnEntry.resolve(self) -> Column {
  // A column has only the rules that its entry gives it.
  claim if succeeds {
    result.rounding == @round
      and result.may_truncate == @truncate
      and (result.zero_date is none) == (@zero_date is none)
      and (result.zero_date is some(:missing)) == (@zero_date == "missing")
      and (result.if_missing is none) == (@if_missing is :null)
      and (result.zones.source is none) == (@source_zone is none)
      and (result.zones.destination is none) == (@destination_zone is none)
      and (result.zones.ambiguous == :earlier) == (@ambiguous == "earlier")
      and (result.zones.ambiguous == :later) == (@ambiguous == "later")
  }

  claim if succeeds { has_well_formed_rules(result) }

  column_type = ColumnType.parse(@type_name)
    else fail BadPlan { message: "{json.quote(@type_name)} isn't a type, or needs a size" }
  if @round is some(mode) {
    ensure(can_round(column_type, mode), "{@type_name} can't be rounded {mode}")
  }

  has_length = column_type is :text(:chars(_) | :bytes(_)) | :binary(some(_))
  ensure(not @truncate or has_length, "{@type_name} can't be truncated")
  Column {
    name: @name,
    column_type,
    is_nullable: @nullable,
    rounding: @round,
    may_truncate: @truncate,
    zones: @zones(column_type),
    zero_date: @zero_date.map(text => @parse_zero_date(column_type, text)),
    if_missing: @stand_in(column_type),
  }
}

fn can_round(column_type: ColumnType, mode: Round) -> Bool {
  match column_type {
    :integer(_, _) | :decimal(_, _) => true
    :float(_) => mode is :half_even
    :stamp(shape, _, _) => shape is not :date
    :text(_) | :binary(_) | :any_decimal | :boolean => false
  }
}

fn ColumnEntry.zones(self, column_type: ColumnType) -> Zones {
  if @source_zone is none and @destination_zone is none and @ambiguous is none { return Zones {} }
  :stamp(:timestamp, _, has_offset) = column_type
    else fail BadPlan { message: "{@type_name} can't have a zone or ambiguous" }
  ensure(@ambiguous is none or @source_zone is not none, "ambiguous needs a source_zone")
  ensure(
    has_offset or @destination_zone is not none,
    "{@type_name} keeps no offset, so its source_zone needs a destination_zone",
  )
  Zones {
    source: @source_zone.map(text => zone_setting("source_zone", text)),
    destination: @destination_zone.map(text => zone_setting("destination_zone", text)),
    ambiguous: @ambiguous.map(text => choice_setting(text)),
  }
}

fn zone_setting(name: Str, text: Str) -> Zone {
  parse_zone(text) else fail BadPlan {
    message: "{name} {json.quote(text)} isn't an IANA name such as Europe/Berlin, "
      + "or an offset from -12:00 to +14:00",
  }
}

fn choice_setting(text: Str) -> Choice {
  Choice.from_name(text) else fail BadPlan { message: `ambiguous has to be "earlier" or "later"` }
}

fn ColumnEntry.parse_zero_date(self, column_type: ColumnType, text: Str) -> Value {
  shape: Shape = match column_type {
    :stamp(declared, _, _) if declared is not :time => declared
    else => fail BadPlan { message: "{@type_name} can't have zero_date" }
  }

  if text == "missing" { return :missing }
  read_value(column_type, text) else fail BadPlan {
    message: "zero_date has to be \"missing\", or a {shape.name} as the presets spell it",
  }
}

fn ColumnEntry.stand_in(self, column_type: ColumnType) -> Value? {
  // Text is the plan's string itself.
  claim if succeeds and column_type is :text(_) and @if_missing is :text(text) {
    result is some(:text(stand_in)) and stand_in == text
  }

  if @if_missing is :null { return none }
  ensure(not @nullable, `if_missing needs "nullable": false`)
  ensure(column_type is not :binary(_), "{@type_name} can't have if_missing")
  :text(text) = @if_missing else fail BadPlan { message: "if_missing has to be a JSON string" }
  read_value(column_type, text)
    else fail BadPlan { message: "if_missing {json.quote(text)} isn't of the type {@type_name}" }
}

// Whatever its dialects, a plan's values have csv's words for booleans and the presets' patterns.
fn read_value(column_type: ColumnType, text: Str) -> Value? {
  Preset.csv.dialect().read_content(column_type, text.bytes) catch _ { none }
}
