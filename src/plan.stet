// Reads a plan: the JSON file in which support staff describe two dialects and a table's columns.
import json { Json }
import ./bad_plan { BadPlan }
import ./column { Column }
import ./column_entry { ColumnEntry }
import ./dialect { Dialect }
import ./dialect_entry { DialectEntry }
import ./plan_checks { check_column, check_distinct, check_source, check_spellings }
import ./spec/fitting {
  can_store_its_stand_in, can_store_its_zero_date, has_type, has_well_formed_rules,
  keeps_missing_distinct,
}

pub type Plan {
  pub readonly source: Dialect,
  pub readonly destination: Dialect,
  pub readonly columns: List<Column>,
}
  // No column promises more digits than the destination's database keeps.
  claim every column in @columns { has_type(@destination.database, column.column_type) }
  claim every column in @columns { can_store_its_zero_date(column, @destination) }
  claim every column in @columns { can_store_its_stand_in(column, @destination) }
  claim every column in @columns { keeps_missing_distinct(@source, @destination, column) }

  // No CR is dropped on a guess from a dump whose values may end in a bare one.
  claim not (@source.syntax.backslash is :mysql and @source.syntax.line_end is some(:either))

  // No setting changes what LOAD DATA makes of a bare NULL.
  claim if @destination.database == :mysql { @destination.syntax.null_word == "NULL" }

pub spec fn Plan.has_column(self, column: Column) -> Bool {
  any listed in @columns { identical(listed, column) }
}

data PlanEntry { source: DialectEntry, destination: DialectEntry, columns: List<ColumnEntry> }

PlanEntry is Json

pub fn Plan.parse(text: [u8]) -> Plan {
  entry = json.decode_strict<PlanEntry>(text) catch e { fail BadPlan { message: "{e}" } }
  if entry.columns.is_empty() { fail BadPlan { message: "there are no columns" } }

  var columns = List<Column>(), names = Set<Text>()
  for column in entry.columns {
    invariant every earlier in columns { has_well_formed_rules(earlier) }

    place = column_place(column.name)
    if names.has(column.name) { fail BadPlan { message: "{place} is listed twice" } }
    names.add(column.name)
    columns.push(column.resolve() catch e { fail e.inside(place) })
  }

  source = checked_dialect(entry.source) catch e { fail e.inside("source") }
  destination = checked_dialect(entry.destination) catch e { fail e.inside("destination") }
  for column in columns {
    place = column_place(column.name)
    check_column(destination, column) catch e { fail e.inside(place) }
    check_distinct(source, destination, column) catch e { fail e.inside(place) }
  }

  check_source(source, columns) catch e { fail e.inside("source") }
  Plan { source, destination, columns }
}

fn checked_dialect(entry: DialectEntry) -> Dialect {
  dialect = entry.resolve()
  check_spellings(dialect)
  dialect
}

fn column_place(name: Str) -> Text { "column {json.quote(name)}" }
