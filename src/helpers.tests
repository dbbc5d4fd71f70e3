// Helps the other tests to write a plan briefly, and to convert a record by it.
import json
import ./bridge { Verdict }
import ./framing
import ./plan { Plan }

// A dialect is a preset's name, and a column is a type's name. Either may go on with a semicolon
// and more JSON members.
pub fn plan_json(source: Str, destination: Str, columns: [Str]) -> Text {
  var entries = List<Text>()
  for index, column in columns {
    entries.push("\{\"name\": \"{column_name(index)}\", {members("type", column)}}")
  }

  """
    \{
      "source": \{{members("preset", source)}},
      "destination": \{{members("preset", destination)}},
      "columns": [{entries.join(", ")}]
    }
    """
}

fn members(first_name: Str, brief: Str) -> Text {
  (first_value, rest) = brief.cut(';')
  first = "\"{first_name}\": \"{first_value}\""
  if rest is some(others) { "{first}, {others}" } else { first }
}

// The columns are called a, b, c and so on.
pub fn column_name(index: Int) -> Text { "{Char('a' + u8(index))}" }

// Adds JSON members to a dialect or a column, which may have some already.
pub fn with_settings(brief: Str, settings: Str) -> Text {
  separator = if brief.has(';') { "," } else { ";" }
  "{brief}{separator} {settings}"
}

pub fn with_stand_in(column: Str, stand_in: Str) -> Text {
  with_settings(column, "\"nullable\": false, \"if_missing\": {json.quote(stand_in)}")
}

pub fn plan_of(source: Str, destination: Str, columns: [Str]) -> Plan {
  Plan.parse(plan_json(source, destination, columns))
}

// Converts the input's first record.
pub fn verdict_on(plan: Plan, input: [u8]) -> Verdict {
  bridge.convert(plan, framing.first_record(plan.source.syntax, input))
}

pub fn refusal(text: Str) -> Text {
  _ = Plan.parse(text) catch e { return e.message }
  "accepted"
}

pub fn source_refusal(settings: Str) -> Text {
  refusal(plan_json("csv; {settings}", "csv", ["text"]))
}

pub fn column_refusal(column: Str) -> Text { refusal(plan_json("csv", "csv", [column])) }

pub fn type_refusal(destination: Str, column: Str) -> Text {
  refusal(plan_json("csv", destination, [column]))
}
