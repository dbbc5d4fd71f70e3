// Helps other tests to write plans briefly.
import json

// A dialect is a preset's name, and a column is a type's name. Either may go on with a semicolon
// and more JSON members. The columns are called a, b, c and so on.
pub fn plan_json(source: Str, destination: Str, columns: [Str]) -> Text {
  var entries = List<Text>()
  for index, column in columns {
    entries.push("\{\"name\": \"{Char('a' + u8(index))}\", {members("type", column)}}")
  }

  """
    \{
      "source": \{{members("preset", source)}},
      "destination": \{{members("preset", destination)}},
      "columns": [{entries.join(", ")}]
    }
    """
}

// A column that needs a value and has a stand-in. `column` may have other settings.
pub fn with_stand_in(column: Str, stand_in: Str) -> Text {
  separator = if column.has(';') { "," } else { ";" }
  "{column}{separator} \"nullable\": false, \"if_missing\": {json.quote(stand_in)}"
}

fn members(first_name: Str, brief: Str) -> Text {
  (first_value, rest) = brief.cut(';')
  first = "\"{first_name}\": \"{first_value}\""
  if rest is some(others) { "{first}, {others}" } else { first }
}
