import json
import ./helpers { plan_json, plan_of, refusal, type_refusal, with_stand_in }
import ./preset { Preset }

test "a plan with a boolean column is refused just if its source would read one as missing" {
  (setting, other) = each(("true_as", "false_as"), ("false_as", "true_as"))
  word = each("", "NULL", "NA", "?")
  source = "{each(Preset.all)}; \"{other}\": [\"Y\"], \"{setting}\": [\"X\", {json.quote(word)}]"
    + each("", `, "null_markers": []`, `, "null_markers": ["-", "NA"]`)
    + each("", `, "empty_is_null": true`, `, "null_after_unescaping": true`)

  // The spellings matter only to a source that has a boolean column.
  expect refusal(plan_json("csv", source, ["boolean"])) == "accepted"
  loaded = plan_of(source, "csv", ["text"]).source.read(:boolean, word)

  message = refusal(plan_json(source, "csv", ["text", "boolean"]))
  if loaded is :missing {
    expect message.starts_with("source: {setting} has ")
  } else {
    expect message == "accepted" and loaded == :boolean(setting == "true_as")
  }
}

test "a type is refused just where the destination's database lacks it, whatever the settings" {
  (column, suits_postgres, suits_mysql) = each(
    ("time(6)", true, true),
    ("time(7)", false, false),
    ("timestamp(6)", true, true),
    (`timestamp(7); "round": "up"`, false, false),
    ("timestamptz(6)", true, true),
    ("timestamptz(7)", false, false),
    ("decimal", true, false),
    ("decimal(65)", true, true),
    ("decimal(66)", true, false),
    ("decimal(65,30)", true, true),
    ("decimal(31,31)", true, false),
  )
  (source, destination) = (each(Preset.all), each(Preset.all))
  settings = each("", `; "backslash": "postgres", "binary": "hex", "min_year": 1`)
  suits = match destination {
    :postgres | :postgres_csv => suits_postgres
    :mysql | :mysql_csv => suits_mysql
    :csv | :tsv => true
  }

  message = refusal(plan_json(source.name, destination.name + settings, ["date", column]))
  expect if suits { message == "accepted" } else { message.starts_with(`column "b": `) }
}

test "the refusal of a type says what to write instead" {
  expect type_refusal("postgres", "timestamptz(9)")
    == `column "a": PostgreSQL keeps at most 6 places of a second, so write timestamptz(6), `
      + `and add "round" if longer values may be rounded`
  expect type_refusal("mysql", "time(7)").contains("so write time(6)")
  expect type_refusal("mysql", "decimal").contains("so write decimal(PRECISION,SCALE)")
  expect type_refusal("mysql", "decimal(70,2)").ends_with("such as decimal(65,2)")
  expect type_refusal("mysql", "decimal(40,35)").ends_with("such as decimal(40,30)")
}

test "a column has to store its stand-in with no help from its other rules" {
  (destination, column, stand_in, reason) = each(
    ("csv", `varchar(2); "truncate": true`, "abc", "too long for the column"),
    ("csv", "varchar(3 bytes)", "éé", "too long for the column"),
    ("mysql", "text", "x".repeat(65_536), "too long for the column"),
    ("postgres", "text", "a\u{0}", "a NUL character"),
    ("csv", "tinyint", "128", "outside the column's range"),
    ("csv", `integer; "round": "up"`, "0.5", "would round the value"),
    ("csv", `real; "round": "half_even"`, "16777217", "would round the value"),
    ("mysql", "double", "NaN", "NaN or an infinity"),
    ("csv", "date", "2023-02-29", "no such date or time"),
    ("mysql", "date", "0999-12-31", "outside the column's range"),
    ("postgres", `date; "zero_date": "1970-01-01"`, "0000-00-00", "a zero month or day"),
    ("csv", `time(0); "round": "up"`, "10:00:00.5", "would round the value"),
    ("csv", `timestamp(0); "destination_zone": "UTC"`, "2000-01-01 00:00:00+00", "from UTC"),
    ("csv", `timestamptz(0); "source_zone": "UTC"`, "2000-01-01 00:00:00", "from UTC"),
    ("mysql", "timestamptz(0)", "1970-01-01 00:00:00+00", "outside the column's range"),
  )
  message = type_refusal(destination, with_stand_in(column, stand_in))
  expect message.starts_with(`column "a": if_missing can't be stored as it stands: `)
  expect message.ends_with(reason)
}

test "a float's stand-in has to be one that its destination would print" {
  column = with_stand_in("real", "9e9")
  expect type_refusal(each("csv", "mysql"), column) == "accepted"
  expect type_refusal(each("postgres", "postgres_csv"), column).ends_with("would round the value")
}

test "a missing value doesn't become an empty string or either dialect's marker" {
  (source, destination, stand_in) = each(
    ("postgres", "mysql", ""),
    ("postgres", "mysql", `\N`),
    ("postgres", "csv", `\N`),
    ("postgres", "mysql_csv", "NULL"),
    ("mysql_csv", "postgres", "NULL"),
    ("mysql", "tsv", ""),
    (`csv; "null_markers": ["", "NA"]`, "postgres", "NA"),
  )
  plan = plan_json(source, destination, [with_stand_in(each("text", "varchar(4)"), stand_in)])
  reason = if stand_in.is_empty() { "an empty string" } else { "either dialect's marker" }
  message = refusal(plan)
  expect message.starts_with(`column "a": if_missing can't be `) and message.ends_with(reason)
}
