import json
import ./column { Column }
import ./dialect { Dialect }
import ./encoding { EncodingName }
import ./helpers {
  column_refusal, plan_json, plan_of, refusal, source_refusal, type_refusal, with_settings,
  with_stand_in,
}
import ./pattern { Pattern }
import ./preset { Preset }
import ./syntax { Syntax }
import ./zones { Zones }

test "a preset needs no settings, and a column has no rules unless they're given" {
  preset = each(Preset.all)
  plan = plan_of(preset.name, "csv", ["text"])
  expect plan.source == preset.dialect()
  expect plan.columns is [
    Column {
      name: "a",
      column_type: :text(:unlimited),
      is_nullable: true,
      rounding: none,
      may_truncate: false,
      zones: Zones { source: none, destination: none, ambiguous: none },
      zero_date: none,
      if_missing: none,
    },
  ]
}

test "settings replace the preset's" {
  settings = `"delimiter": "|", "quote": null, "end_marker": null, "encoding": "latin1"`
  plan = plan_of("csv", "postgres_csv; {settings}", [`integer; "round": "floor"`])
  expect plan.destination.syntax == Syntax { delimiter: '|', null_markers: [""] }
  expect plan.destination.encoding == :latin1 and plan.destination.binary == :postgres_hex
  expect plan.columns[0].rounding == :floor
}

test "each setting changes its own part of the dialect, and no other" {
  base = Preset.csv.dialect()
  syntax = base.syntax
  (setting, expected) = each(
    (`"binary": "base64"`, Dialect { ..base, binary: :base64 }),
    (`"true_as": ["y"]`, Dialect { ..base, true_as: ["y"] }),
    (`"false_as": ["n"]`, Dialect { ..base, false_as: ["n"] }),
    (`"min_year": 1753`, Dialect { ..base, min_year: 1753 }),
    (`"stores_zero_dates": true`, Dialect { ..base, stores_zero_dates: true }),
    (`"stores_non_finite": true`, Dialect { ..base, stores_non_finite: true }),
    (`"stores_nul": true`, Dialect { ..base, stores_nul: true }),
    (
      `"time_pattern": "HH24"`,
      Dialect { ..base, time_pattern: Pattern.parse("HH24", :time, 1970) },
    ),
    (`"backslash": "mysql"`, Dialect { ..base, syntax: Syntax { ..syntax, backslash: :mysql } }),
    (`"line_end": "crlf"`, Dialect { ..base, syntax: Syntax { ..syntax, line_end: :crlf } }),
    (`"skips_bom": false`, Dialect { ..base, syntax: Syntax { ..syntax, skips_bom: false } }),
  )
  plan = plan_of("csv", "csv; {setting}", ["text"])
  expect plan.source == base and plan.destination == expected
}

test "a dialect that contradicts itself is refused" {
  expect source_refusal(`"delimiter": "||"`)
    == "source: the delimiter has to be one ASCII character"
  expect source_refusal(`"delimiter": "n"`).contains("can't be a letter")
  expect source_refusal(`"quote": ","`).contains("have to differ")
  expect source_refusal(each(`"null_markers": ["a,b"]`, `"end_marker": "é"`))
    .contains("one whole field")
  expect source_refusal(each(`"true_as": []`, `"end_marker": ""`)).contains("can't be empty")
  expect source_refusal(`"null_markers": ["END"], "end_marker": "END"`)
    == `source: "END" can't both be a missing value and end the data`
  expect source_refusal(`"true_as": ["false"]`).contains("both true and false")
  expect source_refusal(`"date_pattern": "YYYY"`).contains("date_pattern has a part")
}

test "markers that a plan lists replace MySQL's, whatever its quotes and escapes" {
  settings = `mysql; "backslash": "literal", "null_markers": `
  plan = plan_of(settings + `["NULL"]`, settings + "[]", ["text"])
  expect plan.source.syntax.null_markers == ["NULL"]
  expect plan.destination.syntax.null_markers.is_empty()
}

test "a plan gets the encoding that it names, and can't name MySQL's latin1 in any other way" {
  name = each(EncodingName.all)
  plan = plan_of("{each(Preset.all)}; \"encoding\": \"{name}\"", "csv", ["text"])
  expect plan.source.encoding.name_in_plan == name
  expect source_refusal(`"encoding": "mysql_latin1"`)
    .ends_with("must be utf8, utf8mb3, latin1, windows1252 or ascii")
}

test "a misspelled setting is refused" {
  expect source_refusal(`"delimeter": ";"`).contains("delimeter")
  expect column_refusal(`text; "trunkate": true`).contains("trunkate")
}

test "a rule has to suit its column" {
  expect column_refusal(`text; "round": "up"`) == `column "a": text can't be rounded up`
  expect column_refusal(`real; "round": "up"`) == `column "a": real can't be rounded up`
  expect column_refusal(`date; "truncate": true`) == `column "a": date can't be truncated`
  expect column_refusal(`text; "truncate": true`) == `column "a": text can't be truncated`
  expect type_refusal("mysql", each("text", "binary") + `; "truncate": true`)
    .ends_with("can't be truncated")
}

test "columns need known types and names of their own" {
  expect column_refusal("timestamp") == `column "a": "timestamp" isn't a type, or needs a size`
  expect refusal(plan_json("csv", "csv", [])) == "there are no columns"
  expect refusal(plan_json("csv", "csv", ["text", "text"]).replace(`"b"`, `"a"`))
    == `column "a" is listed twice`
}

test "zero_date needs a type with a date, and a value that the column stores as it stands" {
  (column, replacement, reason) = each(
    ("text", "missing", "text can't have zero_date"),
    ("time(0)", "missing", "time(0) can't have zero_date"),
    ("date", "", "a date as the presets spell it"),
    ("date", "1970-01-01 00:00:00", "a date as the presets spell it"),
    ("timestamp(0)", "1970-01-01", "a timestamp as the presets spell it"),
    (`date; "nullable": false`, "missing", "the column needs one"),
    ("date", "2023-02-29", "no such date or time"),
    ("date", "0999-12-31", "outside the column's range"),
    (`timestamp(0); "round": "up"`, "2000-01-01 00:00:00.5", "would round the value"),
    ("timestamp(0)", "2000-01-01 00:00:00+00", "drop the offset from UTC"),
    ("timestamptz(0)", "2000-01-01 00:00:00", "guess the offset from UTC"),
    (`timestamptz(0); "source_zone": "UTC"`, "2000-01-01 00:00:00", "guess the offset from UTC"),
    ("timestamptz(0)", "1970-01-01 00:00:00+00", "outside the column's range"),
  )
  message = type_refusal("mysql", with_settings(column, "\"zero_date\": \"{replacement}\""))
  expect message.starts_with(`column "a": `) and message.ends_with(reason)
}

test "zones and choices have to be known, and to suit their column" {
  (column, reason) = each(
    (`date; "source_zone": "UTC"`, "date can't have a zone or ambiguous"),
    (`time(0); "destination_zone": "UTC"`, "time(0) can't have a zone or ambiguous"),
    (`text; "ambiguous": "later"`, "text can't have a zone or ambiguous"),
    (`timestamptz(0); "ambiguous": "later"`, "ambiguous needs a source_zone"),
    (`timestamptz(0); "source_zone": "UTC", "ambiguous": "first"`, "ambiguous has to be"),
    (`timestamptz(0); "source_zone": "+15:00"`, `source_zone "+15:00" isn't`),
    (`timestamp(0); "destination_zone": ""`, `destination_zone "" isn't`),
    (`timestamp(0); "destination_zone": "UTC", "ambiguous": "later"`, "ambiguous needs"),
    (`timestamp(0); "source_zone": "UTC"`, "timestamp(0) keeps no offset"),
  )
  expect column_refusal(column).starts_with("column \"a\": {reason}")
}

test "if_missing has to be a string, on a column that needs a value and isn't binary" {
  expect column_refusal(`text; "if_missing": "x"` + each("", `, "nullable": true`))
    == `column "a": if_missing needs "nullable": false`
  expect column_refusal(with_stand_in("binary", "00")) == `column "a": binary can't have if_missing`
  expect column_refusal(with_stand_in("varbinary(2)", "00"))
    == `column "a": varbinary(2) can't have if_missing`
  expect column_refusal(`text; "nullable": false, "if_missing": ` + each("0", "true", `["x"]`))
    == `column "a": if_missing has to be a JSON string`
}

test "null leaves if_missing out, as it does the other rules" {
  plan = plan_of("csv", "csv", [`date; "if_missing": null, "zero_date": null`])
  expect plan.columns is [Column { if_missing: none, zero_date: none, .. }]
}

test "a stand-in has to be of its column's type, whatever the dialects' spellings" {
  (column, stand_in) = each(
    ("integer", ""),
    ("integer", " 1"),
    ("integer", `"1"`),
    ("double", `\N`),
    ("boolean", "1"),
    ("boolean", "t"),
    ("boolean", "TRUE"),
    ("date", "missing"),
    ("date", "19991231"),
    ("time(0)", "12:00"),
    ("timestamp(0)", "1999-12-31"),
  )
  dialect = each("mysql", "postgres") + `; "date_pattern": "YYYYMMDD"`
  expect refusal(plan_json(dialect, dialect, [with_stand_in(column, stand_in)]))
    == "column \"a\": if_missing {json.quote(stand_in)} isn't of the type {column}"
}
