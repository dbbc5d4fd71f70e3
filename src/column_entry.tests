import json
import ./column { Column }
import ./helpers {
  column_refusal, plan_json, plan_of, refusal, type_refusal, with_settings, with_stand_in,
}

test "a rule has to suit its column" {
  expect column_refusal(`text; "round": "up"`) == `column "a": text can't be rounded up`
  expect column_refusal(`real; "round": "up"`) == `column "a": real can't be rounded up`
  expect column_refusal(`date; "truncate": true`) == `column "a": date can't be truncated`
  expect column_refusal(`text; "truncate": true`) == `column "a": text can't be truncated`
  expect type_refusal("mysql", each("text", "binary") + `; "truncate": true`)
    .ends_with("can't be truncated")
}

test "zones and choices have to be known, and to suit their column" {
  (column, reason) = each(
    (`date; "source_zone": "UTC"`, "date can't have a zone or ambiguous"),
    (`time(0); "destination_zone": "UTC"`, "time(0) can't have a zone or ambiguous"),
    (`text; "ambiguous": "later"`, "text can't have a zone or ambiguous"),
    (`timestamptz(0); "ambiguous": "later"`, "ambiguous needs a source_zone"),
    (`timestamptz(0); "source_zone": "UTC", "ambiguous": "first"`, "ambiguous has to be"),
    (`timestamptz(0); "source_zone": "+15:00"`, `source_zone "+15:00" isn't`),
    (`timestamp(0); "destination_zone": ""`, `destination_zone "" isn't`),
    (`timestamp(0); "destination_zone": "UTC", "ambiguous": "later"`, "ambiguous needs"),
    (`timestamp(0); "source_zone": "UTC"`, "timestamp(0) keeps no offset"),
  )
  expect column_refusal(column).starts_with("column \"a\": {reason}")
}

test "zero_date needs a type with a date, and a value that the column stores as it stands" {
  (column, replacement, reason) = each(
    ("text", "missing", "text can't have zero_date"),
    ("time(0)", "missing", "time(0) can't have zero_date"),
    ("date", "", "a date as the presets spell it"),
    ("date", "1970-01-01 00:00:00", "a date as the presets spell it"),
    ("timestamp(0)", "1970-01-01", "a timestamp as the presets spell it"),
    (`date; "nullable": false`, "missing", "the column needs one"),
    ("date", "2023-02-29", "no such date or time"),
    ("date", "0999-12-31", "outside the column's range"),
    (`timestamp(0); "round": "up"`, "2000-01-01 00:00:00.5", "would round the value"),
    ("timestamp(0)", "2000-01-01 00:00:00+00", "drop the offset from UTC"),
    ("timestamptz(0)", "2000-01-01 00:00:00", "guess the offset from UTC"),
    (`timestamptz(0); "source_zone": "UTC"`, "2000-01-01 00:00:00", "guess the offset from UTC"),
    ("timestamptz(0)", "1970-01-01 00:00:00+00", "outside the column's range"),
  )
  message = type_refusal("mysql", with_settings(column, "\"zero_date\": \"{replacement}\""))
  expect message.starts_with(`column "a": `) and message.ends_with(reason)
}

test "if_missing has to be a string, on a column that needs a value and isn't binary" {
  expect column_refusal(`text; "if_missing": "x"` + each("", `, "nullable": true`))
    == `column "a": if_missing needs "nullable": false`
  expect column_refusal(with_stand_in("binary", "00")) == `column "a": binary can't have if_missing`
  expect column_refusal(with_stand_in("varbinary(2)", "00"))
    == `column "a": varbinary(2) can't have if_missing`
  expect column_refusal(`text; "nullable": false, "if_missing": ` + each("0", "true", `["x"]`))
    == `column "a": if_missing has to be a JSON string`
}

test "null leaves if_missing out, as it does the other rules" {
  plan = plan_of("csv", "csv", [`date; "if_missing": null, "zero_date": null`])
  expect plan.columns is [Column { if_missing: none, zero_date: none, .. }]
}

test "a stand-in has to be of its column's type, whatever the dialects' spellings" {
  (column, stand_in) = each(
    ("integer", ""),
    ("integer", " 1"),
    ("integer", `"1"`),
    ("double", `\N`),
    ("boolean", "1"),
    ("boolean", "t"),
    ("boolean", "TRUE"),
    ("date", "missing"),
    ("date", "19991231"),
    ("time(0)", "12:00"),
    ("timestamp(0)", "1999-12-31"),
  )
  dialect = each("mysql", "postgres") + `; "date_pattern": "YYYYMMDD"`
  expect refusal(plan_json(dialect, dialect, [with_stand_in(column, stand_in)]))
    == "column \"a\": if_missing {json.quote(stand_in)} isn't of the type {column}"
}
