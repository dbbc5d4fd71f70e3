import ./dialect { Dialect }
import ./encoding { EncodingName }
import ./helpers { plan_of, source_refusal }
import ./pattern { Pattern }
import ./preset { Preset }
import ./syntax { Syntax }

test "settings replace the preset's" {
  settings = `"delimiter": "|", "quote": null, "end_marker": null, "encoding": "latin1"`
  plan = plan_of("csv", "postgres_csv; {settings}", [`integer; "round": "floor"`])
  expect plan.destination.syntax == Syntax { delimiter: '|', null_markers: [""] }
  expect plan.destination.encoding == :latin1 and plan.destination.binary == :postgres_hex
  expect plan.columns[0].rounding == :floor
}

test "each setting changes its own part of the dialect, and no other" {
  base = Preset.csv.dialect()
  syntax = base.syntax
  (setting, expected) = each(
    (`"binary": "base64"`, Dialect { ..base, binary: :base64 }),
    (`"true_as": ["y"]`, Dialect { ..base, true_as: ["y"] }),
    (`"false_as": ["n"]`, Dialect { ..base, false_as: ["n"] }),
    (`"min_year": 1753`, Dialect { ..base, min_year: 1753 }),
    (`"stores_zero_dates": true`, Dialect { ..base, stores_zero_dates: true }),
    (`"stores_non_finite": true`, Dialect { ..base, stores_non_finite: true }),
    (`"stores_nul": true`, Dialect { ..base, stores_nul: true }),
    (
      `"time_pattern": "HH24"`,
      Dialect { ..base, time_pattern: Pattern.parse("HH24", :time, 1970) },
    ),
    (`"backslash": "mysql"`, Dialect { ..base, syntax: Syntax { ..syntax, backslash: :mysql } }),
    (`"line_end": "crlf"`, Dialect { ..base, syntax: Syntax { ..syntax, line_end: :crlf } }),
    (`"skips_bom": false`, Dialect { ..base, syntax: Syntax { ..syntax, skips_bom: false } }),
  )
  plan = plan_of("csv", "csv; {setting}", ["text"])
  expect plan.source == base and plan.destination == expected
}

test "markers that a plan lists replace MySQL's, whatever its quotes and escapes" {
  settings = `mysql; "backslash": "literal", "null_markers": `
  plan = plan_of(settings + `["NULL"]`, settings + "[]", ["text"])
  expect plan.source.syntax.null_markers == ["NULL"]
  expect plan.destination.syntax.null_markers.is_empty()
}

test "a plan gets the encoding that it names, and can't name MySQL's latin1 in any other way" {
  name = each(EncodingName.all)
  plan = plan_of("{each(Preset.all)}; \"encoding\": \"{name}\"", "csv", ["text"])
  expect plan.source.encoding.name_in_plan == name
  expect source_refusal(`"encoding": "mysql_latin1"`)
    .ends_with("must be utf8, utf8mb3, latin1, windows1252 or ascii")
}

test "a dialect that contradicts itself is refused" {
  expect source_refusal(`"delimiter": "||"`)
    == "source: the delimiter has to be one ASCII character"
  expect source_refusal(`"delimiter": "n"`).contains("can't be a letter")
  expect source_refusal(`"quote": ","`).contains("have to differ")
  expect source_refusal(each(`"null_markers": ["a,b"]`, `"end_marker": "é"`))
    .contains("one whole field")
  expect source_refusal(each(`"true_as": []`, `"end_marker": ""`)).contains("can't be empty")
  expect source_refusal(`"null_markers": ["END"], "end_marker": "END"`)
    == `source: "END" can't both be a missing value and end the data`
  expect source_refusal(`"true_as": ["false"]`).contains("both true and false")
  expect source_refusal(`"date_pattern": "YYYY"`).contains("date_pattern has a part")
}
