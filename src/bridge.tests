import json
import ./bad_plan { BadPlan }
import ./helpers { column_name, plan_json, plan_of, verdict_on, with_stand_in }
import ./preset { Preset }

// Returns the converted record, or the reasons to hold it.
fn bridged(source: Str, destination: Str, columns: [Str], input: [u8]) -> Text {
  match verdict_on(plan_of(source, destination, columns), input) {
    :loadable(record, _) => record.utf8_lossy()
    :held(findings) => findings
      .map(finding => "{finding.column.map(column_name) else "row"}: {finding.problem.name}")
      .join(", ")
  }
}

fn text_into(destination: Str, postgres_field: Str) -> Text {
  bridged("postgres", destination, ["text"], postgres_field + "\n")
}

// Whole records

test "a row of every type crosses" {
  columns: List<Str> = [
    "integer", "text", "binary", "boolean", "decimal(5,2)", "timestamp(3)", "date",
  ]
  row = "7\ta,\\\nb\t\\0\t1\t1.50\t2020-01-02 03:04:05.600\t\\N\n"
  expect bridged("mysql", "postgres_csv", columns, row)
    == "7,\"a,\nb\",\\x00,t,1.50,2020-01-02 03:04:05.6,\n"
}

test "every bad value in a row is found" {
  columns: List<Str> = ["tinyint", "text", "varchar(1)", "date"]
  expect bridged("mysql", "postgres", columns, "128\tfine\tab\t0000-00-00\n")
    == "a: out_of_range, c: too_long, d: zero_date"
}

test "a damaged record is held whole" {
  expect bridged("csv", "csv", ["text", "text"], each("a\n", "a,b,c\n", "\n"))
    == "row: wrong_field_count"
  expect bridged("csv", "csv", ["text"], each("a", "\"a\n")) == "row: no_line_end"

  relaxed = `csv; "last_line_end_optional": true`
  expect bridged(relaxed, "csv", ["text"], "a") == "a\n"
  expect bridged(relaxed, "csv", ["text"], "\"a") == "a: bad_quoting"
}

test "a value that would break its record is held" {
  expect text_into("tsv", each(`a\tb`, `a\nb`, `a\r`, `a\rb`)) == "a: unwritable"
  expect text_into("tsv", "\u{feff}a") == "row: reads_back_changed"
}

test "no value ends the data early" {
  expect text_into("postgres_csv", `\\.`) == "\"\\.\"\n"
  expect text_into("postgres_csv", each(`a\n\\.\nb`, `a\r\n\\.\r\n`)) == "a: ends_the_data"
  expect text_into("postgres", `a\n\\.\nb`) == `a\n\\.\nb` + "\n"
  expect text_into(`tsv; "end_marker": "END"`, "END") == "row: ends_the_data"
}

test "a header is written only for a destination that has one" {
  with_header = `csv; "header": true, "null_markers": ["b"]`
  expect header(plan_of("csv", with_header, ["date", "text"])) == "a,\"b\"\n".bytes
  expect header(plan_of(with_header, "csv", ["date", "text"])).is_empty()
}

const columns_with_rules: [Str] = [
  `tinyint; "round": "up"`,
  `decimal(3,1); "round": "half_even"`,
  `real; "round": "half_even"`,
  `varchar(3 bytes); "truncate": true`,
  `varbinary(1); "truncate": true`,
  `timestamptz(1); "round": "half_up"`,
  `time(0); "round": "up"`,
]

fn row_near_limits(destination: Preset) -> Text {
  second = if destination is :mysql | :mysql_csv {
    "2038-01-19 01:44:06"
  } else {
    "9998-12-31 23:59:59"
  }

  "126.5\t-9.95\t1e-38\té\\n\\101\t\\\\x00ff\t{second}.96-01:30\t22:59:59.1\n"
}

test "a damaged row is held, or becomes one that the destination takes as it is" {
  preset = each(Preset.all)
  (destination, row) = (preset.name, row_near_limits(preset))
  outward = plan_of("postgres", destination, columns_with_rules)
  again = plan_of(destination, destination, columns_with_rules)
  var loadable_count = 0
  for position in 0..row.size {
    for byte in concat(["019-+.:eNx \\\"\t\r\n", [0, 0xff]]) {
      var input = copy row.bytes
      input[position] = byte
      verdict = verdict_on(outward, input)
      :loadable(written, _) = verdict else continue
      loadable_count += 1
      expect verdict_on(again, written) is :loadable(same, values)
        and same == written
        and values.all(converted => converted.changes.is_empty())
    }
  }

  expect loadable_count > 0
}

// A CR before a MySQL dump's LF

table Piece | text: Str {
  letter    | "a"
  marker    | "NULL"
  comma     | ","
  quote     | `"`
  backslash | `\`
  cr        | "\r"
  lf        | "\n"
}

// A CR that a record's line end could take is in doubt, whichever preset has MySQL's escapes.
test "with MySQL's escapes, a CR before the LF is kept or dropped only as the plan says" (
  pieces: List<Piece>,
) {
  source = "{each(Preset.all)}; \"backslash\": \"mysql\", \"binary\": \"raw\", \"delimiter\": \",\""
  with_lf = "{source}, \"line_end\": \"lf\""
  lf = plan_of(with_lf, "csv", ["text"]).source.syntax
  dump = pieces.map(piece => piece.text).join("") + each("\n", "\r\n", "\\\r\n", "\\\\\r\n")
  record = framing.first_record(lf, dump)
  if not record.has_line_end or record.fields.size > 20 { return }

  as_crlf = framing.first_record(Syntax { ..lf, line_end: :crlf }, record.bytes)
  is_in_doubt = as_crlf.has_line_end
  columns: List<Str> = record.fields.map(_ => "binary")
  told_lf = bridged(with_lf, "csv", columns, record.bytes)
  expect not told_lf.contains("stray_line_break")

  untold = bridged(source, "csv", columns, record.bytes) catch BadPlan(e) {
    expect source.starts_with("csv") or source.starts_with("tsv")
    expect e.message.contains("line_end")
    return
  }

  if is_in_doubt {
    expect untold.ends_with("{column_name(columns.size - 1)}: stray_line_break")
  } else {
    expect untold == told_lf
  }
}

test "a CR that's in doubt holds the last value whatever it is, and hides no other problem" {
  (column, field) = each(("integer", "1"), ("text", `\N`), ("text", `"a"`), ("text", `a\\`))
  expect bridged("mysql_csv", "postgres", ["date", column], "x,{field}\r\n")
    == "a: unreadable, b: stray_line_break"
  expect bridged("mysql_csv", "postgres", [column], "x,{field}\r\n") == "row: wrong_field_count"
}

test "a CR isn't in doubt if the plan gives a line_end, or no LF follows it" {
  expect bridged(`mysql_csv; "line_end": "lf"`, "postgres", ["text"], "NULL\r\n") == "NULL\\r\n"
  expect bridged(`mysql_csv; "line_end": "crlf"`, "postgres", ["text"], "NULL\r\n") == "\\N\n"
  expect bridged(`mysql; "last_line_end_optional": true`, "postgres", ["text"], "a\r") == "a\\r\n"
  expect bridged("mysql", "postgres", ["text", "text"], "a\r\tb\n") == "a\\r\tb\n"
}

// Missing values and their markers

test "a value that would become a missing one is held" {
  expect text_into(each("tsv", `csv; "empty_is_null": true`), "") == "a: becomes_missing"
  expect text_into(`tsv; "null_markers": ["NULL"]`, "NULL") == "a: becomes_missing"
  expect text_into(`mysql_csv; "null_after_unescaping": true`, "NULL") == "a: becomes_missing"
  expect text_into(`csv; "null_markers": []`, `\N`) == "a: no_null_marker"
  expect bridged("csv", `tsv; "null_markers": ["-1"]`, ["integer"], "-1\n") == "a: becomes_missing"
}

test "a rule can't shorten text into the marker unnoticed" {
  column = `varchar(4); "truncate": true`
  expect bridged("csv", `tsv; "null_markers": ["NULL"]`, [column], "NULLIFY\n")
    == "a: becomes_missing"
  expect bridged("csv", "mysql_csv", [column], "NULLIFY\n") == "\"NULL\"\n"
}

test "MySQL's markers follow its quotes and escapes" {
  expect text_into(`mysql; "quote": "'"`, "NULL") == "'NULL'\n"
  expect text_into(`mysql_csv; "backslash": "literal"`, `\N`) == "NULL\n"
  expect bridged(`mysql_csv; "quote": null`, "postgres", ["text"], "NULL\n") == "NULL\n"
}

test "NULL stays bare where it's no marker and the destination isn't MySQL with a quote" {
  destination = each("mysql", `mysql; "backslash": "postgres"`, `csv; "backslash": "mysql"`)
  expect text_into(destination, "NULL") == "NULL\n"
}

// What LOAD DATA makes of a field, by the MySQL manual's "Handling of NULL values".
fn as_mysql_loads(field: Str, is_enclosed: Bool, is_escaped: Bool) -> Value {
  if (is_escaped and field == `\N`) or (is_enclosed and field == "NULL") { return :missing }
  body = if is_enclosed { field.trim_prefix("'").trim_suffix("'") } else { field }
  :text(if is_escaped { body.replace(`\\`, `\`) } else { body })
}

test "with any quotes and escapes, just what MySQL takes for missing is missing" {
  (is_enclosed, is_escaped) = (each(false, true), each(false, true))
  quote = if is_enclosed { `"'"` } else { "null" }
  backslash = if is_escaped { "mysql" } else { "literal" }
  mysql = "{each("mysql", "mysql_csv")}; \"quote\": {quote}, \"backslash\": \"{backslash}\""
  text = plan_json(mysql, mysql, ["text"])

  // With neither, MySQL dumps a missing value as NULL, but loads that as text.
  if not is_enclosed and not is_escaped {
    expect Plan.parse(text) fails BadPlan { .. }
    return
  }

  plan = Plan.parse(text)
  for value in [Value.missing, :text(""), :text("NULL"), :text("null"), :text(`\N`), :text("N")] {
    field = plan.destination.write(value).utf8_lossy()
    expect as_mysql_loads(field, is_enclosed, is_escaped) == value
  }

  for field in ["", "NULL", "'NULL'", "null", `\N`, `\\N`] {
    expect plan.source.read(:text(:unlimited), field)
      == as_mysql_loads(field, is_enclosed, is_escaped)
  }
}

test "whatever markers a plan lists, MySQL takes no value of any type for missing" {
  (is_enclosed, is_escaped) = each((true, true), (true, false), (false, true))
  quote = if is_enclosed { `"'"` } else { "null" }
  backslash = if is_escaped { "mysql" } else { "literal" }
  markers = each("[]", `["\\N"]`, `["NULL"]`, `["NA", ""]`)
  word = each("NULL", "null", `\N`, "NA", "N")
  (column, field) = each(
    ("text", word),
    ("binary", word),
    ("boolean", "true"),
    ("varchar({word.size}); \"truncate\": true", word + "x"),
  )
  mysql = "{each("mysql", "mysql_csv")}; \"quote\": {quote}, \"backslash\": \"{backslash}\", "
    + "\"null_markers\": {markers}, \"true_as\": [{json.quote(word)}]"
  written = bridged(`csv; "binary": "raw"`, mysql, [column], field + "\n")
  if written.strip_suffix("\n") is some(loadable) {
    expect as_mysql_loads(loadable, is_enclosed, is_escaped) == :text(word)
  } else {
    expect not is_enclosed and written == "a: becomes_missing"
  }
}

// Stand-ins

test "a stand-in is written as it stands, in the destination's dialect" {
  (column, stand_in, expected) = each(
    ("text", " a\tb ", ` a\tb `),
    ("text", `"a\tb"`, `"a\\tb"`),
    ("text", "missing", "missing"),
    ("varchar(1)", "é", "é"),
    ("integer", "+012.00", "12"),
    ("decimal(4,2)", "1.500", "1.50"),
    ("double", "1e3", "1000"),
    ("boolean", "true", "1"),
    ("time(1)", "10:00:00.50", "10:00:00.5"),
    (`date; "zero_date": "1970-01-01"`, "0000-00-00", "0000-00-00"),
    (
      `timestamp(0); "source_zone": "UTC", "destination_zone": "Europe/Berlin"`,
      "2024-10-27 02:30:00",
      "2024-10-27 02:30:00",
    ),
  )
  source = `csv; "encoding": "latin1", "true_as": ["Y"], "time_pattern": "HH24"`
  expect bridged(source, "mysql", [with_stand_in(column, stand_in)], "\n") == expected + "\n"
}

test "only what the source reads as missing is filled in" {
  (source, field, expected) = each(
    ("mysql_csv", `\N`, "x\n"),
    ("mysql_csv", "NULL", "x\n"),
    ("mysql_csv", `"NULL"`, "NULL\n"),
    ("mysql_csv", `\\N`, "\\\\N\n"),
    ("mysql_csv", "", "\n"),
    ("mysql_csv", `\q`, "a: bad_escape"),
    ("mysql_csv", "too long", "a: too_long"),
    ("csv", "", "x\n"),
    ("csv", `""`, "\n"),
    (`csv; "empty_is_null": true`, `""`, "x\n"),
  )
  expect bridged(source, "postgres", [with_stand_in("varchar(4)", "x")], field + "\n") == expected
}

test "a stand-in may spell some other dialect's marker" {
  expect bridged("postgres", "mysql", [with_stand_in("text", "NULL")], "\\N\n") == "NULL\n"
  expect bridged("csv", "postgres_csv", [with_stand_in("text", `\N`)], "\n") == "\\N\n"
}

test "a stand-in has to read back, as any value does" {
  (destination, column, stand_in, expected) = each(
    ("tsv", "text", "a\tb", "a: unwritable"),
    (`tsv; "null_markers": ["-1"]`, "integer", "-1", "a: becomes_missing"),
    (`csv; "null_markers": ["-1"]`, "integer", "-1", "\"-1\"\n"),
    ("postgres_csv", "text", "a\n\\.\nb", "a: ends_the_data"),
    (`csv; "null_markers": []`, "text", "x", "x\n"),
    (`mysql_csv; "null_markers": []`, "text", "NULL", "\"NULL\"\n"),
  )
  expect bridged("mysql", destination, [with_stand_in(column, stand_in)], "\\N\n") == expected
}

// Text and binary data

test "text changes encoding, or is held" {
  expect bridged(`csv; "encoding": "windows1252"`, "csv", ["text"], [0x80, '\n']) == "€\n"
  expect text_into(`mysql; "encoding": "utf8mb3"`, "😀") == "a: unencodable"
}

test "a value that's too long for MySQL's TEXT or BLOB is held" {
  input = "x".repeat(70_000) + "\n"
  expect bridged("mysql", "mysql", [each("text", "binary")], input).first_bytes(20) == "a: too_long"
}

fn is_too_long(destination: Str, column: Str, field: Str) -> Bool {
  verdict = verdict_on(plan_of("mysql", destination, [column]), field + "\n")
  expect verdict is :loadable(..) | :held([Finding { column: some(0), problem: :too_long }])
  verdict is :held(_)
}

test "TEXT and BLOB are measured in the destination's encoding, before escaping" {
  (column, settings, piece, piece_bytes) = each(
    ("text", "", "x", 1),
    ("text", "", `\n`, 1),
    ("text", "", "é", 2),
    ("text", `; "encoding": "utf8mb3"`, "€", 3),
    ("text", `; "encoding": "latin1"`, "é", 1),
    ("text", `; "encoding": "windows1252"`, "€", 1),
    ("binary", "", `\0`, 1),
    ("binary", `; "encoding": "latin1", "binary": "hex"`, "é", 2),
  )
  destination = each("mysql", "mysql_csv") + settings
  full = piece.repeat(65_535 / piece_bytes) + "x".repeat(65_535 % piece_bytes)
  expect not is_too_long(destination, column, full)
  expect is_too_long(destination, column, full + "x")
}

test "a larger column, or another destination, takes more than TEXT and BLOB do" {
  (destination, column) = each(
    ("mysql", "varchar(65536 bytes)"),
    ("mysql", "varchar(65536)"),
    ("mysql", "varbinary(65536)"),
    ("postgres", "text"),
    ("postgres", "binary"),
    (`csv; "backslash": "mysql"`, "text"),
  )
  expect not is_too_long(destination, column, "x".repeat(65_536))
}

// Dates and times

test "a pattern that would lose part of a date holds the row" {
  short_years = `csv; "date_pattern": "DD-MON-YY", "century_start": 1950`
  expect bridged("csv", short_years, ["date"], "1950-03-04\n") == "04-MAR-50\n"
  expect bridged("csv", short_years, ["date"], "1949-03-04\n") == "a: reads_back_changed"

  days = `csv; "timestamp_pattern": "YYYYMMDD"`
  expect bridged("csv", days, ["timestamp(6)"], "2020-01-02 00:00:00\n") == "20200102\n"
  expect bridged("csv", days, ["timestamp(6)"], "2020-01-02 00:00:00.1\n")
    == "a: reads_back_changed"
}

test "however many places a time has, it keeps them all or is held" (
  zero_count: u8,
  last_digit: u8,
  spare_zero_count: u8,
  places: u8,
  has_date: Bool,
) {
  fraction = "0".repeat(zero_count) + "{last_digit % 9 + 1}"
  (name, whole) = if has_date { ("timestamp", "2020-01-02 03:04:05") } else { ("time", "03:04:05") }
  input = "{whole}.{fraction}{"0".repeat(spare_zero_count)}\n"
  destination = if places <= 6 { "postgres" } else { "csv" }
  expect bridged("mysql", destination, ["{name}({places})"], input)
    == if fraction.size <= places { "{whole}.{fraction}\n" } else { "a: too_precise" }
}

test "only a date that's all zeros is replaced" {
  column = `timestamp(1); "round": "down", "zero_date": "missing"`
  (field, expected) = each(
    ("0000-00-00 00:00:00", "\\N\n"),
    ("0000-00-00 00:00:00.000000", "\\N\n"),
    ("0000-00-00 00:00:00.01", "a: zero_date"),
    ("0000-00-00 00:00:01", "a: zero_date"),
    ("0000-00-00 00:00:00+00", "a: zero_date"),
    ("0000-00-01 00:00:00", "a: zero_date"),
    ("0000-01-00 00:00:00", "a: zero_date"),
    ("2000-00-00 00:00:00", "a: zero_date"),
    ("0000-01-01 00:00:00", "a: out_of_range"),
  )
  expect bridged("mysql", "postgres", [column], field + "\n") == expected
}

test "a zero date is replaced only where its column can't store it" {
  column = `date; "zero_date": "1970-01-01"`
  (destination, expected) = each(
    ("mysql", "0000-00-00\n"),
    (`mysql; "stores_zero_dates": false`, "1970-01-01\n"),
    ("csv", "1970-01-01\n"),
    (`csv; "stores_zero_dates": true`, "0000-00-00\n"),
  )
  expect bridged("mysql", destination, [column], "0000-00-00\n") == expected
}

test "a replacement is given in the presets' patterns, and has to read back in the destination's" {
  short_years = `csv; "date_pattern": "DD/MM/YY", "null_markers": []`
  (replacement, expected) = each(
    ("1999-12-31", "31/12/99\n"),
    ("1900-01-01", "a: reads_back_changed"),
    ("missing", "a: no_null_marker"),
  )
  column = "date; \"zero_date\": \"{replacement}\""
  expect bridged(short_years, short_years, [column], "00/00/00\n") == expected
}
