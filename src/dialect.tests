import ./preset { Preset }

fn respell(from: Preset, to: Preset, type_name: Str, field: [u8]) -> Text {
  column_type = ColumnType.parse(type_name) else panic("the test's type is valid")
  to.dialect().write(from.dialect().read(column_type, field)).utf8_lossy()
}

test "a missing value, an empty string and the marker's text each have their own spelling" {
  for (in_mysql, in_csv) in [(`\N`, ""), ("", `""`), (`\\N`, `\N`)] {
    expect respell(:mysql, :postgres_csv, "text", in_mysql) == in_csv
    expect respell(:postgres_csv, :mysql, "text", in_csv) == in_mysql
  }

  expect respell(:postgres, :mysql_csv, "text", "NULL") == `"NULL"`
  expect respell(:mysql_csv, :postgres, "text", "NULL") == `\N`
}

test "binary data is escaped after it's spelled" {
  expect respell(:mysql, :postgres, "binary", `\0a\\`) == `\\x00615c`
  expect respell(:postgres, :postgres_csv, "binary", `\\x00615c`) == `\x00615c`
  expect respell(:postgres, :csv, "binary", `\\x`) == `""`
}

test "numbers lose only what makes no difference to their type" {
  expect respell(:csv, :postgres, "integer", "+012.00") == "12"
  expect respell(:csv, :postgres, "decimal(5,2)", "-0.000") == "0.00"
  expect respell(:csv, :postgres, "decimal", "1.500") == "1.500"
  expect respell(:csv, :postgres, "double", "-0.0") == "-0"
  expect respell(:csv, :postgres, "double", "-inf") == "-Infinity"
}

test "booleans take the destination's words" {
  expect respell(:mysql, :postgres, "boolean", "1") == "t"
  expect respell(:postgres, :csv, "boolean", "f") == "false"
}

test "a value that isn't of its column's type is refused" {
  expect respell(:mysql, :csv, "boolean", "2") fails :unreadable
  expect respell(:mysql, :csv, each("integer", "double", "date", "boolean"), "") fails :unreadable
  expect respell(:postgres, :csv, "binary", "abc") fails :unreadable
  expect respell(:mysql, :csv, "text", [0xe9]) fails :bad_encoding
}

test "content has no quotes, escapes or markers" {
  (dialect, text) = (each(Preset.all).dialect(), each("", `\N`, "NULL", `"a"`, `a\tb`))
  expect dialect.read_content(:text(:unlimited), text.bytes) == :text(text)
}
