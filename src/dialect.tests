import ./preset { Preset }

fn respell(from: Preset, to: Preset, type_name: Str, field: [u8]) -> Text {
  column_type = ColumnType.parse(type_name) else panic("the test's type is valid")
  to.dialect().write(from.dialect().read(column_type, field)).utf8_lossy()
}

test "a missing value, an empty string and the marker's text each have their own spelling" {
  for (in_mysql, in_csv) in [(`\N`, ""), ("", `""`), (`\\N`, `\N`)] {
    expect respell(:mysql, :postgres_csv, "text", in_mysql) == in_csv
    expect respell(:postgres_csv, :mysql, "text", in_csv) == in_mysql
  }

  expect respell(:postgres, :mysql_csv, "text", "NULL") == `"NULL"`
  expect respell(:mysql_csv, :postgres, "text", "NULL") == `\N`
}

test "binary data is escaped after it's spelled" {
  expect respell(:mysql, :postgres, "binary", `\0a\\`) == `\\x00615c`
  expect respell(:postgres, :postgres_csv, "binary", `\\x00615c`) == `\x00615c`
  expect respell(:postgres, :csv, "binary", `\\x`) == `""`
}

test "numbers lose only what makes no difference to their type" {
  expect respell(:csv, :postgres, "integer", "+012.00") == "12"
  expect respell(:csv, :postgres, "decimal(5,2)", "-0.000") == "0.00"
  expect respell(:csv, :postgres, "decimal", "1.500") == "1.500"
  expect respell(:csv, :postgres, "double", "-0.0") == "-0"
  expect respell(:csv, :postgres, "double", "-inf") == "-Infinity"
}

test "booleans take the destination's words" {
  expect respell(:mysql, :postgres, "boolean", "1") == "t"
  expect respell(:postgres, :csv, "boolean", "f") == "false"
}

test "a value that isn't of its column's type is refused" {
  expect respell(:mysql, :csv, "boolean", "2") fails :unreadable
  expect respell(:mysql, :csv, each("integer", "double", "date", "boolean"), "") fails :unreadable
  expect respell(:postgres, :csv, "binary", "abc") fails :unreadable
  expect respell(:mysql, :csv, "text", [0xe9]) fails :bad_encoding
}

test "in windows1252, MySQL has a character for every byte, and the other presets lack five" {
  preset = each(Preset.all)
  dialect = Dialect { ..preset.dialect(), encoding: preset.encoding(:windows1252) }
  for code in 0x80..=0xff {
    field: List<u8> = [u8(code)]
    own_number = Value.text(Text.from_latin1(field))
    if Encoding.windows1252.decode(field) is some(text) {
      expect dialect.read(:text(:unlimited), field) == :text(text)
      expect dialect.write(:text(text)) == field
      if own_number != :text(text) { expect dialect.write(own_number) fails :unencodable }
    } else if preset is :mysql | :mysql_csv {
      expect dialect.read(:text(:unlimited), field) == own_number
      expect dialect.write(own_number) == field
    } else {
      expect dialect.read(:text(:unlimited), field) fails :bad_encoding
      expect dialect.write(own_number) fails :unencodable
    }
  }
}

test "content has no quotes, escapes or markers" {
  (dialect, text) = (each(Preset.all).dialect(), each("", `\N`, "NULL", `"a"`, `a\tb`))
  expect dialect.read_content(:text(:unlimited), text.bytes) == :text(text)
}
