const quoted = Syntax { quote: '"' }
const escaped = Syntax { backslash: :mysql }

// Shows the first record's fields between bars, with "..." if it has no line end.
fn split(syntax: Syntax, input: Str) -> Text {
  record = first_record(syntax, input)
  shown = record.fields.map(field => field.utf8_lossy()).join("|")
  if record.has_line_end { shown } else { shown + "..." }
}

test "a record ends at its first line end" {
  expect split(Syntax {}, "a,,b\nc\n") == "a||b"
  expect split(Syntax {}, "\nc\n") == ""
  expect split(Syntax {}, "a,b") == "a|b..."
  expect first_record(Syntax {}, "a,b\nc\n").bytes == "a,b\n".bytes
}

test "quotes hide delimiters and line ends" {
  expect split(quoted, "\"a,\n\"\"b\",c\n") == "\"a,\n\"\"b\"|c"
  expect split(quoted, "\"a\nb\n") == "\"a\nb\n..."
  expect split(quoted, "5\" nail,b\nc\n") == "5\" nail|b"
}

test "a backslash hides the next byte only in a dialect with escapes" {
  expect split(escaped, "a\\,b\\\nc,d\n") == "a\\,b\\\nc|d"
  expect split(escaped, "a\\\\,b\n") == "a\\\\|b"
  expect split(quoted, "\"a\\\",b\n") == "\"a\\\"|b"
  expect split(Syntax { ..escaped, quote: '"' }, "\"a\\\",b\"\n") == "\"a\\\",b\""
}

test "only the declared line end ends a record" {
  expect split(Syntax { line_end: :lf }, "a\r\n") == "a\r"
  expect split(Syntax { line_end: :crlf }, "a\nb\r\r\n") == "a\nb\r"
  expect split(Syntax { line_end: :either }, each("a\n", "a\r\n")) == "a"
  expect split(Syntax { ..escaped, line_end: :either }, "a\\\r\n") == "a\\\r"
}

expect join(Syntax { line_end: :crlf }, [['a'], [], ['b']]) == "a,,b\r\n".bytes

test "one field ends where its bytes do" {
  expect is_one_field(quoted, each("", "a", "\"a,\n\""))
  expect not is_one_field(quoted, each("a,b", "a\n", "\"a"))
  expect not is_one_field(escaped, "a\\")
  expect not is_one_field(Syntax { line_end: :either }, "a\r")
}
