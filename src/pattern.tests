const iso = "YYYY-MM-DD HH24:MI:SS.FF"

fn pattern(text: Str) -> Pattern { Pattern.parse(text, :timestamp, 1970) }

fn as_iso(pattern_text: Str, value: Str) -> Text? {
  pattern(iso).write(try pattern(pattern_text).read(value))
}

test "the pattern says which part is which" {
  expect as_iso("DD/MM/YYYY", "03/04/2021") == "2021-04-03 00:00:00"
  expect as_iso("M/D/YYYY", each("3/4/2021", "03/04/2021")) == "2021-03-04 00:00:00"
  expect as_iso("DD-MON-YYYY", "03-Dec-2021") == "2021-12-03 00:00:00"
  expect as_iso("YYYYMMDDTHH24MISS.FF", "20210304T050607.0800") == "2021-03-04 05:06:07.08"
}

test "a year of two digits is in the declared century" {
  expect as_iso("YY-MM-DD", "70-01-01") == "1970-01-01 00:00:00"
  expect as_iso("YY-MM-DD", "69-01-01") == "2069-01-01 00:00:00"
  expect as_iso("YY-MM-DD", "00-01-01") == "2000-01-01 00:00:00"
  expect as_iso("YY-MM-DD", "00-00-00") == "0000-00-00 00:00:00"
}

test "an offset may follow" {
  local = "2021-03-04 05:06:07"
  expect as_iso(iso, local + each("Z", "+00")) == "{local}+00:00"
  expect as_iso(iso, local + each("-0030", "-00:30", " -00:30")) == "{local}-00:30"
}

test "a value has to match the whole pattern" {
  expect as_iso(iso, each("", "2021-03-04", "21-03-04 05:06:07", "2021-3-4 05:06:07")) is none
  expect as_iso(
    iso,
    "2021-03-04 05:06:07" + each(" BC", ".", "8", " ", "+05:", "+05:60", "+00:19:32"),
  ) is none
  expect as_iso("YYYY-MM-DD HH24:MI:SS", "2021-03-04 05:06:07.5") is none
}

test "a pattern that could misread a value is refused" {
  expect pattern(each("yyyy-mm-dd", "YYYY-MM-DD HH:MI")) fails :unknown_token
  expect pattern(each("", "YYYY-MM", "YYYY-MM-DD HH24:MM", "YYYY-MM-DD.FF")) fails :wrong_parts
  expect Pattern.parse(iso, each(Shape.date, Shape.time), 1970) fails :wrong_parts
  expect pattern(each("YYYYMD", "M/DYYYY")) fails :ambiguous
}

test "what's written reads back" (date: time.Date, clock: time.TimeOfDay, offset: time.Offset?) {
  stamp = Stamp {
    year: date.year,
    month: date.month,
    day: date.day,
    hour: clock.hour,
    minute: clock.minute,
    second: clock.second,
    fraction: clock.ms.zero_pad(3).trim_end_chars("0"),
    offset_minutes: offset,
  }

  for text in [iso, "M/D/YYYY HH24:MI:SS.FF", "HH24MISS.FF DDMONYYYY"] {
    expect pattern(text).read(pattern(text).write(stamp)) == stamp
  }
}
