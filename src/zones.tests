import ./helpers { plan_of, verdict_on }

// Returns the problem's name, or else the field that's written and the changes that are reported.
fn outcome(column: Str, field: Str, into: Str = "postgres") -> Text {
  match verdict_on(plan_of("mysql", into, [column]), field + "\n") {
    :held(findings) => findings[0].problem.name
    :loadable(_, values) =>
      values[0].field.utf8_lossy() + values[0].changes.map(change => " {change.name}").join("")
  }
}

fn from_zone(name: Str) -> Text { "timestamptz(0); \"source_zone\": \"{name}\"" }

const berlin = from_zone("Europe/Berlin")

test "a zone is an IANA name, or an offset that's spelled in full" {
  (name, minutes) = each(
    ("UTC", 0),
    ("US/Eastern", -300),
    ("+05:30", 330),
    ("-00:30", -30),
    ("-12:00", -720),
    ("+14:00", 840),
  )
  expect (try parse_zone(name)).offset_at(Moment.epoch()).seconds == minutes * 60
}

test "nothing else is a zone" {
  for name in [
    "", "Z", "utc", "Europe", "localtime", "JST-9", "+05", "+0530", "+5:30", "05:30", "+05:60",
    "+-5:30", "+05:30:00", "-12:01", "+14:01", "+é:00",
  ] {
    expect parse_zone(name) is none
  }
}

test "a time is held from the first second to the last that its clocks skipped or repeated" {
  (field, expected) = each(
    ("2024-03-31 01:59:59", "2024-03-31 01:59:59+01:00"),
    ("2024-03-31 02:00:00", "skipped_time"),
    ("2024-03-31 02:59:59", "skipped_time"),
    ("2024-03-31 03:00:00", "2024-03-31 03:00:00+02:00"),
    ("2024-10-27 01:59:59", "2024-10-27 01:59:59+02:00"),
    ("2024-10-27 02:00:00", "ambiguous_time"),
    ("2024-10-27 02:59:59", "ambiguous_time"),
    ("2024-10-27 03:00:00", "2024-10-27 03:00:00+01:00"),
    ("9999-03-28 02:00:00", "skipped_time"),
    ("9999-10-31 02:00:00", "ambiguous_time"),
  )
  expect outcome(berlin, field) == expected
}

test "a choice is made and reported only for a time that was shown twice and has no offset" {
  (choice, offset) = each(("earlier", "+02:00"), ("later", "+01:00"))
  column = "{berlin}, \"ambiguous\": \"{choice}\""
  expect outcome(column, "2024-10-27 02:30:00") == "2024-10-27 02:30:00{offset} time_chosen"
  expect outcome(column, "2024-10-27 02:30:00+01") == "2024-10-27 02:30:00+01:00"
  expect outcome(column, "2024-10-27 03:30:00") == "2024-10-27 03:30:00+01:00"
  expect outcome(column, "2024-03-31 02:30:00") == "skipped_time"
}

test "an instant is found before it's rounded, and keeps the offset that it was given" {
  column = berlin + `, "round": "up"`
  expect outcome(column, "2024-03-31 01:59:59.1") == "2024-03-31 02:00:00+01:00 rounded"
  expect outcome(column, "2024-10-27 02:59:59.1") == "ambiguous_time"
  expect outcome(berlin, "2024-10-27 02:59:59.1") == "ambiguous_time"
  expect outcome(berlin, "2024-03-31 01:59:59.1") == "too_precise"
}

test "in any year, an instant is rounded as a stamp with no zone is" {
  rule = "timestamptz({each(0, 1)}); \"round\": \"{each(Round.all)}\""
  for day in ["0001-01-01", "1969-12-31", "2024-02-28", "9999-12-31"] {
    for second in ["00.05", "00.5", "01.5", "58.5", "59.449", "59.5", "59.95"] {
      expect outcome(rule + `, "source_zone": "+05:45"`, "{day} 23:59:{second}")
        == outcome(rule, "{day} 23:59:{second}+05:45")
    }
  }
}

test "a zone's offset with seconds holds only the values that need it" {
  monrovia = from_zone("Africa/Monrovia")
  expect outcome(monrovia, "1971-01-01 00:00:00") == "out_of_range"
  expect outcome(monrovia, "1971-01-01 00:00:00+00") == "1971-01-01 00:00:00+00:00"
}

test "a zone mends no impossible date, and doesn't apply to a zero month or day" {
  for field in [
    "2023-02-29 00:00:00",
    "2024-13-00 00:00:00",
    "2024-01-01 24:00:00",
    "2016-12-31 23:59:60",
    "2024-01-01 00:00:00+14:01",
  ] {
    expect outcome(berlin, field) == "impossible_date"
  }

  for field in ["0000-00-00 00:00:00", "2024-00-01 00:00:00", "2024-01-00 00:00:00"] {
    expect outcome(berlin, field) == "zero_date"
    expect outcome(berlin, field, into: "mysql") == "offset_missing"
  }
}

fn into_zone(type_name: Str, name: Str) -> Text {
  "{type_name}(0); \"round\": \"up\", \"destination_zone\": \"{name}\""
}

test "an instant is rounded before it's moved" {
  (aware, naive) =
    (into_zone("timestamptz", "Europe/Berlin"), into_zone("timestamp", "Europe/Berlin"))
  expect outcome(aware, "2024-03-31 00:59:59.1Z") == "2024-03-31 03:00:00+02:00 rounded"
  expect outcome(aware, "2024-10-27 00:59:59.1Z") == "2024-10-27 02:00:00+01:00 rounded"
  expect outcome(naive, "2024-10-26 23:59:59.1Z") == "ambiguous_time"
  expect outcome(naive, "2024-10-27 01:59:59.1Z") == "2024-10-27 03:00:00 rounded"
}

test "no choice lets a timestamp arrive as a time that's shown twice" {
  column = into_zone("timestamp", "Europe/Berlin")
    + ", \"source_zone\": \"Europe/Berlin\", \"ambiguous\": \"{each(Choice.all)}\""
  expect outcome(column, "2024-10-27 02:30:00") == "ambiguous_time"
}

test "only the result has to be within the years" {
  (name, field, expected) = each(
    ("UTC", "0000-12-31 23:00:00-01", "0001-01-01 00:00:00"),
    ("UTC", "0001-01-01 00:59:59+01", "out_of_range"),
    ("UTC", "0000-01-01 00:00:00+14", "out_of_range"),
    ("UTC", "9999-12-31 23:59:59.1+01", "9999-12-31 23:00:00 rounded"),
    ("UTC", "9999-12-31 23:59:59.1+00", "out_of_range"),
    ("America/Chicago", "9999-12-31 23:59:59.1-05", "9999-12-31 23:00:00 rounded"),
  )
  expect outcome(into_zone("timestamp", name), field) == expected
}

test "a destination's offset has to be whole minutes" {
  column = into_zone(each("timestamp", "timestamptz"), "Africa/Monrovia")
  expect outcome(column, "1972-01-07 00:44:29Z") == "out_of_range"
  expect outcome(column, "1972-01-07 00:44:29.1Z").starts_with("1972-01-07 00:44:30")
}

test "a zone's offset may be 14 hours, and no more" {
  (minutes, sign) = (each(840, 841), each(-1, 1))
  clocks = Zone.from_changes(zone.Offset { seconds: sign * minutes * 60, name: "far" }, [])
  if minutes == 840 {
    expect offset_minutes_at(clocks, Moment.epoch()) == sign * minutes
  } else {
    expect offset_minutes_at(clocks, Moment.epoch()) fails :out_of_range
  }
}

test "a value with a zero day is rounded but not moved" {
  column = into_zone("timestamp", "Asia/Tokyo")
  expect outcome(column, "2024-05-00 10:00:00.1", into: "mysql") == "2024-05-00 10:00:01 rounded"
  expect outcome(column, "2024-05-00 10:00:00+00", into: "mysql") == "offset_lost"
}

test "the zone data has the version that README.md names" { expect tzdata.version == "2026f" }
