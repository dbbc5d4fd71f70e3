import ./preset { Preset }

// Says what becomes of a value: "exact", the problem's name, or the changes and the new value.
fn outcome(
  type_name: Str,
  field: Str,
  rounding: Round? = none,
  may_truncate: Bool = false,
  into: Preset = :postgres,
) -> Text {
  column_type = ColumnType.parse(type_name) else panic("the test's type is valid")
  column = Column { name: "c", column_type, rounding, may_truncate }
  spelling = Preset.mysql.dialect()
  value = spelling.read(column_type, field)
  fit = column.fit(into.dialect(), value) catch problem { return problem.name }
  :changed(changes, changed) = fit else return "exact"
  "{changes.map(change => change.name).join(" and ")} to {spelling.write(changed).utf8_lossy()}"
}

test "long values are shortened only by rule, and only between characters" {
  expect outcome("varchar(3)", "ééé") == "exact"
  expect outcome("varchar(3)", each("abcd", "abc ")) == "too_long"
  expect outcome("varchar(3)", "éééé", may_truncate: true) == "truncated to ééé"
  expect outcome("varchar(3 bytes)", "éé") == "too_long"
  expect outcome("varchar(3 bytes)", "éé", may_truncate: true) == "truncated to é"
  expect outcome("varchar(1 bytes)", "é", may_truncate: true) == "too_long"
  expect outcome("varbinary(2)", "ab") == "exact"
  expect outcome("varbinary(2)", "abc") == "too_long"
  expect outcome("varbinary(2)", "abc", may_truncate: true) == "truncated to ab"
}

test "a length in bytes is measured in the destination's encoding" {
  latin = Dialect { ..Preset.csv.dialect(), encoding: each(:latin1, :windows1252) }
  column = Column { name: "c", column_type: :text(:bytes(2)), may_truncate: true }
  expect column.fit(latin, :text("éé")) == :exact
  expect column.fit(latin, :text("ééé")) == :changed([:truncated], :text("éé"))
}

test "integers fit up to the ends of their range" {
  expect outcome("bigint", each("-9223372036854775808", "9223372036854775807")) == "exact"
  expect outcome("bigint", each("-9223372036854775809", "9223372036854775808", "1e99"))
    == "out_of_range"
  expect outcome("tinyint unsigned", each("-1", "256")) == "out_of_range"
  expect outcome("bigint unsigned", "18446744073709551615") == "exact"
  expect outcome("bigint unsigned", each("18446744073709551616", "1e20")) == "out_of_range"
  expect outcome("tinyint", "1.5") == "too_precise"
  expect outcome("tinyint", "127.4", :half_up) == "rounded to 127"
  expect outcome("tinyint", "127.5", :half_up) == "out_of_range"
}

test "decimals are rounded only by rule" {
  expect outcome("decimal(4,2)", each("99.99", "-99.990", "0", "1e1")) == "exact"
  expect outcome("decimal(2,2)", "0.99") == "exact"
  expect outcome("decimal(4,2)", "100") == "out_of_range"
  expect outcome("decimal(4,2)", "1.005") == "too_precise"
  expect outcome("decimal(4,2)", "1.005", :half_even) == "rounded to 1.00"
  expect outcome("decimal(4,2)", "99.995", :half_up) == "out_of_range"
}

test "a float fits if it would print as the same number" {
  expect outcome("double", each("0.1", "-0", "100.0", "1e308", "5e-324", "9007199254740992"))
    == "exact"
  expect outcome("double", each("9007199254740993", "1e-400")) == "too_precise"
  expect outcome("double", "1e309", :half_even) == "out_of_range"
  expect outcome("double", each("1e-400", "-1e-400"), :half_even) == "rounded to 0"
  expect outcome("real", "0.1") == "exact"
  expect outcome("real", "16777217") == "too_precise"
  expect outcome("real", "16777217", :half_even) == "rounded to 16777216"
  expect outcome("real", "1e39") == "out_of_range"
}

test "a rounded float needs no more rounding" (
  digits: Int,
  exponent: i16,
  is_double: Bool,
  into: Preset,
) {
  (type_name, span) = if is_double { ("double", 350) } else { ("real", 70) }
  first = outcome(type_name, "{digits}e{Int(exponent) % span}", :half_even, into: into)
  if first.strip_prefix("rounded to ") is some(rounded) {
    expect outcome(type_name, rounded, into: into) == "exact"
  }
}

test "destinations differ in what they can store" {
  expect outcome("double", "NaN") == "exact"
  expect outcome("double", "NaN", into: :mysql) == "not_finite"
  expect outcome("integer", "NaN") == "not_finite"
  expect outcome("text", `a\0`) == "nul_character"
  expect outcome("text", `a\0`, into: :mysql) == "exact"
  expect outcome("date", each("0000-00-00", "2020-05-00")) == "zero_date"
  expect outcome("date", "0000-00-00", into: :mysql) == "exact"
  expect outcome("date", "0999-12-31") == "exact"
  expect outcome("date", "0999-12-31", into: :mysql) == "out_of_range"
}

test "a zero month or day doesn't excuse a year that the destination lacks" {
  expect outcome("date", each("0999-12-00", "0999-00-00"), into: :mysql) == "out_of_range"
  expect outcome("date", each("1000-12-00", "0000-12-00"), into: :mysql) == "exact"
}

test "dates and times have to exist" {
  expect outcome("date", "2024-02-29") == "exact"
  expect outcome("date", each("2023-02-29", "2023-13-00")) == "impossible_date"
  expect outcome("time(0)", each("24:00:00", "23:60:00", "23:59:60")) == "impossible_date"
  expect outcome("timestamptz(0)", "2020-01-01 00:00:00+15") == "impossible_date"
}

test "an offset is neither dropped nor guessed" {
  expect outcome("timestamptz(0)", "2020-01-01 00:00:00+02") == "exact"
  expect outcome("timestamp(0)", "2020-01-01 00:00:00+02") == "offset_lost"
  expect outcome("timestamptz(0)", "2020-01-01 00:00:00") == "offset_missing"
}

test "fractions of a second are rounded only by rule" {
  expect outcome("time(3)", "10:00:00.123000") == "exact"
  expect outcome("time(3)", "10:00:00.1234") == "too_precise"
  expect outcome("time(0)", "23:59:59.5", :half_up) == "out_of_range"
  expect outcome("timestamp(0)", "2020-12-31 23:59:60.1", :down) == "impossible_date"
  expect outcome("timestamp(0)", "2020-12-31 23:59:59.5", :half_up)
    == "rounded to 2021-01-01 00:00:00"
}

test "a column may refuse missing values" {
  column = Column { name: "c", column_type: :boolean, is_nullable: false }
  expect column.fit(Preset.csv.dialect(), :missing) fails :not_nullable
  expect outcome("boolean", `\N`) == "exact"
}

test "MySQL's TIMESTAMP has the same first and last instants at every offset" {
  (limit, inward) = each(("1970-01-01T00:00:01Z", 1), ("2038-01-19T03:14:07Z", -1))
  moment = time.parse(limit) else panic("the limit is a time")
  for offset in -14 * 60..=14 * 60 by 5 {
    zone = "{if offset < 0 { "-" } else { "+" }}{(offset.abs() / 60).zero_pad(2)}"
      + (offset.abs() % 60).zero_pad(2)
    for ms in [-86_400_000, -1000, -1, 0, 1, 1000, 86_400_000] {
      local = time.format_ms(moment + Duration.from_ms(offset * 60_000 + ms))
      expect outcome("timestamptz(3)", local.replace("T", " ").replace("Z", zone), into: :mysql)
        == if ms * inward >= 0 { "exact" } else { "out_of_range" }
    }
  }
}

test "TIMESTAMP's range applies after rounding" {
  (early, late) = ("1970-01-01 00:00:00.5+00", "2038-01-19 03:14:07.000001+00")
  expect outcome("timestamptz(0)", early, :up, into: :mysql)
    == "rounded to 1970-01-01 00:00:01+00:00"
  expect outcome("timestamptz(0)", early, :down, into: :mysql) == "out_of_range"
  expect outcome("timestamptz(5)", late, :down, into: :mysql)
    == "rounded to 2038-01-19 03:14:07+00:00"
  expect outcome(each("timestamptz(5)", "timestamptz(6)"), late, :up, into: :mysql)
    == "out_of_range"
}

test "only MySQL's TIMESTAMP has that range, and it has no zero dates" {
  day = each("0000-00-00", "2020-00-01", "2020-01-00", "1000-01-01", "9999-12-31")
  expect outcome("timestamptz(0)", "{day} 00:00:00+00", into: :mysql) == "out_of_range"
  expect outcome("timestamp(0)", "{day} 00:00:00", into: :mysql) == "exact"
  expect outcome("timestamptz(0)", "2040-01-01 00:00:00+00", into: :postgres) == "exact"
}
