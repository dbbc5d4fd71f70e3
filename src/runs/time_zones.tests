// Whole runs with a source_zone or a destination_zone.
import server/scenarios
import /src/helpers { plan_json }
import /src/main { expect_bad_plan, expect_run }

test "a source's zone gives an offset to each time that its clocks showed once" with scenarios {
  plan = plan_json("mysql", "postgres", [`timestamptz(0); "source_zone": "Europe/Berlin"`])
  input = """
    2024-01-15 12:00:00
    2024-07-15 12:00:00
    2024-03-31 02:30:00
    2024-10-27 02:30:00
    2024-10-27 02:30:00-05
    1890-01-01 12:00:00

    """
  stdout = """
    6 rows: 3 loadable, 3 held

    column  count  action  first row  problem
    a           1  held            3  skipped_time: the zone's clocks skipped this time
    a           1  held            4  ambiguous_time: the zone's clocks showed this time twice
    a           1  held            6  out_of_range: the value is outside the column's range

    """
  chunk = "2024-01-15 12:00:00+01:00\n2024-07-15 12:00:00+02:00\n2024-10-27 02:30:00-05:00\n"
  expect_run(plan, input, 1, stdout, chunk)
}

test "a time that's chosen and rounded is reported for both, in that order" with scenarios {
  plan = plan_json("mysql", "mysql", [
    `timestamp(0); "round": "half_up", "source_zone": "Europe/Berlin", `
      + `"destination_zone": "UTC", "ambiguous": "later"`,
  ])
  input = """
    2024-10-27 02:30:00.6
    2024-03-31 01:59:59.7
    2024-03-31 02:00:00
    0000-00-00 00:00:00

    """
  stdout = """
    4 rows: 3 loadable, 1 held

    column  count  action   first row  problem
    a           1  changed          1  time_chosen: the column's rule chose one of two instants
    a           2  changed          1  rounded: the column's rule rounded the value
    a           1  held             3  skipped_time: the zone's clocks skipped this time

    """
  chunk = """
    2024-10-27 01:30:01
    2024-03-31 01:00:00
    0000-00-00 00:00:00

    """
  expect_run(plan, input, 1, stdout, chunk)
}

test "a timestamp is held if the destination's clocks show it twice" with scenarios {
  plan = plan_json("postgres", "mysql", [`timestamp(6); "destination_zone": "America/New_York"`])
  input = """
    2024-11-03 04:59:59.999999+00
    2024-11-03 05:30:00+00
    2024-11-03 06:30:00+00
    2024-11-03 07:00:00+00
    2024-11-03 12:00:00

    """
  stdout = """
    5 rows: 2 loadable, 3 held

    column  count  action  first row  problem
    a           2  held            2  ambiguous_time: the zone's clocks showed this time twice
    a           1  held            5  offset_missing: the destination would have to guess the offset from UTC

    """
  chunk = """
    2024-11-03 00:59:59.999999
    2024-11-03 02:00:00

    """
  expect_run(plan, input, 1, stdout, chunk)
}

test "a column's range applies to the time that's been moved" with scenarios {
  plan = plan_json("postgres", "mysql", [
    `timestamp(0); "destination_zone": "+05:30"`,
    `timestamptz(0); "source_zone": "Asia/Tokyo"`,
  ])
  input = """
    9999-12-31 18:29:59+00\t2038-01-19 12:14:07
    9999-12-31 18:30:00+00\t2038-01-19 12:14:08
    0999-12-31 18:30:00+00\t1970-01-01 09:00:01

    """
  stdout = """
    3 rows: 2 loadable, 1 held

    column  count  action  first row  problem
    a           1  held            2  out_of_range: the value is outside the column's range
    b           1  held            2  out_of_range: the value is outside the column's range

    """
  chunk = """
    9999-12-31 23:59:59\t2038-01-19 12:14:07+09:00
    1000-01-01 00:00:00\t1970-01-01 09:00:01+09:00

    """
  expect_run(plan, input, 1, stdout, chunk)
}

test "an unknown zone fails the run" with scenarios {
  column = `timestamptz(0); "source_zone": "Europe/Berlim"`
  message = `column "a": source_zone "Europe/Berlim" isn't an IANA name such as Europe/Berlin, `
    + "or an offset from -12:00 to +14:00"
  expect_bad_plan(plan_json("mysql", "postgres", [column]), "2024-01-01 00:00:00\n", message)
}
