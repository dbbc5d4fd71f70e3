// Whole runs that fill in missing values, or replace zero dates.
import server/scenarios { CommandResult, run_command, write_file }
import /src/helpers { plan_json, with_stand_in }
import /src/main { expect_bad_plan, expect_run, output, with_tool }

test "each missing value is filled in, and reported with its row and column" with scenarios {
  plan = plan_json("mysql", "postgres", [
    "integer",
    with_stand_in("varchar(7)", "unknown"),
    with_stand_in("integer", "0"),
  ])
  stdout = """
    3 rows: 3 loadable, 0 held

    column  count  action   first row  problem
    b           2  changed          1  filled: the column's rule filled in a missing value
    c           1  changed          1  filled: the column's rule filled in a missing value

    """
  filled = `"action":"changed","problem":"filled","source":"\\N"`
  with_tool(() => {
    write_file("plan", plan)
    expect run_command("plan --out o", input: "1\t\\N\t\\N\n2\tDE\t5\n3\t\\N\t7\n")
      == CommandResult { stdout }
    expect output("chunk-000001.dump") == "1\tunknown\t0\n2\tDE\t5\n3\tunknown\t7\n"
    expect output("problems.jsonl").lines() == [
      `{"row":1,"line":1,"column":"b",` + filled + `,"written":"unknown"}`,
      `{"row":1,"line":1,"column":"c",` + filled + `,"written":"0"}`,
      `{"row":3,"line":3,"column":"b",` + filled + `,"written":"unknown"}`,
    ]
  })
}

test "a value that's unreadable or doesn't fit is held despite a stand-in" with scenarios {
  plan = plan_json("postgres", "mysql", [
    with_stand_in("decimal(4,2)", "1.5"),
    with_stand_in("tinyint", "0"),
  ])
  stdout = """
    3 rows: 1 loadable, 2 held

    column  count  action   first row  problem
    a           1  changed          2  filled: the column's rule filled in a missing value
    b           1  held             1  unreadable: the value isn't spelled as the source spells this type
    b           1  held             3  out_of_range: the value is outside the column's range

    """
  expect_run(plan, "\\N\tx\n\\N\t3\n\\N\t128\n", 1, stdout, "1.5\t3\n")
}

test "a stand-in's spelling in the plan doesn't depend on the dialects" with scenarios {
  plan = plan_json(
    `mysql; "date_pattern": "YYYYMMDD"`,
    `postgres_csv; "date_pattern": "M/D/YYYY"`,
    [
      with_stand_in("text", "to do, later"),
      with_stand_in("boolean", "false"),
      with_stand_in("date", "1999-12-31"),
    ],
  )
  stdout = """
    2 rows: 2 loadable, 0 held

    column  count  action   first row  problem
    a           1  changed          1  filled: the column's rule filled in a missing value
    b           1  changed          1  filled: the column's rule filled in a missing value
    c           1  changed          1  filled: the column's rule filled in a missing value

    """
  chunk = "\"to do, later\",f,12/31/1999\ndone,t,1/2/2024\n"
  expect_run(plan, "\\N\t\\N\t\\N\ndone\t1\t20240102\n", 0, stdout, chunk)
}

test "a stand-in isn't moved, and doesn't take the place of zero_date" with scenarios {
  column = `timestamptz(0); "source_zone": "Europe/Berlin", "destination_zone": "UTC", `
    + `"zero_date": "1970-01-01 00:00:00+00:00"`
  plan = plan_json("mysql", "postgres", [with_stand_in(column, "2000-01-01 00:00:00+01:00")])
  stdout = """
    3 rows: 3 loadable, 0 held

    column  count  action   first row  problem
    a           1  changed          1  filled: the column's rule filled in a missing value
    a           1  changed          2  zero_replaced: the column's rule replaced a zero date

    """
  chunk = "2000-01-01 00:00:00+01:00\n1970-01-01 00:00:00+00:00\n2024-07-15 10:00:00+00:00\n"
  expect_run(plan, "\\N\n0000-00-00 00:00:00\n2024-07-15 12:00:00\n", 0, stdout, chunk)
}

test "a stand-in that the destination can't spell holds its rows" with scenarios {
  plan = plan_json("mysql", `csv; "date_pattern": "DD-MON-YY", "encoding": "ascii"`, [
    with_stand_in(`date; "zero_date": "1900-01-01"`, "1900-01-02"),
    with_stand_in("text", "néant"),
  ])
  input = "0000-00-00\tok\n\\N\tok\n2024-01-02\t\\N\n2024-01-02\tok\n"
  stdout = """
    4 rows: 1 loadable, 3 held

    column  count  action  first row  problem
    a           2  held            1  reads_back_changed: the destination would read a different value
    b           1  held            3  unencodable: the destination's encoding lacks one of the characters

    """
  expect_run(plan, input, 1, stdout, "02-JAN-24,ok\n")
}

test "a plan with a bad stand-in fails the run, and names the column" with scenarios {
  (column, input, reason) = each(
    (`text; "if_missing": "unknown"`, "1\t\\N\n", `if_missing needs "nullable": false`),
    (
      with_stand_in(`decimal(4,2); "round": "half_up"`, "1.005"),
      "1\t2.5\n",
      "if_missing can't be stored as it stands: the column would round the value",
    ),
    (
      with_stand_in(`date; "zero_date": "missing"`, "2000-01-01"),
      "1\t0000-00-00\n",
      "zero_date can't be stored as it stands: the value is missing, and the column needs one",
    ),
  )
  plan = plan_json("mysql", "postgres", ["integer", column])
  expect_bad_plan(plan, input, "column \"b\": {reason}")
}

test "an empty stand-in fails the run, and the message says why" with scenarios {
  plan = plan_json("postgres", "tsv", ["integer", with_stand_in("text", "")])
  message = `column "b": if_missing can't be empty, `
    + "since a missing value has to stay distinct from an empty string"
  expect_bad_plan(plan, "1\t\\N\n", message)
}

test "MySQL keeps a zero date in a DATE, and needs the rule for a TIMESTAMP" with scenarios {
  plan = plan_json("mysql", "mysql", [
    `date; "zero_date": "missing"`,
    `timestamptz(0); "source_zone": "UTC", "zero_date": "missing"`,
  ])
  stdout = """
    1 row: 1 loadable, 0 held

    column  count  action   first row  problem
    b           1  changed          1  zero_replaced: the column's rule replaced a zero date

    """
  expect_run(plan, "0000-00-00\t0000-00-00 00:00:00\n", 0, stdout, "0000-00-00\t\\N\n")
}

test "a zero date's replacement isn't moved, and is reported only if it's loadable" with scenarios {
  plan = plan_json("mysql", "postgres", [
    `date; "zero_date": "missing"`,
    `timestamptz(0); "nullable": false, "source_zone": "UTC", `
      + `"destination_zone": "Europe/Berlin", "zero_date": "1970-01-01 00:00:00+00"`,
  ])
  input = """
    0000-00-00\t0000-00-00 00:00:00
    2020-05-00\t0000-00-00 00:00:00
    \\N\t2024-07-15 10:00:00
    2024-01-01\t0000-00-00 10:00:00

    """
  stdout = """
    4 rows: 2 loadable, 2 held

    column  count  action   first row  problem
    a           1  changed          1  zero_replaced: the column's rule replaced a zero date
    a           1  held             2  zero_date: the destination can't store a zero month or day
    b           1  changed          1  zero_replaced: the column's rule replaced a zero date
    b           1  held             4  zero_date: the destination can't store a zero month or day

    """
  chunk = """
    \\N\t1970-01-01 00:00:00+00:00
    \\N\t2024-07-15 12:00:00+02:00

    """
  expect_run(plan, input, 1, stdout, chunk)
}

test "a column that needs a value can't make its zero dates missing" with scenarios {
  column = `date; "nullable": false, "zero_date": "missing"`
  message = `column "a": zero_date can't be stored as it stands: `
    + "the value is missing, and the column needs one"
  expect_bad_plan(plan_json("mysql", "postgres", [column]), "2024-01-01\n", message)
}
