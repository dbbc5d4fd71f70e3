// Whole runs that turn on what the destination's types can store.
import server/scenarios { CommandResult, run_command, write_file }
import /src/helpers { plan_json }
import /src/main { expect_bad_plan, expect_run, with_tool }

test "a plan is refused if the destination's database would round its values" with scenarios {
  needs_sizes = "MySQL takes a bare decimal for decimal(10,0), and would round it, "
    + "so write decimal(PRECISION,SCALE) with the column's sizes"
  too_many_places = "PostgreSQL keeps at most 6 places of a second, "
    + `so write timestamp(6), and add "round" if longer values may be rounded`
  (destination, column, input, reason) = each(
    ("mysql", "decimal", "1.5\n", needs_sizes),
    ("postgres", "timestamp(9)", "2024-01-01 10:00:00.123456789\n", too_many_places),
    ("postgres_csv", "timestamp(7)", "2024-01-01 10:00:00.1234567\n", too_many_places),
  )
  plan = plan_json("postgres", destination, ["integer", column])
  expect_bad_plan(plan, "1\t{input}", "column \"b\": {reason}")
}

test "a source's preset adds no limits, and nor do csv and tsv" with scenarios {
  columns: List<Str> = ["decimal", "timestamp(9)", "timestamptz(0)", "text"]
  input = "1.5\t2024-01-01 10:00:00.123456789\t2040-01-01 00:00:00+00\t{"x".repeat(70_000)}\n"
  with_tool(() => {
    write_file("plan", plan_json(each("mysql", "postgres"), each("csv", "tsv"), columns))
    expect run_command("plan --out o", input: input)
      == CommandResult { stdout: "1 row: 1 loadable, 0 held\n" }
  })
}

test "an instant that MySQL's TIMESTAMP lacks is held" with scenarios {
  input = """
    1970-01-01 00:00:01+00
    1970-01-01 05:30:00+05:30
    1969-12-31 19:00:01-05
    2038-01-19 03:14:07.4+00
    2038-01-19 03:14:07.5+00
    2040-01-01 00:00:00+00

    """
  stdout = """
    6 rows: 3 loadable, 3 held

    column  count  action   first row  problem
    a           3  held             2  out_of_range: the value is outside the column's range
    a           1  changed          4  rounded: the column's rule rounded the value

    """
  with_tool(() => {
    write_file("plan", plan_json("postgres", "mysql_csv", [`timestamptz(0); "round": "half_up"`]))
    expect run_command("plan --out o", input: input) == CommandResult { exit_code: 1, stdout }
  })
}

test "a float is loadable just if PostgreSQL would give it back" with scenarios {
  plan = plan_json("csv", "postgres", ["real", "double"])
  input = "250000.12,1.6394346152657121e+18\n250000.13,1\n1,1e23\n9e9,1\n8.999999e+09,0.1\n"
  stdout = """
    5 rows: 2 loadable, 3 held

    column  count  action  first row  problem
    a           2  held            2  too_precise: the column would round the value
    b           1  held            3  too_precise: the column would round the value

    """
  expect_run(plan, input, 1, stdout, "250000.12\t1639434615265712100\n8999999000\t0.1\n")
}

test "another destination may print a float as a number that's halfway to the next" with scenarios {
  plan = plan_json("csv", "csv", ["real", `real; "round": "half_even"`, "double"])
  input = """
    9e9,250000.12,1e23
    250000.12,250000.13,0.1
    0.1,8999999999,1.639434615265712e18
    250000.13,1,1

    """
  stdout = """
    4 rows: 3 loadable, 1 held

    column  count  action   first row  problem
    a           1  held             4  too_precise: the column would round the value
    b           2  changed          2  rounded: the column's rule rounded the value

    """
  chunk = """
    9000000000,250000.12,100000000000000000000000
    250000.12,250000.12,0.1
    0.1,9000000000,1639434615265712000

    """
  expect_run(plan, input, 1, stdout, chunk)
}
