// These tests run the real main on a simulated machine. This file has the scenes, and the tests of
// the command and its folder. Those in runs/ use the same scenes, and have a subject each.
import json
import server/scenarios {
  CommandResult, check_all_or_nothing, check_concurrent, main_host, read_file, read_file_bytes,
  run_command, write_file,
}
import ./helpers { plan_json }

const sample_plan = plan_json("mysql", `postgres_csv; "header": true`, [
  `decimal(3,1); "round": "half_up"`,
  "varchar(3)",
])

const sample_dump = "1\ta\\\nb\n2\ttoo long\n3.25\t\\N\n4\t\n"

pub fn with_tool(scene: fn()) {
  scenarios.run(
    main,
    autostart: false,
    files: [("plan", sample_plan), ("dump", sample_dump)],
    scene,
  )
}

pub fn output(name: Str) -> Text { read_file("o/{name}") else panic("the run wrote this file") }

pub fn failure(message: Str) -> CommandResult {
  CommandResult { exit_code: 2, stderr: "dumpbridge: {message}\n" }
}

// Neither the folder nor a hidden part of it is left. Every simulated machine has data/.
pub fn expect_no_folder() {
  main_host().edit_disk(disk => {
    expect (disk.files.keys() + disk.folders.keys()).sorted() == ["data", "dump", "plan"]
  })
}

// Runs a dump that makes one chunk.
pub fn expect_run(plan: Str, input: Str, exit_code: Int, stdout: Str, chunk: [u8]) {
  with_tool(() => {
    write_file("plan", plan)
    expect run_command("plan --out o", input: input) == CommandResult { exit_code, stdout }
    expect read_file_bytes("o/chunk-000001.dump") == chunk
  })
}

pub fn expect_bad_plan(plan: Str, input: Str, message: Str) {
  with_tool(() => {
    write_file("plan", plan)
    expect run_command("plan --out o", input: input) == failure("bad plan: {message}")
    expect_no_folder()
  })
}

test "a run writes chunks, held rows, problems and a summary" with scenarios {
  with_tool(() => {
    result = run_command("plan dump --out o --chunk-rows 2")
    expect result.exit_code == 1 and result.stdout.starts_with("4 rows: 3 loadable, 1 held\n")
    expect read_file("o/chunk-000001.dump") == "a,b\n1,\"a\nb\"\n3.3,\n"
    expect read_file("o/chunk-000002.dump") == "a,b\n4,\"\"\n"
    expect read_file("o/held.rows") == "2\ttoo long\n"
    expect output("problems.jsonl").lines().size == 2

    summary = json.decode<Summary>(output("summary.json"))
    expect summary.loadable_rows == 3 and summary.held_rows == 1
    expect summary.report() + "\n" == result.stdout
    expect summary.chunks.map(chunk => (chunk.rows, chunk.bytes)) == [(2, 17), (1, 9)]
  })
}

test "a rule's changes hold no rows, so the exit code is 0" with scenarios {
  with_tool(() => {
    expect run_command(each("plan --out o", "plan - --out o"), input: "0.05\tx\n").exit_code == 0
    expect read_file("o/chunk-000001.dump") == "a,b\n0.1,x\n"
    expect read_file("o/held.rows") == ""
  })
}

test "the held file is a dump that can be run again" with scenarios {
  with_tool(() => {
    write_file("narrow", plan_json(`csv; "header": true`, "postgres", ["varchar(1)"]))
    write_file("wide", plan_json(`csv; "header": true`, "postgres", ["text"]))
    expect run_command("narrow --out first", input: "a\r\nx\r\n\"y\nz\"\r\n").exit_code == 1
    expect run_command("wide first/held.rows --out second")
      == CommandResult { stdout: "1 row: 1 loadable, 0 held\n" }
    expect read_file("second/chunk-000001.dump") == "y\\nz\n"
  })
}

test "the held file keeps its mark and header, and none of the rules' changes" with scenarios {
  source = `csv; "header": true, "binary": "base64"`
  destination = `postgres_csv; "header": true`
  narrow = plan_json(source, destination, [
    "varchar(2)",
    `varchar(3 bytes); "truncate": true`,
    `varbinary(2); "truncate": true`,
  ])
  input = "\u{feff}a,b,c\r\nab,éé,YWJj\r\nabc,xyzw,YQ==\r\néé,x,\r\n"
  stdout = """
    3 rows: 2 loadable, 1 held

    column  count  action   first row  problem
    a           1  held             2  too_long: the value is too long for the column
    b           1  changed          1  truncated: the column's rule shortened the value
    c           1  changed          1  truncated: the column's rule shortened the value

    """
  with_tool(() => {
    write_file("narrow", narrow)
    expect run_command("narrow --out o --chunk-rows 1", input: input)
      == CommandResult { exit_code: 1, stdout }
    expect output("chunk-000001.dump") == "a,b,c\nab,é,\\x6162\n"
    expect output("chunk-000002.dump") == "a,b,c\néé,x,\n"
    expect read_file_bytes("o/held.rows") == "\u{feff}a,b,c\r\nabc,xyzw,YQ==\r\n".bytes

    write_file("wide", plan_json(source, destination, ["text", "text", "binary"]))
    expect run_command("wide o/held.rows --out again --expect-rows 1")
      == CommandResult { stdout: "1 row: 1 loadable, 0 held\n" }
    expect read_file("again/chunk-000001.dump") == "a,b,c\nabc,xyzw,\\x61\n"
  })
}

test "a run that can't start says why, and writes nothing" with scenarios {
  with_tool(() => {
    write_file("empty", plan_json("csv", "csv", []))
    write_file("headed", plan_json(`csv; "header": true`, "csv", ["text"]))
    write_file("tabbed", plan_json("csv", `tsv; "header": true`, ["text"]).replace(`"a"`, `"\t"`))
    expect run_command("plan x --out o") == failure(`"x": no such file or folder`)
    expect run_command("empty dump --out o") == failure("bad plan: there are no columns")
    expect run_command("headed dump --out o") == failure(`column 1 of the header isn't "a"`)
    expect run_command("tabbed dump --out o").stderr.contains("can't go in the header")
    for option in [
      "--chunk-bytes 0",
      "--chunk-bytes lots",
      "--chunk-rows 0",
      "--expect-rows -1",
      "--record-bytes 0",
      "--record-bytes lots",
    ] {
      expect run_command("plan dump --out o {option}").exit_code == 2
    }

    expect read_file("o/summary.json") is none
  })
}

test "no file is overwritten" with scenarios {
  with_tool(() => {
    write_file("o/held.rows", "mine")
    expect run_command("plan dump --out o") == failure("o: it already exists")
    expect run_command("plan dump --out dump").exit_code == 2
    expect read_file("o/held.rows") == "mine" and read_file("dump") == sample_dump
  })
}

test "whatever fails, the output is whole or absent" with scenarios {
  with_tool(() => check_all_or_nothing("plan dump --out o --chunk-rows 2"))
}

test "two runs into one folder don't mix their files" with scenarios {
  with_tool(() => check_concurrent("plan dump --out o", "plan dump --out o --chunk-rows 1", busy: [
    "busy",
  ]))
}
