// Whole runs that account for every row, when a dump is cut short or a row is over a limit.
import server/scenarios { CommandResult, read_file, run_command, write_file }
import /src/helpers { plan_json }
import /src/main { expect_no_folder, expect_run, failure, output, with_tool }

// The model is this table, written by hand from each format's rules. The plain dialect has no
// quotes or escapes, and its marker is NULL. Where it has none, the row has to be held.
table Sample  | postgres: Str | csv: Str   | plain: Str? {
  missing     | `\N`          | ""         | "NULL"
  empty       | ""            | `""`       | ""
  backslash_n | `\\N`         | `\N`       | `\N`
  null_word   | "NULL"        | "NULL"     | none
  comma       | "a,b"         | `"a,b"`    | "a,b"
  quote       | `"`           | `""""`     | `"`
  tab         | `\t`          | "\t"       | none
  line_break  | `a\nb`        | "\"a\nb\"" | none
}

fn model_record(left: Sample, right: Sample, is_csv: Bool) -> Text? {
  if is_csv { "{left.csv},{right.csv}\n" } else { "{try left.plain}\t{try right.plain}\n" }
}

test "every row is in a chunk or the held file, as a simple model says" (
  rows: List<(Sample, Sample)>,
  is_csv: Bool,
  spare_bytes: u8,
) with scenarios {
  max_bytes = Int(spare_bytes) + 1
  var input = "", held = "", too_large_count = 0, expected_chunks = List<Text>()
  for (left, right) in rows {
    line = "{left.postgres}\t{right.postgres}\n"
    input += line
    record = model_record(left, right, is_csv) else {
      held += line
      continue
    }

    if record.size > max_bytes {
      held += line
      too_large_count += 1
    } else if edit expected_chunks.last() is some(chunk) and chunk.size + record.size <= max_bytes {
      chunk += record
    } else {
      expected_chunks.push(record)
    }
  }

  destination = if is_csv { "postgres_csv" } else { `tsv; "null_markers": ["NULL"]` }
  with_tool(() => {
    write_file("plan", plan_json("postgres", destination, ["text", "text"]))
    result = run_command("plan --out o --chunk-bytes {max_bytes}", input: input)
    expect result.exit_code == if held.is_empty() { 0 } else { 1 }
    expect output("held.rows") == held
    for index in 0..=expected_chunks.size {
      expect read_file("o/chunk-{(index + 1).zero_pad(6)}.dump") == expected_chunks.get(index)
    }

    lost_count = rows.sum(row => Int(row.0.plain is none) + Int(row.1.plain is none))
    expect output("problems.jsonl").count("\n")
      == too_large_count + if is_csv { 0 } else { lost_count }
  })
}

test "a damaged record is held, and so is one after the end marker" with scenarios {
  plan = plan_json("postgres_csv", "mysql", ["integer", "text"])
  stdout = """
    5 rows: 2 loadable, 3 held

    column    count  action  first row  problem
    (record)      1  held            2  wrong_field_count: the record doesn't have one field for each column
    (record)      1  held            5  after_end_marker: the record comes after the line that ends the data
    b             1  held            3  bad_quoting: a quote is misplaced or never closed

    """
  expect_run(plan, "1,a\n2\n3,b\"c\n4,\"d\ne\"\n\\.\n\n5,f\n", 1, stdout, "1\ta\n4\td\\ne\n")
}

test "a row is held if it wouldn't fit in a chunk with the header" with scenarios {
  plan = plan_json("tsv", `csv; "header": true`, ["text"]).replace(`"a"`, `"note"`)
  input = "abcdefghij\nabcdefghijk\nabcd,efghi\nok\n"
  stdout = """
    4 rows: 2 loadable, 2 held

    column    count  action  first row  problem
    (record)      2  held            2  too_large: the converted row wouldn't fit in a chunk

    """
  with_tool(() => {
    write_file("plan", plan)
    expect run_command("plan --out o --chunk-bytes 16", input: input)
      == CommandResult { exit_code: 1, stdout }
    expect output("chunk-000001.dump") == "note\nabcdefghij\n"
    expect output("chunk-000002.dump") == "note\nok\n"
    expect output("held.rows") == "abcdefghijk\nabcd,efghi\n"
  })
}

test "only an otherwise loadable row is too large, and its changes aren't reported" with scenarios {
  with_tool(() => {
    input = "3.25\tx\n2\ttoo long\n"
    expect run_command("plan --out o --chunk-bytes {each(1, 4, 9)}", input: input).exit_code == 1
    expect output("held.rows") == input and read_file("o/chunk-000001.dump") is none
    expect output("problems.jsonl").lines() == [
      `{"row":1,"line":1,"action":"held","problem":"too_large"}`,
      `{"row":2,"line":2,"column":"b","action":"held","problem":"too_long","source":"too long"}`,
    ]
  })
}

test "a record that's too long fails the run, and leaves no folder" with scenarios {
  with_tool(() => {
    write_file("plan", plan_json("csv", "postgres", ["integer", "text"]))
    input = "1,\"a\nb\"\n2,\"never closed\n3,c\n4,d\n5,e\n"
    expect run_command("plan --out o --record-bytes 20", input: input) == failure(
      "the record that starts on line 3 is over 20 bytes. "
        + "Look for an unclosed quote or a wrong line_end, or raise --record-bytes"
    )
    expect_no_folder()
  })
}

const counted_plan = plan_json(`postgres_csv; "header": true`, "mysql", ["integer", "text"])
const counted_dump = "a,b\n1,\"two\nlines\"\nx,bad\n3,\n\\.\n"

test "a run fails unless the loadable and held rows add up to the expected count" with scenarios {
  expected = each(0, 2, 3, 4, 41, 1000)
  with_tool(() => {
    write_file("plan", counted_plan)
    result =
      run_command("plan --out o --expect-rows {expected} --record-bytes 14", input: counted_dump)
    if expected == 3 {
      expect result.exit_code == 1 and result.stdout.starts_with("3 rows: 2 loadable, 1 held\n")
    } else {
      expect result == failure("--expect-rows is {expected}, but the dump's count of rows is 3")
      expect_no_folder()
    }
  })
}

test "an empty table has no rows" with scenarios {
  with_tool(() => {
    expect run_command("plan --out o --expect-rows 1").exit_code == 2
    expect run_command("plan --out o --expect-rows 0")
      == CommandResult { stdout: "0 rows: 0 loadable, 0 held\n" }
  })
}

test "a dump that ends inside its header or an end marker doesn't pass for whole" with scenarios {
  with_tool(() => {
    write_file("plan", plan_json(`postgres_csv; "header": true`, "csv", ["text"]))
    expect run_command("plan --out o", input: "a")
      == failure("the dump ends inside its header, so it may be cut short")

    // This row would have been \.hidden.
    expect run_command("plan --out o", input: "a\nx\n\\.").exit_code == 1
    expect output("held.rows") == "a\n\\."
  })
}

table Line  | text: Str {
  plain     | "x,y"
  missing   | ","
  two_lines | "x,\"y\nz\""
  dotted    | `\.x,y`
}

test "wherever a dump is cut, it passes for whole only between records" (
  lines: [Line; 2],
  has_header: Bool,
  is_crlf: Bool,
) with scenarios {
  (line_end, name) = if is_crlf { ("\r\n", "crlf") } else { ("\n", "lf") }
  var whole: Text = if has_header { "a,b{line_end}" } else { "" }
  var ends: List<Int> = [whole.size]
  for text in [lines[0].text, lines[1].text, `\.`] {
    whole += text + line_end
    ends.push(whole.size)
  }

  source = "postgres_csv; \"header\": {has_header}, \"line_end\": \"{name}\""
  with_tool(() => {
    write_file("plan", plan_json(source, "postgres", ["text", "text"]))
    for size in 0..=whole.size {
      result = run_command("plan --out o{size}", input: whole[..size])
      expect result.exit_code == if ends.has(size) { 0 } else if size < ends[0] { 2 } else { 1 }
    }
  })
}
