// Whole runs that turn on a dialect's byte-order mark, encoding, line end or markers.
import server/scenarios { CommandResult, read_file_bytes, run_command, write_file }
import /src/encoding { EncodingName }
import /src/helpers { plan_json, with_settings, with_stand_in }
import /src/main { expect_bad_plan, expect_run, output, with_tool }

test "a byte-order mark that the plan says nothing of fails the run" with scenarios {
  plan = plan_json("postgres_csv", "postgres", [`text; "nullable": false`, "integer"])
  message = "the dump starts with UTF-8's byte-order mark. "
    + "Set the source's skips_bom to true to skip it, or to false if it's data"
  expect_bad_plan(plan, "\u{feff},1\nb,2\n", message)
}

test "a byte-order mark isn't dropped from a dump that's declared as another encoding"
    with scenarios {
  source = with_settings(each("csv", `mysql; "skips_bom": true`), `"encoding": "windows1252"`)
  plan = plan_json(source, "postgres", ["text"])
  message = "the source is windows1252, but the dump starts with UTF-8's byte-order mark. "
    + "Change the encoding, or set skips_bom to false if that's data"
  expect_bad_plan(plan, "\u{feff}é\n", message)
}

test "a dump's first bytes are data, or else a mark that has the rest read as UTF-8"
    with scenarios {
  (encoding, skips_bom) = (each(EncodingName.all), each(false, true))
  text = each("é", "\u{feff}é", "\u{feff}\u{feff}é")
  source = "csv; \"encoding\": \"{encoding}\", \"skips_bom\": {skips_bom}"
  is_single_byte = encoding is :latin1 | :windows1252
  is_marked = skips_bom and text.starts_with("\u{feff}")
  with_tool(() => {
    write_file("plan", plan_json(source, "postgres", ["text"]))
    result = run_command("plan --out o", input: "{text}\n")
    if is_single_byte and is_marked {
      expect result.exit_code == 2
    } else if encoding is :ascii {
      expect result.exit_code == 1 and output("held.rows") == "{text}\n"
    } else {
      value: Text = if is_single_byte { Text.from_latin1(text) } else { text[3 * Int(is_marked)..] }
      expect read_file_bytes("o/chunk-000001.dump") == "{value}\n".bytes
    }
  })
}

test "a held value that starts like a byte-order mark keeps it when it's run again" with scenarios {
  with_tool(() => {
    write_file("narrow", plan_json("csv", "postgres", ["varchar(1)"]))
    write_file("wide", plan_json("csv", "postgres", ["text"]))
    expect run_command("narrow --out first", input: "x\n\u{feff}y\n\u{feff}z\n").exit_code == 1
    expect run_command("wide first/held.rows --out second").exit_code == 0
    expect read_file_bytes("second/chunk-000001.dump") == "\u{feff}y\n\u{feff}z\n".bytes
  })
}

test "a held file that starts with a value's U+FEFF needs the plan to say that it's data"
    with scenarios {
  with_tool(() => {
    write_file("plan", plan_json("postgres", "postgres", ["varchar(1)"]))
    write_file("wide", plan_json(`postgres; "skips_bom": false`, "postgres", ["text"]))
    expect run_command("plan --out o", input: "x\n\u{feff}y\n").exit_code == 1
    expect run_command("plan o/held.rows --out second").stderr.contains("skips_bom")
    expect run_command("wide o/held.rows --out second").exit_code == 0
    expect read_file_bytes("second/chunk-000001.dump") == "\u{feff}y\n".bytes
  })
}

test "a Latin-1 dump's held file gains no byte-order mark" with scenarios {
  with_tool(() => {
    write_file("plan", plan_json(`csv; "encoding": "latin1"`, "postgres", ["varchar(1)"]))
    expect run_command("plan --out o", input: "x\n\u{feff}y\n").exit_code == 1
    expect read_file_bytes("o/held.rows") == "\u{feff}y\n".bytes
  })
}

test "MySQL's latin1 has the bytes that Windows-1252 leaves out" with scenarios {
  source = `mysql; "encoding": "windows1252", "line_end": "lf", "skips_bom": false`
  plan = plan_json(source, "postgres", ["text", "text"])
  expect_run(plan, "\u{feff}a\t”\r\n", 0, "1 row: 1 loadable, 0 held\n", "ï»¿a\tâ€\u{9d}\\r\n")
}

test "a MySQL dump's CR LF holds its row if the plan gives no line_end" with scenarios {
  plan = plan_json("mysql_csv", "postgres", ["integer", "text"])
  input = "1,abc\r\n2,NULL\r\n3,a\rb\n4,abc\\r\n5,abc\\\r\n"
  stdout = """
    5 rows: 3 loadable, 2 held

    column  count  action  first row  problem
    b           2  held            1  stray_line_break: a line break is neither quoted nor escaped

    """
  expect_run(plan, input, 1, stdout, "3\ta\\rb\n4\tabc\\r\n5\tabc\\r\n")
}

test "a source with MySQL's escapes can't take either line end" with scenarios {
  source = each(`mysql; "line_end": "either"`, `csv; "backslash": "mysql", "binary": "raw"`)
  message = "source: with MySQL's escapes a value may end in a bare CR, "
    + `so line_end has to be "lf" or "crlf", and not "either"`
  expect_bad_plan(plan_json(source, "postgres", ["binary"]), "blob\r\n", message)
}

test "MySQL gets the text NULL in quotes, though the plan lists only the other marker"
    with scenarios {
  plan = plan_json("csv", `mysql_csv; "null_markers": ["\\N"]`, ["integer", "text"])
  stdout = """
    3 rows: 2 loadable, 1 held

    column    count  action  first row  problem
    (record)      1  held            3  too_large: the converted row wouldn't fit in a chunk

    """
  with_tool(() => {
    write_file("plan", plan)
    expect run_command("plan --out o --chunk-bytes 9", input: "1,NULL\n2,\n33,NULL\n")
      == CommandResult { exit_code: 1, stdout }
    expect output("chunk-000001.dump") == "1,\"NULL\"\n"
      and output("chunk-000002.dump") == "2,\\N\n"
  })
}

test "a source can't spell false as it does a missing value" with scenarios {
  column = each("boolean", with_stand_in("boolean", "true"))
  plan = plan_json(`csv; "true_as": ["X"], "false_as": [""]`, "postgres", ["integer", column])
  message = `source: false_as has "", which would be read as a missing value`
  expect_bad_plan(plan, "1,X\n2,\n", message)
}

test "a destination with no quotes or escapes gets only what it can spell" with scenarios {
  plan = plan_json("mysql", `tsv; "null_markers": ["NULL"]`, ["integer", "text"])
  input = "1\t\\N\n2\t\n3\tNULL\n4\ta\\tb\n5\tC:\\dir\n6\ta\\0b\n7\t\\\\N\n8\tcut"
  stdout = """
    8 rows: 3 loadable, 5 held

    column    count  action  first row  problem
    (record)      1  held            8  no_line_end: the dump ends inside this record, so it may be cut short
    b             1  held            3  becomes_missing: the destination would read the value as missing
    b             1  held            4  unwritable: the destination can't quote or escape the value
    b             1  held            5  bad_escape: a backslash starts no escape that the source has
    b             1  held            6  nul_character: the destination's text can't have a NUL character

    """
  expect_run(plan, input, 1, stdout, "1\tNULL\n2\t\n7\t\\N\n")
}

test "a source may have its own delimiter, quote and dates, and no empty strings" with scenarios {
  source = `csv; "delimiter": "|", "quote": "'", "empty_is_null": true, `
    + `"last_line_end_optional": true, "date_pattern": "DD-MON-YY", "century_start": 1950`
  plan = plan_json(source, "mysql", [`text; "nullable": false`, "date", "double", "timestamp(0)"])
  input = """
    'a|b'|04-MAR-50|0.5|
    ''|01-JAN-00|1|
    c|29-FEB-01|NaN|2024-01-01 10:00:00+02
    'd''e'|31-DEC-49|''|2024-01-01 10:00:00
    """
  stdout = """
    4 rows: 2 loadable, 2 held

    column  count  action  first row  problem
    a           1  held            2  not_nullable: the value is missing, and the column needs one
    b           1  held            3  impossible_date: there's no such date or time
    c           1  held            3  not_finite: the column can't store NaN or an infinity
    d           1  held            3  offset_lost: the column would drop the offset from UTC

    """
  chunk = "a|b\t1950-03-04\t0.5\t\\N\nd'e\t2049-12-31\t\\N\t2024-01-01 10:00:00\n"
  expect_run(plan, input, 1, stdout, chunk)
}

test "MySQL's escapes bring neither its latin1 nor its NULL to another preset" with scenarios {
  source = `tsv; "backslash": "mysql", "line_end": "lf", "encoding": "windows1252"`
  plan = plan_json(source, `csv; "backslash": "mysql"`, ["integer", "text"])
  stdout = """
    3 rows: 2 loadable, 1 held

    column  count  action  first row  problem
    b           1  held            1  bad_encoding: the text isn't valid in the source's encoding

    """
  expect_run(plan, "1\t”\n2\tNULL\n3\té\r\n", 1, stdout, "2,NULL\n3,Ã©\\r\n")
}

test "MySQL's escapes put a CR in doubt in any preset, and null gives no line_end" with scenarios {
  source = `postgres; "backslash": "mysql", "line_end": null`
  destination = `postgres_csv; "null_markers": [], "encoding": "windows1252"`
  plan = plan_json(source, destination, ["integer", "text"])
  input = "1\ta\r\n2\ta\\r\n3\t\\N\n4\ta\\n\\\\.\\nb\n5\t\u{9d}\n"
  stdout = """
    5 rows: 1 loadable, 4 held

    column  count  action  first row  problem
    b           1  held            1  stray_line_break: a line break is neither quoted nor escaped
    b           1  held            3  no_null_marker: the destination has no way to write a missing value
    b           1  held            4  ends_the_data: the destination would take a line for the end of the data
    b           1  held            5  unencodable: the destination's encoding lacks one of the characters

    """
  expect_run(plan, input, 1, stdout, "2,\"a\r\"\n")
}

test "MySQL's presets keep its latin1 and its NULL beside other settings" with scenarios {
  destination =
    `mysql_csv; "line_end": "either", "encoding": "windows1252", ` + `"null_markers": ["\\N"]`
  plan = plan_json(`mysql; "skips_bom": true`, destination, ["text", "integer"])
  stdout = """
    4 rows: 3 loadable, 1 held

    column  count  action  first row  problem
    a           1  held            4  unencodable: the destination's encoding lacks one of the characters

    """
  chunk = concat(["\\N,1\n\"NULL\",2\n", [0x9d], ",3\n"])
  expect_run(plan, "\u{feff}\\N\t1\nNULL\t2\n\u{9d}\t3\n\u{feff}a\t4\n", 1, stdout, chunk)
}
