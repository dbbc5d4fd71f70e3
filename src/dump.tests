import system { FakeDisk, FakeStdin }
import tasks
import ./helpers { plan_of }
import ./preset { Preset }

with Fs, Disk, FileInfo, FileControl = FakeDisk.new(), Stdin = FakeStdin.new("")

const no_limit = Int.max_value()
const with_header = `csv; "header": true`

fn open(source: Str, contents: Str, max_record_bytes: Int = no_limit) -> Dump {
  io.save("dump", contents)
  Dump.open("dump", plan_of(source, "csv", ["text", "text"]), max_record_bytes)
}

// Shows a row as its number, its line and its bytes. One past the end marker has a "!".
fn show(row: Row) -> Text {
  mark = if row.is_past_end { "!" } else { "" }
  "{row.number}@{row.line}{mark} {row.record.bytes.utf8_lossy()}"
}

fn rows(source: Str, contents: Str) -> List<Text> {
  var dump = open(source, contents), shown = List<Text>()
  while dump.read_row(show) is some(row) { shown.push(row) }
  shown
}

test "rows have numbers and lines" {
  expect rows("csv", "").is_empty()
  expect rows("csv", "\"a\nb\"\n\nc") == ["1@1 \"a\nb\"\n", "2@3 \n", "3@4 c"]
}

test "rows after the end marker are marked, and not dropped" {
  expect rows("postgres", "a\n\\.\n\n\n") == ["1@1 a\n"]
  expect rows("postgres", "a\n\\.\n\nb\n") == ["1@1 a\n", "2@4! b\n"]
  expect rows("postgres_csv", "\"\\.\"\n") == ["1@1 \"\\.\"\n"]
}

test "whatever the markers, a missing value is a row, or the plan is refused" {
  (first, second) = (each("", "END", `\N`, `\.`), each("", "END", `\N`, `\.`))
  markers = "\"null_markers\": [{json.quote(first)}, {json.quote(second)}]"
  source = "{each(Preset.all)}; {markers}{each("", `, "end_marker": "END"`)}"
  plan = plan_of(source, "csv", ["text"]) catch _ {
    expect [first, second].any(marker => marker == "END" or marker == `\.`)
    return
  }

  io.save("dump", "{first}\n{second}\n")
  var dump = Dump.open("dump", plan, no_limit)
  expect dump.read_row(show) == "1@1 {first}\n"
  expect dump.read_row(show) == "2@2 {second}\n"
}

test "a header and a byte-order mark are kept apart from the rows" {
  contents = "\u{feff}\"a\",b\r\n1,2\r\n"
  expect rows(with_header, contents) == ["1@2 1,2\r\n"]
  expect open(with_header, contents).preamble == "\u{feff}\"a\",b\r\n".bytes
  expect rows(`postgres; "skips_bom": false`, "\u{feff}a\n") == ["1@1 \u{feff}a\n"]
}

test "a dump's first mark is data only if the plan says so, and a later one always is" {
  (preset, skips_bom) = (each(Preset.all), each("null", "true", "false"))
  source = "{preset}; \"skips_bom\": {skips_bom}"
  (first, second) = (each("", `\N`, "NULL", "x") + "\n", "\u{feff}y\n")
  expect rows(source, first + second) == ["1@1 {first}", "2@2 {second}"]

  marked = "\u{feff}{first}{second}"
  if skips_bom == "false" {
    expect rows(source, marked) == ["1@1 \u{feff}{first}", "2@2 {second}"]
  } else if skips_bom == "true" or preset is :csv | :tsv {
    expect rows(source, marked) == ["1@1 {first}", "2@2 {second}"]
  } else {
    settings = each("", `, "header": true`, `, "encoding": "latin1"`)
    _ = open(source + settings, marked) catch BadPlan(e) {
      expect e.message.contains("skips_bom")
      return
    }

    panic("the dump is refused")
  }
}

test "the header has to name the plan's columns, in order" {
  expect open(with_header, each("", "a\n", "b,a\n", "a,b\"\n", "1,2\n")) fails WrongHeader { .. }
}

test "a header or an end marker needs no line end where a last row doesn't" {
  expect rows(`csv; "header": true, "last_line_end_optional": true`, "a,b").is_empty()
  expect rows(`postgres; "last_line_end_optional": true`, "a\n\\.") == ["1@1 a\n"]
}

test "a record may straddle any number of reads" {
  padding = "x".repeat(each(4090, 4091, 4092, 4093, 4094, 4095, 300_000))
  first = "\"{padding}\"\"\"\r\n"
  expect rows("csv", first + "b\n") == ["1@1 {first}", "2@2 b\n"]
}

table Piece | text: Str {
  comma     | ","
  quote     | `"`
  backslash | `\`
  lf        | "\n"
  cr        | "\r"
  letter    | "a"
}

test "however damaged a dump is, its rows have all of its bytes" (
  pieces: List<Piece>,
  preset: Preset,
  has_header: Bool,
) {
  header = if has_header { "a{Char(preset.dialect().syntax.delimiter)}b\n" } else { "" }

  // The first read ends among the pieces.
  padding = "x".repeat(max(4096 - header.size - pieces.size / 2, 0))
  contents = header + padding + pieces.map(piece => piece.text).join("")
  var dump = open("{preset}; \"header\": {has_header}", contents), joined = copy dump.preamble
  while dump.read_row(row => copy row.record.bytes) is some(bytes) { joined.extend(bytes) }
  expect joined == contents.bytes and dump.is_finished()
}

fn line_and_size(row: Row) -> (Int, Int) { (row.line, row.record.bytes.size) }

test "a limit fails the first record that's over it, and changes nothing before that" (
  pieces: List<Piece>,
  preset: Preset,
  limit_choice: u8,
) {
  // The first read ends among the pieces.
  padding = "x\n".repeat(max(4096 - pieces.size / 2, 0) / 2)
  contents = padding + pieces.map(piece => piece.text).join("")
  max_bytes = Int(limit_choice) % 12 + 2
  var free = open(preset.name, contents), places = List<(Int, Int)>()
  while free.read_row(line_and_size) is some(place) { places.push(place) }

  var limited = open(preset.name, contents, max_bytes)
  for (line, size) in places {
    if size > max_bytes {
      expect limited.read_row(show) fails RecordTooLong { line, max_bytes }
      return
    }

    expect limited.read_row(line_and_size) == (line, size)
  }

  expect limited.read_row(show) is none
}

test "a record may be as long as the limit, with its line end, however many reads that takes" {
  (size, line_end) = (each(3, 4095, 4096, 4097, 8193, 100_000), each("\n", "\r\n", ""))
  record = "x".repeat(size - line_end.size) + line_end
  contents = each("", "\u{feff}") + record
  var roomy = open("csv", contents, size)
  expect roomy.read_row(show) == "1@1 {record}"

  var tight = open("csv", contents, size - 1)
  expect tight.read_row(show) fails RecordTooLong { line: 1, .. }
}

test "the limit is on a header and an end marker too" {
  expect open(with_header, "a,b\n", 4).preamble == "a,b\n".bytes
  expect open(with_header, "a,b\n", 3) fails RecordTooLong { line: 1, .. }

  var dump = open("postgres", "a\n\\.\n", 2)
  expect dump.read_row(show) == "1@1 a\n"
  expect dump.read_row(show) fails RecordTooLong { line: 2, .. }
}

test "a file that grows while it's read doesn't pass for complete" {
  var dump = open("postgres", "a\n")
  expect dump.read_row(show) == "1@1 a\n"
  io.append_lines("dump", "b\n")
  expect dump.read_row(show) fails io.Error { reason: :changed, .. }
}

// Opens the file "dump" as `dumpbridge plan < dump` would.
fn open_redirected(plan: Plan) -> Dump {
  Stdin.open_file.answer_next(:ok(io.open("dump").into_handle()))
  Dump.open(none, plan, no_limit)
}

test "nor does one that grows behind standard input" {
  io.save("dump", "a\n")
  var dump = open_redirected(plan_of("postgres", "csv", ["text"]))
  expect dump.read_row(show) == "1@1 a\n"
  io.append_lines("dump", "b\n")
  expect dump.read_row(show) fails io.Error { reason: :changed, .. }
}

type Edit = untouched | appended | shortened | rewritten

test "however a dump's file is given and changed, the rows are all that it has, or the run fails" (
  row_count: u8,
  rows_before_edit: u8,
  edit_made: Edit,
  is_redirected: Bool,
) {
  line = "x".repeat(99) + "\n"
  size = (Int(row_count) + 1) * line.size
  io.save("dump", line.repeat(Int(row_count) + 1))
  plan = plan_of("postgres", "csv", ["text"])
  var dump = if is_redirected { open_redirected(plan) } else { Dump.open("dump", plan, no_limit) }
  var joined = List<u8>()
  for _ in 0..min(rows_before_edit, row_count) {
    _ = dump.read_row(row => joined.extend(row.record.bytes))
  }

  _ = tasks.sleep(1s)
  match edit_made {
    :untouched => {}
    :appended => io.append_lines("dump", line)
    :shortened => io.open_to_write("dump").resize(size - line.size)
    :rewritten => io.open_to_write("dump").write_at(0, "y")
  }

  loop {
    handled = dump.read_row(row => joined.extend(row.record.bytes)) catch io.Error(_) {
      expect edit_made is not :untouched
      return
    }

    if handled is none { break }
  }

  expect joined == io.read("dump")
}
