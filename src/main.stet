// dumpbridge PLAN [DUMP] --out FOLDER
import cli
import error
import file_changes
import file_trees
import io
import settings
import system
import ./bad_plan { BadPlan }
import ./chunks { Limit, Limits }
import ./dump { Dump, RecordTooLong, WrongHeader }
import ./job { WrongRowCount }
import ./plan { Plan }
import ./summary { Summary }

const program = "dumpbridge"

// Only the output folder and the two spools are ever written.
claim never uses files except [
  files.read,
  file_trees.save_tree_with,
  file_trees.TreeWriter.add_file,
  file_changes.spool_with,
  file_changes.Spool.add,
  file_changes.Spool.next,
]

type RowCount = Int where it >= 0

// Converts a table's dump to another dialect, and holds each row that wouldn't read back the same.
// Exits with 0 if every row is loadable, with 1 if some are held, and with 2 if the run failed.
data Options {
  plan: cli.File,              // the dialects and the columns, in JSON
  dump: cli.FileOrDash?,       // the dump, if it isn't on standard input
  out: cli.File,               // a new or empty folder for the results
  chunk_bytes: Text = "64M",   // the most bytes in a chunk
  chunk_rows: Limit?,          // the most rows in a chunk
  expect_rows: RowCount?,      // fail unless the dump has this many rows
  record_bytes: Text = "64M",  // the most bytes in a record of the dump
}

Options is cli.Cli {
  plan as "PLAN",
  dump as "DUMP",
  out as "--out FOLDER",
  chunk_bytes as "--chunk-bytes SIZE",
  record_bytes as "--record-bytes SIZE"
}

fn parse_size(text: Str) -> Limit? { Limit.of(try settings.SizeBase.binary.parse_size(text)) }

fn report_bad_size(option: Str) -> u8 {
  cli.report(cli.invalid(program, "{option} has to be a size, such as 4096 or 64M"))
}

fn run(options: Options, limits: Limits, max_record_bytes: Limit) -> Summary {
  plan = Plan.parse(io.reader(options.plan.path()).read_all())
  var dump = Dump.open(options.dump?.path(), plan, max_record_bytes)
  job.run(plan, edit dump, limits, options.expect_rows, options.out.path())
}

fn main() -> u8 {
  options = cli.read<Options>(program) catch e { return cli.report(e) }
  chunk_bytes = parse_size(options.chunk_bytes) else return report_bad_size("--chunk-bytes")
  record_bytes = parse_size(options.record_bytes) else return report_bad_size("--record-bytes")
  limits = Limits { max_bytes: chunk_bytes, max_rows: options.chunk_rows }
  summary = run(options, limits, record_bytes) catch failure {
    message = match failure {
      BadPlan(e) => "bad plan: {e.message}"
      WrongHeader(e) => e.message
      RecordTooLong(e) => "the record that starts on line {e.line} is over {e.max_bytes} bytes. "
        + "Look for an unclosed quote or a wrong line_end, or raise --record-bytes"
      WrongRowCount(e) => "--expect-rows is {e.expected}, but the dump's count of rows is {e.found}"
      io.Error(e) => "{e}"
      error.Error(e) => e.operator_message()
    }

    return io.report(2, "dumpbridge: {system.unquoted_line(message)}")
  }

  // The folder is saved by now, and summary.json has all that the table does.
  exit_code: u8 = if summary.held_rows > 0 { 1 } else { 0 }
  io.write_stdout(summary.report() + "\n") catch e {
    return io.report(
      exit_code,
      "dumpbridge: saved the results, but couldn't print the summary: {e}",
    )
  }

  exit_code
}
