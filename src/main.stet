// dumpbridge PLAN [DUMP] --out FOLDER
import cli
import error
import file_changes
import file_trees
import io
import settings
import system
import ./chunks { Limit, Limits }
import ./dump { Dump, WrongHeader }
import ./job { WrongRowCount }
import ./plan { BadPlan, Plan }
import ./summary { Summary }

const program = "dumpbridge"

// Only the output folder and the two spools are ever written.
claim never uses files except [
  files.read,
  file_trees.save_tree_with,
  file_trees.TreeWriter.add_file,
  file_changes.spool_with,
  file_changes.Spool.add,
  file_changes.Spool.next,
]

type RowCount = Int where it >= 0

// Converts a table's dump to another dialect, and holds each row that wouldn't read back the same.
// Exits with 0 if every row is loadable, with 1 if some are held, and with 2 if the run failed.
data Options {
  plan: cli.File,             // the dialects and the columns, in JSON
  dump: cli.FileOrDash?,      // the dump, if it isn't on standard input
  out: cli.File,              // a new or empty folder for the results
  chunk_bytes: Text = "64M",  // the most bytes in a chunk
  chunk_rows: Limit?,         // the most rows in a chunk
  expect_rows: RowCount?,     // fail unless the dump has this many rows
}

Options is cli.Cli {
  plan as "PLAN", dump as "DUMP", out as "--out FOLDER", chunk_bytes as "--chunk-bytes SIZE"
}

fn Options.limits(self) -> Limits? {
  max_bytes = try Limit.of(try settings.SizeBase.binary.parse_size(@chunk_bytes))
  Limits { max_bytes, max_rows: @chunk_rows }
}

fn run(options: Options, limits: Limits) -> Summary {
  plan = Plan.parse(io.reader(options.plan.path()).read_all())
  var dump = Dump.open(options.dump?.path(), plan)
  job.run(plan, edit dump, limits, options.expect_rows, options.out.path())
}

fn main() -> u8 {
  options = cli.read<Options>(program) catch e { return cli.report(e) }
  limits = options.limits() else return cli.report(
    cli.invalid(program, "--chunk-bytes has to be a size, such as 4096 or 64M")
  )
  summary = run(options, limits) catch failure {
    message = match failure {
      BadPlan(e) => "bad plan: {e.message}"
      WrongHeader(e) => e.message
      WrongRowCount(e) => "--expect-rows is {e.expected}, but the dump's count of rows is {e.found}"
      io.Error(e) => "{e}"
      error.Error(e) => e.operator_message()
    }

    return io.report(2, "dumpbridge: {system.unquoted_line(message)}")
  }

  // The folder is saved by now, and summary.json has all that the table does.
  exit_code: u8 = if summary.held_rows > 0 { 1 } else { 0 }
  io.write_stdout(summary.report() + "\n") catch e {
    return io.report(
      exit_code,
      "dumpbridge: saved the results, but couldn't print the summary: {e}",
    )
  }

  exit_code
}
