// Sorts a whole dump into an output folder, which appears complete or not at all.
import file_changes { Spool }
import file_trees { TreeWriter }
import io
import json
import system { TreeOptions }
import ./bad_plan { BadPlan }
import ./bridge { Verdict }
import ./chunks { Chunk, Limits }
import ./dump { Dump, Row }
import ./incident { Incident, due_incidents, incidents_of }
import ./plan { Plan }
import ./summary { Summary }
import ./syntax { byte_order_mark }

const tree_options = TreeOptions {
  max_total_bytes: Size.largest(),
  max_entries: Size.largest(),
  mode: 0o666,
  allow_empty_target: true,
}

const spool_memory_bytes = 1 << 20

pub data WrongRowCount { expected: Int, found: Int }

pub fn run(plan: Plan, edit dump: Dump, limits: Limits, expected_rows: Int?, out: Path) -> Summary {
  // Every row that's read is counted as loadable or held.
  claim if succeeds {
    result.loadable_rows + result.held_rows == dump.row_count - old dump.row_count
  }

  claim if succeeds {
    every chunk in result.chunks { limits.allow(chunk) }
  }

  // This is checked on every run.
  claim if succeeds { is_complete(dump, result) }

  // No folder is saved for a dump with the wrong count of rows.
  claim if expected_rows is some(expected) and file_trees.save_tree_with returned _ {
    dump.row_count - old dump.row_count == expected
  }

  header = bridge.header(plan) catch problem {
    fail BadPlan { message: "a column's name can't go in the header: {problem.explanation}" }
  }

  room = limits.max_bytes - header.size
  var summary = Summary.new(plan.columns)
  with_spools((edit held, edit incidents) => {
    file_trees.save_tree_with(out, tree_options, (edit tree) => {
      held.add(dump.preamble)
      summary.chunks = chunks.save(
        edit tree,
        limits,
        header,
        () => next_loadable(plan, room, edit dump, edit summary, edit held, edit incidents),
      )
      if not is_complete(dump, summary) { panic("the chunks take every loadable row") }
      found = summary.loadable_rows + summary.held_rows
      if expected_rows is some(expected) and found != expected {
        fail WrongRowCount { expected, found }
      }

      save_spool(edit tree, "held.rows", edit held)
      save_spool(edit tree, "problems.jsonl", edit incidents)
      tree.add_file("summary.json", add => add(json.pretty(json.encode(summary)) + "\n"))
    })
  })

  summary
}

fn is_complete(dump: Dump, summary: Summary) -> Bool {
  dump.is_finished() and summary.chunks.sum(chunk => chunk.rows) == summary.loadable_rows
}

// A tree takes one file at a time, so held rows and incidents wait until the chunks are written.
fn with_spools<E>(work: fn(edit Spool, edit Spool) fails E) {
  file_changes.spool_with(
    io.temp_folder(),
    spool_memory_bytes,
    (edit first) => file_changes.spool_with(
      io.temp_folder(),
      spool_memory_bytes,
      (edit second) => work(edit first, edit second),
    ),
  )
}

fn save_spool(edit tree: TreeWriter, name: Str, edit spool: Spool) {
  tree.add_file(name, add => {
    var at: Size = 0
    while spool.next(edit at) is some(piece) { add(piece) }
  })
}

fn next_loadable(
  plan: Plan,
  room: Int,
  edit dump: Dump,
  edit summary: Summary,
  edit held: Spool,
  edit incidents: Spool,
) -> List<u8>? {
  // The rows are judged in order, and each is held until one is loadable.
  claim before judge(_, _, row) {
    row.number == old dump.row_count + judge.calls.size + 1 and hold.calls.size == judge.calls.size
  }

  claim before judge(_, _, row) { row.record.bytes.size <= old dump.max_record_bytes }
  claim if succeeds and result is some(record) {
    last judge returned :loadable(bytes, _) and record == bytes and record.size <= room
  }

  claim if succeeds and result is none { dump.is_finished() }
  claim if succeeds {
    dump.row_count == old dump.row_count + judge.calls.size
      and judge.calls.size == hold.calls.size + Int(result is not none)
      and summary.held_rows == old summary.held_rows + hold.calls.size
      and summary.loadable_rows == old summary.loadable_rows + Int(result is not none)
  }

  loop {
    invariant dump.row_count == old dump.row_count + judge.calls.size
    invariant hold.calls.size == judge.calls.size
    invariant summary.held_rows == old summary.held_rows + hold.calls.size
    invariant summary.loadable_rows == old summary.loadable_rows

    record =
      try dump.read_row(row => sort_row(plan, room, row, edit summary, edit held, edit incidents))
    if record is not none { return record }
  }
}

// Reports on a row, and then returns its record for a chunk, or else holds it.
fn sort_row(
  plan: Plan,
  room: Int,
  row: Row,
  edit summary: Summary,
  edit held: Spool,
  edit incidents: Spool,
) -> List<u8>? {
  claim before hold(held_row, _) { identical(held_row, row) and last judge returned :held(_) }
  claim before judge(used, given, judged) {
    identical(used, plan) and given == room and identical(judged, row)
  }

  claim before report(_, reported, verdict, _, _) {
    identical(reported, row) and last judge returned judged and judged == verdict
  }

  claim if succeeds { report.calls.size == 1 and report never failed }

  verdict = judge(plan, room, row)
  report(plan, row, verdict, edit summary, edit incidents)
  if take verdict is :loadable(record, _) {
    summary.loadable_rows += 1
    return record
  }

  if plan.source.syntax.skips_bom == true and plan.source.encoding.is_subset_of_utf8() {
    protect_leading_bom(row, edit held)
  }

  hold(row, edit held)
  summary.held_rows += 1
  none
}

// `room` is how many bytes a chunk has after its header.
fn judge(plan: Plan, room: Int, row: Row) -> Verdict {
  claim if row.is_past_end {
    result is :held([_])
  } else if bridge.convert(plan, row.record) is :loadable(record, _) and record.size > room {
    result is :held([only]) and only.column is none and only.problem is :too_large
  } else {
    result == bridge.convert(plan, row.record)
  }

  if row.is_past_end { return bridge.hold_for(:after_end_marker) }
  verdict = bridge.convert(plan, row.record)
  if verdict is :loadable(record, _) and record.size > room { return bridge.hold_for(:too_large) }
  verdict
}

fn report(plan: Plan, row: Row, verdict: Verdict, edit summary: Summary, edit incidents: Spool) {
  spec due = due_incidents(verdict)

  // Each incident gets its own line, in order.
  claim before Spool.add(_, written) {
    last Incident.json_line(described, _, of_row) returned line
      and written == line.bytes
      and due.get(Spool.add.calls.size) == described
      and identical(of_row, row)
  }

  claim if succeeds { Spool.add.calls.size == due.size and Spool.add never failed }
  claim if succeeds { summary.has_counted(old summary, due) }

  for incident in incidents_of(verdict) {
    incidents.add(incident.json_line(plan, row))
    summary.count(row.number, incident)
  }
}

// At the start of the held file, a value's U+FEFF would be skipped when that's run as a dump.
fn protect_leading_bom(row: Row, edit held: Spool) {
  if held.size == 0 and row.record.bytes.starts_with(byte_order_mark) { held.add(byte_order_mark) }
}

fn hold(row: Row, edit held: Spool) {
  claim before Spool.add(_, bytes) { bytes == row.record.bytes }
  claim if succeeds { Spool.add.calls.size == 1 and Spool.add never failed }

  held.add(row.record.bytes)
}
