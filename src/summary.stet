// Counts the rows, and the problems in each column.
import json { Json }
import unicode
import ./chunks { Chunk }
import ./column { Column }
import ./incident { Cause, Incident }

pub data Tally { problem: Text, action: Text, count: Int, first_row: Int, explanation: Text }
pub data ColumnSummary { name: Text, problems: List<Tally> = [] }

pub data Summary {
  loadable_rows: Int = 0,
  held_rows: Int = 0,
  record_problems: List<Tally> = [],  // These belong to no one column.
  columns: List<ColumnSummary>,
  chunks: List<Chunk> = [],
}

pub Summary is Json

// How often the summary says that this happened in a column, or with none, to a whole record.
pub spec fn Summary.total(self, column: Size?, cause: Cause) -> Int {
  index = column else return total_in(@record_problems, cause)
  if index < @columns.size { total_in(@columns[index].problems, cause) } else { 0 }
}

// Whether the counts have grown by these incidents, and by nothing else.
pub spec fn Summary.has_counted(self, earlier: Summary, incidents: [Incident]) -> Bool {
  every column: Size? {
    every cause: Cause {
      @total(column, cause)
        == earlier.total(column, cause)
          + incidents.count(incident => incident.column == column and incident.cause == cause)
    }
  }
}

spec fn total_in(tallies: [Tally], cause: Cause) -> Int {
  tallies.sum(tally => if tally.problem == cause.label() { tally.count } else { 0 })
}

pub fn Summary.new(columns: [Column]) -> Summary {
  claim result.loadable_rows == 0 and result.held_rows == 0
  claim every column: Size? {
    every cause: Cause { result.total(column, cause) == 0 }
  }

  Summary { columns: columns.map(column => ColumnSummary { name: column.name }) }
}

pub fn Summary.count(edit self, row_number: Int, incident: Incident) {
  // The incident is counted once, under its own column and cause.
  claim every column: Size? {
    every cause: Cause {
      @total(column, cause)
        == (old self).total(column, cause)
          + Int(incident.column == column and incident.cause == cause)
    }
  }

  edit tallies = if incident.column is some(index) {
    @columns[index].problems
  } else {
    @record_problems
  }

  if edit tallies.first_where(tally => tally.problem == incident.cause.label()) is some(tally) {
    tally.count += 1
  } else {
    tallies.push(first_tally(incident.cause, row_number))
  }
}

fn first_tally(cause: Cause, first_row: Int) -> Tally {
  Tally {
    problem: cause.label(),
    action: cause.action(),
    count: 1,
    first_row,
    explanation: cause.explanation(),
  }
}

pub fn Summary.report(self) -> Text {
  total = (@loadable_rows + @held_rows).with_noun("row", "rows")
  headline = "{total}: {@loadable_rows.with_commas()} loadable, {@held_rows.with_commas()} held"

  var lines = @record_problems.map(tally => tally.cells("(record)"))
  for column in @columns {
    lines.append(column.problems.map(tally => tally.cells(column.name)))
  }

  if lines.is_empty() { return headline }

  lines.insert(0, ["column", "count", "action", "first row", "problem"])
  "{headline}\n\n{unicode.format_table(lines, [:left, :right, :left, :right]).trim_end()}"
}

fn Tally.cells(self, column_name: Str) -> List<Text> {
  [column_name, @count.with_commas(), @action, "{@first_row}", "{@problem}: {@explanation}"]
}
