// The lines of problems.jsonl: one for each value or record that was held, and for each change that
// a rule made.
import codec
import json { Json }
import ./bridge { Converted, Verdict }
import ./column { Change }
import ./dump { Row }
import ./framing { Record }
import ./plan { Plan }
import ./problem { Problem }

pub type Cause = held(Problem) | changed(Change)

pub table Cause.action(self) -> Str {
  :held(_)    => "held"
  :changed(_) => "changed"
}

pub table Cause.label(self) -> Str {
  :held(problem)   => problem.name
  :changed(change) => change.name
}

pub table Cause.explanation(self) -> Str {
  :held(problem)   => problem.explanation
  :changed(change) => change.explanation
}

// `written` is the field that took the place of a changed value.
pub data Incident { column: Size?, cause: Cause, written: List<u8>? = none }

// What has to be reported of a row: each reason to hold it, or else each change to its values.
pub spec fn due_incidents(verdict: Verdict) -> [Incident] {
  match verdict {
    :held(findings) =>
      findings.map(finding => Incident { column: finding.column, cause: :held(finding.problem) })
    :loadable(_, values) => changes_in(values)
  }
}

spec fn changes_in(values: [Converted]) -> [Incident] {
  last = values.last() else return []
  column = Size.of(values.size - 1)
  changes_in(values[..values.size - 1])
    + last.changes.map(change => Incident { column, cause: :changed(change), written: last.field })
}

pub fn incidents_of(verdict: Verdict) -> List<Incident> {
  claim result == due_incidents(verdict)

  // No value changes silently.
  claim if verdict is :loadable(_, values) {
    every at, converted in values {
      every change in converted.changes {
        result.any(incident => incident.column == at and incident.cause == :changed(change))
      }
    }
  }

  match verdict {
    :held(findings) =>
      findings.map(finding => Incident { column: finding.column, cause: :held(finding.problem) })
    :loadable(_, values) => {
      var incidents = List<Incident>()
      for column, converted in values {
        for change in converted.changes {
          incidents.push(Incident { column, cause: :changed(change), written: converted.field })
        }
      }

      incidents
    }
  }
}

// Whatever the plan, a loadable row reports a column as filled if the dump had no value there
// and the destination gets one.
pub proof fn no_value_appears_unreported(plan: Plan, record: Record, at: Size) {
  require at < plan.columns.size

  spec column_type = plan.columns[at].column_type
  claim if bridge.convert(plan, record) returns verdict
      and verdict is :loadable(_, values)
      and plan.source.read(column_type, record.fields[at]) returns :missing
      and plan.destination.read(column_type, values[at].field) returns loaded
      and loaded is not :missing
      and incidents_of(verdict) returns incidents {
    incidents.any(incident => incident.column == at and incident.cause == :changed(:filled))
  }
}

data Line {
  row: Int,
  line: Int,
  column: Text?,
  action: Text,
  problem: Text,
  source: ShownField?,
  written: ShownField?,
}

// JSON can't hold bytes that aren't UTF-8, and replacing them would hide what's wrong.
type ShownField = text(Text) | bytes(Hex)
data Hex { hex: Text }

Line is Json
ShownField is Json { tag = :untagged }

fn show(field: [u8]) -> ShownField {
  if field.utf8() is some(text) { :text(text) } else { :bytes(Hex { hex: codec.hex(field) }) }
}

pub fn Incident.json_line(self, plan: Plan, row: Row) -> Text {
  claim result.ends_with("\n") and not result.bytes[..result.size - 1].has('\n')
  claim json.try_decode<Line>(result.bytes[..result.size - 1]) is some(line)
    and line.row == row.number
    and line.line == row.line
    and line.action == @cause.action()
    and line.problem == @cause.label()
    and if @column is some(index) {
      line.column == plan.columns[index].name
    } else {
      line.column is none
    }

  line = Line {
    row: row.number,
    line: row.line,
    column: @column.map(index => plan.columns[index].name),
    action: @cause.action(),
    problem: @cause.label(),
    source: @column.map(index => show(row.record.fields[index])),
    written: @written.map(field => show(field)),
  }

  json.encode(line) + "\n"
}
