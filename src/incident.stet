// The lines of problems.jsonl: one for each value or record that was held, and for each value that
// a rule changed.
import codec
import json { Json }
import ./bridge { Verdict }
import ./column { Change }
import ./dump { Row }
import ./plan { Plan }
import ./problem { Problem }

pub type Cause = held(Problem) | changed(Change)

pub table Cause.action(self) -> Str {
  :held(_)    => "held"
  :changed(_) => "changed"
}

pub table Cause.label(self) -> Str {
  :held(problem)   => problem.name
  :changed(change) => change.name
}

pub table Cause.explanation(self) -> Str {
  :held(problem)   => problem.explanation
  :changed(change) => change.explanation
}

// `written` is the field that took the place of a changed value.
pub data Incident { column: Size?, cause: Cause, written: List<u8>? = none }

pub fn incidents_of(verdict: Verdict) -> List<Incident> {
  match verdict {
    :held(findings) =>
      findings.map(finding => Incident { column: finding.column, cause: :held(finding.problem) })
    :loadable(_, values) => {
      var incidents = List<Incident>()
      for column, converted in values {
        change = converted.change else continue
        incidents.push(Incident { column, cause: :changed(change), written: converted.field })
      }

      incidents
    }
  }
}

data Line {
  row: Int,
  line: Int,
  column: Text?,
  action: Text,
  problem: Text,
  source: ShownField?,
  written: ShownField?,
}

// JSON can't hold bytes that aren't UTF-8, and replacing them would hide what's wrong.
type ShownField = text(Text) | bytes(Hex)
data Hex { hex: Text }

Line is Json
ShownField is Json { tag = :untagged }

fn show(field: [u8]) -> ShownField {
  if field.utf8() is some(text) { :text(text) } else { :bytes(Hex { hex: codec.hex(field) }) }
}

pub fn Incident.json_line(self, plan: Plan, row: Row) -> Text {
  line = Line {
    row: row.number,
    line: row.line,
    column: @column.map(index => plan.columns[index].name),
    action: @cause.action(),
    problem: @cause.label(),
    source: @column.map(index => show(row.record.fields[index])),
    written: @written.map(field => show(field)),
  }

  json.encode(line) + "\n"
}
