fn new_summary() -> Summary {
  Summary.new(["id", "note"].map(name => Column { name, column_type: :text(:unlimited) }))
}

test "a clean dump's report is one line" {
  expect Summary { ..new_summary(), loadable_rows: 1 }.report() == "1 row: 1 loadable, 0 held"
}

test "problems are counted by column and kind" {
  var summary = Summary { ..new_summary(), loadable_rows: 1200, held_rows: 3 }
  summary.count(2, Incident { column: 1, cause: :held(:too_long) })
  summary.count(3, Incident { column: 0, cause: :changed(:rounded) })
  summary.count(5, Incident { column: 0, cause: :held(:too_long) })
  summary.count(5, Incident { column: 1, cause: :held(:too_long) })
  summary.count(9, Incident { column: none, cause: :held(:bad_quoting) })
  expect summary.report().lines() == [
    "1,203 rows: 1,200 loadable, 3 held",
    "",
    "column    count  action   first row  problem",
    "(record)      1  held             9  bad_quoting: a quote is misplaced or never closed",
    "id            1  changed          3  rounded: the column's rule rounded the value",
    "id            1  held             5  too_long: the value is too long for the column",
    "note          2  held             2  too_long: the value is too long for the column",
  ]
}
