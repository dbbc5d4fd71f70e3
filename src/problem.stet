// The reasons to hold a row. Their names and explanations go in the reports.

pub table Problem  | explanation: Str {
  bad_quoting      | "a quote is misplaced or never closed"
  bad_escape       | "a backslash starts no escape that the source has"
  stray_line_break | "a line break is neither quoted nor escaped"
  no_null_marker   | "the destination has no way to write a missing value"
}
