// The reasons to hold a row. Their names and explanations go in the reports.

pub table Problem  | explanation: Str {
  bad_quoting      | "a quote is misplaced or never closed"
  bad_escape       | "a backslash starts no escape that the source has"
  stray_line_break | "a line break is neither quoted nor escaped"
  bad_encoding     | "the text isn't valid in the source's encoding"
  unreadable       | "the value isn't spelled as the source spells this type"
  unencodable      | "the destination's encoding lacks one of the characters"
  no_null_marker   | "the destination has no way to write a missing value"
}
