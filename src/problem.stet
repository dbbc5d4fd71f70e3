// The reasons to hold a row. Their names and explanations go in the reports.

pub table Problem    | explanation: Str {
  no_line_end        | "the dump ends inside this record, so it may be cut short"
  after_end_marker   | "the record comes after the line that ends the data"
  wrong_field_count  | "the record doesn't have one field for each column"
  bad_quoting        | "a quote is misplaced or never closed"
  bad_escape         | "a backslash starts no escape that the source has"
  stray_line_break   | "a line break is neither quoted nor escaped"
  bad_encoding       | "the text isn't valid in the source's encoding"
  unreadable         | "the value isn't spelled as the source spells this type"
  not_nullable       | "the value is missing, and the column needs one"
  too_long           | "the value is too long for the column"
  too_precise        | "the column would round the value"
  out_of_range       | "the value is outside the column's range"
  not_finite         | "the column can't store NaN or an infinity"
  nul_character      | "the destination's text can't have a NUL character"
  zero_date          | "the destination can't store a zero month or day"
  impossible_date    | "there's no such date or time"
  offset_lost        | "the column would drop the offset from UTC"
  offset_missing     | "the destination would have to guess the offset from UTC"
  skipped_time       | "the zone's clocks skipped this time"
  ambiguous_time     | "the zone's clocks showed this time twice"
  unencodable        | "the destination's encoding lacks one of the characters"
  no_null_marker     | "the destination has no way to write a missing value"
  becomes_missing    | "the destination would read the value as missing"
  unwritable         | "the destination can't quote or escape the value"
  ends_the_data      | "the destination would take a line for the end of the data"
  reads_back_changed | "the destination would read a different value"
  too_large          | "the converted row wouldn't fit in a chunk"
}
