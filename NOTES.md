# Notes

## Rules that must always hold
1. Every row of my dump is in exactly one place, in its order: a chunk, or the held file, byte for byte.
2. Every value in a chunk reads back at the destination as it was in my dump, or as its column's rule changed it or its zones moved it.
3. A missing value, an empty string and text that spells the missing-value marker stay distinct, or the row is held. A value that wasn't missing arrives as missing only if it was a zero date whose column says so.
4. No value is rounded or shortened without a rule for its column, here or by the destination. A rule makes the longest prefix that fits, or the neighbor that its mode names.
5. Chunks end only between records, so each one loads by itself. None is over `--chunk-bytes` or `--chunk-rows`.
6. Every value that's held or changed is reported, with its row and column. That includes every choice of an instant and every replaced zero date in a loadable row.
7. No value that's called loadable is past the limits below of my destination's database.
8. A run that fails leaves nothing that looks like a result, and no run overwrites my files. A dump with the wrong count of rows, or too long a record, fails the run.
9. A time that's given a zone or moved arrives as the same instant, apart from its column's rounding. No instant is guessed without my rule.
10. Only a missing value is filled in, and only with what I gave for its column.
11. Every filled value in a loadable row is reported, with its row and column.
12. A float in a chunk comes back as the number that I gave, or my rule rounded it and that's reported.
13. A CR before a MySQL dump's LF is kept or dropped only as my plan says.
14. A missing value and a value that's there never turn into each other without my rule.

## Other rules
- A dump is one table's delimited rows. SQL statements aren't read.
- A column has one type, the destination's. The source is read as the same kind of value at any size.
- There's no `char(N)`. Declared as `varchar(N)`, such a column's spaces count as data, and padding or trimming by the destination isn't reported.
- A destination's preset knows its database's limits, and no setting lifts them. A source's preset adds none, and nor do `csv` and `tsv`.
- A time type with over six places is a bad plan for PostgreSQL and MySQL. For MySQL, so is a bare `decimal`, a precision over 65 or a scale over 30.
- For MySQL, a `text` or `binary` value of over 65,535 bytes, in the destination's encoding and before escaping, is held as `too_long`. Neither type takes `truncate`.
- For MySQL, a `timestamptz` has to lie, after any rounding, from 1970-01-01 00:00:01 UTC to exactly 2038-01-19 03:14:07 UTC, or it's held as `out_of_range`. A zero month or day is outside that range.
- A value that its column refuses for another reason too, such as `too_precise` or `offset_missing`, is reported for that reason and not for the database's limit.
- A source's header has to name the plan's columns exactly and in order, or the run fails.
- A header and an end marker need a line end, as a row does. Without one, the header fails the run, and the marker is held as a row that was cut short.
- A blank line is a row with one empty field. After the end marker, blank lines and further markers are ignored, and other rows are held.
- A quote in the middle of an unquoted field holds its row, and doesn't hide later line ends.
- A backslash before a letter or digit that's no escape in the dialect holds the row, though a loader would just drop the backslash. With PostgreSQL's escapes, so does a backslash before a period, unless that's the end marker's line.
- A CR or LF that isn't quoted, escaped or the declared line end holds the row, except with MySQL's escapes, where it's data unless it's the CR of a CR LF and the plan gives no `line_end`.
- That CR is the only problem that's reported for the last value. A record with the wrong number of fields is held as `wrong_field_count` instead.
- Spaces around a value are never trimmed, and an empty string isn't a number, a date or a boolean.
- A new spelling of the same value isn't a change: `+012.00` is the integer 12. Numbers are written without exponents, and an exponent of over three digits is unreadable.
- A float's rule may round a tiny number such as 1e-400 or -1e-400 to 0, and reports it.
- No rule moves a value into range, replaces a character, or makes a value empty. Only `"zero_date": "missing"` makes one missing.
- `truncate` cuts between code points, so it may separate an accent from its letter.
- 24:00:00, leap seconds, BC dates, infinite dates, and offsets with seconds or beyond 14 hours are held.
- A date with a zero month or day still has to reach `min_year`, unless its year is zero too.
- In a column with no zone, a `timestamptz` needs an offset, no other type may have one, and no time is moved.
- `source_zone` gives an offset to a value that has none. A time that its clocks skipped is held, and so is one that they showed twice, unless `ambiguous` chooses.
- `destination_zone` writes the instant as its clocks show it. A `timestamp` that they show twice is held, whatever `ambiguous` says.
- In a column with a zone, the instant is found, then rounded, then moved, and a held value is reported for the first step that fails. `min_year`, the year 9999 and MySQL's TIMESTAMP range come last, and apply only to the result.
- A zone's offset that has seconds or is beyond 14 hours holds the value as `out_of_range`. The source's is taken before rounding, and only for a value with no offset of its own. The destination's is taken after rounding.
- A zone's name is case-sensitive, and may be an old one such as `US/Eastern`. An offset needs its sign, its colon and all four digits.
- Zones don't apply to a value with a zero month or day.
- `zero_date` replaces only 0000-00-00, with no offset and any time all zeros, and only where the column couldn't store that.
- A `zero_date` value is judged without its column's rounding or zones. So a `timestamptz`'s needs its own offset, even beside `source_zone`.
- Patterns and encodings don't decide what a column stores. So a `zero_date` or a stand-in that the destination can't spell isn't a bad plan, and its rows are held. Nor is 0000-00-00 replaced for a destination that stores it but writes `MON`.
- `if_missing` fills in whatever the source reads as missing, which includes an empty string under `empty_is_null`.
- A stand-in is judged without its column's other rules, as a `zero_date` is. So a `timestamptz`'s needs its own offset, and 0000-00-00 is a bad plan unless the column stores it.
- The markers that a text stand-in can't spell are the dialects' `null_markers`. So `NULL` is allowed, and quoted, for a MySQL destination whose list leaves it out.
- A stand-in is written as the same value from a dump would be, so `+012.00` in an integer column is written as 12.
- A rule's changes are reported only for loadable rows, since a held row is kept as it was.
- If the source skips a byte-order mark and the held file would start with a value's U+FEFF, a mark goes before it, so that a second run keeps the value. A `latin1` or `windows1252` source's held file gets no mark.
- A chunk's header counts toward `--chunk-bytes`, where K is 1,024. With no loadable rows, there are no chunks.
- A row that's otherwise loadable is held as `too_large` if its converted record and the header are over `--chunk-bytes`. So a limit that the header fills holds every row.
- Chunks' names sort in the rows' order only until the millionth, and summary.json gives the order of them all.
- `--expect-rows` counts loadable and held rows, including those held after the end marker. Without it, a dump that was cut between records looks complete.
- `--record-bytes` limits every record of the dump with its line end, even a header or an end marker. A byte-order mark that's skipped doesn't count.
- A run that's killed leaves a hidden `.partial-tree-of-NAME` beside the `--out` folder. The next run to that folder removes it.
- A run that saves its folder but can't print the table says so on standard error, and still exits with 0 or 1.
- A run fails if the dump's file changes while it's read, whether it's named or given by `<`.
