# Notes

## Rules that must always hold
1. Every row of my dump is in exactly one place, in its order: a chunk, or the held file, byte for byte.
2. Every value in a chunk, even a float, reads back at the destination as it was in my dump, unless its column's rule changed it or its zones moved it. Nothing else is rounded or shortened, here or by the destination. A rule makes the longest prefix that fits, or the neighbor that its mode names.
3. A missing value, an empty string and text that spells the missing-value marker stay distinct, or the row is held. A value becomes missing only if it was a zero date whose column says so. Only a missing value is filled in, and only with what I gave for its column.
4. Every value that's held, and every change to a value in a loadable row, is reported with its row and column. That includes each rounded float, choice of an instant, replaced zero date and filled value.
5. Chunks end only between records, so each one loads by itself. None is over `--chunk-bytes` or `--chunk-rows`.
6. No value that's called loadable is past the limits that README.md gives for my destination's database.
7. A time that's given a zone or moved arrives as the same instant, apart from its column's rounding. No instant is guessed without my rule.
8. A CR before a MySQL dump's LF is kept or dropped only as my plan says.
9. A run that fails leaves nothing that looks like a result, apart from README.md's known limit on the last `fsync`, and no run overwrites my files. A dump with the wrong count of rows, or too long a record, fails the run.

## Other rules
These are the ones that neither SPEC.md nor README.md gives.

### Reading a dump
- A source's header has to name the plan's columns exactly and in order, or the run fails.
- A header and an end marker need a line end, as a row does. Without one, the header fails the run, and the marker is held as a row that was cut short.
- A blank line is a row with one empty field. After the end marker, blank lines and further markers are ignored, and other rows are held.
- A quote in the middle of an unquoted field holds its row, and doesn't hide later line ends.
- A backslash before a letter or digit that's no escape in the dialect holds the row, though a loader would just drop the backslash. With PostgreSQL's escapes, so does a backslash before a period, unless that's the end marker's line.
- Without MySQL's escapes, a CR or LF that isn't quoted, escaped or the declared line end holds the row.
- A run fails if the dump's file changes while it's read, whether it's named or given by `<`.

### Values
- The source is read as the same kind of value as the column's type, at any size.
- There's no `char(N)`. Declared as `varchar(N)`, such a column's spaces count as data, and padding or trimming by the destination isn't reported.
- Spaces around a value are never trimmed, and an empty string isn't a number, a date or a boolean.
- A new spelling of the same value isn't a change: `+012.00` is the integer 12, in a dump or as a stand-in. Numbers are written without exponents, and an exponent of over three digits is unreadable.
- 24:00:00, leap seconds, BC dates, infinite dates, and offsets with seconds or beyond 14 hours are held.
- A date with a zero month or day still has to reach `min_year`, unless its year is zero too.

### Rules and zones
- No rule moves a value into range, replaces a character, or makes a value empty.
- A float's rule may round a tiny number such as 1e-400 or -1e-400 to 0.
- `truncate` cuts between code points, so it may separate an accent from its letter.
- A `timestamptz`'s stand-in or `zero_date` needs its own offset, even beside `source_zone`.
- 0000-00-00 isn't replaced for a destination that stores it but can't spell it, as one that writes `MON` can't.
- In a column with no zone, a `timestamptz` needs an offset, no other type may have one, and no time is moved.
- A source zone's offset is taken before rounding, and a destination zone's after it.
- A zone's name is case-sensitive, and may be an old one such as `US/Eastern`. An offset needs its sign, its colon and all four digits.

### Which problem is reported
- Every value that's refused is named, and no other, if its record is whole, has the right number of fields and comes before the end marker.
- A CR that's in doubt is the only problem that's reported for the last value. A record with the wrong number of fields is held as `wrong_field_count` instead.
- A value that its column refuses for another reason too, such as `too_precise` or `offset_missing`, is reported for that reason and not for the database's limit.
- In a column with a zone, a held value is reported for the first step that fails. A loadable one's `time_chosen` comes before its `rounded`.

### Sizes and files
- In a size, K is 1,024. A byte-order mark that's skipped doesn't count toward `--record-bytes`.
- If the source skips a byte-order mark and the held file would start with a value's U+FEFF, a mark goes before it, so that a second run keeps the value. A `latin1` or `windows1252` source's held file gets no mark.
- Chunks' names sort in the rows' order only until the millionth, and summary.json gives the order of them all.
- A run that's killed leaves a hidden `.partial-tree-of-NAME` beside the `--out` folder. The next run to that folder removes it.
- A run that saves its folder but can't print the table says so on standard error, and still exits with 0 or 1.
