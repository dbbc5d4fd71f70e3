# Reviews

## 2027-01-08, at b37ab5b

### Bugs, worst first
Each input is a dump's line, and each plan has just the column that's named.

**1. Some floats that PostgreSQL changes are called loadable, and many that it keeps are held.** The destination is `postgres`. PostgreSQL's answers come from calling version 15's own float printers on the nearest float, with no server.

| Source | Column | Input | Right answer | The program |
|-|-|-|-|-|
| `csv` | `real` | `250000.13` | Held as `too_precise`, since PostgreSQL gives back 250000.12 | Loadable, with exit 0 and no report |
| `csv` | `double` | `1e23` | Held, since it gives back 9.999999999999999e+22 | The same |
| `postgres` | `real` | `250000.12` | Loadable, since it gives back just that | Held as `too_precise` |
| `postgres` | `double` | `1.6394346152657121e+18` | Loadable, for the same reason | Held as `too_precise` |
| `postgres` | `real`, `"round": "half_even"` | `250000.12` | Left alone | Written as 250000.13, and reported as `rounded` |

SPEC.md and rule 2 of NOTES.md say that a value in a chunk reads back the same. Both spellings in each pair are the same float, but the program's rule for floats goes by the spelling. It's common in PostgreSQL's own dumps, moved to the same type: of 100,000 random `real`s from 100,000 to 4,000,000 it held 16,230, and of 100,000 `double`s from 1e16 to 2e18 it held 2,232. None should be held.

**2. A `real` is held although it's given in its shortest spelling.** From `csv` to `csv`, the input is `9e9`. NOTES.md says that a float fits if its shortest spelling is the same number, and that's 9e+09 here, as C++'s `to_chars` agrees. The program holds it as `too_precise`. With `round` it writes 8999999000, and `"if_missing": "9e9"` is a bad plan. Of 100,000 shortest spellings from 1e7 to 1e10, it held 1,281. PostgreSQL does print 8.999999e+09, so for that destination holding it is right, and the rule in NOTES.md isn't.

**3. `null_after_unescaping` misses a quoted `\N`.** The source is `{"preset": "mysql_csv", "null_after_unescaping": true}`, the column is `text`, and the input is `"\N"`, with its quotes. That's a missing value, since README.md says "a marker is missing even if it's quoted or escaped". The program holds the row as `bad_escape`, and so `if_missing` doesn't fill it. `"NULL"` and `"\\N"` are read as missing.

### For the owner to decide
Each was seen, and most follow a rule in NOTES.md, but each could hurt a user.
- **A MySQL dump with CR LF, and the preset's `lf`, can load wrongly with exit 0.** A last column of text gains a CR. In `mysql_csv`, the missing value in `2,NULL` arrives as the text NULL and a CR, and isn't filled. Should that be held?
- **`"line_end": "either"` with MySQL's escapes** drops a CR that ends the last value, even a BLOB's, with no report. MySQL doesn't escape a CR there.
- **Rows held as `after_end_marker` are loadable when held.rows is run again,** with nothing mended, since that file lacks the marker. They may be another table's.
- **A stand-in of `""` or a marker's text is accepted and never used.** Its rows are held as `not_nullable`, with no hint that the stand-in is the cause. The ticket names no such exception. This is the open question in NOTES.md.
- **`windows1252` isn't quite MySQL's "latin1",** which also has the bytes 81, 8D, 8F, 90 and 9D. So E2 80 9D, which is ” in UTF-8 stored in such a column, is held as `bad_encoding` even from MySQL to MySQL.
- **Other values that the destination stores are held, and no setting lets them through:** `NaN` in a PostgreSQL `decimal`, and `25:00:00` or `-01:00:00` in a MySQL `time`.
- **Only `--expect-rows` can notice these:** a dump cut between records; rows that two stray quotes join, as in `1,"abc`, `2,def`, `3,5"`; and in a table of text, the second header of two joined dumps.

### What was tried, with no other bug found
- 4,649 random pairs of dialects, with odd settings and damaged bytes. Nothing panicked, each chunk went through the program again unchanged, and held.rows was held again, apart from rows after an end marker and a leading byte-order mark in a one-byte encoding.
- Stand-ins of each kind, including markers, end markers, NUL, NaN and zero dates. Rounding at midnight and at the ends of the years' range.
- 870,000 times around the clock changes of every zone, against Python's zoneinfo. This machine's data is 2025b and the program's is 2026f. They differ in 18 zone names from 1970 on, mostly from 2026, and in 38 before it. That looks like the newer data, but couldn't be confirmed here.
- 300,000 `double`s and 20,000 halfway cases, against Python.
- Values of 60M as text, numbers, times and binary data, 4,000 columns and 30,000 chunks. Each took under 4 s.
- Pipes, slow pipes, links, standard input that was partly read, a dump cut or replaced during the run, two runs to one folder, a kill and a rerun, and an `--out` that holds the input.

No live database was tried.
