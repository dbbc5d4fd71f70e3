# Reviews

## 2027-01-08, at b37ab5b

### Bugs, worst first
Each input is a dump's line, and each plan has just the column that's named.

**1. Some floats that PostgreSQL changes are called loadable, and many that it keeps are held.** The destination is `postgres`. PostgreSQL's answers come from calling version 15's own float printers on the nearest float, with no server.

| Source | Column | Input | Right answer | The program |
|-|-|-|-|-|
| `csv` | `real` | `250000.13` | Held as `too_precise`, since PostgreSQL gives back 250000.12 | Loadable, with exit 0 and no report |
| `csv` | `double` | `1e23` | Held, since it gives back 9.999999999999999e+22 | The same |
| `postgres` | `real` | `250000.12` | Loadable, since it gives back just that | Held as `too_precise` |
| `postgres` | `double` | `1.6394346152657121e+18` | Loadable, for the same reason | Held as `too_precise` |
| `postgres` | `real`, `"round": "half_even"` | `250000.12` | Left alone | Written as 250000.13, and reported as `rounded` |

SPEC.md and rule 2 of NOTES.md say that a value in a chunk reads back the same. Both spellings in each pair are the same float, but the program's rule for floats goes by the spelling. It's common in PostgreSQL's own dumps, moved to the same type: of 100,000 random `real`s from 100,000 to 4,000,000 it held 16,230, and of 100,000 `double`s from 1e16 to 2e18 it held 2,232. None should be held.

**2. A `real` is held although it's given in its shortest spelling.** From `csv` to `csv`, the input is `9e9`. NOTES.md says that a float fits if its shortest spelling is the same number, and that's 9e+09 here, as C++'s `to_chars` agrees. The program holds it as `too_precise`. With `round` it writes 8999999000, and `"if_missing": "9e9"` is a bad plan. Of 100,000 shortest spellings from 1e7 to 1e10, it held 1,281. PostgreSQL does print 8.999999e+09, so for that destination holding it is right, and the rule in NOTES.md isn't.

**3. `null_after_unescaping` misses a quoted `\N`.** The source is `{"preset": "mysql_csv", "null_after_unescaping": true}`, the column is `text`, and the input is `"\N"`, with its quotes. That's a missing value, since README.md says "a marker is missing even if it's quoted or escaped". The program holds the row as `bad_escape`, and so `if_missing` doesn't fill it. `"NULL"` and `"\\N"` are read as missing.

### For the owner to decide
Each was seen, and most follow a rule in NOTES.md, but each could hurt a user.
- **A MySQL dump with CR LF, and the preset's `lf`, can load wrongly with exit 0.** A last column of text gains a CR. In `mysql_csv`, the missing value in `2,NULL` arrives as the text NULL and a CR, and isn't filled. Should that be held?
- **`"line_end": "either"` with MySQL's escapes** drops a CR that ends the last value, even a BLOB's, with no report. MySQL doesn't escape a CR there.
- **Rows held as `after_end_marker` are loadable when held.rows is run again,** with nothing mended, since that file lacks the marker. They may be another table's.
- **A stand-in of `""` or a marker's text is accepted and never used.** Its rows are held as `not_nullable`, with no hint that the stand-in is the cause. The ticket names no such exception. This is the open question in NOTES.md.
- **`windows1252` isn't quite MySQL's "latin1",** which also has the bytes 81, 8D, 8F, 90 and 9D. So E2 80 9D, which is ” in UTF-8 stored in such a column, is held as `bad_encoding` even from MySQL to MySQL.
- **Other values that the destination stores are held, and no setting lets them through:** `NaN` in a PostgreSQL `decimal`, and `25:00:00` or `-01:00:00` in a MySQL `time`.
- **Only `--expect-rows` can notice these:** a dump cut between records; rows that two stray quotes join, as in `1,"abc`, `2,def`, `3,5"`; and in a table of text, the second header of two joined dumps.

### What was tried, with no other bug found
- 4,649 random pairs of dialects, with odd settings and damaged bytes. Nothing panicked, each chunk went through the program again unchanged, and held.rows was held again, apart from rows after an end marker and a leading byte-order mark in a one-byte encoding.
- Stand-ins of each kind, including markers, end markers, NUL, NaN and zero dates. Rounding at midnight and at the ends of the years' range.
- 870,000 times around the clock changes of every zone, against Python's zoneinfo. This machine's data is 2025b and the program's is 2026f. They differ in 18 zone names from 1970 on, mostly from 2026, and in 38 before it. That looks like the newer data, but couldn't be confirmed here.
- 300,000 `double`s and 20,000 halfway cases, against Python.
- Values of 60M as text, numbers, times and binary data, 4,000 columns and 30,000 chunks. Each took under 4 s.
- Pipes, slow pipes, links, standard input that was partly read, a dump cut or replaced during the run, two runs to one folder, a kill and a rerun, and an `--out` that holds the input.

No live database was tried.

## 2027-01-08, a second review, at bd787af
The code is the same as above, so that review's three bugs are still there.

### Bugs, worst first
Both are small. Neither loses or changes a value.

**1. A right header fails the run if a column's name spells a missing-value marker.** The source is `{"preset": "csv", "header": true, "null_markers": ["NA"]}`, the columns are the integers `EU` and `NA`, and the dump's lines are `EU,NA` and `1,2`. That's one loadable row, since the header names the plan's columns exactly and in order, which is all that NOTES.md asks. The program exits with 2, and says `column 2 of the header isn't "NA"`. Quoting the name in the dump gets past it, but `tsv` fails in the same way and has no quotes. So does a column named `NULL` in `mysql_csv`, and one named `""` under the `csv` header `,a`.

**2. A run can fail and still leave its folder.** This takes a disk error in the run's last `fsync`. For a dump that makes one chunk, run the program under `strace -f -e inject=fsync:error=EIO:when=8`. Rule 8 of NOTES.md says that a run that fails leaves nothing that looks like a result, so there should be no folder, or else no exit with 2. The program exits with 2, says "the system reported an error", and leaves the whole folder, summary.json included. Trying again then fails with "it already exists". ENOSPC does the same.

### For the owner to decide
Each was seen. All but the last exit with 0, and report nothing unless it says so.
- **Listing `null_markers` for a MySQL destination can make text missing.** From `csv` to `{"preset": "mysql_csv", "null_markers": ["\\N"]}`, the text in `1,NULL` is written with no quotes. The plain `mysql_csv` preset reads that chunk's value as missing, and by README.md so does LOAD DATA, whose markers follow its quote and escapes. Should such text be quoted whatever the plan lists?
- **A boolean's spelling may also be a marker, and the marker wins.** With the source `{"preset": "csv", "true_as": ["X"], "false_as": [""]}`, the false in `2,` arrives as missing. With `"if_missing": "true"` it arrives as true, and is reported as `filled`. A word that's both true and false is a bad plan. Should this be one too?
- **A byte-order mark can turn a missing value into text.** PostgreSQL's and MySQL's presets don't skip one. So if a `postgres_csv` dump starts with a mark and then `,1`, its first text is U+FEFF, which passes `"nullable": false` and isn't filled. In `csv`, so is the first value of the second of two joined dumps.
- **`"line_end": "crlf"` with MySQL's escapes joins rows that end in LF,** in a table of one text column. The bytes `a` LF `b` CR LF are one value. With `last_line_end_optional`, a whole dump with LF becomes one row.
- **`base64` takes damaged values.** `aGVsbG8gd29` is a value cut short, with no padding and stray bits, and arrives as the bytes of `hello wo`. `N/A` arrives as 37 F0.
- **A wrong `latin1` isn't noticed.** Windows-1252's € arrives as the control character U+0080, and UTF-8's é as Ã©. From `mysql` to `mysql` with `last_line_end_optional`, even UTF-16 with its byte-order mark is loadable.
- **An empty `--out` folder loses its group.** One with the mode 2770 and the group `staff` came back as 750, with the runner's own group. So `staff` can no longer read the customer's rows, and that other group can. README.md doesn't say that the folder is replaced.

### What was tried, with no other bug found
- Against Python: 600 random pairs of timestamp patterns with 100 values each, every character from U+0020 up in each of the five encodings, all 25 pairs of binary spellings other than `raw`, and 30,000 `real`s at and beside halfway cases.
- 150 dumps from Python's csv module, with quotes and line breaks in names and values. The chunks, their headers and sizes, the problems' rows and lines, and the summary's counts and `first_row` were all right.
- 651 runs that each had one error injected into a call on a file. Apart from bug 2, each gave the right folder, or failed and left none.
- 4.6 GB of loadable rows and of held ones, each in 15 MB of memory. A record of 2,200M, ten million short rows after a long one, and a million zoned times in the year 9990. 1,000,001 chunks, which took 229 MB. Each took under 40 s.
- Dumps that end in megabytes of NUL, non-blocking pipes and sockets that give a byte at a time, and a dump that grows behind a link or /dev/stdin.
- Odd numbers, offsets, octal escapes, type names, options and file names, a bad `$TMPDIR`, limits on open files and on a file's size, and SIGINT, SIGTERM and SIGHUP. `--out .` and a link to an empty folder are refused openly.

No live database was tried.
