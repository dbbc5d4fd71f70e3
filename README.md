# dumpbridge

dumpbridge is for support staff who help customers move to a managed database. A customer brings a text dump of a table, but the old and the new database disagree about backslashes, missing values, binary data and dates. If you load the dump as it is, some values may change without a warning.

You describe the two *dialects* and the table's columns in a *plan*. The program converts each row, and reads it back as the destination would. A row that comes back the same is *loadable*, and goes into a *chunk*, which is a file that's ready to load. Any other row is *held*, and you're told which value is at fault, and why. No value is rounded or shortened unless you give its column a rule for that.

A dump is one table's delimited rows, such as a CSV file, or the output of PostgreSQL's COPY or MySQL's SELECT INTO OUTFILE. The program doesn't read SQL statements.

## Converting a dump
The example moves six orders from MySQL to PostgreSQL. Its plan names a preset for each dialect, and lists the columns with the destination's types. Only the price has a rule.

    $ cat example/plan.json
    {
      "source": {"preset": "mysql"},
      "destination": {"preset": "postgres_csv", "header": true},
      "columns": [
        {"name": "id", "type": "integer", "nullable": false},
        {"name": "note", "type": "varchar(20)"},
        {"name": "price", "type": "decimal(6,2)", "round": "half_even"},
        {"name": "shipped", "type": "date"}
      ]
    }

Build the program with `stet build -o tmp/dumpbridge`. Then give it the plan, the dump and a new folder for the results.

    $ tmp/dumpbridge example/plan.json example/orders.dump --out tmp/orders
    6 rows: 4 loadable, 2 held

    column   count  action   first row  problem
    note         1  held             6  too_long: the value is too long for the column
    price        1  changed          3  rounded: the column's rule rounded the value
    shipped      1  held             5  zero_date: the destination can't store a zero month or day
    shipped      1  held             6  impossible_date: there's no such date or time

Four rows are ready for PostgreSQL. The first three notes are a missing value, an empty string and the text `\N`, and they're still distinct.

    $ cat tmp/orders/chunk-000001.dump
    id,note,price,shipped
    1,,9.99,2026-01-05
    2,"",12.50,
    3,\N,0.12,2026-01-06
    4,"two
    lines",3.00,2026-01-07

## Mending the held rows
The other two rows are in held.rows, just as the dump had them, and problems.jsonl names each value at fault.

    $ cat tmp/orders/held.rows
    5	not sent yet	7.25	0000-00-00
    6	leave it with the neighbor	4.00	2026-02-30
    $ grep held tmp/orders/problems.jsonl
    {"row":5,"line":6,"column":"shipped","action":"held","problem":"zero_date","source":"0000-00-00"}
    {"row":6,"line":7,"column":"note","action":"held","problem":"too_long","source":"leave it with the neighbor"}
    {"row":6,"line":7,"column":"shipped","action":"held","problem":"impossible_date","source":"2026-02-30"}

You can mend the plan, the rows or both. Suppose the customer says that a long note may be cut, and that a zero date means no date. Those are rules, so they go in a second plan.

    $ grep -e note -e shipped example/mended-plan.json
        {"name": "note", "type": "varchar(20)", "truncate": true},
        {"name": "shipped", "type": "date", "zero_date": "missing"}

They also say that February 30 is a slip for February 28, so correct that in the row. The held file is itself a dump, and you run it in the same way. `--expect-rows` makes sure that your edit lost no row.

    $ sed s/2026-02-30/2026-02-28/ tmp/orders/held.rows > tmp/mended.dump
    $ tmp/dumpbridge example/mended-plan.json tmp/mended.dump --out tmp/mended --expect-rows 2
    2 rows: 2 loadable, 0 held

    column   count  action   first row  problem
    note         1  changed          2  truncated: the column's rule shortened the value
    shipped      1  changed          1  zero_replaced: the column's rule replaced a zero date
    $ cat tmp/mended/chunk-000001.dump
    id,note,price,shipped
    5,not sent yet,7.25,
    6,leave it with the ne,4.00,2026-02-28

Load the chunks of both folders, and the table is complete.

## What's proved, and what's only tested
The program is written in Stet, whose compiler proves claims about code for every input. `stet prove` proves them, `stet prove --list-claims` gives their exact words, and `stet test --scripts` runs the tests. The claims' terms, such as what fits a column, are defined in src/spec/. The proofs go by the program's own reading of the plan, the dump and the chunks. They don't rule out a crash or a run that never ends, and they [leave out a few cases](#what-the-proofs-leave-out).

### Checked on every run
It's proved that no row is called loadable, and no run succeeds, without these checks.
- A converted row is one whole record, and each value reads back as the source had it, or as its column's rules and zones made it.
- The reader has no more rows, and the chunks took as many as were loadable. With `--expect-rows`, that many rows were read.
- Each chunk has room for its header and its first record.

### Proved
- **Missing values stay distinct.** In a loadable row, a value arrives as missing only if it was missing, or was a zero date whose column says so. Empty text arrives as itself, and nothing else becomes it. A missing value stays missing or becomes its column's stand-in, which is never text that spells either dialect's marker, and no other value is filled in. With one of MySQL's presets and a quote, only a missing value is written as a bare `NULL`.
- **Nothing changes without a rule.** Apart from time zones, a value is changed only if its column can't store it and has a rule for that. A shortened value is the longest prefix that fits. A rounded integer, decimal or time is the neighbor that its mode names. Reading and writing a number keep its value.
- **Loadable values fit** their columns, and the database's limits that are listed below. For a rounded float, that's only tested. No plan is accepted with a type beyond those limits, or with a stand-in or a `zero_date` that its column can't store.
- **A time keeps its instant** when it's given a zone or moved, apart from its column's rounding. No instant is guessed without a rule, and no `timestamp` is moved to a time that the clocks show twice.
- **Good rows aren't held.** A readable value that fits is refused only if it can't be written and read back, has the end marker as one of its lines, or ends in [a CR that's in doubt](#mysqls-line-ends). In every preset but `tsv`, any UTF-8 text reads back, and so does a missing value. There, a whole record of good values is loadable, unless it comes after the end marker, would have that as a line, would start with a byte-order mark that's skipped, or wouldn't fit in a chunk.
- **Doubtful rows aren't loaded.** That covers a row with no line end, unless the plan allows that, a row over `--record-bytes`, and one whose last CR is found to be in doubt.
- **Each row that's read goes to one place.** Its own bytes are held, or its converted record is passed to the chunks. Those take each record once, whole and in order, and none is empty or over its limits.
- **Every hold and every change is reported.** Each reason to hold a row, and each change in a loadable one, gets a line with its row and column, and is counted in the summary. The loadable and held rows add up to the rows that were read.
- **Files are written** only by saving a whole folder, or as temporary files.

### Only tested
- The plan and the options are read rightly, and the exit code is the right one.
- Dates, times, booleans, binary data, encodings other than UTF-8 and the rarer escapes, such as octal ones, are read and spelled as the dialect says. Good values of those kinds, and numbers, succeed in reading back.
- The program works out rightly how the destination would print a float. Which floats fit, and what a rounded one becomes, both depend on that.
- The dump is cut into rows with no byte lost, and its lines are counted rightly. The program notices its header, its byte-order mark, its end marker, a CR that's in doubt, its end, and a change to its file.
- A held value gets the right problem, such as `too_long` and not `out_of_range`. The reports' other details, and a chunk's header, are right too.
- The stages, which are proved one at a time, are connected rightly, and the bytes reach the right files.
- The folder overwrites no file, and appears whole or not at all, despite a kill, a power cut or a second run.

Three of the scripts in test/ predict the output with models that share no code with the program. They cover all 81 pairs of nine dialects, times near the clock changes of four zones, and the floats that each preset holds or rounds.

## Known limits
The program takes the plan's word, and knows only so much about a database.
- It contacts no database, and its presets haven't been tried against a live one. "Reads back" means by the destination as the plan declares it.
- A plan's `null_markers` are taken on trust. A missing value is written as the first of them, even if MySQL would load that as text, and a source's bare `NULL` is text unless it's listed.
- A float goes by its shortest spelling, even if the destination shows fewer digits. MySQL shows only six of a `real`, but stores the whole float. PostgreSQL shows fewer before version 12, or with `extra_float_digits` below 1.
- A wrong `latin1` isn't noticed, so UTF-8's é arrives as Ã©. Nor is UTF-8 mended if it was stored in a latin1 column.
- With MySQL's escapes, a wrong `"line_end": "lf"` adds a CR to each row's last value, and turns a missing one into text or holds it. A wrong `crlf` joins rows.
- The presets know only [some of a database's limits](#the-databases-limits), and not PostgreSQL's 1 GB for a value, for example. A value past such a limit is called loadable, since the load refuses it openly and doesn't change it.

Some damage to a dump goes unnoticed.
- Only `--expect-rows` notices a dump that was cut between two records, rows that stray quotes join, or a second header in a table of text.
- If two dumps were joined, the second's byte-order mark becomes part of a value, and turns a missing one into text or holds it.
- `base64` takes a value with no padding or with stray bits, so one that was cut short can pass.
- Rows that were held as `after_end_marker` are loadable when held.rows is run again, since that file lacks the marker. They may be another table's.

Some good input is refused.
- A header is refused if a column's name spells a missing-value marker, unless the dump quotes or escapes the name.
- With MySQL's or PostgreSQL's escapes, `null_after_unescaping` holds a quoted `\N` as `bad_escape`.
- `NaN` in a `decimal`, and a MySQL `time` outside one day, such as 25:00:00, are always held.

The output folder can surprise you in two ways.
- If the last `fsync` fails, the run exits with 2 but leaves its whole folder.
- An empty `--out` folder is replaced, and loses its group.

## Reference

### The command

    dumpbridge PLAN [DUMP] --out FOLDER

Leave out the dump to read standard input. The exit code is 0 if every row is loadable, 1 if some are held, and 2 if the run failed.

| Option | What it does |
|-|-|
| `--chunk-bytes SIZE` (64M by default), `--chunk-rows N` | Limit each chunk. A row that's otherwise loadable, but wouldn't fit in a chunk with the destination's header, is held as `too_large`. |
| `--expect-rows N` | Fails the run unless the loadable and held rows add up to N. |
| `--record-bytes SIZE` (64M by default) | Limits each record of the dump with its line end, even a header or an end marker. A longer one fails the run at once, with the line on which it starts. The usual cause is an unclosed quote or a wrong `line_end`. |

The `--out` folder has to be new or empty, and its parent has to exist. It gets:

| File | What it holds |
|-|-|
| `chunk-000001.dump`, … | The loadable rows, in the destination's dialect. Each chunk loads by itself. With no loadable rows, there are no chunks. |
| `held.rows` | The held rows, byte for byte, under the source's header if it has one. |
| `problems.jsonl` | A line for each reason to hold a row, and for each change to a value in a loadable row, with its row, line, column and field. |
| `summary.json` | The counts for each column and problem, and the list of chunks. |

Memory use follows the longest record, so `--record-bytes` bounds it, apart from any stand-ins that the plan adds to a row. A record of 64M took 260 MB as one value, and 1.1 GB as nothing but commas. Held rows and problems wait in `$TMPDIR` until the chunks are written.

### Columns
List them in the dump's order, with the destination's types. A column may have missing values unless it says `"nullable": false`.

| Type | The rule that may round or shorten it |
|-|-|
| `varchar(N)`, `varchar(N bytes)`, `varbinary(N)` | `"truncate": true` |
| `tinyint`, `smallint`, `mediumint`, `integer`, `bigint`, each perhaps followed by `unsigned` | `"round": MODE` |
| `decimal(PRECISION,SCALE)`, `time(PLACES)`, `timestamp(PLACES)`, `timestamptz(PLACES)` | `"round": MODE` |
| `real` (32 bits), `double` | `"round": "half_even"` |
| `text`, `binary`, `decimal`, `boolean`, `date` | none |

A MODE is `half_even`, `half_up`, `half_down`, `up` (away from zero), `down`, `ceiling` or `floor`.

### Floats
A `real` or a `double` fits just when the destination would print the nearest float as the same number, and `round` writes that number. So 0.1 fits a `double`, and 0.10000000000000001 is held as `too_precise` unless it's rounded.

A destination prints the shortest spelling that reads as that float. Among several it takes the nearest, and in a tie the even last digit, so the `real` 250000.12 fits and 250000.13 doesn't. PostgreSQL's presets never use a spelling that's exactly halfway between two floats. They print the `real` 9e9 as 8.999999e9, and the `double` 1e23 as 9.999999999999999e22, so those fit only the other presets.

### Time zones and zero dates
This plan takes a MySQL dump in Berlin's time to PostgreSQL:

    {
      "source": {"preset": "mysql"},
      "destination": {"preset": "postgres"},
      "columns": [
        {"name": "shipped", "type": "date", "zero_date": "missing"},
        {"name": "paid", "type": "timestamptz(0)", "source_zone": "Europe/Berlin", "ambiguous": "earlier"},
        {"name": "made", "type": "timestamp(6)", "nullable": false, "source_zone": "Europe/Berlin",
         "destination_zone": "UTC", "zero_date": "1970-01-01 00:00:00"}
      ]
    }

A `timestamp` or `timestamptz` may have zones. Each is an IANA name such as `Europe/Berlin` or `UTC`, or an offset spelled like `+05:30`, from `-12:00` to `+14:00`. The zone data is IANA's version **2026f**. It's built into the program, so the machine's zone and zone files make no difference.

| Setting | What it does |
|-|-|
| `source_zone` | Says whose clocks showed a value that has no offset. A value's own offset wins. A time that those clocks skipped is held as `skipped_time`, and one that they showed twice as `ambiguous_time`. A `timestamp` needs a `destination_zone` with it. |
| `ambiguous` | With a `source_zone`, picks the `earlier` or the `later` of two instants, and reports `time_chosen`. |
| `destination_zone` | Writes the instant as that zone's clocks show it. A `timestamptz` gets its offset, and without this setting keeps the one that it had or was given. A `timestamp` gets none, so a time that these clocks show twice is always held as `ambiguous_time`. A value with no offset and no `source_zone` is held as `offset_missing`. |

The instant is found, then rounded, then moved. `min_year`, the year 9999 and MySQL's TIMESTAMP range apply to the result. A value is held as `out_of_range` if its zone's offset has seconds, as Berlin's did until 1893, or is beyond 14 hours. Giving or moving a zone isn't a change, and isn't reported. Zones don't apply to a value with a zero month or day.

A `date`, `timestamp` or `timestamptz` may have `zero_date`. It replaces only 0000-00-00, with no offset and any time all zeros, and only where the column couldn't store that. It reports `zero_replaced`. `"missing"` makes it a missing value. Anything else is the value to write, spelled in the presets' patterns. That's never rounded or moved, and it's a bad plan if the column can't store it as it stands.

### Stand-ins for missing values
A column with `"nullable": false` holds a missing value as `not_nullable`, unless it has `if_missing`. Then that's written instead, in the destination's dialect, and reported as `filled`.

    {"name": "country", "type": "varchar(7)", "nullable": false, "if_missing": "unknown"},
    {"name": "stock", "type": "integer", "nullable": false, "if_missing": "0"}

The stand-in is always a JSON string, and its spelling doesn't depend on the plan's dialects. Text is the string itself, with no quoting or escapes. A number is spelled as in a dump, a boolean is `true` or `false`, and a date or a time is in the presets' patterns. It's never rounded, shortened, moved or replaced. A value that's unreadable or doesn't fit is still held.

These are bad plans:
- `if_missing` without `"nullable": false`, or on a `binary` or `varbinary` column.
- A stand-in that isn't of the column's type, or that the column can't store as it stands.
- `"zero_date": "missing"` with `"nullable": false`, even beside `if_missing`.
- A text stand-in that's empty, or spells one of the source's or the destination's `null_markers`, such as `\N`. A missing value has to stay distinct from those.

If the destination can't spell a stand-in, as its pattern or encoding may not, the plan runs, and the rows that need it are held. The same goes for a `zero_date`.

### The database's limits
The destination's preset adds these, whatever settings go beside it. A source's preset adds none, and nor do `csv` and `tsv`.

With PostgreSQL's or MySQL's presets, a time type with over six places is a bad plan. `text`, `binary` and `decimal` have no limit except with MySQL's, where the names mean these types:

| In the plan | In MySQL | Its limit |
|-|-|-|
| `text`, `binary` | TEXT, BLOB | A value of over 65,535 bytes, in the destination's encoding and before escaping, is held as `too_long`. |
| `varchar(N)` | VARCHAR(N) | |
| `varchar(N bytes)` | TINYTEXT, MEDIUMTEXT or LONGTEXT, where N is 255, 16777215 or 4294967295 | |
| `varbinary(N)` | VARBINARY(N), or with those sizes TINYBLOB, MEDIUMBLOB or LONGBLOB | |
| `decimal(PRECISION,SCALE)` | DECIMAL | A bare `decimal`, a precision over 65 or a scale over 30 is a bad plan. |
| `timestamptz(PLACES)` | TIMESTAMP | After any rounding, the instant has to lie from 1970-01-01 00:00:01 UTC to exactly 2038-01-19 03:14:07 UTC. Any other, or a zero month or day, is held as `out_of_range`. |
| `timestamp(PLACES)` | DATETIME, and not TIMESTAMP | |
| `real` | FLOAT, and not REAL | |
| the integers, `double`, `boolean`, `date`, `time(PLACES)` | the types of the same names | |

### Dialects
A dialect starts from a preset.

| Preset | Delimiter | Quote | Backslash | Missing | Binary | Booleans |
|-|-|-|-|-|-|-|
| `postgres` | tab | | `postgres` | `\N` | `postgres_hex` | t, f |
| `postgres_csv` | `,` | `"` | `literal` | an empty field | `postgres_hex` | t, f |
| `mysql` | tab | | `mysql` | `\N` | `raw` | 1, 0 |
| `mysql_csv` | `,` | `"` | `mysql` | `\N` or `NULL` | `raw` | 1, 0 |
| `csv` | `,` | `"` | `literal` | an empty field | `hex` | true, false |
| `tsv` | tab | | `literal` | an empty field | `hex` | true, false |

MySQL's markers follow its other settings, as in LOAD DATA: `\N` needs escapes, and `NULL` needs a quote. With neither, the plan has to list `null_markers`.

With a `boolean` column, it's a bad plan if the source's `true_as` or `false_as`, even its preset's, has one of its markers, or `""` under `empty_is_null`. A marker that spells a number or a date, such as `-1`, is allowed, and is read as missing.

A destination with one of MySQL's presets and a quote writes any value that's spelled `NULL` in quotes, whatever markers it lists, since LOAD DATA would read it as missing.

Any of these settings can go beside a preset.

| Setting | What it says | In the presets |
|-|-|-|
| `delimiter`, `quote` | One ASCII character each. The quote may be `null`. | above |
| `backslash` | `literal`, or the escapes of `mysql` or `postgres` | above |
| `null_markers`, `true_as`, `false_as` | Lists of spellings. Each is read, and the first is written. | above |
| `binary` | `raw`, `hex`, `zero_x_hex`, `postgres_hex`, `postgres_escape` or `base64` | above |
| `null_after_unescaping` | A field is also missing if it spells a marker once its quotes and escapes are read. A quoted `\N` is a [known limit](#known-limits). | false |
| `empty_is_null` | An empty string is a missing value, as in Oracle. | false |
| `line_end` | `lf`, `crlf`, or `either`, which writes LF | `either` in csv and tsv, or else `lf` |
| `last_line_end_optional` | A last row with no line end wasn't cut short. | false |
| `header` | The first record names the columns. | false |
| `end_marker` | A line that ends the data, or `null` | `\.` in PostgreSQL's |
| `skips_bom` | UTF-8's byte-order mark at the start isn't data. A `latin1` or `windows1252` dump that has one fails the run. With `false`, it's data. | true in csv and tsv, or else see below |
| `encoding` | `utf8`, `utf8mb3`, `latin1`, `windows1252` (MySQL's "latin1") or `ascii` | `utf8` |
| `date_pattern`, `time_pattern`, `timestamp_pattern` | `YYYY YY MM M MON DD D HH24 MI SS .FF`, with punctuation, spaces and `T`. An offset such as `+05:30` may follow a value. | `YYYY-MM-DD`, `HH24:MI:SS.FF`, and both with a space |
| `century_start` | The first of the hundred years that `YY` stands for | 1970 |
| `min_year` | The first year that a destination stores | 1000 in MySQL's, or else 1 |
| `stores_zero_dates` | A destination stores 0000-00-00. | true in MySQL's |
| `stores_nul` | A destination stores NUL in text. | true in MySQL's |
| `stores_non_finite` | A destination stores NaN and infinities in floats. | true in PostgreSQL's |

With MySQL's presets only, `windows1252` also has the bytes 81, 8D, 8F, 90 and 9D, which are read and written as the characters of those numbers. With any other preset, a value that has one is held.

#### Byte-order marks
With PostgreSQL's and MySQL's presets, a dump that starts with UTF-8's byte-order mark fails the run, unless the plan gives the source `skips_bom`. A held file or a chunk whose first value starts with U+FEFF needs `false` to be run as a dump. A mark later in a dump is always data.

#### MySQL's line ends
MySQL doesn't escape a CR, so a dump can't show whether a CR before an LF is data or half of the line end. For a source with MySQL's escapes, whatever its preset, the plan has to say.

| The source's `line_end` | A record that ends in an unescaped CR and LF |
|-|-|
| not given | Its last value is held as `stray_line_break`. |
| `lf` | The CR is data. |
| `crlf` | The CR is part of the line end. An LF with no CR before it is data, and ends no record. |
| `either`, even from `csv` or `tsv` | It's a bad plan. |

An escaped CR, or one anywhere else, is data.

### What the proofs leave out
- They assume that `latin1`, `windows1252` and `ascii` have one byte for each character.
- They take the zone library's word for a zone's offsets, and for which instants show a time. The library claims the second for the years 1 to 9998, and 9999 is only tested.
- That text reads back, and that a record of good values is loadable, are proved for every preset but `tsv`, with any delimiter or line end. These dialects are at most tested:
  - one with `null_after_unescaping` or `empty_is_null`, or a marker that starts with its quote
  - one with neither a quote nor escapes, such as `tsv`
  - one with no quote that has `skips_bom`, or markers other than `\N` and `\.`
