#!/usr/bin/env python3
"""Converts between every pair of dialects, and predicts each output file with a model.

The model's readers, writers and limits follow the formats' rules and README.md, and share no code
with the program. So they notice a slip that the program's own reader and writer agree on.
"""
import base64
import csv
import decimal
import io
import itertools
import random
import re
from collections import Counter
from dataclasses import dataclass
from datetime import datetime, timedelta
from decimal import Decimal

import program

ROW_COUNT = 500
CHUNK_BYTES = 900
CHUNK_ROWS = 16
ESCAPES = {
    "mysql": {"0": "\0", "b": "\b", "n": "\n", "r": "\r", "t": "\t", "Z": "\x1a"},
    "postgres": {"b": "\b", "f": "\f", "n": "\n", "r": "\r", "t": "\t", "v": "\v"},
}
BINARY_FORMATS = {
    "raw": lambda data: data.decode("latin1"),
    "hex": bytes.hex,
    "zero_x_hex": lambda data: "0x" + data.hex(),
    "postgres_hex": lambda data: "\\x" + data.hex(),
    "base64": lambda data: base64.b64encode(data).decode(),
    "postgres_escape": lambda data: "".join(
        "\\\\" if byte == 92 else chr(byte) if 32 <= byte < 127 else f"\\{byte:03o}"
        for byte in data
    ),
}
TEXT_PIECES = [*"\\\"',;|\t\r\n\b\f\v\x1a\0 N0xé€😀", "\\N", "NULL"]
RULES = {"round": "rounded", "truncate": "truncated"}
STAND_INS = ["none", "\\N", "NULL", "a,\"b'\t|;", "€"]
MODES = ["half_even", "half_up", "half_down", "up", "down", "ceiling", "floor"]


@dataclass
class Dialect:
    """Its strings have a character for each byte of the dump. A missing value is None."""

    plan: dict
    delimiter: str = ","
    quote: str = ""
    escapes: str = ""
    markers: tuple = ("",)
    binary: str = "hex"
    booleans: tuple = ("false", "true")
    line_end: str = "\n"
    encoding: str = "utf-8"
    stamp_format: str = "%Y-%m-%d %H:%M:%S"

    def content(self, value):
        if isinstance(value, str):
            return value.encode(self.encoding).decode("latin1")
        if isinstance(value, bytes):
            return BINARY_FORMATS[self.binary](value)
        if isinstance(value, bool):
            return self.booleans[value]
        if isinstance(value, datetime):
            fraction = f".{value.microsecond:06}".rstrip("0") if value.microsecond else ""
            return value.strftime(self.stamp_format).upper() + fraction
        return None if value is None else f"{value:f}"

    def can_spell(self, content):
        if content is None or self.quote or self.escapes:
            return True
        return content not in self.markers and not set(content) & {self.delimiter, "\r", "\n"}

    def field(self, content, rng):
        """Picks any of the spellings that a dump might have."""
        if content is None:
            return rng.choice(self.markers)
        body = "".join(rng.choice(self.spellings(char)) for char in content)
        if body in self.markers and not self.quote:  # Only an escape can tell it from the marker.
            return self.field(content, rng)
        is_special = not self.escapes and set(content) & {self.delimiter, self.quote, "\r", "\n"}
        is_quoted = is_special or body in self.markers or rng.random() < 0.3
        return self.quote + body + self.quote if is_quoted else body

    def spellings(self, char):
        if not self.escapes:
            return [char * 2 if char == self.quote else char]
        options = ["\\" + char if char in "\\\r\n" + self.delimiter + self.quote else char]
        options += ["\\" + name for name, named in ESCAPES[self.escapes].items() if named == char]
        if self.escapes == "postgres":
            options += [f"\\{ord(char):03o}", f"\\x{ord(char):02x}"]
        return options

    def load(self, chunk):
        """Returns the contents of each record's fields."""
        quote, delimiter = re.escape(self.quote), re.escape(self.delimiter)
        escape, backslash = (r"\\.|", r"\\") if self.escapes else ("", "")
        bare = f"(?:{escape}[^{backslash}{quote}{delimiter}\r\n])*"
        quoted = f"{quote}(?:{escape}{quote * 2}|[^{backslash}{quote}])*{quote}|" if quote else ""
        fields = re.findall(f"({quoted}{bare})({delimiter}|{self.line_end})", chunk, re.S)
        assert "".join(map("".join, fields)) == chunk and chunk.endswith(self.line_end)
        records = [[]]
        for field, end in fields:
            records[-1].append(self.decode(field))
            if end == self.line_end:
                records.append([])
        return records[:-1]

    def decode(self, field):
        if field in self.markers:
            return None
        is_quoted = self.quote and field.startswith(self.quote)
        if not self.escapes:
            lines = io.StringIO(field, newline="")
            return next(csv.reader(lines, quotechar=self.quote))[0] if is_quoted else field
        codes = "[0-7]{1,3}|x[0-9a-fA-F]{1,2}|" if self.escapes == "postgres" else ""
        return re.sub(rf"(?s)\\({codes}.)", self.unescape, field[1:-1] if is_quoted else field)

    def unescape(self, match):
        code = match[1]
        if self.escapes == "postgres" and code[0] in "01234567":
            return chr(int(code, 8))
        return chr(int(code[1:], 16)) if len(code) > 1 else ESCAPES[self.escapes].get(code, code)


POSTGRES = {"binary": "postgres_hex", "booleans": ("f", "t")}
MYSQL = {"escapes": "mysql", "binary": "raw", "booleans": ("0", "1")}
DIALECTS = [
    Dialect({"preset": "postgres"}, "\t", escapes="postgres", markers=("\\N",), **POSTGRES),
    Dialect({"preset": "postgres_csv"}, quote='"', **POSTGRES),
    Dialect({"preset": "mysql"}, "\t", markers=("\\N",), **MYSQL),
    Dialect({"preset": "mysql_csv"}, quote='"', markers=("\\N", "NULL"), **MYSQL),
    Dialect({"preset": "csv"}, quote='"'),
    Dialect({"preset": "tsv"}, "\t"),
    Dialect(
        {"preset": "csv", "delimiter": ";", "quote": "'", "line_end": "crlf", "binary": "base64",
         "encoding": "windows1252", "timestamp_pattern": "DD/MM/YYYY HH24:MI:SS.FF",
         "header": True},
        ";", "'", line_end="\r\n", binary="base64", encoding="cp1252",
        stamp_format="%d/%m/%Y %H:%M:%S",
    ),
    Dialect(
        {"preset": "postgres", "delimiter": "|", "null_markers": ["NULL"], "encoding": "latin1",
         "binary": "postgres_escape", "timestamp_pattern": "DD-MON-YYYY HH24MISS.FF"},
        "|", escapes="postgres", markers=("NULL",), encoding="latin1", binary="postgres_escape",
        booleans=("f", "t"), stamp_format="%d-%b-%Y %H%M%S",
    ),
    Dialect(
        {"preset": "tsv", "null_markers": ["NULL"], "binary": "zero_x_hex", "true_as": ["Y"],
         "false_as": ["N"]},
        "\t", markers=("NULL",), binary="zero_x_hex", booleans=("N", "Y"),
    ),
]


def random_text(rng):
    return "".join(rng.choices(TEXT_PIECES, k=rng.randrange(4)))


def random_number(rng):
    digits = rng.choice([rng.randrange(2000), 1275, 1285, 9995, 9994])
    return Decimal(rng.choice([digits, -digits])).scaleb(-rng.randrange(1, 4))


def random_stamp(rng):
    second = rng.choice([rng.randrange(86_400), 86_399])
    since = timedelta(rng.randrange(10**6), second, milliseconds=rng.randrange(0, 1000, 25))
    return datetime(1000, 1, 1) + since


def rounded_number(number, places, mode):
    if number.as_tuple().exponent >= -places:
        return number
    return number.quantize(Decimal(1).scaleb(-places), mode) + 0  # The sum has no negative zero.


def rounded_stamp(stamp, mode):
    tenths = rounded_number(Decimal(stamp.microsecond).scaleb(-5), 0, mode)
    return stamp.replace(microsecond=0) + timedelta(milliseconds=100 * int(tenths))


@dataclass
class Column:
    plan: dict
    generate: callable
    stored: callable = lambda value, destination: value
    is_in_range: callable = lambda value: True
    stand_in: object = None


def columns_for(mode_name, stand_in):
    mode = getattr(decimal, f"ROUND_{mode_name.upper()}")
    return [
        Column({"name": "note", "type": "varchar(5)"}, random_text, lambda text, _: text[:5]),
        Column({"name": "cut", "type": "varchar(4 bytes)", "truncate": True}, random_text,
               lambda text, destination: text.encode()[:4].decode(errors="ignore")
               if destination.encoding == "utf-8" else text[:4]),
        Column({"name": "count", "type": "tinyint", "round": mode_name}, random_number,
               lambda number, _: rounded_number(number, 0, mode), lambda n: -128 <= n <= 127),
        Column({"name": "price", "type": "decimal(3,1)", "round": mode_name}, random_number,
               lambda number, _: rounded_number(number, 1, mode), lambda n: abs(n) < 100),
        Column({"name": "seen", "type": "timestamp(1)", "round": mode_name}, random_stamp,
               lambda stamp, _: rounded_stamp(stamp, mode)),
        Column({"name": "flag", "type": "boolean", "nullable": False},
               lambda rng: rng.random() < 0.5),
        Column({"name": "data", "type": "varbinary(4)", "truncate": True},
               lambda rng: random_text(rng).encode() + rng.randbytes(rng.randrange(2)),
               lambda data, _: data[:4]),
        Column({"name": "state", "type": "varchar(20)", "nullable": False, "if_missing": stand_in},
               lambda rng: rng.choice([stand_in, "done"]), stand_in=stand_in),
        Column({"name": "paid", "type": "boolean", "nullable": False, "if_missing": "false"},
               lambda rng: rng.random() < 0.5, stand_in=False),
        Column({"name": "due", "type": "timestamp(1)", "round": mode_name, "nullable": False,
                "if_missing": "1999-12-31 23:59:59.5"},
               random_stamp, lambda stamp, _: rounded_stamp(stamp, mode),
               stand_in=datetime(1999, 12, 31, 23, 59, 59, 500_000)),
    ]


def outcome(column, value, source, destination):
    """Returns the content that should arrive, and the action and problem to report, if any."""
    if value is None and column.stand_in is not None:
        content, report = outcome(column, column.stand_in, source, destination)
        return content, report or ("changed", "filled")
    if value is None:
        return None, None if column.plan.get("nullable", True) else ("held", "not_nullable")
    stored = column.stored(value, destination)
    rule = next((change for key, change in RULES.items() if key in column.plan), None)
    if not column.is_in_range(stored):
        return None, ("held", "out_of_range")
    if isinstance(stored, str) and "\0" in stored and destination.escapes != "mysql":
        return None, ("held", "nul_character")
    if stored != value and not rule:
        return None, ("held", "too_long")
    try:
        content = destination.content(stored)
    except UnicodeEncodeError:
        return None, ("held", "unencodable")
    if not destination.can_spell(content):
        return None, ("held", "becomes_missing" if content in destination.markers else "unwritable")
    return content, ("changed", rule) if stored != value else None


def source_value(column, source, rng):
    """Returns a value that a dump in this dialect can have."""
    while True:
        value = None if rng.random() < 0.05 else column.generate(rng)
        if isinstance(value, str):
            value = value.encode(source.encoding, "ignore").decode(source.encoding)
        if source.can_spell(source.content(value)):
            return value


def check_chunks(run, destination, names, loadable):
    arrived, listing = [], []
    for chunk in run.chunks():
        data = chunk.read_bytes()
        records = destination.load(data.decode("latin1"))
        if "header" in destination.plan:
            assert records.pop(0) == names
        assert 1 <= len(records) <= CHUNK_ROWS and len(data) <= CHUNK_BYTES
        listing.append({"file": chunk.name, "rows": len(records), "bytes": len(data)})
        arrived += records
    assert_same(arrived, loadable)
    assert_same(run.summary()["chunks"], listing)


def check_reports(run, problems, loadable_count):
    keys = ["row", "line", "column", "action", "problem"]
    assert_same([tuple(line[key] for key in keys) for line in run.problems()], problems)

    summary = run.summary()
    assert summary["loadable_rows"] == loadable_count == ROW_COUNT - summary["held_rows"]
    counts = Counter(problem[2:] for problem in problems)
    first_rows = {problem[2:]: problem[0] for problem in reversed(problems)}
    tallies = [
        (column["name"], tally["action"], tally["problem"], tally["count"], tally["first_row"])
        for column in summary["columns"] for tally in column["problems"]
    ]
    assert_same(sorted(tallies), sorted((*key, counts[key], first_rows[key]) for key in counts))


def assert_same(found, expected):
    for found_item, expected_item in itertools.zip_longest(found, expected):
        assert found_item == expected_item, f"found {found_item}, expected {expected_item}"


def bridge(source, destination, columns, dump, out):
    plans = [column.plan for column in columns]
    options = ["--chunk-bytes", str(CHUNK_BYTES), "--chunk-rows", str(CHUNK_ROWS)]
    return program.run(source.plan, destination.plan, plans, dump.encode("latin1"), out, options)


def check_pair(source, destination, seed):
    rng = random.Random(seed)
    mode, out = MODES[seed % len(MODES)], f"out-{seed}"
    refused = {"", *source.markers, *destination.markers}
    for stand_in in refused:
        run = bridge(source, destination, columns_for(mode, stand_in), "", out)
        assert run.exit_code == 2 and 'column "state": if_missing' in run.stderr

    columns = columns_for(mode, rng.choice([each for each in STAND_INS if each not in refused]))
    names = [column.plan["name"] for column in columns]
    dump = held = source.delimiter.join(names) + source.line_end if "header" in source.plan else ""
    loadable, problems = [], []
    for row in range(1, ROW_COUNT + 1):
        values = [source_value(column, source, rng) for column in columns]
        fields = [source.field(source.content(value), rng) for value in values]
        record = source.delimiter.join(fields) + source.line_end
        outcomes = [outcome(*pair, source, destination) for pair in zip(columns, values)]
        contents, reports = zip(*outcomes)
        action = "held" if any(report and report[0] == "held" for report in reports) else "changed"
        problems += [
            (row, dump.count("\n") + 1, name, *report)
            for name, report in zip(names, reports) if report and report[0] == action
        ]
        dump += record
        if action == "held":
            held += record
        else:
            loadable.append(list(contents))
    assert CHUNK_ROWS < len(loadable) < ROW_COUNT

    run = bridge(source, destination, columns, dump, out)
    assert run.exit_code == 1, run
    check_reports(run, problems, len(loadable))
    check_chunks(run, destination, names, loadable)
    assert run.held() == held.encode("latin1")


for seed, (source, destination) in enumerate(itertools.product(DIALECTS, DIALECTS)):
    try:
        check_pair(source, destination, seed)
    except AssertionError:
        print(f"from {source.plan} to {destination.plan}:")
        raise
