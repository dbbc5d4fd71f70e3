#!/usr/bin/env python3
"""Runs large dumps through the built program, and checks them with Python's own readers."""
import base64
import csv
import decimal
import glob
import math
import os
import random
import struct
from datetime import datetime, timedelta
from fractions import Fraction
from pathlib import Path

import program

ROW_COUNT = 100_000
COLUMNS = [
    {"name": "note", "type": "text"},
    {"name": "data", "type": "binary"},
    {"name": "price", "type": "decimal(40,2)", "round": "half_even"},
    {"name": "ratio", "type": "double"},
    {"name": "seen", "type": "timestamp(3)", "round": "half_up"},
]
CSV = {"preset": "csv", "null_markers": ["(null)"], "binary": "base64"}
LETTERS = bytes(range(1, 256)).decode("cp1252", "ignore") + '\\N",\t\r\n' * 20

decimal.getcontext().prec = 50


def bridge(source, destination, dump, out, env=None):
    return program.run(source, destination, COLUMNS, dump, out, ["--chunk-bytes", "1M"], env)


def expect_no_chunks(exit_code, dump, out, env=None):
    run = bridge(CSV, CSV, dump, out, env)
    assert (run.exit_code, run.chunks()) == (exit_code, []), run
    return run


def random_row(rng):
    return (
        "".join(rng.choices(LETTERS, k=rng.randrange(40))),
        rng.randbytes(rng.randrange(20)),
        decimal.Decimal(rng.randrange(-10**30, 10**30)).scaleb(-rng.randrange(35)),
        struct.unpack("d", struct.pack("Q", rng.randrange(0x7FF << 52)))[0],
        datetime(1000, 1, 1) + timedelta(microseconds=rng.randrange(10**17)),
    )


def expected(note, data, price, ratio, seen):
    seen += timedelta(microseconds=500)
    seen -= timedelta(microseconds=seen.microsecond % 1000)
    return note, data, price.quantize(decimal.Decimal("0.01")), ratio, seen


def is_spelled_halfway(ratio):
    """Python may spell a float as a number that's halfway to the next, which PostgreSQL won't."""
    neighbors = [math.nextafter(ratio, toward) for toward in (0, math.inf)]
    return any(2 * Fraction(repr(ratio)) == Fraction(ratio) + Fraction(each) for each in neighbors)


def parsed(note, data, price, ratio, seen):
    when = datetime.strptime(seen, "%Y-%m-%d %H:%M:%S" + (".%f" if "." in seen else ""))
    return note, base64.b64decode(data), decimal.Decimal(price), float(ratio), when


def test_values_survive_a_tour_of_the_dialects():
    rng = random.Random(1)
    rows = [random_row(rng) for _ in range(ROW_COUNT)]
    with open("start.csv", "w", newline="", encoding="cp1252") as file:
        csv.writer(file).writerows(
            (note, base64.b64encode(data).decode(), *rest) for note, data, *rest in rows
        )

    presets = [{"preset": name} for name in ["mysql", "postgres", "mysql_csv", "postgres_csv"]]
    tour = [{**CSV, "encoding": "windows1252"}, *presets, CSV]
    chunks, runs = [Path("start.csv")], {}
    for source, destination in zip(tour, tour[1:]):
        name = destination["preset"]
        run = bridge(source, destination, b"".join(map(Path.read_bytes, chunks)), name)
        assert run.exit_code == (1 if name == "postgres" else 0), run
        chunks, runs[name] = run.chunks(), run

    halfway = {number for number, row in enumerate(rows, 1) if is_spelled_halfway(row[3])}
    problems = runs["postgres"].problems()
    assert [(each["row"], each["column"], each["problem"]) for each in problems] == [
        (number, "ratio", "too_precise") for number in sorted(halfway)
    ]

    arrived = []
    for chunk in chunks:  # Each chunk has to make sense by itself.
        assert os.path.getsize(chunk) <= 1 << 20
        with open(chunk, newline="", encoding="utf-8") as file:
            arrived += [parsed(*fields) for fields in csv.reader(file, strict=True)]
    kept = [row for number, row in enumerate(rows, 1) if number not in halfway]
    assert arrived == [expected(*row) for row in kept]


def test_held_rows_are_kept_byte_for_byte():
    dump = b"too,few\n" * ROW_COUNT + b'"never closed' + b"a,b\n" * 10_000_000
    run = expect_no_chunks(1, dump, "damaged")
    assert run.held() == dump
    assert len(run.problems()) == ROW_COUNT + 1


def test_a_record_may_have_64m_and_no_more():
    record = b"x" * ((64 << 20) - 1) + b"\n"
    expect_no_chunks(1, record, "longest")
    expect_no_chunks(2, b"x" + record, "too-long")
    assert not glob.glob("too-long") + glob.glob(".*too-long")


def test_a_run_fails_if_held_rows_cannot_be_spooled():
    env = {"TMPDIR": os.path.abspath("missing/folder")}
    expect_no_chunks(1, b"too,few\n", "small", env)
    expect_no_chunks(2, b"too,few\n" * ROW_COUNT, "unspooled", env)
    assert not os.path.exists("unspooled")


test_values_survive_a_tour_of_the_dialects()
test_held_rows_are_kept_byte_for_byte()
test_a_record_may_have_64m_and_no_more()
test_a_run_fails_if_held_rows_cannot_be_spooled()
