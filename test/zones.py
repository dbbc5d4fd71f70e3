#!/usr/bin/env python3
"""Moves times between every pair of some zones, and predicts the chunk and the problems.

The model has the zones' rules as their laws give them, so it shares no code and no zone data with
the program or the machine. A time is a count of tenths of a second since the year 1 began.
"""
import itertools
import random
from datetime import date, datetime, timedelta

import program

ROW_COUNT = 400
SECOND, MINUTE, DAY = 10, 600, 864_000

# Each change is on the first Sunday from a day: (month, day, minutes after 0:00 UTC, new offset).
CHANGES = {
    "Europe/Berlin": [(3, 25, 60, 120), (10, 25, 60, 60)],
    "America/New_York": [(3, 8, 420, -240), (11, 1, 360, -300)],
    "Australia/Lord_Howe": [(4, 1, -540, 630), (10, 1, -510, 660)],
    "-09:30": [(1, 1, 0, -570)],
}


class Held(Exception):
    pass


def changes_in(zone, year):
    for month, day, minutes, offset in CHANGES[zone]:
        start = date(year, month, day)
        sunday = start + timedelta(6 - start.weekday())
        yield (sunday - date.min).days * DAY + minutes * MINUTE, offset


def as_datetime(time):
    return datetime.min + timedelta(seconds=time // SECOND)


def offset_at(zone, instant):
    passed = [offset for at, offset in changes_in(zone, as_datetime(instant).year) if at <= instant]
    return passed[-1] if passed else CHANGES[zone][-1][-1]


def offsets_that_show(zone, wall):
    """The earlier instant's offset comes first."""
    offsets = sorted((change[-1] for change in CHANGES[zone]), reverse=True)
    return [offset for offset in offsets if offset_at(zone, wall - offset * MINUTE) == offset]


def spelled(wall, offset):
    text = str(as_datetime(wall)) + (f".{wall % SECOND}" if wall % SECOND else "")
    if offset is None:
        return text
    return f"{text}{'-' if offset < 0 else '+'}{abs(offset) // 60:02}:{abs(offset) % 60:02}"


def outcome(column, wall, offset):
    """Returns the field that should arrive, and the changes to report."""
    source, destination, changes = column["source_zone"], column["destination_zone"], []
    if offset is None:
        if not source:
            raise Held("offset_missing")
        offsets = offsets_that_show(source, wall)
        if not offsets:
            raise Held("skipped_time")
        if len(offsets) > 1:
            if not column["ambiguous"]:
                raise Held("ambiguous_time")
            changes.append("time_chosen")
        offset = offsets[-1 if column["ambiguous"] == "later" else 0]

    instant = wall - offset * MINUTE
    if instant % SECOND:
        instant = round(instant, -1)
        changes.append("rounded")

    if destination:
        offset = offset_at(destination, instant)
    wall = instant + offset * MINUTE
    if column["type"] == "timestamptz(0)":
        return spelled(wall, offset), changes
    if len(offsets_that_show(destination, wall)) > 1:
        raise Held("ambiguous_time")
    return spelled(wall, None), changes


def time_near_a_change(rng, column):
    zones = [zone for zone in (column["source_zone"], column["destination_zone"]) if zone]
    at, _ = rng.choice(list(changes_in(rng.choice(zones), rng.randrange(2009, 2026))))
    instant = at + rng.randrange(-3, 4) * 30 * MINUTE + rng.randrange(-20, 20)
    offset = rng.choice(CHANGES[zones[0]])[-1]
    return instant + offset * MINUTE, rng.choice([offset, None])


def check(column, seed):
    """Returns the names of the problems that came up."""
    rng = random.Random(seed)
    values = [time_near_a_change(rng, column) for _ in range(ROW_COUNT)]
    loadable, problems = [], []
    for row, value in enumerate(values, 1):
        try:
            field, changes = outcome(column, *value)
        except Held as held:
            problems.append((row, str(held)))
        else:
            loadable.append(field)
            problems += [(row, change) for change in changes]

    settings = {key: value for key, value in column.items() if value}
    dump = "".join(spelled(*value) + "\n" for value in values).encode()
    run = program.run(
        {"preset": "mysql"}, {"preset": "postgres"}, [settings], dump, f"out-{seed}",
        env={"TZ": "JST-9", "TZDIR": "missing"},  # These have to make no difference.
    )
    assert run.exit_code < 2, run
    assert [(line["row"], line["problem"]) for line in run.problems()] == problems, settings
    assert run.first_chunk().splitlines() == loadable, settings
    return {name for _, name in problems}


def columns():
    zones, choices = [None, *CHANGES], [None, "earlier", "later"]
    for source, destination, choice in itertools.product(zones, zones, choices):
        if source or (destination and not choice):
            for name in ["timestamptz", "timestamp"] if destination else ["timestamptz"]:
                yield {"name": "seen", "type": f"{name}(0)", "round": "half_even",
                       "source_zone": source, "destination_zone": destination, "ambiguous": choice}


seen = set().union(*(check(column, seed) for seed, column in enumerate(columns())))
assert seen == {"offset_missing", "skipped_time", "ambiguous_time", "time_chosen", "rounded"}
