#!/usr/bin/env python3
"""Predicts which floats each destination holds, and what `round` writes, with exact fractions.

The model tries spellings of each length in turn, as README.md words the rule, and uses no float
parser or printer. So it shares no belief with the program or its library.
"""
import functools
import itertools
import math
import random
from dataclasses import dataclass
from decimal import Context, Inexact
from fractions import Fraction

import program

DRAW_COUNT = 500
PRESETS = ["postgres", "postgres_csv", "mysql", "mysql_csv", "csv", "tsv"]
TWO, TEN = Fraction(2), Fraction(10)


@dataclass(frozen=True)
class Format:
    name: str
    bits: int
    min_exponent: int  # The smallest float is 2 to this power.
    end_exponent: int  # Every float is below 2 to this power.

    def gap(self, number):
        """Returns the distance between the floats on either side of a positive number."""
        exponent = number.numerator.bit_length() - number.denominator.bit_length()
        exponent += number >= TWO**exponent
        return TWO ** max(exponent - self.bits, self.min_exponent)

    def nearest(self, number):
        gap = self.gap(number)
        return round(number / gap) * gap  # A tie goes to the even one.

    def is_halfway(self, number):
        return (number / self.gap(number)).denominator == 2

    @functools.cache
    def printed(self, value, is_postgres):
        for below, above, unit in neighbors(value):
            spellings = [
                spelling for spelling in (below, above)
                if self.nearest(spelling) == value
                and not (is_postgres and self.is_halfway(spelling))
            ]
            if spellings:
                return min(spellings, key=lambda each: (abs(each - value), each / unit % 2))


def neighbors(value):
    """Yields the numbers of one digit that are next to a value, then those of two, and so on."""
    exponent = len(str(value.numerator)) - len(str(value.denominator))
    unit = TEN ** (exponent - (value < TEN**exponent))
    while True:
        yield math.floor(value / unit) * unit, math.ceil(value / unit) * unit, unit
        unit /= 10


def spelled(number):
    exact = Context(prec=1100, traps=[Inexact])
    return f"{exact.divide(number.numerator, number.denominator):f}"


def floats_to_try(form, rng):
    """Yields the ends of the range, powers of two, and floats whose spellings may tie."""
    smallest = TWO**form.min_exponent
    yield from (smallest * count for count in [*range(1, 30), 2 ** (form.bits - 1) - 1])
    yield TWO**form.end_exponent - TWO ** (form.end_exponent - form.bits)
    yield from (TWO**exponent for exponent in range(form.min_exponent, form.end_exponent))
    for _ in range(DRAW_COUNT):
        mantissa = rng.randrange(2 ** (form.bits - 1), 2**form.bits)
        yield mantissa * TWO ** rng.randint(form.min_exponent, form.end_exponent - form.bits)
        yield mantissa * TWO ** rng.randrange(-120, 100)
        yield mantissa * TWO ** rng.randrange(-8, 12)

        # A number that ends in many zeros, and is halfway between these two floats.
        zeros = rng.randrange(int(form.bits / math.log2(5)) + 2)
        odd = (2 * mantissa // 5**zeros | 1) * 5**zeros
        if odd.bit_length() == form.bits + 1:
            scale = TWO ** (zeros + rng.randrange(3))
            yield from [(odd - 1) * scale, (odd + 1) * scale]


def numbers_to_try(form, rng):
    for value in floats_to_try(form, rng):
        spellings = {form.printed(value, False), form.printed(value, True)}
        yield from sorted(spellings | {2 * value - each for each in spellings})
        if rng.random() < 0.2:
            yield value + form.gap(value) / 2


def outcome(form, number, is_postgres):
    """Returns the number that the destination would give back, or None if there's no such float."""
    value = form.nearest(abs(number))
    if value >= TWO**form.end_exponent:
        return None
    return value and form.printed(value, is_postgres) * (-1 if number < 0 else 1)


def check(form, preset, rule, dump, cases):
    out = f"{form.name}-{preset}-{len(rule)}"
    columns = [{"name": "x", "type": form.name, **rule}]
    run = program.run({"preset": "csv"}, {"preset": preset}, columns, dump.encode(), out)
    assert run.exit_code < 2, run

    arrived = iter(run.first_chunk().split())
    problems = {report["row"]: report["problem"] for report in run.problems()}
    for row, (text, printed) in enumerate(cases, 1):
        if printed is None:
            expected = None, "out_of_range"
        elif printed == text:
            expected = text, None
        else:
            expected = (printed, "rounded") if rule else (None, "too_precise")
        problem = problems.get(row)
        found = next(arrived) if problem in (None, "rounded") else None, problem
        assert found == expected, f"{out}: {text} gave {found}, and not {expected}"


for form in [Format("real", 24, -149, 128), Format("double", 53, -1074, 1024)]:
    rng = random.Random(1)
    numbers = [number * rng.choice([1, -1]) for number in numbers_to_try(form, rng)]
    numbers += [TWO**form.end_exponent, TWO ** (form.min_exponent - 1)]
    texts = list(map(spelled, numbers))
    dump = "\n".join(texts) + "\n"
    for is_postgres, presets in itertools.groupby(PRESETS, lambda name: "postgres" in name):
        outcomes = [outcome(form, number, is_postgres) for number in numbers]
        cases = list(zip(texts, [None if each is None else spelled(each) for each in outcomes]))
        for preset, rule in itertools.product(presets, [{}, {"round": "half_even"}]):
            check(form, preset, rule, dump, cases)
