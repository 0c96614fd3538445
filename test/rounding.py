#!/usr/bin/env python3
"""Rounds random numbers by Python's decimals, and compares `write --round` with a plain `write` of
those. It also measures how far each number moved against the digits that were printed."""
import decimal
import os
import random
import subprocess
from decimal import Decimal

rng = random.Random(1961)
decimal.getcontext().prec = 500
decimal.getcontext().rounding = decimal.ROUND_HALF_UP


def run(*arguments, cells):
    return subprocess.run([os.environ["PROGRAM"], *arguments, "--no-header"], capture_output=True,
                          input="".join(f"{cell}\n" for cell in cells), text=True)


def ten_to(power):
    return Decimal(1).scaleb(power)


def last_unit(letters, d, k, number):
    """Returns what the last digit that Fortran shows is worth, or None if it can't show the number."""
    if letters == "I":
        return Decimal(1)
    if letters == "F":
        return ten_to(-d - k)
    if letters in ("ES", "EN"):
        return ten_to(number.adjusted() - (number.adjusted() % 3 if letters == "EN" else 0) - d)
    if letters == "G" and d > 0:
        for s in range(d + 1):  # This is the standard's table of ranges.
            if ten_to(s - 1) - ten_to(s - d - 1) / 2 <= abs(number) < ten_to(s) - ten_to(s - d) / 2:
                return ten_to(s - d)
    exponent = number.adjusted() + 1 - k
    if -d < k <= 0:
        return ten_to(exponent - d)
    if 0 < k < d + 2:
        return ten_to(exponent - (d - k + 1))
    return None


def by_hand(letters, d, k, number):
    unit = last_unit(letters, d, k, number)
    if unit is None or number % unit == 0:
        return number
    result = number.quantize(unit)
    return result if result else abs(result)


def make_number():
    """Favors ties, near ties and runs of nines."""
    digits = rng.choice(["", "", "9" * rng.randint(1, 6)]) + "".join(rng.choices("0014589", k=rng.randint(1, 4)))
    digits += rng.choice(["", "", "5", "000", "4" + "9" * 20, "5" + "0" * 20 + "1"])
    magnitude = rng.randint(-4, 6) if rng.random() < 0.9 else rng.randint(-120, 12)
    return Decimal(f"{rng.choice('+-')}{digits}E{magnitude - len(digits)}")


for _ in range(1000):
    letters, d, k = rng.choice(["I", "F", "E", "D", "G", "G", "ES", "EN"]), rng.randint(0, 5), rng.randint(-3, 4)
    k, width = rng.choice([0, k]), rng.choice([6, 9, 50, 50])
    form = f"({k}P,{letters}{width}" + (")" if letters == "I" else f".{d})")
    options = rng.choice([[], [], ["--implied"], ["--missing", "1000"]])
    numbers = [make_number() for _ in range(40)]
    expected = [by_hand(letters, d, k, number) for number in numbers]

    done = run("write", form, "--round", *options, cells=numbers)
    plain = run("write", form, *options, cells=expected)
    changed = [number != result for number, result in zip(numbers, expected)]
    coded = [at for at, result in enumerate(expected) if "1000" in options and changed[at] and result == 1000]
    lines = plain.stdout.splitlines()[:min(coded, default=None)]
    assert done.stdout.splitlines() == lines, (form, options, numbers, done.stdout)
    if len(lines) < len(numbers):
        assert done.returncode == 1 and f"line {len(lines) + 1}: " in done.stderr, (form, done.stderr)
    else:
        note = f"fortfmt: numbers rounded: {sum(changed)}\n" if any(changed) else ""
        assert (done.returncode, done.stderr) == (0, note), (form, done.stderr)

    # In a wide field, read gives back just the digits that the descriptor shows. But under G with a
    # scale factor, write has to add an exponent, which may bring another digit.
    if width == 50 and "1000" not in options and not (letters == "G" and k != 0):
        cells = run("read", form, cells=lines).stdout.split()
        for number, result in zip(numbers, map(Decimal, cells), strict=True):
            assert abs(result - number) <= ten_to(result.as_tuple().exponent) / 2, (form, number, result)
