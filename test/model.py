#!/usr/bin/env python3
"""Makes random formats and files from known values, and compares the built program's answers with
those values, by Python's own decimals and its own str.split."""
import csv
import io
import os
import random
import re
import subprocess
from decimal import Decimal, InvalidOperation

rng = random.Random(1950)
CODE = "-999"


def run(*arguments, text, codes=(0,)):
    done = subprocess.run([os.environ["PROGRAM"], *arguments, "--missing", CODE],
                          input=text, capture_output=True, text=True)
    assert done.returncode in codes, (arguments, text, done.stderr)
    return done


def make_format(depth=0):
    """Returns a format, and its descriptors written out in full as (letter, width, places)."""
    parts, flat = [], []
    for _ in range(rng.randint(1, 3)):
        times, letter = rng.randint(1, 3), rng.choice("IFFEDGAX/(" if depth < 2 else "IFEAX")
        width, places = rng.choice([4, 6, 9, 12, 40]), rng.randint(0, 3)
        if letter == "(":
            inner, body = make_format(depth + 1)
            parts.append(f"{times}{inner}")
        elif letter in "X/":
            body = [(letter, 1, 0)]
            parts.append(f"{times}{letter}")
        else:
            body = [(letter, width, places)]
            parts.append(f"{times}{letter}{width}" + ("" if letter in "IA" else f".{places}"))
        flat += body * times
    return f"({','.join(parts)})", flat


def make_field(letter, width, places):
    """Returns a field's characters, and its value: a Decimal, a text, or None."""
    if letter == "A":
        word = rng.choice(["", "OSLO", "A B", 'x,"y'])
        return word.ljust(width), word or None
    if rng.random() < 0.15:
        return rng.choice(["", "*" * width, CODE]).rjust(width), None
    while True:
        digits = "".join(rng.choices("012345678", k=rng.randint(1, width)))
        sign, text, exponent = rng.choice(["", "-"]), digits, 0
        if letter != "I":
            exponent = -places
            if rng.random() < 0.6:
                point = rng.randint(0, len(digits))
                text, exponent = digits[:point] + "." + digits[point:], point - len(digits)
            if rng.random() < 0.3:
                power = rng.randint(-320, 320)
                text += rng.choice(["E", "D", ""]) + f"{power:+}"
                exponent += power
        if len(sign + text) <= width:
            return (sign + text).rjust(width), Decimal(f"{sign}{digits}E{exponent}")


def make_record(flat):
    """Returns the record's lines, each with its text and its (first column, value) pairs."""
    lines = [["", []]]
    for letter, width, places in flat:
        if letter == "/":
            lines.append(["", []])
        elif letter == "X":
            lines[-1][0] += " "
        else:
            text, value = make_field(letter, width, places)
            lines[-1][1].append((len(lines[-1][0]) + 1, value))
            lines[-1][0] += text
    return lines


def means(word, value):
    if not isinstance(value, Decimal):
        return word == (value or "")
    try:
        return Decimal(word) == value
    except InvalidOperation:
        return False


def cells(text):
    return [cell for row in list(csv.reader(io.StringIO(text)))[1:] for cell in row]


for _ in range(300):
    form, flat = make_format()
    form, flat = f"(I4,{form})", [("I", 4, 0)] + flat
    lines = [line for _ in range(8) for line in make_record(flat)]
    text = "".join(line + "\n" for line, _ in lines)
    values = [value for _, fields in lines for _, value in fields]

    # Reading gives every digit, trailing zeros included.
    table = run("read", form, text=text).stdout
    for cell, value in zip(cells(table), values, strict=True):
        assert means(cell, value), (form, cell, value)
        if isinstance(value, Decimal):
            assert Decimal(cell).as_tuple() == value.as_tuple(), (form, cell, value)

    # What's written reads back as the same values.
    for options in [(), ("--implied",)]:
        again = run("read", form, text=run("write", form, *options, text=table).stdout).stdout
        for cell, value in zip(cells(again), values, strict=True):
            assert means(cell, value), (form, options, cell, value)

    # A value is flagged if splitting gets it wrong. One that splitting gets right is flagged
    # only if a neighbor touches it, or if the word came from another field by luck.
    report = run("check", form, text=text, codes=(0, 1)).stdout
    flagged = {(int(line), int(column)): hazards for line, column, hazards
               in re.findall(r'^line (\d+): \w+ \(columns (\d+)-\d+\) ".*": ([a-z, ]+) \(', report, re.M)}
    for number, (line, fields) in enumerate(lines, 1):
        words = line.split()
        for position, (column, value) in enumerate(fields):
            is_right = value is not None and position < len(words) and means(words[position], value)
            if not is_right:
                assert (number, column) in flagged, (form, line, column)
            elif line[column - 1:].split()[0] == words[position] and (number, column) in flagged:
                assert "touching" in flagged[number, column], (form, line, column)
