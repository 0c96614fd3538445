#!/usr/bin/env python3
"""Makes random formats and files from known values, and compares the built program's answers with
those values, by Python's own decimals and its own str.split."""
import csv
import io
import os
import random
import re
import subprocess
from decimal import Decimal, InvalidOperation

rng = random.Random(1950)
CODE = "-999"
VALUE_LETTERS = set("IFEDGA")
STRAYS = {"a Ctrl-Z": "\x1a", "a byte-order mark": "\ufeff"}


def run(*arguments, text, codes=(0,)):
    done = subprocess.run([os.environ["PROGRAM"], *arguments, "--missing", CODE],
                          input=text, capture_output=True, text=True)
    assert done.returncode in codes, (arguments, text, done.stderr)
    return done


def make_format(depth=0):
    """Returns a format, and its descriptors written out in full as (letter, width, places)."""
    parts, flat = [], []
    for _ in range(rng.randint(1, 3)):
        if rng.random() < 0.3:
            letter, scale = rng.choice(["BZ", "BZ", "BN", "P", "P", ":"]), rng.randint(-2, 2)
            parts.append(f"{scale}P" if letter == "P" else letter)
            flat.append((letter, 0, scale))
        times, letter = rng.randint(1, 3), rng.choice("IFFEDGAX/(" if depth < 2 else "IFEAX")
        width, places = rng.choice([4, 6, 9, 12, 40]), rng.randint(0, 3)
        if letter == "(":
            inner, body = make_format(depth + 1)
            parts.append(f"{times}{inner}")
        elif letter in "X/":
            body = [(letter, 1, 0)]
            parts.append(f"{times}{letter}")
        else:
            body = [(letter, width, places)]
            parts.append(f"{times}{letter}{width}" + ("" if letter in "IA" else f".{places}"))
        flat += body * times
    return f"({','.join(parts)})", flat


def make_field(letter, width, places, scale, blanks_are_zeros):
    """Returns a field's characters, and its value: a Decimal, a text, or None."""
    if letter == "A":
        word = rng.choice(["", "OSLO", "A B", " RIO", 'x,"y'])
        return word.ljust(width), word or None
    if rng.random() < 0.15:
        return rng.choice(["", "*" * width, CODE]).rjust(width), None
    while True:
        digits = "".join(rng.choices("012345678", k=rng.randint(1, width)))
        padding = " " * rng.choice([0, 0, 0, 1, 2])
        sign, text, exponent = rng.choice(["", "-"]), digits, 0
        if letter != "I":
            exponent = -places
            if rng.random() < 0.6:
                point = rng.randint(0, len(digits))
                text, exponent = digits[:point] + "." + digits[point:], point - len(digits)
            if rng.random() < 0.3:
                power = rng.randint(-320, 320)
                text += rng.choice(["E", "D", ""]) + f"{power:+}"
                exponent, padding = exponent + power, ""
            else:
                exponent -= scale
        if blanks_are_zeros:
            digits += "0" * len(padding)
            exponent -= len(padding) if "." in text else 0
        if len(sign + text + padding) <= width:
            return (sign + text + padding).rjust(width), Decimal(f"{sign}{digits}E{exponent}")


def count_values(flat):
    return sum(letter in VALUE_LETTERS for letter, _, _ in flat)


def run_format(group, count):
    """Returns the descriptors that (I4,group) runs through for a record of `count` values."""
    flat, rest = [], [("I", 4, 0)] + group
    while True:
        for step in rest:
            if (step[0] in VALUE_LETTERS or step[0] == ":") and count_values(flat) == count:
                return flat
            flat.append(step)
        if count_values(flat) == count:
            return flat
        rest = [("/", 1, 0)] + group


def make_record(flat):
    """Returns the record's lines, each with its text and a (first column, width, BZ, value) for each field."""
    lines, scale, blanks_are_zeros = [["", []]], 0, False
    for letter, width, places in flat:
        if letter == "P":
            scale = places
        elif letter in ("BZ", "BN"):
            blanks_are_zeros = letter == "BZ"
        elif letter == "/":
            lines.append(["", []])
        elif letter == "X":
            lines[-1][0] += " "
        elif letter in VALUE_LETTERS:
            text, value = make_field(letter, width, places, scale, blanks_are_zeros)
            lines[-1][1].append((len(lines[-1][0]) + 1, width, blanks_are_zeros, value))
            lines[-1][0] += text
    return lines


def means(word, value):
    if not isinstance(value, Decimal):
        return word == (value or "")
    try:
        return Decimal(word) == value
    except InvalidOperation:
        return False


def cells(text):
    return [cell for row in list(csv.reader(io.StringIO(text)))[1:] for cell in row]


def find_flagged(report):
    """Returns the hazards that check lists, by each value's line and first column."""
    return {(int(line), int(column)): hazards for line, column, hazards
            in re.findall(r'^line (\d+): \w+ \(columns (\d+)-\d+\) ".*": ([a-z, ]+) \(', report, re.M)}


def check_join(arguments, lines, rows_before):
    """Starts a line with what joining two files leaves. read and check have to stop there if it has
    a field. `rows_before` gives the cells of the rows that end before a line."""
    at, (name, stray) = rng.randrange(len(lines)), rng.choice(list(STRAYS.items()))
    texts = [line for line, _ in lines]
    texts[at] = stray + texts[at]
    text = "\ufeff" + "".join(line + "\n" for line in texts) + "\x1a"
    options = [*arguments, "--encoding", rng.choice(["utf8", "latin1"]),
               "--ignore=truncated", "--ignore=extra"]
    stops = bool(lines[at][1])
    done = run("read", *options, text=text, codes=(1 if stops else 0,))
    rows = rows_before(at if stops else len(lines))
    assert all(means(cell, value) for cell, value in zip(cells(done.stdout), rows, strict=True)), text
    checked = run("check", *options, "--summary", text=text, codes=(1,) if stops else (0, 1))
    assert (checked.stdout == "") == stops, (options, text)
    for errors in [done.stderr, checked.stderr]:
        assert (f"line {at + 1}: the line starts with {name}" in errors) == stops, (options, text)


def damage(line, fields):
    """Lengthens or cuts the line. Returns it, and what read has to stop at, if anything."""
    if rng.random() < 0.4:
        return line + rng.choice(["x", "  00020", "\r1"]), "extra" if fields else None
    size = rng.randint(0, len(line))
    for column, width, blanks_are_zeros, value in fields:
        left = line[column - 1:size]
        if size < column - 1 + width and not isinstance(value, str) and left.strip(" *"):
            punched = left.ljust(width).lstrip().replace(" ", "0" if blanks_are_zeros else "")
            is_number = re.search(r"\d", left) and re.fullmatch(
                r"-?(\d+\.?\d*|\.\d+)(([ED][-+]?|[-+])0*\d{1,9})?", punched)
            return line[:size], "truncated" if is_number else "unreadable"
    return line[:size], None


def make_block(lead_flat, record_flat, is_range):
    """Returns a block's lines, and the values of its rows. The count ends the lead."""
    count, first = rng.randint(0, 3), rng.choice([-2, 1901, 10**25 - 1])
    numbers = [first, first + count - 1] if is_range else [count]
    lines = make_record(lead_flat)
    lead = [value for _, fields in lines for *_, value in fields] + [Decimal(n) for n in numbers]
    lines[-1][0] += "".join(f"{n:30}" for n in numbers)
    rows = []
    for _ in range(count):
        record = make_record(record_flat)
        lines += record
        rows.append(lead + [value for _, fields in record for *_, value in fields])
    return [line + "\n" for line, _ in lines], rows or [lead + [None] * count_values(record_flat)]


def has_rows(table, blocks):
    values = [value for _, rows in blocks for row in rows for value in row]
    return all(means(cell, value) for cell, value in zip(cells(table), values, strict=True))


def test_records():
    """Reads, writes, damages and checks a random file of plain records."""
    form, group = make_format()
    form, count, options = f"(I4,{form})", 1 + count_values(group), []
    if rng.random() < 0.5:
        count = rng.randint(1, 1 + 3 * count_values(group))
        options = ["--values", str(count)]
    flat = run_format(group, count)
    lines = [line for _ in range(8) for line in make_record(flat)]
    text = "".join(line + "\n" for line, _ in lines)
    values = [value for _, fields in lines for *_, value in fields]

    # Reading gives every digit, trailing zeros included.
    table = run("read", form, *options, text=text).stdout
    for cell, value in zip(cells(table), values, strict=True):
        assert means(cell, value), (form, cell, value)
        if isinstance(value, Decimal):
            assert Decimal(cell).as_tuple() == value.as_tuple(), (form, cell, value)

    # What's written reads back as the same values.
    for style in [(), ("--implied",)]:
        written = run("write", form, *options, *style, text=table).stdout
        again = run("read", form, *options, text=written).stdout
        for cell, value in zip(cells(again), values, strict=True):
            assert means(cell, value), (form, style, cell, value)

    # A line that doesn't fit stops read after the rows before it, unless that hazard is ignored.
    at = rng.randrange(len(lines))
    texts = [line for line, _ in lines]
    texts[at], hazard = damage(*lines[at])
    damaged = "".join(line + "\n" for line in texts) + "\x1a" * rng.randint(0, 2)
    for ignored in [[], ["truncated"], ["extra"], ["truncated", "extra"]]:
        stops = hazard is not None and hazard not in ignored
        done = run("read", form, *options, *(f"--ignore={name}" for name in ignored),
                   text=damaged, codes=(1 if stops else 0,))
        if stops:
            words = "can't be read" if hazard == "unreadable" else f"--ignore {hazard}"
            assert f"line {at + 1}: " in done.stderr and words in done.stderr, (form, done.stderr)
            assert cells(done.stdout) == cells(table)[:at // (len(lines) // 8) * count], form
        else:
            assert len(cells(done.stdout)) == len(values), (form, texts[at])

    check_join([form, *options], lines, lambda at: values[:at // (len(lines) // 8) * count])

    # A value is flagged if splitting gets it wrong. One that splitting gets right is flagged
    # only if a neighbor touches it, or if the word came from another field by luck.
    report = run("check", form, *options, text=text, codes=(0, 1)).stdout
    flagged = find_flagged(report)
    for number, (line, fields) in enumerate(lines, 1):
        words = line.split()
        for position, (column, *_, value) in enumerate(fields):
            if isinstance(value, str):
                value = value.lstrip()  # Losing the blanks before a text isn't a hazard.
            is_right = value is not None and position < len(words) and means(words[position], value)
            if not is_right:
                assert (number, column) in flagged, (form, line, column)
            elif line[column - 1:].split()[0] == words[position] and (number, column) in flagged:
                assert "touching" in flagged[number, column], (form, line, column)


def test_blocks():
    """Reads and writes a random file in blocks."""
    (lead_form, lead_flat), (form, group), is_range = make_format(), make_format(), rng.random() < 0.5
    count, at = rng.randint(1, 1 + 2 * count_values(group)), count_values(lead_flat) + 1
    options = [f"(I4,{form})", "--values", str(count), "--lead", f"({lead_form},{1 + is_range}I30)",
               "--count", f"field_{at}..field_{at + 1}" if is_range else f"field_{at}"]
    blocks = [make_block(lead_flat, run_format(group, count), is_range) for _ in range(5)]
    text = "".join(line for lines, _ in blocks for line in lines)

    # Each record has one row, with its own block's lead.
    table = run("read", *options, text=text + "\n" * rng.randint(0, 9)).stdout
    assert has_rows(table, blocks), (options, text)
    written = run("write", *options, text=table).stdout
    assert has_rows(run("read", *options, text=written).stdout, blocks), (options, text)

    # If the CSV ends or goes wrong at some row, the blocks before that row's still read back.
    at = rng.randrange(len(blocks))
    done = rng.randrange(len(blocks[at][1]))
    start = 1 + sum(len(rows) for _, rows in blocks[:at])
    rows = table.splitlines(keepends=True)
    for rest in [[], ["x\n", *rows[start + done:]]]:
        stopped = run("write", *options, text="".join(rows[:start + done] + rest),
                      codes=(1 if done or rest else 0,))
        assert has_rows(run("read", *options, text=stopped.stdout).stdout, blocks[:at]), options


def test_spaces():
    """Whatever character a text or a skipped column holds, a value is flagged just if Python's split
    gets it wrong, or one that only knows ASCII's blanks does."""
    spaces = [chr(n) for n in range(0x110000) if chr(n).isspace()]
    for encoding, characters in [("utf8", [*map(chr, range(0x300)), *spaces, "\u200b", "\U0001f321"]),
                                 ("latin1", map(chr, range(0x100)))]:
        lines = [(name.encode(encoding).ljust(8) + gap.encode(encoding).rjust(4) + b"12", name)
                 for c in characters if c != "\n"
                 for name, gap in [(f"A{c}B", ""), ("AB", f"{c} "), ("AB", f"{c}")]]
        done = subprocess.run([os.environ["PROGRAM"], "check", "(A8,4X,I2)", "--encoding", encoding],
                              input=b"".join(line + b"\n" for line, _ in lines), capture_output=True)
        assert done.returncode == 1, done.stderr
        flagged = {(int(line), int(field))
                   for line, field in re.findall(rb"^line (\d+): field_(\d)", done.stdout, re.M)}
        for number, (line, name) in enumerate(lines, 1):
            readers = [line.decode(encoding).split(),
                       [word.decode(encoding) for word in re.findall(rb"[^ \t\r\f]+", line)]]
            for position, value in enumerate([name, "12"]):
                is_wrong = any(words[position] != value for words in readers)
                assert ((number, position + 1) in flagged) == is_wrong, (encoding, line, value)


def test_latin1_round_trip():
    """In Latin-1, every byte but CR and LF goes to CSV and back inside a text."""
    texts = [b"a%cb" % n for n in range(0x100) if n not in b"\r\n"]
    records = b"".join(text + b"\n" for text in texts)
    options = ["(A3)", "--encoding", "latin1"]
    table = subprocess.check_output([os.environ["PROGRAM"], "read", *options], input=records)
    quoted = [b'"%s"' % text.replace(b'"', b'""') if text[1] in b',"' else text for text in texts]
    assert table.decode().split("\n")[1:-1] == [cell.decode("latin1") for cell in quoted], table
    assert subprocess.check_output([os.environ["PROGRAM"], "write", *options], input=table) == records


def test_file_ends():
    """Splitting sees the file's own bytes, with its opening byte-order mark and final Ctrl-Zs. A value
    whose word they change is flagged, unless it's now right by luck. They add only touching and shifted."""
    form, flat = make_format()
    if not count_values(flat):
        return
    lines = [line for _ in range(rng.randint(1, 2)) for line in make_record(flat)]
    options = [form]
    if rng.random() < 0.3:
        count = len(lines) // len(make_record(flat))
        lead = rng.choice([f"{count:<2}", f"{count:2}"])
        lines.insert(0, [lead, [(1, 2, False, Decimal(count))]])
        options += ["--lead", "I2", "--count", "field_1"]
    texts = [line for line, _ in lines]
    texts[-1] = rng.choice([texts[-1], texts[-1].rstrip(" ")]) or " "
    plain = "\n".join(texts) + rng.choice(["", "", "\n"])
    whole = rng.choice(["", "\ufeff"]) + plain + "\x1a" * rng.randint(0, 2)
    options += ["--encoding", rng.choice(["utf8", "latin1"])]
    before, after = (find_flagged(run("check", *options, text=text, codes=(0, 1)).stdout)
                     for text in [plain, whole])
    for number, ((_, fields), line, seen) in enumerate(zip(lines, texts, whole.split("\n")), 1):
        for position, (column, *_) in enumerate(fields):
            was, now = (set(found.get((number, column), "").split(", ")) - {""}
                        for found in [before, after])
            if seen.split()[position:position + 1] != line.split()[position:position + 1]:
                assert now or seen.split()[position] == line[column - 1:].split()[0], (options, whole)
            elif seen == line:
                assert now == was, (options, whole)
            assert now - {"touching", "shifted"} == was - {"touching", "shifted"}, (options, whole)


def main():
    for test, runs in [(test_records, 600), (test_blocks, 200), (test_spaces, 1),
                       (test_latin1_round_trip, 1), (test_file_ends, 600)]:
        for _ in range(runs):
            test()


main()
