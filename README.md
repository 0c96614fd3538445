# fortfmt

Old climate data often comes in fixed-width files whose only documentation is a Fortran format
string. `fortfmt` uses that string to convert such a file to CSV and back. It also flags the values
that a script would get wrong if it split each line at whitespace. Digits are carried exactly, and
never pass through binary floating point.

## Getting started

Build the program with `stet build -o fortfmt`. Then make a small file, and convert it to CSV with
`read`:

```console
$ printf '%s\n' 'BERN    1901  123-1045-9999' 'SAN JOSE1902 12.5*****     ' > station.dat
$ format='(A8,I4,3F5.1)'
$ ./fortfmt read "$format" station.dat --names 'id,year,3(t)' --missing -9999 > station.csv
fortfmt: cells left empty: 1 blank, 1 overflowed, 1 missing
$ cat station.csv
id,year,t_1,t_2,t_3
BERN,1901,12.3,-104.5,
SAN JOSE,1902,12.5,,
```

The format `(A8,I4,3F5.1)` lists a line's fields from left to right, each by a *descriptor*:

- `A8` is a text of 8 columns, which here is the station's name.
- `I4` is an integer of 4 columns, which is the year.
- `3F5.1` is three real numbers of 5 columns each. The `.1` implies a decimal point before the last
  digit, so `123` means 12.3. A written point overrides that, so `12.5` means 12.5.

`--names` gives the CSV its header, and `--missing` says that -9999 is a code for a missing value.
Three cells are empty because their fields hold no measurement. One has that code, one has the
asterisks that Fortran prints when a number overflows its field, and one is blank.

`write` converts CSV back to records:

```console
$ ./fortfmt write "$format" station.csv --missing -9999 --implied
BERN    1901  123-1045-9999
SAN JOSE1902  125-9999-9999
```

`check` shows what splitting at whitespace would get wrong:

```console
$ head -1 station.dat | ./fortfmt check "$format" --names 'id,year,3(t)' --missing -9999
line 1: t_1 (columns 13-17) "  123": touching, implied (it's 12.3, and splitting gives "123-1045-9999")
line 1: t_2 (columns 18-22) "-1045": touching, implied (it's -104.5, and splitting gives nothing)
line 1: t_3 (columns 23-27) "-9999": touching, missing (splitting gives nothing)
3 of 5 values flagged
3  touching  no blank separates the value from its neighbor
1  missing   a missing-value code looks like a measurement
2  implied   an implied point, a scale factor or BZ changes the number
```

`explain` shows where a format puts each value. In this one, the slash moves to the next line, and
the inner group repeats on further lines until the record has its four values:

```console
$ ./fortfmt explain '(I4/(2F6.1))' --values 4 --names 'year,3(rain)' --missing rain=-99.9
name    line  columns  descriptor  missing
year    1     1-4      I4
rain_1  2     1-6      F6.1        -99.9
rain_2  2     7-12     F6.1        -99.9
rain_3  3     1-6      F6.1        -99.9
```

## Usage

`fortfmt COMMAND FORMAT [FILE]` reads the file, or standard input, and prints to standard output.

| Option | Commands | Meaning |
|-|-|-|
| `--names LIST` | all | Names the values. `2(t,flag)` stands for `t_1,flag_1,t_2,flag_2`. |
| `--missing CODES` | all | Declares codes for every value (`-9999,M`), or for some (`t,rain=-99.9`). May be repeated. |
| `--values N` | all | A record has N values. If the format runs out, it goes on from its last group on a new line, as in Fortran. The default is one pass. |
| `--encoding latin1` | all | The records are in Latin-1, not UTF-8, so a literal such as `'°C'` takes two columns. |
| `--lead FORMAT` | all | The file is a run of blocks. Each has a lead, which is one pass through this format, and then its records. Needs `--count`. |
| `--count COUNT` | all | Names the lead's I field that gives the number of records, or two as in `first..last`, which give last − first + 1. |
| `--skip N` | read, check | Skips the file's first N lines. |
| `--no-header` | read, write | The CSV has no row of names. |
| `--reasons` | read | Gives a *mark* in place of an empty cell: `<blank>`, `<overflow>` or `<missing -9999>`. `write` turns marks back. |
| `--implied` | write | Leaves the decimal point out of F fields. |
| `--round` | write | Rounds each number to the last digit that Fortran shows under its descriptor. |
| `--ignore HAZARD` | read, check | `check` leaves the hazard out of its report. `read` takes only `truncated` and `extra`, and notes them in place of stopping. May be repeated. |
| `--summary` | check | Prints only the counts. |

The sections below give the main rules, and NOTES.md has the finer ones.

### Formats

A format may have `Iw`, `Iw.m`, `Fw.d`, `Ew.d`, `ESw.d`, `ENw.d`, `Gw.d` (the last four with `Ee`),
`Dw.d`, `Aw`, `Lw`, `nX`, `Tn`, `TLn`, `TRn`, `/`, `:`, `kP`, `BN`, `BZ`, `S`, `SP`, `SS`, quoted and
`nH` literals, repeat counts and nested groups.

### Missing-value codes

A code matches both what's written in a field and what that means. Under `F5.1`, the field `-9999`
matches the code -9999 and the code -999.9. But a code with a point only matches digits that have
none by what they mean, so that field is the measurement -999.9 if the code is -9999.0.

Spaces around a code or a name don't matter. A code that has both a digit and a character outside
ASCII is refused, since `−9999` pasted from a paper would never match.

`write` gives an empty number or logical the first of its codes that fits. Under `I`, a code that's
a number only fits in plain digits.

### Hazards

`check` names each thing that it flags as one of these hazards.

| Hazard | Meaning |
|-|-|
| `touching` | No blank separates the value from its neighbor. |
| `overflow` | Asterisks stand for a number that didn't fit. |
| `blank` | The field is empty, so splitting skips it. |
| `missing` | A missing-value code looks like a measurement. |
| `implied` | An implied point, a scale factor or `BZ` changes the number. |
| `exponent` | The exponent isn't written with E, as in 1D3 or 1-100. |
| `split` | A blank inside the value makes two words of it. |
| `shifted` | Splitting puts another word, or none, in this value's place. |
| `truncated` | The line ends inside the number. |
| `unreadable` | The field doesn't hold what its descriptor says. |
| `extra` | The line has text past the format's last column. |

### Lines that don't fit

`read` stops at a line that ends inside a number, or that has values and text past the format's last
column. If the file is sound, give `--ignore truncated` for lines that were trimmed, and
`--ignore extra` for lines that end in sequence numbers. A shifted line that still fits its format
can't be noticed.

### Byte-order marks and Ctrl-Z

Some programs open a file with a byte-order mark, or end it with Ctrl-Zs. Those take no column, but
`check` flags the values that they touch or shift for splitting. Joining two files can leave one at
the start of a later line. If that line has a field, `read` and `check` stop there, and `write`
refuses a row that would start such a line.

### Files in blocks

In some files, each station has a line of its own, its *lead*, which says how many records follow.
Give the lead's format with `--lead`, and name the fields that hold the count with `--count`. In the
lead below, `1X` skips a column, and the last two integers are the station's first and last years.

```console
$ printf '%s\n' ' 10010 JAN MAYEN 1921 1922' '1921  -44  -71-9999' '1922   -9  -15   12' > means.dat
$ printf '%s\n' ' 66300 BERN      1901 1901' '1901  123-1045    0' >> means.dat
$ set -- '(I4,3F5.1)' --lead '(I6,1X,A9,2I5)' --count first..last --missing t=-9999
$ ./fortfmt read "$@" means.dat --names 'id,name,first,last,year,3(t)' > means.csv
fortfmt: cells left empty: 1 missing
$ cat means.csv
id,name,first,last,year,t_1,t_2,t_3
10010,JAN MAYEN,1921,1922,1921,-4.4,-7.1,
10010,JAN MAYEN,1921,1922,1922,-0.9,-1.5,1.2
66300,BERN,1901,1901,1901,12.3,-104.5,0.0
$ ./fortfmt write "$@" means.csv --implied | cmp - means.dat && echo same
same
```

A row has the lead's values and then the record's. `--names` and `--missing` cover the whole row,
and `--values` covers only the record. A block of no records has one row, whose record cells are
empty. `explain` numbers the lead's lines `L1`, `L2` and so on.

`read` and `check` stop at a count that's negative or has no value, and if the file ends inside a
block. But a wrong count can't be noticed while the lines still fit their formats. A lead is then
read as a record, or a record as a lead.

`write` never works out a count, so if you add or remove a row, change the count in each row of its
block. It prints only whole blocks.

### Rounding

`write` refuses a number that it can't write exactly, unless you give `--round`.

```console
$ printf '%s\n' id,a,b,c BERN,12.600000000000001,-4.25,12.34 | ./fortfmt write '(A4,3F5.1)' --round
BERN 12.6 -4.3 12.3
fortfmt: numbers rounded: 3
```

Each number is rounded to the last digit that its descriptor shows, even if the field has room for
more.

| Descriptor | What's kept |
|-|-|
| `Iw` | a whole number |
| `Fw.d` | d places |
| `Ew.d`, `Dw.d`, `Gw.d` | d significant digits |
| `ESw.d`, `ENw.d` | d places before the exponent |

A scale factor counts as in Fortran, so 0.12345 under `2PF6.1` is written as 12.3, and `1PE10.2`
shows three digits. Rounding goes to the nearest, by all of the cell's digits, and a tie goes away
from zero. A number that's rounded to zero loses its minus sign.

Missing-value codes aren't rounded. If a rounded number doesn't fit, or would read as a code, the
row is refused, and the number is never rounded further. A note on standard error counts the numbers
that changed, and counts those of a lead once for its block.

### Errors and exit codes

The exit code is 1 if `check` flagged something or the data can't be converted. It's 2 for a wrong
command line, a wrong format, a file that can't be read or output that can't be written. `read` and
`write` stop at the first bad record, after printing those before it.

## Limits

- **Marks.** `write` accepts a mark whose code isn't declared, if it can be spelled as one that is.
  Under `F5.1` with `--missing -9999`, `<missing -999.9>` is written as `-9999`. It stays missing.
- **Descriptors.** A record has at most 100,000,000 columns and 10,000,000 descriptors, and each use
  of a repeat count or a group counts as a descriptor too. So `(10F8.2)` holds about 9,090,000 values,
  and `(2F8.2)` about 6,660,000. For more, write the repeats out.
- **Quoted Latin-1.** With `--encoding latin1`, `check`'s report and the messages quote a field as if
  it were UTF-8, so `SÃO` shows as `S�O`. The CSV and the flags are right.
- **Memory.** A whole record is held in memory, and each value has its own copy of its codes. A record
  of 9,000,000 values takes about 2.8 GB to read with one code. With four it takes 5.4 GB, and 6.5 GB
  to write.

## What's proved, and what's only tested

### Proved

These rules hold for every input on which the code doesn't panic or run out of memory. The proofs
start from a field whose line, columns, descriptor and name are already known, so they all rely on
the groundwork that's listed under "Only tested".

- **Numbers.** A number keeps its sign, its exponent and every digit, each at its right place. A real
  is read with its field's implied places and scale factor, and an integer with neither. A written
  point overrides the implied one. Every number in digits that its descriptor allows is read, under
  `BN` or `BZ`, unless it's one of the field's codes or its exponent has over nine digits.
- **Text and logicals.** A text loses only its trailing blanks. A logical that's read has the value
  of its first letter.
- **Latin-1.** Each byte is decoded to the character with its number, and each character up to 255 is
  encoded to that byte.
- **Codes.** Each name gets exactly the codes that were declared for it, for its group or for all
  values, whatever spaces `--missing` has around its names and codes. A field is never read as a
  measurement if it's blank, is a number's asterisks, or matches one of its codes. Only a match is
  called missing. A text or a logical matches a code letter for letter, and a number also matches by
  its value or in another spelling, as "Missing-value codes" says. No code is accepted that has both
  a digit and a character outside ASCII.
- **Rows.** A row that `read` makes has one cell for each name, in order, which holds that field's
  value. A number's cell has exactly its digits. A value that isn't a measurement has an empty cell,
  or a mark with `--reasons`.
- **Lines that don't fit.** Unless that hazard is ignored, `read` makes no row that has a number cut
  short, or that has text past the format's last column on a line with values. This doesn't catch
  every line that's been cut: if what's left of a field is blank, a code or a text, it's read as that.
- **Joined files.** Gathering a record or a lead stops at a line just if it isn't skipped, has a field
  and starts with a Ctrl-Z or a byte-order mark.
- **The end of a file.** An unfinished last record is never dropped if it has any text, and is never
  read if it lacks a line that has a value.
- **Blocks.** A count is exactly its field's number, or last − first + 1. It's refused if it's
  negative or one of its fields has no number, and never otherwise. Each lead is followed by exactly
  that many records, or reading fails. A record's row has the cells of the latest lead and then its
  own, and the rules above hold for leads too. Once `write` has begun a block, it takes only rows with
  the same lead cells, and holds the block back until its last row.
- **Rounding.** `--round` takes a number to the nearest unit of its descriptor's last digit, so it
  moves by at most half a unit. A tie goes away from zero. Only `I` and `F` can round a number to
  zero, which then has no sign. A number that would lose only zeros is left alone, and so is any
  under a descriptor that Fortran can't print with, such as `E8.0`. The last digit is the one that
  Fortran would show, by the rules above and in NOTES.md, though `write` may print a zero after it.
- **Checking.** If `check` flags nothing in a file, with nothing ignored, then splitting at ASCII's
  blanks gets every value right. Each line's nth word is the text of its nth field, and means the
  same number. That's with any opening byte-order mark and final Ctrl-Zs that were found put back.

### Checked on every call

`write` reads each line back with the program's own reader, and refuses the row unless every value
is the same. It's proved that these hold in a line that passes:

- Each field has its cell's number, text or logical, and an empty cell never becomes a measurement.
- With `--round`, a number is its cell's rounded number, and a cell that equals one of its column's
  codes is never rounded into a measurement.
- A field that's written as a code holds that very code.
- An empty cell under `I` never becomes a number with a point or an exponent.
- If the line has a field, it doesn't start with a Ctrl-Z or a byte-order mark.
- Each field has all of its columns, and nothing is past the format's last, so `read` needs no
  `--ignore`.

### Only tested

Anything that isn't listed above is only tested. These are the main jobs.

- **The groundwork.** This is parsing the format, and finding each field's line, columns and modes.
  It includes finding the names in `--names` or a CSV's header, dropping the spaces around them, and
  passing on the command line's options. It also includes gathering the file's lines into records and
  leads, passing each on to be printed or checked, and parsing, quoting and printing CSV.
- **Reading.** Only tests show that every logical is accepted, that every readable record gets a
  row, that no line that fits is refused, and that Latin-1 survives the whole trip through CSV. The
  same goes for the header, finding the opening byte-order mark and final Ctrl-Zs, and noticing CRs
  in skipped lines.
- **Codes.** Only tests show which codes are accepted, apart from the rule about ASCII.
- **Blocks.** Only tests cover which fields `--count` names, blank lines at the end, the empty cells
  of a block of no records, and the count and lines of a block that's written.
- **Writing.** Only tests cover telling a header from data, finding which code a cell stands for,
  choosing an empty cell's code and a number's spelling, refusing a line break in a text, joining the
  lines, and that a row that fits is accepted.
- **Checking.** Once something is flagged, only tests show that the other wrong values are flagged
  too. The same goes for splitting at other spaces as Python does, naming the hazards, `--ignore`,
  the report and the lack of false alarms.
- **Messages.** Only tests cover the messages, which of several faults is reported, the counts in the
  notes and the exit codes.

The tests include models of the layout and of gathering records and blocks, and round trips of short
fields and of random blocks, with `write` stopped early too. They compare the program with Python's
decimals, rounding and `split` on random formats, with lines that are also cut and lengthened. The
expected output comes from the Fortran standard's rules, and hasn't been compared with a Fortran
compiler's.

## Working on the program

`stet prove --thorough` proves the claims, and `stet test --thorough --scripts` runs the tests. Each
module in src/ starts by saying what it's for, and any tests of its own are beside it. The tests in
src/commands/ run whole commands, and are grouped by command or by rule. The scripts in test/ try the
built program on large and random input.
