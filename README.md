# fortfmt

Reads and writes old fixed-width climate data by its Fortran format string, and flags the values
that a reader that splits at whitespace would get wrong. Digits are carried exactly, as text.

Build it with `stet build -o fortfmt`.

## Examples

```console
$ printf '%s\n' 'BERN    1901  123-1045-9999' 'SAN JOSE1902 12.5*****     ' > station.dat
$ format='(A8,I4,3F5.1)'

$ ./fortfmt read "$format" station.dat --names 'id,year,3(t)' --missing -9999 > station.csv
fortfmt: cells left empty: 1 blank, 1 overflowed, 1 missing
$ cat station.csv
id,year,t_1,t_2,t_3
BERN,1901,12.3,-104.5,
SAN JOSE,1902,12.5,,

$ ./fortfmt write "$format" station.csv --missing -9999 --implied
BERN    1901  123-1045-9999
SAN JOSE1902  125-9999-9999

$ head -1 station.dat | ./fortfmt check "$format" --names 'id,year,3(t)' --missing -9999
line 1: t_1 (columns 13-17) "  123": touching, implied (it's 12.3, and splitting gives "123-1045-9999")
line 1: t_2 (columns 18-22) "-1045": touching, implied (it's -104.5, and splitting gives nothing)
line 1: t_3 (columns 23-27) "-9999": touching, missing (splitting gives nothing)
3 of 5 values flagged
3  touching  no blank separates the value from its neighbor
1  missing   a missing-value code looks like a measurement
2  implied   an implied point, a scale factor or BZ changes the number

$ ./fortfmt explain '(I4/(2F6.1))' --values 4 --names 'year,3(rain)' --missing rain=-99.9
name    line  columns  descriptor  missing
year    1     1-4      I4
rain_1  2     1-6      F6.1        -99.9
rain_2  2     7-12     F6.1        -99.9
rain_3  3     1-6      F6.1        -99.9
```

### A file in blocks

Here each station has a line of its own, its *lead*, which says how many records follow.

```console
$ cat means.dat
 10010 JAN MAYEN 1921 1922
1921  -44  -71-9999
1922   -9  -15   12
 66300 BERN      1901 1901
1901  123-1045    0
$ set -- '(I4,3F5.1)' --lead '(I6,1X,A9,2I5)' --count first..last --missing t=-9999

$ ./fortfmt read "$@" means.dat --names 'id,name,first,last,year,3(t)' > means.csv
fortfmt: cells left empty: 1 missing
$ cat means.csv
id,name,first,last,year,t_1,t_2,t_3
10010,JAN MAYEN,1921,1922,1921,-4.4,-7.1,
10010,JAN MAYEN,1921,1922,1922,-0.9,-1.5,1.2
66300,BERN,1901,1901,1901,12.3,-104.5,0.0

$ ./fortfmt write "$@" means.csv --implied | cmp - means.dat && echo same
same
```

### Rounding

`write` refuses a number that it can't write exactly, unless you give `--round`.

```console
$ printf '%s\n' id,a,b,c BERN,12.600000000000001,-4.25,12.34 | ./fortfmt write '(A4,3F5.1)' --round
BERN 12.6 -4.3 12.3
fortfmt: numbers rounded: 3
```

## Usage

`fortfmt COMMAND FORMAT [FILE]` reads the file, or standard input, and prints to standard output.

| Option | Commands | Meaning |
|-|-|-|
| `--names LIST` | all | Names the values. `2(t,flag)` stands for `t_1,flag_1,t_2,flag_2`. |
| `--missing CODES` | all | Declares codes for every value (`-9999,M`), or for some (`t,rain=-99.9`). May be repeated. |
| `--values N` | all | A record has N values. If the format runs out, it goes on from its last group on a new line, as in Fortran. The default is one pass. |
| `--encoding latin1` | all | The records are in Latin-1, not UTF-8, so a literal such as `'°C'` takes two columns. |
| `--lead FORMAT` | all | The file is a run of blocks. Each has a lead, which is one pass through this format, and then its records. Needs `--count`. |
| `--count COUNT` | all | Names the lead's I field that gives the number of records, or two as in `first..last`, which give last − first + 1. |
| `--skip N` | read, check | Skips the file's first N lines. |
| `--no-header` | read, write | The CSV has no row of names. |
| `--reasons` | read | Gives `<blank>`, `<overflow>` or `<missing -9999>` in place of an empty cell. `write` turns them back. |
| `--implied` | write | Leaves the decimal point out of F fields. |
| `--round` | write | Rounds each number to the last digit that Fortran shows under its descriptor. |
| `--ignore HAZARD` | read, check | `check` leaves the hazard out of its report. `read` takes only `truncated` and `extra`, and notes them in place of stopping. May be repeated. |
| `--summary` | check | Prints only the counts. |

A format may have `Iw`, `Iw.m`, `Fw.d`, `Ew.d`, `ESw.d`, `ENw.d`, `Gw.d` (the last four with `Ee`),
`Dw.d`, `Aw`, `Lw`, `nX`, `Tn`, `TLn`, `TRn`, `/`, `:`, `kP`, `BN`, `BZ`, `S`, `SP`, `SS`, quoted and
`nH` literals, repeat counts and nested groups.

The hazards are `touching`, `overflow`, `blank`, `missing`, `implied`, `exponent` (1D3 or 1-100),
`split` (a blank inside), `shifted`, `truncated` (the line ends inside a number), `unreadable` and
`extra` (text past the format's last column).

`read` stops at a line that doesn't fit the format: one that ends inside a number, or that has values
and text past the last column. For a sound file, give `--ignore truncated` if its lines are trimmed,
and `--ignore extra` if they end in sequence numbers. A shifted line that still fits its format can't
be noticed.

With `--lead`, a row has the lead's values and then the record's. `--names` and `--missing` cover the
whole row, and `--values` only the record. A block of no records has one row, whose record cells are
empty. `explain` numbers the lead's lines `L1`, `L2` and so on. `read` and `check` stop at a count
that's negative or has no value, and if the file ends inside a block. But a wrong count can't be
noticed while the lines still fit their formats: a lead is then read as a record, or a record as a
lead. `write` never works out a count, so if you add or remove a row, change the count in each row of
its block. It prints only whole blocks.

`--round` gives a whole number under `Iw`, d places under `Fw.d`, d significant digits under `Ew.d`,
`Dw.d` and `Gw.d`, and d places before the exponent under `ESw.d` and `ENw.d`, even if the field has
room for more. A scale factor counts as in Fortran, so 0.12345 under `2PF6.1` is written as 12.3, and
`1PE10.2` shows three digits. It goes to the nearest, by all of the cell's digits, and a tie goes away
from zero. A number that's rounded to zero loses its minus sign. Missing-value codes aren't rounded. If
the result doesn't fit, or would read as a code, the row is refused, and never rounded further. A note
on standard error counts the numbers that changed, and those of a lead once for its block.

The exit code is 1 if `check` flagged something or the data can't be converted, and 2 for a wrong
command line, a wrong format, a file that can't be read or output that can't be written. `read` and
`write` stop at the first bad record, after printing those before it. `read` and `check` also stop if
`--skip` drops a whole file whose lines end in CR alone. NOTES.md has the finer rules.

## What's proved, and what's tested

Proved, for all inputs on which the code doesn't panic or run out of memory:
- **Numbers.** Every number that a field's descriptor allows is read, unless it's one of the field's
  codes or its exponent has over nine digits. It keeps its sign, its exponent and every digit, each
  at the place that the point gives it. A written point overrides the implied one. A real field is
  read with its own places and scale factor, and an integer with neither, under `BN` or `BZ` and
  whatever codes are declared.
- **Text and logicals.** A text loses only its trailing blanks. A logical that's read has the value
  of its first letter. That every logical is accepted is only tested.
- **Latin-1.** Decoding refuses no byte, encoding refuses no character up to 255, and each byte is
  the character with its number. The whole trip through CSV is only tested, on every byte.
- **Codes.** Each name gets exactly the codes that were declared for it, for its group or for all
  values. A code is a number if Fortran would read it as one. A blank field, a number's field of
  asterisks, a field that holds one of its codes and a number that spells or equals one are never
  read as measurements. Nothing is called missing unless one of its own codes matches, and a text or
  a logical has to match letter for letter. Expanding `12(t)` into names, and which `--missing`
  options are accepted, are only tested.
- **Rows.** The row that `read` makes of a record has one cell for each name, in order, which holds
  that field's value. A number's cell has exactly its digits, with or without an exponent. A value
  that isn't a measurement has an empty cell, or a mark with `--reasons`. The proof stops at the
  cells that the CSV library is given, so quoting and printing them are only tested. So are the
  header, and that every readable record gets a row.
- **Lines that don't fit.** Unless that hazard is ignored, `read` makes no row of a record in which a
  line ends inside a number that isn't a code, or a line with values has text past the format's last
  column. Finding that column, the messages and notes, and that no other line is refused are only
  tested.
- **Blocks.** A count is exactly its field's number, or last − first + 1, and is refused just if it's
  negative or one of its fields has no number. Each lead is followed by exactly that many records,
  or reading fails. A record's row has the cells of the latest lead and then its own, and what's
  said above of cells, codes and lines that don't fit holds for leads too. Once `write` has begun a
  block, it takes only rows with the same lead cells, and holds the block back until the last row
  that's due. Which fields COUNT names, which lines make each lead and record, blank lines at the
  end, the empty cells of a block of no records, a written block's count and lines, and passing each
  lead and record on to be printed or checked are only tested.
- **Rounding.** `--round` takes a number to the nearest unit of its descriptor's last digit, so it
  moves by at most half of one. A tie goes away from zero, a number that's rounded to zero has no
  sign, and one that would lose only zeros is left alone. Only `I` and `F` can round a number to zero.
  Which digit is last is proved against Fortran's rules as they're given above and in NOTES.md. The
  count in the note is only tested.
- **The end of a file.** An unfinished record is never dropped if it has any text, and never read if
  a line with a value is lacking.
- **Checking.** If `check` finds no hazard in a value, then the word in its place is the field's own
  text, without the blanks around it, and means the same number. If it finds none in a record, with
  nothing ignored, that holds of each line's nth word and nth field. That's for splitting at
  ASCII's blanks. Splitting at other spaces as Python does, naming the hazards, `--ignore`, the
  report, the exit code and the lack of false alarms are only tested.

Checked on every call: `write` reads each line back with the program's own reader, and refuses the
row unless every value is the same. It's proved that a line that passes says what the row's cells
do: the same number, text or logical, and no measurement for an empty cell. With `--round`, a number
is the cell's once that's rounded, and never comes from a cell that equals one of its codes. A code's
field is checked to hold that very code. It's also proved that the line has all of each field's columns
and nothing past the format's last, so `read` needs no `--ignore` for it. Finding which code a cell
stands for, telling a header from data, joining the lines, and that a row that fits is accepted are
only tested.

Only tested: parsing formats, finding each field's line, columns and modes, dropping a final Ctrl-Z,
noticing CRs in skipped lines, gathering lines into records, parsing CSV, passing on the command
line's options and the spellings that `write` chooses. The tests include models of the layout and of
gathering records and blocks, round trips of short fields and of random blocks, with `write` stopped
early too, and a comparison with Python's decimals and `split` on random formats, which also cuts
and lengthens lines. The layout's model and that comparison both draw `--values`, `:`, `kP` and
`BZ`. `--round` is compared with Python's rounding, under random descriptors and scale factors. The
expected output comes from the Fortran standard's rules, and hasn't been compared with a Fortran
compiler's.
