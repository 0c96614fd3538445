# Reviews

## 2027-01-07, at c612cd6

I read all of the code, and tried the built program on:
- 7,500 random formats, half of them in blocks, with `--round`, scale factors, `BZ`, `--implied`,
  codes and marks. Each output was read back and compared with Python's decimals. Then it was damaged
  in two bytes and given to `check`, `read` and `write`. Nothing differed, and nothing panicked.
- Rounding at ties, carries and nine-digit exponents, next to codes, in counts and in shared columns.
- CSV with CRs, stray quotes, a byte-order mark, blank lines, no header, and blanks in the header.
- Files that were cut short, reached by a link, replaced while in use or appended to by `read` itself,
  a folder and a full disk.
- 500,000 rows of 14 values through `write --round`, `read` and `check`, at about 2 s each.

### Bugs

**1. A blank beside a name in the CSV's header silently takes that column out of its group's codes.**
`write` then rounds a code into a measurement, or writes a measurement as a code, with exit code 0.

```console
$ printf 't_1, t_2\n-99.99, -99.99\n' | fortfmt write '(2F7.1)' --missing t=-99.99 --round
 -99.99 -100.0
fortfmt: numbers rounded: 1
$ printf 'year,t_1,t_2 \n1901,999.9,999.9\n' | fortfmt write '(I4,2F5.1)' --missing t=9999 --implied
1901999.9 9999
$ echo '1901999.9 9999' | fortfmt read '(I4,2F5.1)' --missing t=9999 --names 'year,t_1,t_2 '
year,t_1,t_2
1901,999.9,
fortfmt: cells left empty: 1 missing
```

The right answers are ` -99.99 -99.99` and `1901999.9999.9`, or else a refusal of the header. Rule 5
in NOTES.md says that the header counts as `--names`, and that `read` then gives the same values. In
`--names` the same text means `t_2`, which has the code. So the first file reads back with a
measurement of -100.0 that nobody made, against rule 4 and "Missing-value codes aren't rounded", and
the second has lost a 999.9. It takes a group in which only some names have a blank. If all of them
do, `write` stops with `no value is named "t"`.

**2. A mark whose code isn't declared is accepted, if it can be spelled as a code that is.** This is
minor, since the value stays missing.

```console
$ printf 't\n<missing -999.9>\n' | fortfmt write '(F5.1)' --missing -9999
-9999
```

NOTES.md says that a mark "is refused if the code isn't declared", so the right answer is exit code 1.
The program exits with 0, and the field reads back as `<missing -9999>`.

### For the owner to decide
README.md or NOTES.md allows each of these, but they could hurt a user. All end with exit code 0.

1. **Should an empty cell get a code that Fortran can't read in its field?** With `--missing
   -99.9,-9999`, an empty cell under `I5` is written as `-99.9`, though `-9999` is declared and fits.
   With `--missing -9999`, one under `L5` is written as `-9999`. There's no note.
2. **Should a code with a point match the same digits without one?** With `--missing -9999.0`, `read`
   gives the measurement -999.9 for the `F5.1` field `-9999`. Nothing says that the code never matched.
3. **Should `write` say when it takes a doubtful first row for the header?** `BERN,NA` under
   `(A4,F5.1)` with no `--missing`, and `BERN,CH` under `(A4,A2)`, are dropped without a word.
4. **Should `read` stop at a last line that's short and has no line ending?** Under `(I4,2F5.1)`, a
   file that's cut off after `1902  123` gives `1902,12.3,`, and only a note of one blank. Likewise, a
   stray blank line at the end stands in for the lost last record of a block.
5. **Should `--round` under `1PG10.3` keep the digit that it prints?** 12.345 is written as
   `1.230E+01`, whose last digit is wrong, where `1.235E+01` takes the same columns.
6. **Should `read` warn of multi-byte text before a number?** Under `(A8,I4,F5.1)`, the UTF-8 line
   `ZÜRICH  1901  12 ` gives the year 190 and the value 11.2, with no note, since the byte that's
   pushed past the format is a blank.
7. **Should the start of a code count as a number under `--ignore truncated`?** With `--missing -9999`,
   the `F5.1` field `-99` at a line's end gives -9.9. The note only counts a number cut short.
8. **Should `write` spell a code with an exponent?** With `--missing -9000` and no `--implied`, an empty
   cell under `F5.1` is written as `-9.E3`, though `-9000` fits. A script that looks for the code's
   digits will miss it.
