# Reviews

Each review describes the commit that it names. The owner has since settled all that these two found:
- Mended: the first review's bug 1, the second's bugs 1 and 2, question 9, question 1 for `I` fields,
  and question 10 for codes that aren't ASCII.
- The four other bugs stay, and README.md gives them as limits.
- Every other question stays as it is.

## 2027-01-07, at c612cd6

I read all of the code, and tried the built program on:
- 7,500 random formats, half of them in blocks, with `--round`, scale factors, `BZ`, `--implied`,
  codes and marks. Each output was read back and compared with Python's decimals. Then it was damaged
  in two bytes and given to `check`, `read` and `write`. Nothing differed, and nothing panicked.
- Rounding at ties, carries and nine-digit exponents, next to codes, in counts and in shared columns.
- CSV with CRs, stray quotes, a byte-order mark, blank lines, no header, and blanks in the header.
- Files that were cut short, reached by a link, replaced while in use or appended to by `read` itself,
  a folder and a full disk.
- 500,000 rows of 14 values through `write --round`, `read` and `check`, at about 2 s each.

### Bugs

**1. A blank beside a name in the CSV's header silently takes that column out of its group's codes.**
`write` then rounds a code into a measurement, or writes a measurement as a code, with exit code 0.

```console
$ printf 't_1, t_2\n-99.99, -99.99\n' | fortfmt write '(2F7.1)' --missing t=-99.99 --round
 -99.99 -100.0
fortfmt: numbers rounded: 1
$ printf 'year,t_1,t_2 \n1901,999.9,999.9\n' | fortfmt write '(I4,2F5.1)' --missing t=9999 --implied
1901999.9 9999
$ echo '1901999.9 9999' | fortfmt read '(I4,2F5.1)' --missing t=9999 --names 'year,t_1,t_2 '
year,t_1,t_2
1901,999.9,
fortfmt: cells left empty: 1 missing
```

The right answers are ` -99.99 -99.99` and `1901999.9999.9`, or else a refusal of the header. Rule 5
in NOTES.md says that the header counts as `--names`, and that `read` then gives the same values. In
`--names` the same text means `t_2`, which has the code. So the first file reads back with a
measurement of -100.0 that nobody made, against rule 4 and "Missing-value codes aren't rounded", and
the second has lost a 999.9. It takes a group in which only some names have a blank. If all of them
do, `write` stops with `no value is named "t"`.

**2. A mark whose code isn't declared is accepted, if it can be spelled as a code that is.** This is
minor, since the value stays missing.

```console
$ printf 't\n<missing -999.9>\n' | fortfmt write '(F5.1)' --missing -9999
-9999
```

NOTES.md says that a mark "is refused if the code isn't declared", so the right answer is exit code 1.
The program exits with 0, and the field reads back as `<missing -9999>`.

### For the owner to decide
README.md or NOTES.md allows each of these, but they could hurt a user. All end with exit code 0.

1. **Should an empty cell get a code that Fortran can't read in its field?** With `--missing
   -99.9,-9999`, an empty cell under `I5` is written as `-99.9`, though `-9999` is declared and fits.
   With `--missing -9999`, one under `L5` is written as `-9999`. There's no note.
2. **Should a code with a point match the same digits without one?** With `--missing -9999.0`, `read`
   gives the measurement -999.9 for the `F5.1` field `-9999`. Nothing says that the code never matched.
3. **Should `write` say when it takes a doubtful first row for the header?** `BERN,NA` under
   `(A4,F5.1)` with no `--missing`, and `BERN,CH` under `(A4,A2)`, are dropped without a word.
4. **Should `read` stop at a last line that's short and has no line ending?** Under `(I4,2F5.1)`, a
   file that's cut off after `1902  123` gives `1902,12.3,`, and only a note of one blank. Likewise, a
   stray blank line at the end stands in for the lost last record of a block.
5. **Should `--round` under `1PG10.3` keep the digit that it prints?** 12.345 is written as
   `1.230E+01`, whose last digit is wrong, where `1.235E+01` takes the same columns.
6. **Should `read` warn of multi-byte text before a number?** Under `(A8,I4,F5.1)`, the UTF-8 line
   `ZÜRICH  1901  12 ` gives the year 190 and the value 11.2, with no note, since the byte that's
   pushed past the format is a blank.
7. **Should the start of a code count as a number under `--ignore truncated`?** With `--missing -9999`,
   the `F5.1` field `-99` at a line's end gives -9.9. The note only counts a number cut short.
8. **Should `write` spell a code with an exponent?** With `--missing -9000` and no `--implied`, an empty
   cell under `F5.1` is written as `-9.E3`, though `-9000` fits. A script that looks for the code's
   digits will miss it.

## 2027-01-07, a second review, at 2f5f76c

I read all of the code but src/proofs, and tried the built program where the first review didn't:
- 8,800 random formats with `T`, `TL`, `TR`, quoted and `nH` literals, `L`, `--values`, stray blanks and
  omitted commas, against a model of Fortran's layout that I wrote. Each was also damaged in two
  characters and given to `explain`. Nothing differed, and nothing panicked.
- 34,000 records under those formats, in UTF-8 and Latin-1, with shared columns and Unicode's spaces.
  `check` flagged every value that Python's `split` got wrong. The 25,000 readable ones were read
  right, and came back through `write`, but for 292 that it refused over shared columns, as NOTES.md
  allows. There's no Fortran compiler here to compare with.
- Odd command lines, codes as they'd be pasted from a document, two files joined by `cat`, CSV of one
  column, and `check --ignore`.
- Time and memory on one record of up to 9,000,000 values, a line of a million touching numbers, a lead
  of 1,000 values and a quote that stays open for 2,000,000 lines. Nothing took over 11 s.

### Bugs
None of these is mended, and nor are the first review's two.

**1. A no-break space beside a code silently turns that code off.** A list that's pasted from a web
page can have one, and it looks like a blank.

```console
$ printf '1901  -99\n1902-9999\n' | fortfmt read '(I4,F5.1)' --missing $'-99,\xc2\xa0-9999'
field_1,field_2
1901,
1902,-999.9
fortfmt: cells left empty: 1 missing
```

The right answer is `1902,`, as it is with a plain blank, or else a refusal of the option. The program
gives the code as a measurement, with exit code 0, against rule 4. It does the same if the space
follows the code. NOTES.md does say that a code that never matches gets no warning, but also that any
of Unicode's spaces separates a code's words, and this code's one word is -9999.

**2. `check` passes a file whose byte-order mark makes splitting get a whole line wrong.**

```console
$ printf '\357\273\277 1901 12.3\n 1902  4.5\n' > bom.dat
$ fortfmt check '(I5,F5.1)' bom.dat
0 of 4 values flagged
$ awk '{ print $2 }' bom.dat
1901
4.5
```

Python's `split` also takes the mark for a word, so the year becomes the temperature. Both values of
line 1 should be flagged, with exit code 1, by rule 6. README.md also calls it proved that splitting
gets every value right in a file that passes. The program exits with 0. NOTES.md says that this
program drops the mark, and not that the splitting reader does. Likewise, `1901 12.3` with a final
Ctrl-Z passes under `(I4,F5.1)`, though its last word isn't a number.

**3. A record that's within the limits is refused as too long.** A 5-minute grid of the globe has
9,331,200 values.

```console
$ fortfmt read '(10F8.2)' --values 9331200 --no-header < /dev/null
fortfmt: the format can't be used: a record takes more than 10,000,000 descriptors
```

It should be accepted, since NOTES.md allows 10,000,000 descriptors once a record is unrolled, and
this has 9,331,200, in 74,649,600 columns. It's accepted if `F8.2` is written out ten times. The
program exits with 2, as it does for `(2F8.2)` with only 7,000,000 values.

**4. With `--encoding latin1`, `check` garbles the text that it quotes.** This is minor, since the
right values are flagged.

```console
$ printf 'S\303O JOS\311 1901\n' | fortfmt check '(A8,I5)' --encoding latin1 | head -1
line 1: field_1 (columns 1-8) "S�O JOS�": split (splitting gives "S�O")
```

The field is `SÃO JOSÉ`, as `read` says under the same option. The messages of `read` garble it too.

**5. A record can take more memory than the 4 GB that NOTES.md gives for the limits.** This is minor.
`read '(10F8.2)' --values 9000000 --missing -9999,-999,-99.99,M` took 5.3 GB on a file of 73 MB, and
2.7 GB with the first code alone. With those four codes, `write` took 4.5 GB for 6,480,000 values.

### For the owner to decide
README.md or NOTES.md allows each of these, but they could hurt a user. All end with exit code 0. The
numbers go on from the first review's.

9. **Should `read` stop at a Ctrl-Z or a byte-order mark that starts a later line?** `cat a.dat b.dat`
   leaves one there, which shifts that line. Under `(A8,I4,F5.1,A1)`, a Ctrl-Z and then
   `GENF    1902  456 ` gives the year 190, the value 24.5 and the flag 6, with no note.
10. **Should a code with Unicode's minus sign be refused?** `--missing −9999`, as a paper prints it,
    is taken for a word, so the `F5.1` field `-9999` gives -999.9. So is the slip `t:-9999`.
11. **Should a code for `rain` reach a column that was named `rain_24` by hand?** With `--names
    year,rain,rain_24 --missing rain=99`, a measured 99 in `rain_24` is left empty. There's no way to
    give a code to `rain` alone.
12. **Should a blank line at the end of a one-column CSV be a record?** With `--missing -99.9`, `write`
    adds a record of `-99.9` for it, with no note. A blank line at the start of a one-column CSV of
    text is taken for the header, and the real header is written as a record.
13. **Should `check` flag text that isn't UTF-8?** Without `--encoding latin1` it passes a Latin-1
    file with `ZÜRICH` in it, at which `read` stops.
14. **Should a file that has only a byte-order mark be empty?** `read` gives a row of blanks for it,
    and no row for a file with no bytes.
