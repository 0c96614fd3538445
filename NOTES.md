# Notes

## Open questions
None.

## Rules that must always hold
1. Every value is read from the line and the columns where Fortran would read it.
2. No digit is changed, lost or made up on the way to CSV.
3. A written decimal point overrides the implied one.
4. A declared missing-value code, an overflowed field or a blank never comes out as a measurement.
5. Whatever `write` prints, even if it stops early, `read` accepts under the same formats and options
   with no `--ignore`, and gives the same values, or with `--round` the rounded ones. The CSV's
   header counts as `--names`. A row that wouldn't read back is refused.
6. Every value that a whitespace-splitting reader would get wrong is flagged.
7. With `--encoding latin1`, every byte but CR and LF goes to CSV and back inside a text, except as
   rule 14 says.
8. Without `--ignore truncated`, `read` never prints a row that has a number cut short.
9. Without `--ignore extra`, `read` never prints a row that has text past the format on a line with
   values.
10. Each record that's read gives exactly one row, which has the values of its own block's lead, and
    no lead is lost.
11. `--round` moves no number by more than half a unit of the last digit that its descriptor shows.
12. Without `--round`, `write` never rounds.
13. Spaces around a name or a code never change an answer.
14. `read` never prints a row that has a value from a line that starts with a stray Ctrl-Z or
    byte-order mark, and `write` never prints such a line.

## Other rules

### Formats
- Case, blanks, the outer parentheses and a leading `100 FORMAT` don't matter. A comma may be left
  out, except between a number and the next descriptor.
- A format may take several lines. But it's refused if a later line starts in column 6, or with a tab
  and a digit, since that may be a continuation mark.
- Every descriptor needs a width above 0, so a bare `A` is refused. So are `B`, `O`, `Z`, `$` and `*`.
- A record has at most 100,000,000 columns and 10,000,000 descriptors once it's unrolled, where each
  use of a repeat count or a group is one more. Groups nest under 100 deep. One record is held in
  memory, which grows with its values and their codes, with no fixed bound (see README.md's limits).

### Names
- Blanks, tabs and Unicode's other spaces at either end of a name are no part of it, in a header,
  `--names`, `--missing` or `--count`. A quoted heading may have them inside its quotes. Outside the
  quotes they aren't CSV, and are refused.

### Reading
- Columns count bytes. Lines end in LF or CR LF, and a short one is padded with blanks. A UTF-8
  byte-order mark at the start of the file is dropped.
- `read` and `check` end the file before any run of Ctrl-Z bytes at its very end. Any other Ctrl-Z is
  a stray, even before a last line ending, and so is any byte-order mark but the file's opening one.
- They stop at a line that has a field and starts with a stray, in either encoding and whatever is
  ignored. That's reported before any other fault of its record or lead, and `check` flags nothing of
  that one and prints no summary. Further along a line, a stray is data. Lines that `--skip` or the
  format skips whole may start with one.
- If `--skip` drops every line of a file, and one of them has a CR with text after it, `read` and
  `check` stop with exit code 1 at the first such line. Otherwise skipped lines aren't checked,
  even if all that's left is blank lines.
- Messages and `check`'s report quote a line's bytes as UTF-8, even with `--encoding latin1`.
- A literal in the format skips its columns, whatever they hold.
- A blank field is an empty cell, never zero, even under `BZ`.
- Blanks inside a number are ignored, or are zeros under `BZ`. A lone sign or point, a comma, a tab,
  NaN and an exponent of more than nine digits are unreadable, unless they're declared as codes.
- Text loses its trailing blanks, and asterisks in it are just text. A logical becomes T or F.
- A number keeps its trailing zeros and the sign of its zero. It gets an exponent if it would
  otherwise need zeros that weren't measured (1.2E+5), or more than 12 after the point.
- A blank line is a record. But blank lines at the end that don't fill a record are ignored, and the
  last record may lack lines that hold no values. Any other unfinished record is an error.
- `read` stops at a number whose line ends before its field does, even if only blanks were trimmed.
  A line may end inside a text, a logical, blanks, asterisks or what matches one of the field's codes.
- `read` stops at text past the format's last column on a line that has a field, even a blank one.
  ASCII whitespace isn't text, and a line's unreadable field is reported first.
- `read` notes on standard error the empty cells, the hazards that it was told to ignore and text past
  the format on lines that are skipped whole. They don't change the exit code.

### Blocks
- A lead has a record's limits to itself, so it may take as much memory again. The rules for a
  record's fields and lines apply to it.
- COUNT is matched letter for letter, but for spaces around a name, against the names of the lead's I
  fields. A whole name wins over a pair, so a name may have `..` in it. COUNT is refused if it could
  mean several fields or pairs, or if it names one field twice, as `n..n` does. `write` can't check it
  if it has neither names nor a header.
- A count may have any number of digits. A count of -0 is 0, and so is a `last` just below `first`.
- `read` and `check` stop at a count that's negative, or that needs a value that's blank, overflowed,
  missing or unreadable, whatever is ignored. That's reported before the lead's other faults but a
  stray, and `check` flags nothing of that lead. A count that's cut short is used by `check`, and by
  `read` with `--ignore truncated`.
- They also stop if the file ends inside a block. As without blocks, its last record or lead may lack
  lines that hold no values, and blank lines that don't fill a record aren't one.
- Both messages give the lead's first line, and `check` prints no summary after either.
- Inside a block a blank line is a record. Blank lines after the last block are ignored, but before
  a block they're read as its lead.
- A block of no records gives one row whose record cells are empty, even under `--reasons`. The
  notes and `check`'s summary don't count those cells, and count a lead's values once for the block.
- `write` takes a block's count from the lead that it makes of the first row, so `2.0` is 2. It
  refuses a count that `read` would stop at, a later row whose lead cells differ by a letter, and a
  count of 0 with a record cell that has more than blanks, even a mark. If the CSV ends inside a
  block, it gives the line of that block's first row.
- `write` prints only whole blocks, so it holds one block's lines in memory.

### Missing-value codes
- A code matches both what's punched and what it means, so under `F5.1` the field `-9999` matches
  -9999 and -999.9. The match is exact, with -0 different from 0. A code with a point doesn't match
  digits that have none, except by value: under `F5.1`, the field `-99` is missing if the code is
  -99, and is -9.9 if the code is -99.0.
- The spaces that are no part of a name are no part of a code in `--missing` either, in both
  encodings. A code that then has a digit, of any script, and a character outside ASCII is refused.
- Any other code that never matches gets no warning.
- If a field matches several codes, `--reasons` names the one that was declared first.
- A code with no name applies to text and logical fields too. They're matched letter for letter, in
  `write` as in `read`, so the text `009999` isn't the code 9999, and nor is `9999.0`.
- With `--encoding latin1`, any code that isn't ASCII is refused.
- One `--missing` has one list of names, so `t=-99,rain=-9` is refused. A code can only have `=` in
  it if it has nothing else.
- A code of several words is refused if any of them is a number, so `-99 -9` is and `NO DATA` isn't.
  Any of Unicode's spaces separates words. `write` refuses a malformed code before it reads anything.
- A code for `t` also applies to `t_1`, `t_2` and so on, but not to `t_max` or `t_max_1`.

### Writing
- The header gives the names. It has to equal `--names` if that's given. Otherwise it's refused as
  data if a number's heading is empty, numeric or a mark such as `<blank>`, or if every heading of a
  number or a logical is a code or a logical. If all the columns are text, it's always the header.
- Values come back the same, but bytes may not. A number is spelled as Fortran would, so trailing
  and leading zeros follow the descriptor, and skipped columns are blank.
- If that spelling would lose digits or not fit, it's given more or fewer places, no leading zeros,
  an implied point or an exponent. A spelling that would read as a code is never used for a
  measurement.
- A number that has no exact spelling in its field is refused.
- An empty number or logical cell gets the first of its codes that fits, or else blanks, with a
  warning for numbers. A code is written as a value (-9999.0) if that fits, unless `--implied` is
  given and the code has no point.
- For an empty cell under `I`, a code that's a number fits only in plain digits, with any sign, so
  -99.9 never does, and `1E3` is written as 1000. That holds in shared columns too, or the row is
  refused. A word such as `M` fits as it is, and so does a code that a cell or a mark gives.
- A cell's exponent needs an E. Text is left-justified, and is refused if it's too long or has a
  line break.
- Fields that share columns all have to read back. If they don't in the format's order, a text goes
  over an integer and an integer over a real, and leading zeros are kept. A row may still be refused
  if its values only agree in another spelling, such as an implied point without `--implied`.
- `write` always takes marks. A cell such as `<missing M>` stands for that code in any column, even
  one of text, and is refused if the code isn't declared, unless it can be spelled in that field as one
  that is.
- A row is refused if it would start a line that has a field with a Ctrl-Z or the bytes of a
  byte-order mark, even from a literal. The file's first line can't start with that mark even if it
  has no field. A Ctrl-Z at the end of the CSV is data.
- Blank lines in the CSV are skipped, unless it has one column, where each is an empty cell.

### Rounding
- Under `kP`, `Fw.d` is rounded to d + k places. `Ew.d` and `Dw.d` keep d + 1 significant digits if k
  is above 0, and d + k otherwise. `I`, `ES` and `EN` take no notice of k.
- `Gw.d` keeps d significant digits, whatever k is, if that gives a number from 0.1 up to but not
  including 10^d. Otherwise it's rounded as `Ew.d` is. So under `1PG10.3`, 12.345 becomes 12.3,
  though it's then spelled 1.230E+01, as 12.3 is without `--round`.
- Fortran can't show a number under `Ew.d` or `Dw.d` unless −d < k < d + 2, which rules out a plain
  `E8.0`. There `--round` leaves the number alone, and it's written exactly or refused.
- A number that loses only zeros isn't rounded or counted. Any other is spelled as if its cell had
  been rounded by hand to that digit, with any trailing zeros.
- A missing-value code is never rounded. A measurement that's rounded to the value of one of its codes
  is refused.
- A block's count is rounded like any other number. Its rows' lead cells are compared before they're
  rounded, so they still have to match letter for letter.
- Fields that share columns are each rounded to their own descriptor, and then have to agree.
- The note on rounded numbers, like the one on blanks, isn't given if `write` stops early.

### Checking
- The splitting reader takes each line's nth word for that line's nth value. Text fields are flagged
  as well as numbers, and both of two touching values are.
- It splits at a space, tab, CR or form feed. A value is also flagged if Python's `split` gets it
  wrong, which splits at a vertical tab and at Unicode's spaces too. Those count as padding at a
  text's ends.
- It sees the file's opening byte-order mark and final Ctrl-Zs, as it sees text in skipped columns, so
  they can make a value `touching` or `shifted`. A Ctrl-Z touches a value even if the line ends inside
  its field. Neither takes a column, or is `extra`.
- A text that only loses its leading blanks passes, as ` RIO` does.
