# Notes

## Open questions
None.

## Rules that must always hold
1. Every value is read from the line and the columns where Fortran would read it.
2. No digit is changed, lost or made up on the way to CSV.
3. A written decimal point overrides the implied one.
4. A declared missing-value code, an overflowed field or a blank never comes out as a measurement.
5. Whatever `write` prints, even if it stops early, `read` accepts under the same formats and options
   with no `--ignore`, and gives the same values, or with `--round` the rounded ones. The CSV's
   header counts as `--names`. A row that wouldn't read back is refused.
6. Every value that a whitespace-splitting reader would get wrong is flagged.
7. With `--encoding latin1`, every byte but CR and LF goes to CSV and back inside a text, except as
   rule 14 says.
8. Without `--ignore truncated`, `read` never prints a row that has a number cut short.
9. Without `--ignore extra`, `read` never prints a row that has text past the format on a line with
   values.
10. Each record that's read gives exactly one row, which has the values of its own block's lead, and
    no lead is lost.
11. `--round` moves no number by more than half a unit of the last digit that its descriptor shows.
12. Without `--round`, `write` never rounds.
13. Spaces around a name or a code never change an answer. That covers blanks, tabs and Unicode's
    other spaces, in a header, `--names`, `--missing` and `--count`, in both encodings. A quoted
    heading may have them inside its quotes. Outside the quotes they aren't CSV, and are refused.
14. No value is read from or written to a line that starts with a stray. A stray is any UTF-8
    byte-order mark but the file's opening one, or any Ctrl-Z that isn't in the run at the file's
    very end, even one before the last line ending.
    - `read` and `check` stop at such a line in either encoding, whatever is ignored. That's reported
      before any other fault of its record or lead, even a bad count. `check` flags nothing of that
      record or lead, and prints no summary.
    - `write` refuses the row even if the stray's bytes come from a literal. It also refuses to start
      the file with a byte-order mark, even on a line that has no field.
    - A stray is data further along a line, and so is a Ctrl-Z at the end of a CSV. A line that
      `--skip` or the format skips whole may start with one.

## Other rules
These add to what SPEC.md and README.md say.

### Formats
- Case, blanks, the outer parentheses and a leading `100 FORMAT` don't matter. A comma may be left
  out, except between a number and the next descriptor.
- A format may take several lines. But it's refused if a later line starts in column 6, or with a tab
  and a digit, since that may be a continuation mark.
- Every descriptor needs a width above 0, so a bare `A` is refused. So are `B`, `O`, `Z`, `$` and `*`.
- Groups nest under 100 deep.

### Reading
- Columns count bytes. Lines end in LF or CR LF, and a short one is padded with blanks.
- Skipped lines aren't checked, unless `--skip` drops every line of a file and one of them has a CR
  with text after it. Then `read` and `check` stop with exit code 1 at the first such line.
- A literal in the format skips its columns, whatever they hold.
- A blank field is an empty cell, never zero, even under `BZ`.
- Blanks inside a number are ignored, or are zeros under `BZ`. A lone sign or point, a comma, a tab,
  NaN and an exponent of more than nine digits are unreadable, unless they're declared as codes.
- Asterisks in a text are just text. A logical becomes T or F.
- A number keeps its trailing zeros and the sign of its zero. It gets an exponent if it would
  otherwise need zeros that weren't measured (1.2E+5), or more than 12 after the point.
- A blank line is a record. But blank lines at the end that don't fill a record are ignored, and the
  last record may lack lines that hold no values. Any other unfinished record is an error.
- A number is cut short if its line ends before its field does, even if only blanks were trimmed. A
  line may end inside a text, a logical, blanks, asterisks or what matches one of the field's codes.
- Text past the format stops `read` even if the line's fields are blank. ASCII whitespace isn't text,
  and a line's unreadable field is reported first.
- `read` notes on standard error the empty cells, the hazards that it was told to ignore and text past
  the format on lines that are skipped whole. They don't change the exit code.

### Blocks
- A lead has a record's limits to itself, so it may take as much memory again. The rules for a
  record's fields and lines apply to it, and so do those for a file's last record.
- COUNT is matched letter for letter against the names of the lead's I fields. A whole name wins over
  a pair, so a name may have `..` in it. COUNT is refused if it could mean several fields or pairs, or
  if it names one field twice, as `n..n` does. `write` can't check it if it has neither names nor a
  header.
- A count may have any number of digits. A count of -0 is 0, and so is a `last` just below `first`.
- A count has no value if it needs a field that's blank, overflowed, missing or unreadable. A bad
  count is reported before the lead's other faults, except as rule 14 says, and `check` flags nothing
  of that lead. A count that's cut short is used by `check`, and by `read` with `--ignore truncated`.
- A bad count, or a file that ends inside a block, stops `read` and `check` whatever is ignored. The
  message gives the lead's first line, and `check` prints no summary.
- Inside a block a blank line is a record, though blank lines at the end that don't fill a record
  aren't one. Blank lines after the last block are ignored, but before a block they're read as its
  lead.
- The record cells of a block of no records are empty even under `--reasons`. The notes and `check`'s
  summary don't count those cells, and count a lead's values once for the block.
- `write` takes a block's count from the lead that it makes of the first row, so `2.0` is 2. It
  refuses a count that `read` would stop at, a later row whose lead cells differ by a letter, and a
  count of 0 with a record cell that has more than blanks, even a mark. If the CSV ends inside a
  block, it gives the line of that block's first row.
- `write` holds one block's lines in memory.

### Missing-value codes
- A match is exact, with -0 different from 0. A code that never matches gets no warning.
- A digit of any script counts where a code with a digit has to be ASCII, so `９９` is refused.
- If a field matches several codes, `--reasons` names the one that was declared first.
- A code with no name applies to text and logical fields too. They're matched letter for letter, in
  `write` as in `read`, so the text `009999` isn't the code 9999, and nor is `9999.0`.
- With `--encoding latin1`, any code that isn't ASCII is refused.
- One `--missing` has one list of names, so `t=-99,rain=-9` is refused. A code can only have `=` in
  it if it has nothing else.
- A code of several words is refused if any of them is a number, so `-99 -9` is and `NO DATA` isn't.
  Any of Unicode's spaces separates words. `write` refuses a malformed code before it reads anything.
- A code for `t` also applies to `t_1`, `t_2` and so on, but not to `t_max` or `t_max_1`.

### Writing
- The header gives the names. It has to equal `--names` if that's given. Otherwise it's refused as
  data if a number's heading is empty, numeric or a mark such as `<blank>`, or if every heading of a
  number or a logical is a code or a logical. If all the columns are text, it's always the header.
- Values come back the same, but bytes may not. A number is spelled as Fortran would, so trailing
  and leading zeros follow the descriptor, and skipped columns are blank.
- If that spelling would lose digits or not fit, it's given more or fewer places, no leading zeros,
  an implied point or an exponent. A spelling that would read as a code is never used for a
  measurement.
- If none of its codes fits, an empty cell gets blanks, with a warning for numbers. A code is written
  as a value (-9999.0) if that fits, unless `--implied` is given and the code has no point.
- An empty cell under `I` never gets the code -99.9, and gets `1E3` as 1000. Plain digits may have a
  sign. They're needed in shared columns too, or the row is refused. A word such as `M` fits as it
  is, and so does a code that a cell or a mark gives.
- A cell's exponent needs an E. Text is left-justified, and is refused if it's too long or has a
  line break.
- Fields that share columns all have to read back. If they don't in the format's order, a text goes
  over an integer and an integer over a real, and leading zeros are kept. A row may still be refused
  if its values only agree in another spelling, such as an implied point without `--implied`.
- `write` always takes marks. A cell such as `<missing M>` stands for that code in any column, even
  one of text. It's refused if the code isn't declared, except as README.md's limits say.
- Blank lines in the CSV are skipped, unless it has one column, where each is an empty cell.

### Rounding
- Under `kP`, `Fw.d` is rounded to d + k places. `Ew.d` and `Dw.d` keep d + 1 significant digits if k
  is above 0, and d + k otherwise. `I`, `ES` and `EN` take no notice of k.
- `Gw.d` keeps d significant digits, whatever k is, if that gives a number from 0.1 up to but not
  including 10^d. Otherwise it's rounded as `Ew.d` is. So under `1PG10.3`, 12.345 becomes 12.3,
  though it's then spelled 1.230E+01, as 12.3 is without `--round`.
- Fortran can't show a number under `Ew.d` or `Dw.d` unless −d < k < d + 2, which rules out a plain
  `E8.0`. There `--round` leaves the number alone, and it's written exactly or refused.
- A number that loses only zeros isn't rounded or counted. Any other is spelled as if its cell had
  been rounded by hand to that digit, with any trailing zeros.
- A block's count is rounded like any other number. Its rows' lead cells are compared before they're
  rounded, so they still have to match letter for letter.
- Fields that share columns are each rounded to their own descriptor, and then have to agree.
- The note on rounded numbers, like the one on blanks, isn't given if `write` stops early.

### Checking
- The splitting reader takes each line's nth word for that line's nth value. Text fields are flagged
  as well as numbers, and both of two touching values are.
- It splits at a space, tab, CR or form feed. A value is also flagged if Python's `split` gets it
  wrong, which splits at a vertical tab and at Unicode's spaces too. Those count as padding at a
  text's ends.
- It sees the file's opening byte-order mark and final Ctrl-Zs as it sees text in skipped columns, but
  they're never `extra`. A Ctrl-Z touches a value even if the line ends inside its field.
- A text that only loses its leading blanks passes, as ` RIO` does.
