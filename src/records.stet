// Gathers a file's lines into records.
import ./file_ends { is_join }
import ./layout { Layout }

// The input can't be converted. `line` counts the input's lines from 1.
pub data DataError { line: Int, message: Text }

// `lines` has one entry for each line of the layout.
pub data Record { first_line: Int, lines: List<List<u8>> = [] }

pub fn Record.is_blank(self) -> Bool { @lines.all(line => line.trim().is_empty()) }

pub type Gatherer {
  headers_left: Size,
  partial: Record,
  line_with_cr: Int? = none,  // the first that hides text behind a CR, while all have been skipped
}

// The file's first `header_lines` lines aren't records.
pub fn Gatherer.new(header_lines: Size) -> Gatherer {
  Gatherer { headers_left: header_lines, partial: Record { first_line: header_lines + 1 } }
}

fn has_text_after_cr(line: [u8]) -> Bool { line.trim_end().has('\r') }

// Returns the record that this line completes, if it does.
pub fn Gatherer.add(edit self, layout: Layout, take line: List<u8>) -> Record? fails DataError {
  // No record or lead gets a line whose columns were shifted by a join, and any other is taken.
  claim fails
    == (old @headers_left == 0 and is_join(layout.lines[old @partial.lines.size], old line))

  if @headers_left > 0 {
    if @line_with_cr is none and has_text_after_cr(line) {
      @line_with_cr = @partial.first_line - @headers_left
    }

    @headers_left -= 1
    return none
  }

  if file_ends.problem_reading(layout.lines[@partial.lines.size], line) is some(message) {
    fail DataError { line: @partial.first_line + @partial.lines.size, message }
  }

  @line_with_cr = none
  @partial.lines.push(line)
  if @partial.lines.size < layout.lines.size { return none }
  replace(edit @partial, Record { first_line: @partial.first_line + @partial.lines.size })
}

// Ends the input. Editors add and remove blank lines at the end of a file, so those don't start a
// record, and the last record may lack lines that hold no values. A message calls it `noun`.
pub fn Gatherer.finish(take self, layout: Layout, noun: Str = "record") -> Record? fails DataError {
  // No text is dropped, and no value is read from a line that the file doesn't have.
  claim if succeeds {
    given = old @partial.lines
    if result is some(record) {
      given.is_prefix_of(record.lines)
        and every offset, shape in layout.lines { offset < given.size or shape.fields.is_empty() }
    } else {
      given.all(line => line.trim().is_empty())
    }
  }

  // A file with only CRs between its records is one line, and would seem to have no records.
  if @line_with_cr is some(line) {
    fail DataError {
      line,
      message: "--skip drops the whole file, since a CR alone doesn't end a line, so change CR to LF",
    }
  }

  var last = take @partial
  if last.is_blank() { return none }
  if layout.lines[last.lines.size..].any(line => not line.fields.is_empty()) {
    fail DataError {
      line: last.first_line,
      message: "the file ends after {last.lines.size} of this {noun}'s {layout.lines.size} lines",
    }
  }

  last.lines.grow_to(layout.lines.size, [])
  last
}
