// Writes values into fields and lines. Whatever is written is read back first.
import ./decimal { Decimal, Numeral }
import ./layout { Caption, Field }
import ./missing { Code }
import ./reading { Value, read_field }
import ./schema { Schema }
import ./spelling { Spelling, last_resorts, spellings }

// Whether reading gave the value that was meant. Any missing-value code stands for any other.
pub fn agrees(found: Value, meant: Value) -> Bool {
  match (found, meant) {
    (:number(a), :number(b)) => a.is_same_as(b)
    (:text(a), :text(b)) => a == b
    (:logical(a), :logical(b)) => a == b
    (:blank, :blank) | (:overflow, :overflow) | (:missing(_), :missing(_)) => true
    else => false
  }
}

// What a field is to hold: the value that its cell gives, or a code in place of an empty cell.
pub type Content = given(Value) | stand_in(code: Text)

pub spec fn Content.value(self) -> Value {
  match self {
    :given(value) => value
    :stand_in(code) => :missing(code)
  }
}

// A field can match several codes, and reading names only the first, so the code that was meant is
// also tried by itself.
fn holds_code(field: Field, codes: [Code], line: [u8], code: Str) -> Bool {
  read_field(field, codes, line) is :missing(_)
    and read_field(field, [Code(code)], line) is :missing(_)
}

// Whether it's an I field with a number that Fortran can't read there, such as -99.9 or 1E3.
fn has_non_integer(field: Field, line: [u8]) -> Bool {
  field.kind is :integer(_)
    and Numeral.parse(field.text_in(line).trim_chars(" ")) is some(numeral)
    and not numeral.is_integer()
}

// Whether the field reads back as its content. This judges each spelling, and then the whole line.
fn holds(field: Field, codes: [Code], line: [u8], content: Content) -> Bool {
  match content {
    :given(:missing(code)) => holds_code(field, codes, line, code)
    :given(value) => agrees(read_field(field, codes, line), value)
    // For an empty cell under I, a code that's a number only fits in plain digits.
    :stand_in(code) => holds_code(field, codes, line, code) and not has_non_integer(field, line)
  }
}

// Text goes at the left of its field, and all else at the right.
fn padded(field: Field, text: [u8]) -> List<u8>? {
  if text.size > field.width or text.has('\n') or text.has('\r') { return none }
  blanks = List.filled(field.width - text.size, u8(' '))
  if field.kind is :text { concat([text, blanks]) } else { concat([blanks, text]) }
}

// All that decides how a value is written. The field is moved to the first column, so that its
// characters can be read back by themselves.
pub type FieldWriter { field: Field, codes: [Code], prefers_implied: Bool }

pub fn FieldWriter.new(field: Field, codes: [Code], prefers_implied: Bool) -> FieldWriter {
  FieldWriter { field: Field { ..field, start: 0 }, codes, prefers_implied }
}

fn FieldWriter.reads_as(self, text: [u8], meant: Content) -> Bool {
  holds(@field, @codes, text, meant)
}

fn FieldWriter.verbatim(self, text: [u8], meant: Content) -> List<u8>? {
  filled = try padded(@field, text)
  if @reads_as(filled, meant) { filled } else { none }
}

fn FieldWriter.first_exact(
  self,
  choices: [Spelling],
  number: Decimal,
  meant: Content,
) -> List<u8>? {
  for spelling in choices {
    if spelling.render(@field, number) is some(text) and @reads_as(text, meant) { return text }
  }

  none
}

fn FieldWriter.spelled(self, number: Decimal, meant: Content) -> List<u8>? {
  @first_exact(spellings(@field, number, @prefers_implied), number, meant)
    else @first_exact(last_resorts(@field, number), number, meant)
}

// Under F7.1, the code -9999 is written as -9999.0, since Fortran would take -9999 for -999.9. It's
// written as it was declared if the file's points are implied, or if nothing else fits.
fn FieldWriter.code(self, code: Code, meant: Content) -> List<u8>? {
  as_declared = @verbatim(code.text, meant)
  number = code.number else return as_declared
  if @prefers_implied and not code.has_point and as_declared is not none { return as_declared }
  @spelled(number, meant) else as_declared
}

// Returns the field's characters, or none if it can't hold the content exactly.
pub fn FieldWriter.write(self, content: Content) -> List<u8>? {
  claim if result is some(text) { text.size == @field.width }

  match content {
    :given(:number(number)) => @spelled(number, content)
    :given(:text(text)) => @verbatim(text, content)
    :given(:logical(is_true)) => @verbatim(if is_true { "T" } else { "F" }, content)
    :given(:blank) => @verbatim("", content)
    :given(:overflow) => @verbatim("*".repeat(@field.width), content)
    :given(:missing(code)) | :stand_in(code) => @code(Code(code), content)
    :given(:unreadable) => none
  }
}

// `text` is what a FieldWriter made of the content.
pub data Piece { field: Field, content: Content, text: List<u8> }

fn Piece.is_in(self, schema: Schema, line: [u8]) -> Bool {
  holds(@field, schema.codes[@field.index], line, @content)
}

// Where fields share columns, the one with the fewest spellings should be on top, and then the
// widest.
fn Piece.precedence(self) -> (Int, Int) {
  rank = match @field.kind {
    :real(_) | :logical => 0
    :integer(_) => 1
    :text => 2
  }

  (rank, @field.width)
}

// With T or TL, a later field can cover an earlier one.
pub data Overwritten { field: Field }

fn place(edit line: List<u8>, start: Size, text: [u8], keeps_zeros: Bool = false) {
  line.grow_to(start + text.size, ' ')
  for offset, c in text {
    if not (keeps_zeros and c == ' ' and line[start + offset] == '0') { line[start + offset] = c }
  }
}

// Whether the line ends with the caption or the piece that reaches furthest.
pub spec fn just_holds(line: [u8], captions: [Caption], pieces: [Piece]) -> Bool {
  pieces.all(piece => piece.field.start + piece.text.size <= line.size)
    and (line.is_empty()
      or captions.any(caption => caption.start + caption.text.size == line.size)
      or pieces.any(piece => piece.field.start + piece.text.size == line.size))
}

// Each piece covers those before it. With `keeps_zeros`, a number's padding doesn't cover a zero.
fn overlaid(captions: [Caption], pieces: [Piece], keeps_zeros: Bool) -> List<u8> {
  claim just_holds(result, captions, pieces)

  var line = List<u8>()
  for caption in captions { place(edit line, caption.start, caption.text) }
  for piece in pieces {
    place(edit line, piece.field.start, piece.text, keeps_zeros and piece.field.is_number())
  }

  line
}

pub fn join_line(schema: Schema, captions: [Caption], pieces: [Piece]) -> List<u8>
    fails Overwritten {
  claim if succeeds {
    every piece in pieces {
      agrees(schema.read(piece.field, result), piece.content.value())
    }
  }

  claim if succeeds { just_holds(result, captions, pieces) }
  claim if succeeds {
    every piece in pieces {
      not (piece.content is :stand_in(_) | :given(:blank) and has_non_integer(piece.field, result))
    }
  }

  // A code is never replaced by another: its field would be missing if it were the only code.
  claim if succeeds {
    every piece in pieces {
      if piece.content.value() is :missing(code) {
        read_field(piece.field, [Code(code)], result) is :missing(_)
      }
    }
  }

  as_fortran = overlaid(captions, pieces, keeps_zeros: false)
  covered = pieces.first_where(piece => not piece.is_in(schema, as_fortran)) else return as_fortran

  // Values can agree though their spellings don't, as 19500105 does with its month, 1.
  line = overlaid(captions, pieces.sorted_by(piece => piece.precedence()), keeps_zeros: true)
  for piece in pieces {
    if not piece.is_in(schema, line) { fail Overwritten { field: covered.field } }
  }

  line
}
