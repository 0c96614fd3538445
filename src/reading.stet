// Reads one field of a line.
import ./decimal { Decimal, Numeral, digit_set }
import ./layout { Field }
import ./missing { Code }

pub type Value =
  | number(Decimal)
  | text(List<u8>)
  | logical(Bool)
  | blank
  | overflow
  | missing(code: Text)
  | unreadable

// The characters that Fortran makes a number of. It pads a short line with blanks and drops the
// leading ones. It drops the others too, unless BZ makes zeros of them.
pub spec fn punched(field: Field, columns: [u8]) -> [u8] {
  if not field.modes.blanks_are_zeros { return columns.filter(c => c != ' ') }

  padded = columns + repeated_byte(' ', max(field.width - columns.size, 0))
  padded.trim_start_chars(" ").map(c => if c == ' ' { '0' } else { c })
}

// Whether the columns hold a number that the field's descriptor can read.
pub spec fn holds_number(field: Field, columns: [u8]) -> Bool {
  columns.any(c => c.is_digit())
    and Numeral.parse(punched(field, columns)) is some(numeral)
    and match field.kind {
      :real(_) => true
      :integer(_) => numeral.fraction is none and numeral.exponent is none
      :text | :logical => false
    }
}

// Blanks in a number are ignored. Under BZ, those after its first character are zeros.
fn without_blanks(field: Field, text: [u8]) -> List<u8> {
  claim if text.any(c => c != ' ') and text.size <= field.width { result == punched(field, text) }

  if not field.modes.blanks_are_zeros { return text.filter(c => c != ' ') }

  var filled = text[text.skip(0, " ")..].map(c => if c == ' ' { '0' } else { c })
  filled.grow_by(field.width - text.size, '0')
  filled
}

fn number(field: Field, text: [u8]) -> Decimal? {
  if text.find_in(digit_set) is none { return none }  // BZ would make a zero of a lone dash.

  compact = without_blanks(field, text)
  numeral = try Numeral.parse(compact)
  if field.kind is :real(real) { return numeral.value(real.places, field.modes.scale) }
  if numeral.is_integer() { numeral.value() } else { none }
}

// Fortran looks only at the first letter, which may follow a period.
fn logical(text: [u8]) -> Bool? {
  match try (text.strip_prefix(".") else text).first() {
    'T' | 't' => true
    'F' | 'f' => false
    else => none
  }
}

fn read_as_fortran(field: Field, line: [u8]) -> Value {
  text = field.text_in(line)
  if text.all(c => c == ' ') { return :blank }
  match field.kind {
    :text => :text(text.trim_end_chars(" "))
    :logical => :logical(logical(text.trim_chars(" ")) else return :unreadable)
    :integer(_) | :real(_) => {
      if text.all(c => c is '*' | ' ') { return :overflow }
      :number(number(field, text) else return :unreadable)
    }
  }
}

// Only a number has other spellings, or a value for a code to equal.
pub fn is_code(field: Field, code: Code, written: [u8], value: Decimal?) -> Bool {
  if field.is_number() { code.matches(written, value) } else { written == code.text.bytes }
}

pub fn read_field(field: Field, codes: [Code], line: [u8]) -> Value {
  spec columns = field.text_in(line)

  // A field of blanks is never a value, and nor is a number that overflowed.
  claim (result is :blank) == columns.all(c => c == ' ')
  claim if field.is_number() and columns.all(c => c is '*' | ' ') {
    result is :blank | :overflow | :missing(_)
  }

  // Only asterisks are an overflow, so a damaged number isn't passed over as one.
  claim if result is :overflow { field.is_number() and columns.all(c => c is '*' | ' ') }

  // Every number is read, unless it's a code, and nothing else is taken for one.
  claim if holds_number(field, columns) {
    result is :number(_) | :missing(_)
  } else {
    result is not :number(_)
  }

  // A real is read under its own field's implied places and scale factor, and an integer under
  // neither, whatever codes are declared.
  claim if result is :number(number) {
    Numeral.parse(punched(field, columns)) is some(numeral)
      and if field.kind is :real(real) {
        number == numeral.value(real.places, field.modes.scale)
      } else {
        number == numeral.value(0, 0)
      }
  }

  // Text loses only its trailing blanks.
  claim if field.kind is :text { result is :text(_) | :blank | :missing(_) }
  claim if result is :text(text) { field.kind is :text and text == columns.trim_end_chars(" ") }

  // A text or a logical is only missing if it's the code letter for letter, so an id of 009999
  // isn't lost to the code 9999.
  claim if not field.is_number() and result is :missing(text) {
    text.bytes == columns.trim_chars(" ")
  }

  // A logical is its first letter, which may follow a period.
  claim if result is :logical(is_true) {
    word = columns.trim_chars(" ")
    field.kind is :logical
      and (word.strip_prefix(".") else word).first() is some(letter)
      and letter.upper_ascii() == (if is_true { 'T' } else { 'F' })
  }

  // Nothing is called missing unless one of the field's own codes matches it.
  claim if result is :missing(text) {
    meant: Decimal? = if read_as_fortran(field, line) is :number(number) { number } else { none }
    codes.any(
      code => code.text == text
        and (code.matches(columns.trim_chars(" "), meant)
          or (meant is not none and code.matches(punched(field, columns), meant)))
    )
  }

  // A declared code never comes out, whether it's the field's characters or its value.
  claim if codes.any(code => code.text.bytes == columns.trim_chars(" ")) {
    result is :blank | :missing(_)
  }

  claim if result is :number(number) {
    every code in codes {
      if code.number is some(declared) { not number.is_same_as(declared) }
    }
  }

  // Nor does another spelling of it in a number's field, even one with blanks inside it or in place
  // of its zeros.
  claim if field.is_number() and codes.any(code => code.is_spelled_by(columns.trim_chars(" "))) {
    result is :blank | :missing(_)
  }

  claim if result is :number(_) {
    every code in codes {
      code.text.bytes != punched(field, columns) and not code.is_spelled_by(punched(field, columns))
    }
  }

  value = read_as_fortran(field, line)
  if codes.is_empty() or value is :blank { return value }

  text = field.text_in(line)
  written = text.trim_chars(" ")
  meant: Decimal? = if value is :number(number) { number } else { none }
  if codes.first_where(code => is_code(field, code, written, meant)) is some(code) {
    return :missing(code.text)
  }

  proof trims_like_filter(text)

  // A code may also have blanks inside it, or under BZ in place of its zeros.
  if meant is not none and (field.modes.blanks_are_zeros or written.has(' ')) {
    compact = without_blanks(field, text)
    if codes.first_where(code => code.matches(compact, meant)) is some(code) {
      return :missing(code.text)
    }
  }

  value
}

proof fn trims_like_filter(text: [u8]) {
  claim text.trim_chars(" ").has(' ') or text.filter(c => c != ' ') == text.trim_chars(" ")

  end = text.skip_back(" ")
  start = text[..end].skip(0, " ")
  prove text == text[..start] + text[start..end] + text[end..]
  prove text[..start].filter(c => c != ' ') == []
  prove text[end..].filter(c => c != ' ') == []
}
