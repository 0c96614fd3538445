// Reads one field of a line.
import ./decimal { Decimal, Numeral, digit_set }
import ./layout { Field }
import ./missing { Code }

pub type Value =
  | number(Decimal)
  | text(List<u8>)
  | logical(Bool)
  | blank
  | overflow
  | missing(code: Text)
  | unreadable

// Blanks in a number are ignored. Under BZ, those after its first character are zeros.
fn without_blanks(field: Field, text: [u8]) -> List<u8> {
  if not field.modes.blanks_are_zeros { return text.filter(c => c != ' ') }

  var filled = text[text.skip(0, " ")..].map(c => if c == ' ' { '0' } else { c })
  filled.grow_by(field.width - text.size, '0')
  filled
}

fn number(field: Field, text: [u8]) -> Decimal? {
  if text.find_in(digit_set) is none { return none }  // BZ would make a zero of a lone dash.

  compact = without_blanks(field, text)
  numeral = try Numeral.parse(compact)
  if field.kind is :real(real) { return numeral.value(real.places, field.modes.scale) }
  if numeral.is_integer() { numeral.value() } else { none }
}

// Fortran looks only at the first letter, which may follow a period.
fn logical(text: [u8]) -> Bool? {
  match try (text.strip_prefix(".") else text).first() {
    'T' | 't' => true
    'F' | 'f' => false
    else => none
  }
}

fn read_as_fortran(field: Field, line: [u8]) -> Value {
  text = field.text_in(line)
  if text.all(c => c == ' ') { return :blank }
  match field.kind {
    :text => :text(text.trim_end_chars(" "))
    :logical => :logical(logical(text.trim_chars(" ")) else return :unreadable)
    :integer(_) | :real(_) => {
      if text.all(c => c is '*' | ' ') { return :overflow }
      :number(number(field, text) else return :unreadable)
    }
  }
}

pub fn read_field(field: Field, codes: [Code], line: [u8]) -> Value {
  spec columns = field.text_in(line)

  // A field of blanks is never a value, and nor is a number that overflowed.
  claim (result is :blank) == columns.all(c => c == ' ')
  claim if field.is_number() and columns.all(c => c is '*' | ' ') {
    result is :blank | :overflow | :missing(_)
  }

  // A number is read under its own field's implied places and scale factor.
  claim if codes.is_empty()
      and not field.modes.blanks_are_zeros
      and field.kind is :real(real)
      and Numeral.parse(columns.filter(c => c != ' ')) is some(numeral) {
    result is :number(number) and number == numeral.value(real.places, field.modes.scale)
  }

  // A declared code never comes out, whether it's the field's characters or its value.
  claim if codes.any(code => code.text.bytes == columns.trim_chars(" ")) {
    result is :blank | :missing(_)
  }

  claim if result is :number(number) {
    every code in codes {
      if code.number is some(declared) { not number.is_same_as(declared) }
    }
  }

  value = read_as_fortran(field, line)
  if codes.is_empty() or value is :blank { return value }

  text = field.text_in(line)
  written = text.trim_chars(" ")
  meant: Decimal? = if value is :number(number) { number } else { none }
  if codes.first_where(code => code.matches(written, meant)) is some(code) {
    return :missing(code.text)
  }

  // A code may also have blanks inside it, or under BZ in place of its zeros.
  if meant is not none and (field.modes.blanks_are_zeros or written.has(' ')) {
    compact = without_blanks(field, text)
    if codes.first_where(code => code.matches(compact, meant)) is some(code) {
      return :missing(code.text)
    }
  }

  value
}
