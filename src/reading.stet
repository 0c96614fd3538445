// Reads one field of a line.
import ./decimal { Decimal, Numeral, digit_set }
import ./layout { Field }

pub type Value = number(Decimal) | text(List<u8>) | logical(Bool) | blank | overflow | unreadable

// Blanks in a number are ignored. Under BZ, those after its first character are zeros.
fn without_blanks(field: Field, text: [u8]) -> List<u8> {
  if not field.modes.blanks_are_zeros { return text.filter(c => c != ' ') }

  var filled = text[text.skip(0, " ")..].map(c => if c == ' ' { '0' } else { c })
  filled.grow_by(field.width - text.size, '0')
  filled
}

fn number(field: Field, text: [u8]) -> Decimal? {
  if text.find_in(digit_set) is none { return none }  // BZ would make a zero of a lone dash.

  compact = without_blanks(field, text)
  numeral = try Numeral.parse(compact)
  if field.kind is :real(real) { return numeral.value(real.places, field.modes.scale) }
  if numeral.is_integer() { numeral.value() } else { none }
}

// Fortran looks only at the first letter, which may follow a period.
fn logical(text: [u8]) -> Bool? {
  match try (text.strip_prefix(".") else text).first() {
    'T' | 't' => true
    'F' | 'f' => false
    else => none
  }
}

pub fn read_field(field: Field, line: [u8]) -> Value {
  // A field of blanks is never a value, and nor is a number that overflowed.
  claim (result is :blank) == field.text_in(line).all(c => c == ' ')
  claim if field.is_number() and field.text_in(line).all(c => c is '*' | ' ') {
    result is :blank | :overflow
  }

  text = field.text_in(line)
  if text.all(c => c == ' ') { return :blank }
  match field.kind {
    :text => :text(text.trim_end_chars(" "))
    :logical => :logical(logical(text.trim_chars(" ")) else return :unreadable)
    :integer(_) | :real(_) => {
      if text.all(c => c is '*' | ' ') { return :overflow }
      :number(number(field, text) else return :unreadable)
    }
  }
}
