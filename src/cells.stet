// How a value looks in a CSV cell.
import ./decimal { Decimal, spells }
import ./layout { Field }
import ./missing { Code }
import ./reading { Value, is_code }

// How the records' text is encoded. The CSV is always UTF-8.
pub type Encoding = utf8 | latin1

// Whether the bytes are this text. In Latin-1, each is the number of one character.
spec fn Encoding.stores(self, text: Str, bytes: [u8]) -> Bool {
  match self {
    :utf8 => bytes == text.bytes
    :latin1 => bytes.map(byte => Int(byte)) == text.char_list().map(c => Int(c))
  }
}

fn Encoding.decode(self, bytes: [u8]) -> Text? {
  claim if result is some(text) { @stores(text, bytes) }
  claim (result is none) == (self is :utf8 and bytes.utf8() is none)

  match self {
    :utf8 => try bytes.utf8()
    :latin1 => Text.from_latin1(bytes)
  }
}

pub fn Encoding.encode(self, text: Str) -> List<u8>? {
  claim if result is some(bytes) { @stores(text, bytes) }
  claim (result is none) == (self is :latin1 and text.char_list().any(c => Int(c) > 0xff))

  if self is :utf8 { return copy text.bytes }

  var bytes = List<u8>()
  for c in text.chars { bytes.push(try u8.of(Int(c))) }
  bytes
}

// Whether the cell gives the value. What isn't a measurement is empty, or else gives its reason.
pub spec fn shows(cell: Str, value: Value, encoding: Encoding, gives_reasons: Bool) -> Bool {
  match value {
    :number(number) => spells(cell.bytes, number)
    :text(bytes) => encoding.stores(cell, bytes)
    :logical(is_true) => cell == if is_true { "T" } else { "F" }
    :blank => cell == "" or (gives_reasons and cell == "<blank>")
    :overflow => cell == if gives_reasons { "<overflow>" } else { "" }
    :missing(code) => if gives_reasons { cell == "<missing {code}>" } else { cell == "" }
    :unreadable => false
  }
}

// Returns a mark that says why there's no measurement, which `from_cell` turns back into the same
// value. No program takes one for a number.
pub fn reason(value: Value) -> Text? {
  claim if result is some(mark) { mark.bytes[0] == '<' }

  match value {
    :blank => "<blank>"
    :overflow => "<overflow>"
    :missing(code) => "<missing {code}>"
    :number(_) | :text(_) | :logical(_) | :unreadable => none
  }
}

// Returns none if the value has no cell, because it's unreadable or isn't UTF-8.
pub fn to_cell(value: Value, encoding: Encoding) -> Text? {
  claim if value is :blank | :overflow | :missing(_) { result == "" }
  claim if value is :number(number) { result == number.text() }

  match value {
    :number(number) => number.text()
    :text(text) => encoding.decode(text)
    :logical(is_true) => if is_true { "T" } else { "F" }
    :blank | :overflow | :missing(_) => ""
    :unreadable => none
  }
}

fn logical(text: Str) -> Value {
  match text.lower_ascii() {
    "t" | "true" | ".true." => :logical(true)
    "f" | "false" | ".false." => :logical(false)
    else => :unreadable
  }
}

// Whether a field that's read as `value` says what the cell does.
pub spec fn stands_for(value: Value, cell: Str, codes: [Code], encoding: Encoding) -> Bool {
  text = cell.trim_chars(" ")
  match value {
    :number(number) => Decimal.parse(text) is some(given) and number.is_same_as(given)
    :text(bytes) => encoding.stores(cell.trim_end_chars(" "), bytes)
    :logical(true) =>
      text.lower_ascii() == "t" or text.lower_ascii() == "true" or text.lower_ascii() == ".true."
    :logical(false) =>
      text.lower_ascii() == "f" or text.lower_ascii() == "false" or text.lower_ascii() == ".false."
    :blank => text.is_empty() or text == "<blank>"
    :overflow => text == "<overflow>"
    :missing(_) => text.is_empty()
      or text.starts_with("<missing ")
      or codes.any(
        code => code.text.bytes == text
          or code.is_spelled_by(text)
          or code.is_value_of(Decimal.parse(text))
      )
    :unreadable => false
  }
}

// Nothing is implied in a cell, so 125 is 125 whatever the field's descriptor.
// Returns none for an empty cell.
pub fn from_cell(cell: Str, field: Field, codes: [Code], encoding: Encoding) -> Value? {
  claim (result is none) == cell.bytes.all(c => c == ' ')
  claim if result is some(value) {
    value is :unreadable or stands_for(value, cell, codes, encoding)
  }

  // As in reading, a text or a logical is only taken for a code if it's the code letter for letter.
  claim if not field.is_number() and result is some(:missing(_)) {
    cell.trim_chars(" ").starts_with("<missing ")
      or codes.any(code => code.text == cell.trim_chars(" "))
  }

  text = cell.trim_chars(" ")
  if text.is_empty() { return none }
  if text.strip_prefix("<missing ")?.strip_suffix(">") is some(code) { return :missing(code) }
  if field.kind is not :text {
    if text == "<blank>" { return :blank }
    if text == "<overflow>" { return :overflow }
  }

  number = if field.is_number() { Decimal.parse(text) } else { none }
  if codes.first_where(code => is_code(field, code, text, number)) is some(code) {
    return :missing(code.text)
  }

  match field.kind {
    :text => :text(encoding.encode(cell.trim_end_chars(" ")) else return :unreadable)
    :logical => logical(text)
    :integer(_) | :real(_) => :number(number else return :unreadable)
  }
}
