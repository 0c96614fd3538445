// Parses a Fortran format string into a tree of edit descriptors.
import ./decimal { Exponent }

// A few characters of format can describe any amount of data, so there has to be a limit. This one
// is on each number in a format, and on the characters in a record.
pub const max_columns = 100_000_000

pub type Count = Int where 0 <= it <= max_columns
pub type Positive = Int where 1 <= it <= max_columns

// These all read the same numbers, and differ only in how they write them.
pub table Notation | letters: Str {
  fixed            | "F"
  exponential      | "E"
  double           | "D"
  scientific       | "ES"
  engineering      | "EN"
  general          | "G"
}

pub data Real { notation: Notation, places: Count, exponent_digits: Positive? = none }

pub type Kind = integer(min_digits: Count) | real(Real) | text | logical

pub type Item =
  | value(Kind, width: Positive)
  | group(times: Positive, List<Item>)
  | repeat(times: Positive, Item)
  | literal(List<u8>)
  | move_right(Positive)
  | move_left(Positive)
  | move_to(column: Positive)
  | next_line
  | stop_if_done
  | scale(Exponent)
  | blanks_are_zeros(Bool)
  | shows_plus(Bool)

// `position` counts the format's bytes from 1.
pub data FormatError { position: Int, message: Text }

// Outside a literal, Fortran ignores blanks and case, even in the middle of a number.
type Parser { text: [u8], at: Size = 0 }

const blanks = ascii_set(" \t\r\n")

fn Parser.peek(edit self) -> u8? {
  @at = @text.skip(@at, blanks)
  (try @text.get(@at)).upper_ascii()
}

fn Parser.eat(edit self, expected: u8) -> Bool {
  if @peek() != expected { return false }
  @at += 1
  true
}

fn Parser.error(self, message: Str) -> FormatError { FormatError { position: @at + 1, message } }

fn Parser.number(edit self) -> Count? {
  var number: Count? = none
  while @peek() is some(c) and c.to_digit(10) is some(digit) {
    number = Count.of((number else 0) * 10 + digit)
      else fail @error("a number can't be above {max_columns.with_commas()}")
    @at += 1
  }

  number
}

fn Parser.above_zero(self, number: Count, what: Str) -> Positive {
  Positive.of(number) else fail @error("{what} can't be 0")
}

fn Parser.positive(edit self, what: Str) -> Positive {
  number = @number() else fail @error("expected {what}")
  @above_zero(number, what)
}

fn Parser.places(edit self) -> Count {
  if @eat('.') and @number() is some(places) { return places }
  fail @error("expected a point and a number of digits, as in F6.1")
}

fn Parser.integer(edit self) -> Item {
  width = @positive("a width")
  min_digits = if @peek() == '.' { @places() } else { 1 }
  if min_digits > width { fail @error("there are more digits than the width holds") }
  :value(:integer(min_digits), width)
}

fn Parser.real(edit self, notation: Notation) -> Item {
  width = @positive("a width")
  var real = Real { notation, places: @places() }
  if notation is not :fixed | :double and @eat('E') {
    real.exponent_digits = @positive("the exponent's width")
  }

  :value(:real(real), width)
}

// Parses a descriptor that a repeat count may stand before.
fn Parser.repeatable(edit self) -> Item? {
  if @eat('/') { return :next_line }
  if @eat('I') { return @integer() }
  if @eat('F') { return @real(:fixed) }
  if @eat('D') { return @real(:double) }
  if @eat('G') { return @real(:general) }
  if @eat('A') { return :value(:text, @positive("a width")) }
  if @eat('L') { return :value(:logical, @positive("a width")) }
  if not @eat('E') { return none }
  @real(if @eat('S') { :scientific } else if @eat('N') { :engineering } else { :exponential })
}

// Parses the rest of a quoted literal, in which a doubled quote stands for one.
fn Parser.quoted(edit self, quote: u8) -> Item {
  var literal = List<u8>()
  loop {
    c = @text.get(@at) else fail @error("a quote isn't closed")
    @at += 1
    if c == quote {
      if @text.get(@at) != quote { return @literal(literal) }
      @at += 1
    }

    literal.push(c)
  }
}

// Parses the characters of a literal such as 4HYEAR.
fn Parser.hollerith(edit self, size: Positive) -> Item {
  literal = @text.slice(@at, @at + size) else fail @error("expected {size} characters after H")
  @at += size
  @literal(literal)
}

fn Parser.literal(self, text: [u8]) -> Item {
  if text.has('\n') or text.has('\r') { fail @error("a literal can't hold a line break") }
  :literal(text)
}

// Parses a descriptor that takes no number before it.
fn Parser.control(edit self) -> Item {
  if @eat(':') { return :stop_if_done }
  if @eat('\'') { return @quoted('\'') }
  if @eat('"') { return @quoted('"') }
  if @eat('T') {
    if @eat('L') { return :move_left(@positive("a distance")) }
    if @eat('R') { return :move_right(@positive("a distance")) }
    return :move_to(@positive("a column"))
  }

  if @eat('S') { return :shows_plus(not @eat('S') and @eat('P')) }
  if @eat('B') {
    if @eat('N') { return :blanks_are_zeros(false) }
    if @eat('Z') { return :blanks_are_zeros(true) }
  }

  fail @error("expected a descriptor: I F E D G ES EN A L X T TL TR P H BN BZ S SP SS / or :")
}

fn Parser.item(edit self) -> Item {
  max_depth 100

  is_negative = @eat('-')
  is_signed = is_negative or @eat('+')
  number = @number()
  if number is some(n) and @eat('P') {
    return :scale(if is_negative { -n } else { n })
  }

  if is_signed { fail @error("only a scale factor has a sign, as in -1P") }

  count = @above_zero(number else 1, "a count")
  if @eat('X') { return :move_right(count) }
  if number is not none and @eat('H') { return @hollerith(count) }
  if @eat('(') {
    items = @items()
    if not @eat(')') { fail @error("a parenthesis isn't closed") }
    return :group(count, items)
  }

  // A repeated descriptor isn't a group, since a format that runs out goes back to its last group.
  if @repeatable() is some(item) {
    return if count == 1 { item } else { :repeat(count, item) }
  }

  if number is not none {
    fail @error("expected a group, or one of I F E D G ES EN A L X P H /")
  }

  @control()
}

// Old compilers let commas be left out. That's refused after a number, where I5 2X would be I52,X.
fn Parser.items(edit self) -> List<Item> {
  var items = List<Item>()
  while @peek() is not none | some(')') {
    item = @item()
    if not @eat(',')
        and @is_after_number(item)
        and @peek() is some(next)
        and next is not ')' | '/' | ':' | '\'' | '"' {
      fail @error("expected a comma")
    }

    items.push(item)
  }

  items
}

fn Parser.is_after_number(self, item: Item) -> Bool {
  item is not :literal(_) and @text[..@at].trim_end().last() is some('0'..='9')
}

// Skips the start of a statement that was pasted whole, such as `100 FORMAT`.
fn Parser.skip_keyword(edit self) {
  start = @at
  _ = @number()
  for letter in "FORMAT".bytes {
    if not @eat(letter) {
      @at = start
      return
    }
  }
}

// In old source code, a statement goes on in a line that has any mark in column 6, or a digit after
// a tab. The text alone doesn't say whether a 1 or an X there is a mark, so it's refused.
fn refuse_continuation_marks(text: [u8]) {
  for at, c in text {
    before = text[..at]
    if (before.ends_with("\n     ") and not blanks.has(c))
        or (before.ends_with("\n\t") and c is '1'..='9') {
      fail FormatError {
        position: at + 1,
        message: "this may be a continuation mark, so remove any marks and join the lines",
      }
    }
  }
}

// The outer parentheses may be left out.
pub fn parse(text: [u8]) -> List<Item> fails FormatError {
  refuse_continuation_marks(text)
  var parser = Parser { text }
  parser.skip_keyword()
  is_enclosed = parser.peek() == '('
  items = parser.items() catch TooDeep(_) { fail parser.error("groups are nested too deeply") }
  if parser.peek() is not none { fail parser.error("a parenthesis has nothing to close") }
  if is_enclosed and items is [:group(1, inner)] { inner } else { items }
}
