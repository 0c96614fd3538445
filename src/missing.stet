// Missing-value codes, and the columns that they're declared for.
import unicode
import ./decimal { Decimal, Numeral }

pub data MissingError { message: Text }

// A code needn't be a number, since some files use M or NaN.
pub type Code {
  pub readonly text: Text,
  pub readonly number: Decimal?,
  pub readonly has_point: Bool,
}
  // It's a number if Fortran would read one, as it does 1D20. Nothing is implied in it.
  claim if Numeral.parse(@text) is some(numeral) {
    @number == numeral.value(0, 0)
  } else {
    @number is none
  }
  claim @has_point == @text.bytes.has('.')

pub fn Code.new(text: Str) -> Code {
  claim result.text == text

  Code { text, number: Numeral.parse(text)?.value(), has_point: text.has('.') }
}

pub spec fn Code.is_value_of(self, value: Decimal?) -> Bool {
  @number is some(declared) and value is some(meant) and meant.is_same_as(declared)
}

// Whether the characters are another spelling of the code, as -9999. and -09999 are of -9999.
pub spec fn Code.is_spelled_by(self, written: [u8]) -> Bool {
  Numeral.parse(written) is some(numeral)
    and @is_value_of(numeral.value(0, 0))
    and (numeral.fraction is not none or not @has_point)
}

// `written` is a field without the blanks around it, and `value` is its number under the format.
// Documentation quotes either one, so under F5.1 the field -9999 matches both -9999 and -999.9.
// But -99.0 means just that value, and doesn't match the field -99, which is -9.9.
pub fn Code.matches(self, written: [u8], value: Decimal?) -> Bool {
  claim result == (written == @text.bytes or @is_value_of(value) or @is_spelled_by(written))

  if written == @text.bytes { return true }
  number = @number else return false
  if value is some(meant) and meant.is_same_as(number) { return true }
  numeral = Numeral.parse(written) else return false
  (numeral.fraction is not none or not @has_point) and numeral.value().is_same_as(number)
}

// A group's name, such as temp, covers temp_1, temp_2 and so on.
pub spec fn selects(selector: [u8], name: [u8]) -> Bool {
  name == selector
    or (name.strip_prefix(selector + ['_']) is some(number)
      and number.size > 0
      and number.all(c => c.is_digit())
      and value_of_digits(number, 10) < 1 << 64)
}

// A name or a code, without the spaces around it.
pub spec fn trimmed(item: [u8]) -> [u8] {
  if item.size <= Size.max_items() and item.utf8() is some(text) {
    unicode.trim(text).bytes
  } else {
    item
  }
}

pub spec fn applies_to(declaration: [u8], name: [u8]) -> Bool {
  not declaration.has('=')
    or declaration.cut('=').0.parts(',').any(selector => selects(trimmed(selector), name))
}

spec fn listed_selectors(declaration: [u8]) -> List<List<u8>> {
  if declaration.has('=') {
    declaration.cut('=').0.parts(',').map(name => trimmed(name))
  } else {
    []
  }
}

pub spec fn listed_codes(declaration: [u8]) -> List<List<u8>> {
  (declaration.cut('=').1 else declaration).parts(',').map(code => trimmed(code))
}

// The codes that are declared for a name, in the order given.
pub spec fn declared_for(declarations: [Declaration], name: [u8]) -> List<List<u8>> {
  declarations.flat_map(declaration => if applies_to(declaration.argument.bytes, name) {
    listed_codes(declaration.argument.bytes)
  } else {
    []
  })
}

pub spec fn texts(codes: [Code]) -> List<List<u8>> { codes.map(code => code.text.bytes) }

// One use of --missing. Its argument is `CODE,…` for every value, or `NAME,…=CODE,…` for those that
// the names select. It's parsed whatever it says, and checked later.
pub type Declaration { pub readonly argument: Text, selectors: List<Text>, codes: List<Code> }
  claim @selectors.map(selector => selector.bytes) == listed_selectors(@argument.bytes)
  claim texts(@codes) == listed_codes(@argument.bytes)

pub fn Declaration.new(argument: Str) -> Declaration {
  claim result.argument == argument

  (before, after) = argument.cut('=')
  selectors: List<Text> = if after is none {
    []
  } else {
    before.split(',').map(name => copy unicode.trim(name))
  }

  codes = (after else argument).split(',').map(text => Code(unicode.trim(text)))
  Declaration { argument, selectors, codes }
}

pub Declaration is Shown, FromText {
  fn text(self) -> Text { @argument }
  fn read(text: Str) -> Declaration? { Declaration(text) }
}

fn covers(selector: Str, name: Str) -> Bool {
  claim result == selects(selector.bytes, name.bytes)

  name == selector
    or (name.cut_last('_') is (stem, some(number))
      and stem == selector
      and number.to_u64() is not none)
}

fn Declaration.is_for(self, name: Str) -> Bool {
  claim result == applies_to(@argument.bytes, name.bytes)

  @selectors.is_empty() or @selectors.any(selector => covers(selector, name))
}

// The names needn't be ASCII.
pub fn Declaration.has_ascii_codes(self) -> Bool { @codes.all(code => code.text.is_ascii()) }

// In `t=-99,rain=-9`, the last part is meant for rain, and isn't a code for t. But === may be one.
fn is_declaration(text: Str) -> Bool { text.has('=') and text.bytes.any(c => c != '=') }

// `-99 -9` is meant as two codes, and would match neither. But NO DATA is one.
fn lacks_comma(text: Str) -> Bool {
  words = unicode.words(text)
  words.size > 1 and words.any(word => Numeral.parse(word) is not none)
}

// A paper prints -9999 with Unicode's minus sign. But a dash by itself may be a code.
fn has_digit_and_non_ascii(text: Str) -> Bool {
  not text.is_ascii() and text.char_list().any(c => unicode.is_digit(c))
}

// A field's number is ASCII, so a code that's meant as one and isn't would never match.
pub spec fn Declaration.has_ascii_numbers(self) -> Bool {
  every code in @codes {
    code.text.is_ascii() or not code.text.char_list().any(c => unicode.is_digit(c))
  }
}

// Refuses a code that's malformed, whichever names it's for.
pub fn Declaration.check_codes(self) fails MissingError {
  claim if succeeds { @has_ascii_numbers() }

  if @codes.any(code => code.text.is_empty()) { fail MissingError { message: "a code is empty" } }
  if @codes.first_where(code => is_declaration(code.text)) is some(code) {
    fail MissingError { message: "\"{code.text}\" needs a --missing of its own" }
  }

  if @codes.first_where(code => has_digit_and_non_ascii(code.text)) is some(code) {
    hint = if lacks_comma(code.text) { ". If it's several, put a comma between codes" } else { "" }
    fail MissingError { message: "\"{code.text}\" has a digit, so all of it has to be ASCII{hint}" }
  }

  if @codes.first_where(code => lacks_comma(code.text)) is some(code) {
    fail MissingError { message: "\"{code.text}\" is several words, so put a comma between codes" }
  }
}

fn Declaration.check_names(self, names: [Text]) fails MissingError {
  for selector in @selectors {
    if not names.any(name => covers(selector, name)) {
      fail MissingError { message: "no value is named \"{selector}\"" }
    }
  }
}

// Refuses the first declaration that has a malformed code, or a name that selects no value. `names`
// are those of the whole row.
pub fn check(declarations: [Declaration], names: [Text]) fails MissingError {
  claim if succeeds {
    declarations.all(declaration => declaration.has_ascii_numbers())
  }

  for declaration in declarations {
    declaration.check_codes()
    declaration.check_names(names)
  }
}

// Returns the codes for each name.
pub fn assign(declarations: [Declaration], names: [Text]) -> List<List<Code>> {
  claim result.size == names.size

  // Each name gets all of its own codes, and no others.
  claim every index, name in names {
    texts(result[index]) == declared_for(declarations, name.bytes)
  }

  var assigned = List.filled(names.size, List<Code>())
  for done, declaration in declarations {
    invariant every index, name in names {
      texts(assigned[index]) == declared_for(declarations[..done], name.bytes)
    }

    for index, name in names {
      if declaration.is_for(name) { assigned[index].extend(declaration.codes) }
    }
  }

  assigned
}

// Returns the codes that are declared with no name.
pub fn for_every_value(declarations: [Declaration]) -> List<Code> {
  declarations.filter(each => each.selectors.is_empty()).flat_map(each => each.codes)
}

// No member of a group is left out, however many it has.
pub proof fn group_covers_each_member(stem: Str, number: Size) {
  claim selects(stem.bytes, "{stem}_{number}".bytes)
}

pub proof fn is_declared(
  declarations: [Declaration],
  declaration: Declaration,
  name: [u8],
  code: [u8],
) {
  require declarations.has(declaration),
    applies_to(declaration.argument.bytes, name),
    listed_codes(declaration.argument.bytes).has(code)

  claim declared_for(declarations, name).has(code)
}
