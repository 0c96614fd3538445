// Missing-value codes, and the columns that they're declared for.
import unicode
import ./decimal { Decimal, Numeral }

pub data MissingError { message: Text }

// A code needn't be a number, since some files use M or NaN.
pub type Code {
  pub readonly text: Text,
  pub readonly number: Decimal?,
  pub readonly has_point: Bool,
}
  // It's a number if Fortran would read one, as it does 1D20. Nothing is implied in it.
  claim if Numeral.parse(@text) is some(numeral) {
    @number == numeral.value(0, 0)
  } else {
    @number is none
  }
  claim @has_point == @text.bytes.has('.')

pub fn Code.new(text: Str) -> Code {
  claim result.text == text

  Code { text, number: Numeral.parse(text)?.value(), has_point: text.has('.') }
}

pub spec fn Code.is_value_of(self, value: Decimal?) -> Bool {
  @number is some(declared) and value is some(meant) and meant.is_same_as(declared)
}

// Whether the characters are another spelling of the code, as -9999. and -09999 are of -9999.
pub spec fn Code.is_spelled_by(self, written: [u8]) -> Bool {
  Numeral.parse(written) is some(numeral)
    and @is_value_of(numeral.value(0, 0))
    and (numeral.fraction is not none or not @has_point)
}

// `written` is a field without the blanks around it, and `value` is its number under the format.
// Documentation quotes either one, so under F5.1 the field -9999 matches both -9999 and -999.9.
// But -99.0 means just that value, and doesn't match the field -99, which is -9.9.
pub fn Code.matches(self, written: [u8], value: Decimal?) -> Bool {
  claim result == (written == @text.bytes or @is_value_of(value) or @is_spelled_by(written))

  if written == @text.bytes { return true }
  number = @number else return false
  if value is some(meant) and meant.is_same_as(number) { return true }
  numeral = Numeral.parse(written) else return false
  (numeral.fraction is not none or not @has_point) and numeral.value().is_same_as(number)
}

// A group's name, such as temp, covers temp_1, temp_2 and so on.
pub spec fn selects(selector: [u8], name: [u8]) -> Bool {
  name == selector
    or (name.strip_prefix(selector + ['_']) is some(number)
      and number.size > 0
      and number.all(c => c.is_digit())
      and value_of_digits(number, 10) < 1 << 64)
}

// A name or a code, without the spaces around it.
pub spec fn trimmed(item: [u8]) -> [u8] {
  if item.size <= Size.max_items() and item.utf8() is some(text) {
    unicode.trim(text).bytes
  } else {
    item
  }
}

pub spec fn applies_to(declaration: [u8], name: [u8]) -> Bool {
  not declaration.has('=')
    or declaration.cut('=').0.parts(',').any(selector => selects(trimmed(selector), name))
}

pub spec fn listed_codes(declaration: [u8]) -> List<List<u8>> {
  (declaration.cut('=').1 else declaration).parts(',').map(code => trimmed(code))
}

// The codes that are declared for a name, in the order given.
pub spec fn declared_for(declarations: [Text], name: [u8]) -> List<List<u8>> {
  declarations.flat_map(declaration => if applies_to(declaration.bytes, name) {
    listed_codes(declaration.bytes)
  } else {
    []
  })
}

pub spec fn texts(codes: [Code]) -> List<List<u8>> { codes.map(code => code.text.bytes) }

fn covers(selector: Str, name: Str) -> Bool {
  claim result == selects(selector.bytes, name.bytes)

  name == selector
    or (name.cut_last('_') is (stem, some(number))
      and stem == selector
      and number.to_u64() is not none)
}

// In `t=-99,rain=-9`, the last part is meant for rain, and isn't a code for t. But === may be one.
fn is_declaration(text: Str) -> Bool { text.has('=') and text.bytes.any(c => c != '=') }

// `-99 -9` is meant as two codes, and would match neither. But NO DATA is one.
fn lacks_comma(text: Str) -> Bool {
  words = unicode.words(text)
  words.size > 1 and words.any(word => Numeral.parse(word) is not none)
}

// A paper prints -9999 with Unicode's minus sign. But a dash by itself may be a code.
fn has_digit_and_non_ascii(text: Str) -> Bool {
  not text.is_ascii() and text.char_list().any(c => unicode.is_digit(c))
}

// Returns the codes that a declaration lists, whichever names they're for.
pub fn codes_in(declaration: Str) -> List<Code> fails MissingError {
  claim if succeeds { texts(result) == listed_codes(declaration.bytes) }

  // A field's number is ASCII, so a code that's meant as one and isn't would never match.
  claim if succeeds {
    every code in result {
      code.text.is_ascii() or not code.text.char_list().any(c => unicode.is_digit(c))
    }
  }

  codes = (declaration.cut('=').1 else declaration).split(',').map(text => Code(unicode.trim(text)))
  if codes.any(code => code.text.is_empty()) { fail MissingError { message: "a code is empty" } }
  if codes.first_where(code => is_declaration(code.text)) is some(code) {
    fail MissingError { message: "\"{code.text}\" needs a --missing of its own" }
  }

  if codes.first_where(code => has_digit_and_non_ascii(code.text)) is some(code) {
    hint = if lacks_comma(code.text) { ". If it's several, put a comma between codes" } else { "" }
    fail MissingError { message: "\"{code.text}\" has a digit, so all of it has to be ASCII{hint}" }
  }

  if codes.first_where(code => lacks_comma(code.text)) is some(code) {
    fail MissingError { message: "\"{code.text}\" is several words, so put a comma between codes" }
  }

  codes
}

// Returns the codes for each name. A declaration is `CODE,…` for all of them, or `NAME,…=CODE,…`.
pub fn assign(declarations: [Text], names: [Text]) -> List<List<Code>> fails MissingError {
  claim if succeeds { result.size == names.size }

  // Each name gets all of its own codes, and no others.
  claim if succeeds {
    every index, name in names {
      texts(result[index]) == declared_for(declarations, name.bytes)
    }
  }

  var assigned = List.filled(names.size, List<Code>())
  for done, declaration in declarations {
    invariant assigned.size == names.size
    invariant every index, name in names {
      texts(assigned[index]) == declared_for(declarations[..done], name.bytes)
    }

    codes = codes_in(declaration)
    (before, after) = declaration.cut('=')
    selectors: List<Str> = if after is none {
      []
    } else {
      before.split(',').map(name => unicode.trim(name))
    }

    if selectors.first_where(selector => not names.any(name => covers(selector, name)))
        is some(unknown) {
      fail MissingError { message: "no value is named \"{unknown}\"" }
    }

    spec earlier = assigned
    for index, name in names {
      invariant assigned.size == names.size
      invariant every at in index..names.size { assigned[at] == earlier[at] }
      invariant every at in 0..index {
        texts(assigned[at]) == declared_for(declarations[..done + 1], names[at].bytes)
      }

      prove applies_to(declaration.bytes, name.bytes)
        == (after is none or selectors.any(selector => covers(selector, name)))
      if after is none or selectors.any(selector => covers(selector, name)) {
        assigned[index].extend(codes)
      }
    }
  }

  assigned
}

// The names and the spaces around the codes needn't be ASCII.
pub fn has_ascii_codes(declaration: Str) -> Bool {
  (declaration.cut('=').1 else declaration).split(',').all(code => unicode.trim(code).is_ascii())
}

// Returns the codes that are declared with no name.
pub fn for_every_value(declarations: [Text]) -> List<Code> fails MissingError {
  assign(declarations.filter(declaration => not declaration.has('=')), ["any"])[0]
}

// No member of a group is left out, however many it has.
pub proof fn group_covers_each_member(stem: Str, number: Size) {
  claim selects(stem.bytes, "{stem}_{number}".bytes)
}

pub proof fn is_declared(declarations: [Text], declaration: Text, name: [u8], code: [u8]) {
  require declarations.has(declaration),
    applies_to(declaration.bytes, name),
    listed_codes(declaration.bytes).has(code)

  claim declared_for(declarations, name).has(code)
}
