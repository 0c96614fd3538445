// Missing-value codes, and the columns that they're declared for.
import ./decimal { Decimal, Numeral }

pub data MissingError { message: Text }

// A code needn't be a number, since some files use M or NaN.
pub data Code { text: Text, number: Decimal?, has_point: Bool }

pub fn Code.new(text: Str) -> Code {
  Code { text, number: Numeral.parse(text)?.value(), has_point: text.has('.') }
}

// `written` is a field without the blanks around it, and `value` is its number under the format.
// Documentation quotes either one, so under F5.1 the field -9999 matches both -9999 and -999.9.
// But -99.0 means just that value, and doesn't match the field -99, which is -9.9.
pub fn Code.matches(self, written: [u8], value: Decimal?) -> Bool {
  if written == @text.bytes { return true }
  number = @number else return false
  if value is some(meant) and meant.is_same_as(number) { return true }
  numeral = Numeral.parse(written) else return false
  (numeral.fraction is not none or not @has_point) and numeral.value().is_same_as(number)
}

// A group's name, such as temp, covers temp_1, temp_2 and so on.
fn covers(selector: Str, name: Str) -> Bool {
  name == selector
    or (name.cut_last('_') is (stem, some(number))
      and stem == selector
      and number.to_u64() is not none)
}

// Returns the codes for each name. A declaration is `CODE,…` for all of them, or `NAME,…=CODE,…`.
pub fn assign(declarations: [Text], names: [Text]) -> List<List<Code>> fails MissingError {
  claim if succeeds { result.size == names.size }

  var assigned = List.filled(names.size, List<Code>())
  for declaration in declarations {
    (before, after) = declaration.cut('=')
    codes = (after else before).split(',').map(text => Code(text.trim()))
    if codes.any(code => code.text.is_empty()) { fail MissingError { message: "a code is empty" } }

    selectors: List<Str> = if after is none {
      []
    } else {
      before.split(',').map(name => name.trim())
    }

    if selectors.first_where(selector => not names.any(name => covers(selector, name)))
        is some(unknown) {
      fail MissingError { message: "no value is named \"{unknown}\"" }
    }

    for index, name in names {
      if after is none or selectors.any(selector => covers(selector, name)) {
        assigned[index].extend(codes)
      }
    }
  }

  assigned
}
