// Why a number's cell, which is put together from its parts, can be taken apart again.
part of decimal

spec fn power_text(power: Int) -> [u8] {
  claim parsed_int(result) is some(n) and n == power by { int_reads_back(power, 0) }

  if power >= 0 { ['+'] + signed_decimal(power) } else { signed_decimal(power) }
}

spec fn joined(is_negative: Bool, whole: [u8], fraction: [u8], power: [u8]) -> [u8] {
  (if is_negative { "-".bytes } else { [] })
    + whole
    + (if fraction.is_empty() { [] } else { ['.'] + fraction })
    + (if power.is_empty() { [] } else { ['E'] + power })
}

proof fn cuts_at(before: [u8], mark: u8, after: [u8]) {
  require every c in before { c != mark }

  claim (before + [mark] + after).cut(mark) == (before, some(after))
  claim before.cut(mark) == (before, none)
}

proof fn parts_spell(number: Decimal, whole: [u8], fraction: [u8], power: [u8]) {
  require whole.size > 0, whole.all(c => c.is_digit()), fraction.all(c => c.is_digit())
  require (whole + fraction).trim_start_chars("0") == number.digits
  require (if power.is_empty() { some(0) } else { parsed_int(power) }) is some(n)
    and n - fraction.size == number.exponent

  claim spells(joined(number.is_negative, whole, fraction, power), number)

  cell = joined(number.is_negative, whole, fraction, power)
  before = joined(false, whole, fraction, [])
  prove cell.starts_with("-") == number.is_negative
  prove (cell.strip_prefix("-") else cell)
    == if power.is_empty() { before } else { before + ['E'] + power }
  cuts_at(before, 'E', power)
  prove before.cut('.').0 == whole and (before.cut('.').1 else []) == fraction
}
