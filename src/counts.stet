// The fields of a block's lead that say how many records follow it.
import big
import system
import unicode
import ./decimal { Decimal }
import ./layout { Field, Layout }
import ./records { DataError, Record }
import ./schema { Schema }

pub data CountError { message: Text }

// `offset` is the place of the field's line in the lead, from 0.
pub data LeadField { offset: Size, field: Field }

pub type Counter = number(LeadField) | range(first: LeadField, last: LeadField)

fn integers_named(lead: Layout, names: [Text], text: Str) -> List<LeadField> {
  name = unicode.trim(text)
  var found = List<LeadField>()
  for offset, line in lead.lines {
    for field in line.fields {
      if field.kind is :integer(_) and names[field.index] == name {
        found.push(LeadField { offset, field })
      }
    }
  }

  found
}

// A name may have dots in it, so each pair of dots is tried.
fn ranges_named(lead: Layout, names: [Text], text: Str) -> List<Counter> {
  var found = List<Counter>()
  for at in 0..text.size {
    if not text.bytes[at..].starts_with("..") { continue }
    lasts = integers_named(lead, names, text[at + 2..])
    for first in integers_named(lead, names, text[..at]) {
      for last in lasts {
        if first.field.index != last.field.index { found.push(:range(first, last)) }
        if found.size > 1 { return found }
      }
    }
  }

  found
}

// Parses the argument of --count. `names` starts with those of the lead's values.
pub fn Counter.parse(argument: Str, lead: Layout, names: [Text]) -> Counter fails CountError {
  text = unicode.trim(argument)
  var meanings = integers_named(lead, names, text).map(field => Counter.number(field))
  if meanings.is_empty() { meanings = ranges_named(lead, names, text) }
  match meanings {
    [counter] => counter
    [] => fail CountError {
      message: "\"{text}\" has to name one of the lead's I fields, or two as in first..last",
    }
    else => fail CountError { message: "\"{text}\" could mean several of the lead's fields" }
  }
}

spec fn whole_value(number: Decimal) -> Int {
  if number.is_negative {
    -value_of_digits(number.digits, 10)
  } else {
    value_of_digits(number.digits, 10)
  }
}

// The number in the field, or none if it holds anything else.
spec fn LeadField.value_in(self, schema: Schema, lead: Record) -> Int? {
  line = try lead.lines.get(@offset)
  if schema.read(@field, line) returns _ and schema.read(@field, line) is :number(number) {
    whole_value(number)
  } else {
    none
  }
}

// How many records the lead says follow it.
pub spec fn Counter.count_in(self, schema: Schema, lead: Record) -> Int? {
  match self {
    :number(only) => only.value_in(schema, lead)
    :range(first, last) =>
      (try last.value_in(schema, lead)) - (try first.value_in(schema, lead)) + 1
  }
}

// An I field may be any width, and two long serial numbers can still give a small count.
fn to_integer(number: Decimal) -> big.Integer {
  claim result.value() == whole_value(number)

  if number.digits.is_empty() { return big.Integer.from_int(0) }
  digits = number.digits.utf8() else panic("a number's digits are ASCII")
  magnitude = big.Nat.parse_decimal(digits, system.no_limit) else panic("they're all digits")
  big.Integer.from_sign_and_magnitude(number.is_negative, magnitude)
}

fn LeadField.integer_in(self, schema: Schema, lead: Record) -> big.Integer fails DataError {
  claim fails == (@value_in(schema, lead) is none)
  claim if succeeds { @value_in(schema, lead) == result.value() }

  line = lead.lines[@offset]
  state = match schema.read(@field, line) {
    :number(number) => return to_integer(number)
    :blank => "blank"
    :overflow => "overflowed"
    :missing(_) => "missing"
    :unreadable | :text(_) | :logical(_) => "unreadable"
  }

  fail DataError {
    line: lead.first_line,
    message: "the count needs {schema.describe(@field, line)}, which is {state}",
  }
}

// How far a block has come. `line` is where it starts in the input.
pub type Tally {
  pub readonly line: Int,
  pub readonly count: big.Integer,
  pub readonly done: Size = 0,
}
  claim @done <= @count.value()

pub spec fn Tally.due(self) -> Int { @count.value() - @done }

// Starts the tally of the records that follow this lead.
pub fn Tally.new(counter: Counter, schema: Schema, lead: Record) -> Tally fails DataError {
  claim succeeds == (counter.count_in(schema, lead) is some(n) and n >= 0)
  claim if succeeds {
    counter.count_in(schema, lead) == result.due()
      and result.done == 0
      and result.line == lead.first_line
  }

  count = match counter {
    :number(only) => only.integer_in(schema, lead)
    :range(first, last) => {
      start = first.integer_in(schema, lead)
      last.integer_in(schema, lead).sub(start).add_int(1)
    }
  }

  if count.negative {
    fail DataError { line: lead.first_line, message: "the count is {count}, which is negative" }
  }

  Tally { line: lead.first_line, count }
}

pub fn Tally.is_full(self) -> Bool {
  claim result == (@due() == 0)

  @count.to_int() == @done
}

pub fn Tally.add_record(edit self) {
  require not @is_full()

  @done += 1
}

pub fn Tally.progress(self) -> Text { "{@done} of {@count} records" }
