// The names of a record's values, which head the columns of the CSV.
import unicode

pub data NamesError { message: Text }

fn refuse(message: Str) -> never { fail NamesError { message } }

pub fn numbered(count: Size) -> List<Text> { List.filled_by(count, index => "field_{index + 1}") }

fn checked_name(text: Str) -> Text {
  name = unicode.trim(text)
  if name.is_empty() { refuse("a name is empty") }
  if name.has('(') or name.has(')') { refuse("a group has to look like 12(temp,flag)") }
  name
}

// Splits the text at the commas that aren't in parentheses.
fn entries(text: Str) -> List<Str> {
  var found = List<Str>(), start = 0, is_in_group = false
  for at, c in text.bytes {
    if c is '(' | ')' { is_in_group = c == '(' }
    if c == ',' and not is_in_group {
      found.push(text[start..at])
      start = at + 1
    }
  }

  found.push(text[start..])
  found
}

// Parses a list of exactly `count` different names. In `year,2(temp,flag)`, the group stands for
// temp_1, flag_1, temp_2 and flag_2. A message calls what has the values `holder`.
pub fn parse(text: Str, count: Size, holder: Str = "record") -> List<Text> fails NamesError {
  claim if succeeds { result.size == count }

  var names = List<Text>()
  for entry in entries(text) {
    (before, after) = unicode.trim(entry).cut('(')
    if after?.strip_suffix(")") is some(group)
        and unicode.trim(before).to_int() is some(times)
        and times > 0 {
      stems = group.split(',').map(stem => checked_name(stem))
      for number in 1..=times {
        if names.size > count { break }
        for stem in stems { names.push("{stem}_{number}") }
      }
    } else {
      names.push(checked_name(entry))
    }
  }

  values = count.with_noun("value", "values")
  if names.size > count { refuse("there are more names than the {holder}'s {values}") }
  if names.size < count {
    refuse("the {holder} has {values}, and only {names.size} got a name")
  }

  var seen = Set<Text>()
  for name in names {
    if seen.has(name) { refuse("{name} is there twice") }
    seen.add(name)
  }

  names
}
