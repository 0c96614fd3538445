// The fields of a block's lead that say how many records follow it.
import ./layout { Field }
import ./schema { Schema }

pub data CountError { message: Text }

// `offset` is the place of the field's line in the lead, from 0.
pub data LeadField { offset: Size, field: Field }

pub type Counter = number(LeadField) | range(first: LeadField, last: LeadField)

fn integers_named(lead: Schema, name: Str) -> List<LeadField> {
  var found = List<LeadField>()
  for offset, line in lead.layout.lines {
    for field in line.fields {
      if field.kind is :integer(_) and lead.names[field.index] == name {
        found.push(LeadField { offset, field })
      }
    }
  }

  found
}

// A name may have dots in it, so each pair of dots is tried.
fn ranges_named(lead: Schema, text: Str) -> List<Counter> {
  var found = List<Counter>()
  for at in 0..text.size {
    if not text.bytes[at..].starts_with("..") { continue }
    lasts = integers_named(lead, text[at + 2..])
    for first in integers_named(lead, text[..at]) {
      for last in lasts {
        if first.field.index != last.field.index { found.push(:range(first, last)) }
        if found.size > 1 { return found }
      }
    }
  }

  found
}

// Parses the argument of --count.
pub fn Counter.parse(text: Str, lead: Schema) -> Counter fails CountError {
  var meanings = integers_named(lead, text).map(field => Counter.number(field))
  if meanings.is_empty() { meanings = ranges_named(lead, text) }
  match meanings {
    [counter] => counter
    [] => fail CountError {
      message: "\"{text}\" has to name one of the lead's I fields, or two as in first..last",
    }
    else => fail CountError { message: "\"{text}\" could mean several of the lead's fields" }
  }
}
