// A file is a run of records, or a run of blocks that each have a lead and then records. A row of
// the CSV has the lead's values and then the record's.
import unicode
import ./counts { CountError, Counter }
import ./layout { Field, Layout }
import ./missing { Declaration }
import ./schema { Schema }

pub data LeadLayout { layout: Layout, count: Text }  // `count` is the argument of --count

// What's known of a file before its values have names.
pub data FileLayout { lead: LeadLayout?, record: Layout }

pub fn FileLayout.lead_values(self) -> Size { @lead?.layout.value_count else 0 }

pub fn FileLayout.value_count(self) -> Size { @lead_values() + @record.value_count }

// Returns the fields, each with its place in the row as its index.
pub fn FileLayout.fields(self) -> List<Field> {
  var fields = List<Field>()
  if @lead is some(lead) { fields = lead.layout.lines.flat_map(line => line.fields) }
  for line in @record.lines {
    for field in line.fields { fields.push(Field { ..field, index: fields.size }) }
  }

  fields
}

// Refuses a --count that wouldn't fit these names for the row.
pub fn FileLayout.check_count(self, names: [Text]) fails CountError {
  if @lead is some(lead) { _ = Counter.parse(lead.count, lead.layout, names) }
}

pub data Lead { schema: Schema, counter: Counter }

fn Lead.new(take given: LeadLayout, take names: List<Text>, declarations: [Declaration]) -> Lead {
  counter = Counter.parse(given.count, given.layout, names)
  Lead { schema: Schema(take given.layout, names, declarations), counter }
}

pub data FileSchema { lead: Lead?, record: Schema }

// `names` and `declarations` cover the whole row.
pub fn FileSchema.new(
  take shape: FileLayout,
  take names: List<Text>,
  declarations: [Declaration],
) -> FileSchema {
  claim if succeeds {
    result.record.layout == old shape.record and result.record.has_own_codes(declarations)
  }

  claim if succeeds {
    if result.lead is some(found) {
      (old shape).lead?.layout == found.schema.layout
        and found.schema.names + result.record.names == old names
        and found.schema.has_own_codes(declarations)
    } else {
      (old shape).lead is none and result.record.names == old names
    }
  }

  claim if succeeds {
    declarations.all(declaration => declaration.has_ascii_numbers())
  }

  missing.check(declarations, names)
  record_names = names.split_off(shape.lead_values())
  FileLayout { lead, record } = take shape
  FileSchema {
    lead: match take lead {
      some(given) => Lead(given, names, declarations)
      none => none
    },
    record: Schema(record, record_names, declarations),
  }
}

// Returns a table of where each value lies.
pub fn FileSchema.explain(self) -> Text {
  var rows: List<List<Text>> = [["name", "line", "columns", "descriptor", "missing"]]
  if @lead is some(lead) { lead.schema.explain(edit rows, line_prefix: "L") }
  @record.explain(edit rows, line_prefix: "")
  unicode.format_table(rows, [])
}
