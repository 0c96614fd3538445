// A file is a run of records, or a run of blocks that each have a lead and then records. A row of
// the CSV has the lead's values and then the record's.
import unicode
import ./counts { Counter }
import ./layout { Field, Layout }
import ./missing { Declaration, declared_for, texts }
import ./schema { Schema }

pub data LeadLayout { layout: Layout, count: Text }  // `count` is the argument of --count

// What's known of a file before its values have names.
pub data FileLayout { lead: LeadLayout?, record: Layout }

pub fn FileLayout.lead_values(self) -> Size { @lead?.layout.value_count else 0 }

pub fn FileLayout.value_count(self) -> Size { @lead_values() + @record.value_count }

// Returns the fields, each with its place in the row as its index.
pub fn FileLayout.fields(self) -> List<Field> {
  var fields = List<Field>()
  if @lead is some(lead) { fields = lead.layout.lines.flat_map(line => line.fields) }
  for line in @record.lines {
    for field in line.fields { fields.push(Field { ..field, index: fields.size }) }
  }

  fields
}

pub data Lead { schema: Schema, counter: Counter }

pub data FileSchema { lead: Lead?, record: Schema }

spec fn has_own_codes(schema: Schema, declarations: [Declaration]) -> Bool {
  every index, name in schema.names {
    texts(schema.codes[index]) == declared_for(declarations, name.bytes)
  }
}

// `names` and `declarations` cover the whole row.
pub fn FileSchema.new(
  take shape: FileLayout,
  take names: List<Text>,
  declarations: [Declaration],
) -> FileSchema {
  claim if succeeds {
    result.record.layout == old shape.record and has_own_codes(result.record, declarations)
  }

  claim if succeeds {
    if result.lead is some(found) {
      (old shape).lead?.layout == found.schema.layout
        and found.schema.names + result.record.names == old names
        and has_own_codes(found.schema, declarations)
    } else {
      (old shape).lead is none and result.record.names == old names
    }
  }

  FileLayout { lead, record } = take shape
  given = take lead
    else return FileSchema { lead: none, record: Schema(record, names, declarations) }

  var codes = missing.assign(declarations, names)
  size = given.layout.value_count
  rest = Schema { layout: record, names: names.split_off(size), codes: codes.split_off(size) }
  schema = Schema { layout: given.layout, names, codes }
  counter = Counter.parse(given.count, schema)
  FileSchema { lead: Lead { schema, counter }, record: rest }
}

// Returns a table of where each value lies.
pub fn FileSchema.explain(self) -> Text {
  var rows: List<List<Text>> = [["name", "line", "columns", "descriptor", "missing"]]
  if @lead is some(lead) { lead.schema.explain(edit rows, line_prefix: "L") }
  @record.explain(edit rows, line_prefix: "")
  unicode.format_table(rows, [])
}
