// All that the user has said about a file's records, or about its leads.
import printf
import ./layout { Field, Layout }
import ./missing { Code, Declaration, applies_to, declared_for, listed_codes, texts }
import ./reading { Value, read_field }

// `names` and `codes` have an entry for each value. Only `new` can make one, so its claims hold
// for every record and lead.
pub type Schema {
  pub readonly layout: Layout,
  pub readonly names: List<Text>,
  pub readonly codes: List<List<Code>>,
} where names.size == layout.value_count and codes.size == layout.value_count

pub spec fn Schema.has_own_codes(self, declarations: [Declaration]) -> Bool {
  every index, name in @names {
    texts(@codes[index]) == declared_for(declarations, name.bytes)
  }
}

pub fn Schema.new(
  take layout: Layout,
  take names: List<Text>,
  declarations: [Declaration],
) -> Schema {
  claim result.layout == old layout and result.names == old names
  claim result.has_own_codes(declarations)

  codes = missing.assign(declarations, names)
  Schema { layout, names, codes }
}

pub fn Schema.read(self, field: Field, line: [u8]) -> Value {
  read_field(field, @codes[field.index], line)
}

// A field that holds a code that --missing gave for its name never comes out as a value.
pub proof fn declared_code_is_never_a_value(
  layout: Layout,
  names: List<Text>,
  declarations: [Declaration],
  declaration: Declaration,
  field: Field,
  line: [u8],
) {
  require declarations.has(declaration), field.index < names.size
  require applies_to(declaration.argument.bytes, names[field.index].bytes)
  require listed_codes(declaration.argument.bytes).has(field.text_in(line).trim_chars(" "))

  claim if Schema(layout, names, declarations) returns schema
      and schema.read(field, line) returns value {
    value is :blank | :missing(_)
  }

  written = field.text_in(line).trim_chars(" ")
  missing.is_declared(declarations, declaration, names[field.index].bytes, written)
}

// Quotes a piece of the input so that it's safe to print.
pub fn quoted(text: [u8]) -> Text { "\"{printf.replace_control_chars(text.utf8_lossy())}\"" }

// Names a field and quotes what it holds, for a message.
pub fn Schema.describe(self, field: Field, line: [u8]) -> Text {
  unit = if field.width == 1 { "column" } else { "columns" }
  "{@names[field.index]} ({unit} {field.columns()}) {quoted(field.text_in(line))}"
}

// Adds a row for each value, which says where it lies.
pub fn Schema.explain(self, edit rows: List<List<Text>>, line_prefix: Str) {
  for number, line in @layout.lines {
    label = "{line_prefix}{number + 1}"
    for field in line.fields {
      codes = @codes[field.index].map(code => code.text).join(",")
      rows.push([@names[field.index], label, field.columns(), field.descriptor(), codes])
    }
  }
}
