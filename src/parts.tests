import ./file_schema { FileLayout, LeadLayout }
import ./layout { Layout, layout_of }
import ./names

// For each line of a lead or a record, whether it holds a value.
type Shape = List<Bool> where 1 <= it.size <= 3 and it.has(true)

fn layout_with(shape: [Bool]) -> Layout {
  layout_of(shape.map(has_value => if has_value { "I2" } else { "2X" }).join("/"))
}

fn shown(kind: Str, line: Int, lines: [Text]) -> Text { "{kind} at {line}: {lines.join("|")}" }

fn Part.shown(self) -> Text {
  (kind, part) = match self {
    :lead(lead, has_records) => (if has_records { "lead" } else { "lone lead" }, lead)
    :record(record) => ("record", record)
  }

  shown(kind, part.first_line, part.lines.map(line => line.utf8_lossy()))
}

// Lists the parts, and then why reading stopped, if it did. The lead's first value is the count.
fn gathered(lead: [Bool], record: [Bool], skip: Size, lines: [Text]) -> List<Text> {
  shape = FileLayout {
    lead: LeadLayout { layout: layout_with(lead), count: "field_1" },
    record: layout_with(record),
  }

  schema = FileSchema(shape, names.numbered(shape.value_count()), [])
  var parts = Parts(skip), found = List<Text>()
  {
    for line in lines {
      if parts.add(schema, copy line.bytes) is some(part) { found.push(part.shown()) }
    }

    if parts.flush(schema) is some(part) { found.push(part.shown()) }
    parts.finish()
  } catch e {
    found.push("{e.line}: {if e.message.contains("count") { "count" } else { e.message }}")
  }

  found
}

// The lines for one lead or record, from the start of `rest`.
fn cut(shape: [Bool], rest: [Text]) -> List<Text>? {
  if rest.size >= shape.size { return copy rest[..shape.size] }
  if shape[rest.size..].has(true) or rest.all(line => line.is_blank()) { return none }
  rest + List.filled(shape.size - rest.size, "")
}

// The same list, from the rules in README.md and NOTES.md, with the whole file in view.
fn modeled(lead: [Bool], record: [Bool], skip: Size, lines: [Text]) -> List<Text> {
  var found = List<Text>(), at = skip
  while at < lines.size and lines[at..].any(line => not line.is_blank()) {
    start = at + 1
    head = cut(lead, lines[at..])
      else return found
        + ["{start}: the file ends after {lines.size - at} of this lead's {lead.size} lines"]

    count = head[lead.find(true) else panic("a shape has a value")].trim().to_int() else -1
    if count < 0 { return found + ["{start}: count"] }
    found.push(shown(if count > 0 { "lead" } else { "lone lead" }, start, head))
    at += lead.size
    for done in 0..count {
      body = cut(record, lines[min(at, lines.size)..])
        else return found + ["{start}: the file ends after {done} of {count} records in this block"]

      found.push(shown("record", at + 1, body))
      at += record.size
    }
  }

  found
}

test "every short file is cut into the blocks that its leads describe" {
  shapes: List<List<Bool>> = [[true], [true, true], [true, false], [false, true]]
  (lead, record, skip) = (each(shapes), each(shapes), each(0, 1))
  keys = ["", " 0", " 1", " 2"]
  for size in 0..=6 {
    for n in 0..4.pow(size) {
      lines = List.filled_by(size, place => "{keys[n / 4.pow(place) % 4]}")
      expect gathered(lead, record, skip, lines) == modeled(lead, record, skip, lines)
    }
  }
}

table Content | text: Str {
  empty       | ""
  blanks      | " \t"
  zero        | " 0"
  one         | " 1"
  two         | " 2"
  three       | " 3"
  negative    | "-1"
  word        | "xy"
}

test "longer files, with damaged leads, are cut as the model cuts them" (
  lead: Shape,
  record: Shape,
  contents: List<Content>,
) {
  lines = contents.map(content => "{content.text}")
  expect gathered(lead, record, 0, lines) == modeled(lead, record, 0, lines)
}
