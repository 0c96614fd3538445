// The check command's report: a line for each flagged value, and then a count of each hazard.
import unicode
import ./hazards { Hazard, find_hazards }
import ./reading { Value }
import ./records { Record }
import ./schema { Schema, quoted }

pub type Audit {
  ignored: List<Hazard>,
  lists_values: Bool,
  counts: List<Size>,  // one for each of Hazard.all
  values: Size = 0,
  flagged_values: Size = 0,
}

pub fn Audit.new(ignored: [Hazard], lists_values: Bool) -> Audit {
  Audit { ignored, lists_values, counts: List.filled(Hazard.all.size, 0) }
}

fn comparison(value: Value, word: [u8]?) -> Text {
  seen = if word is some(text) { quoted(text) } else { "nothing" }
  if value is :number(number) {
    "it's {number.text()}, and splitting gives {seen}"
  } else {
    "splitting gives {seen}"
  }
}

// Returns the report's lines for this record.
pub fn Audit.add(edit self, schema: Schema, record: Record) -> Text {
  var report = ""
  for offset, line in record.lines {
    shape = schema.layout.lines[offset]
    line_number = record.first_line + offset
    words = line.words().list()
    for position, field in shape.fields {
      value = schema.read(field, line)
      word = words.get(position)
      var found = find_hazards(field, line, value, word)
      found.retain(hazard => not @ignored.has(hazard))
      @values += 1
      if found.is_empty() { continue }

      @flagged_values += 1
      for hazard in found { @counts[Int(hazard)] += 1 }
      if @lists_values {
        kinds = found.map(hazard => hazard.name).join(", ")
        report.add(
          "line {line_number}: {schema.describe(field, line)}: {kinds} ({comparison(value, word)})\n"
        )
      }
    }

    extra = shape.text_past_end(line)
    if not extra.is_empty() and not @ignored.has(:extra) {
      @counts[Int(Hazard.extra)] += 1
      if @lists_values {
        report.add("line {line_number}: {quoted(extra)} after column {shape.width}: extra\n")
      }
    }
  }

  report
}

pub fn Audit.is_clean(self) -> Bool { @counts.all(count => count == 0) }

pub fn Audit.summary(self) -> Text {
  var rows = List<List<Text>>()
  for hazard in Hazard.all {
    count = @counts[Int(hazard)]
    if count > 0 {
      rows.push([count.with_commas(), hazard.name, hazard.meaning])
    }
  }

  "{@flagged_values.with_commas()} of {@values.with_noun("value", "values")} flagged\n{unicode.format_table(rows, [:right])}"
}
