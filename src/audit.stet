// The check command's report: a line for each flagged value, and then a count of each hazard.
import unicode
import ./cells { Encoding }
import ./decimal { Decimal }
import ./file_ends { FileEnds, in_file }
import ./hazards { Hazard, SplitLine, Verdict, judge }
import ./layout { Field, Line }
import ./reading { Value }
import ./records { Record }
import ./schema { Schema, quoted }

pub type Audit {
  encoding: Encoding,
  ignored: List<Hazard>,
  lists_values: Bool,
  counts: List<Size>,  // one for each of Hazard.all
  values: Size = 0,
  flagged_values: Size = 0,
}

pub fn Audit.new(encoding: Encoding, ignored: [Hazard], lists_values: Bool) -> Audit {
  Audit { encoding, ignored, lists_values, counts: List.filled(Hazard.all.size, 0) }
}

fn comparison(value: Value, word: [u8]?) -> Text {
  seen = if word is some(text) { quoted(text) } else { "nothing" }
  if value is :number(number) {
    "it's {number.text()}, and splitting gives {seen}"
  } else {
    "splitting gives {seen}"
  }
}

fn list_value(edit report: Text, line_number: Int, field: Str, value: Value, verdict: Verdict) {
  kinds = verdict.hazards.map(hazard => hazard.name).join(", ")
  report.add("line {line_number}: {field}: {kinds} ({comparison(value, verdict.word)})\n")
}

// Whether the nth word of `whole`, which is the line as the file has it, is the text of the nth
// field, and means what that field holds.
spec fn splits_right(schema: Schema, fields: [Field], line: [u8], whole: [u8]) -> Bool {
  every position, field in fields {
    whole.word_list().get(position) is some(word)
      and word == field.text_in(line).trim_chars(" ")
      and schema.read(field, line) returns _
      and match schema.read(field, line) {
        :number(number) => Decimal.parse(word) is some(seen) and seen.is_same_as(number)
        :text(_) | :logical(_) => true
        :blank | :overflow | :missing(_) | :unreadable => false
      }
  }
}

spec fn all_split_right(schema: Schema, lines: [List<u8>], first: Int, ends: FileEnds) -> Bool {
  every offset, line in lines {
    schema.layout.lines.get(offset) is some(shape)
      and splits_right(schema, shape.fields, line, in_file(line, first + offset, ends))
  }
}

spec fn Audit.has_passed(self) -> Bool { @ignored.is_empty() and @is_clean() }

// Counts one value, and the hazards that it's flagged for.
fn Audit.count_value(edit self, hazards: [Hazard]) {
  claim @ignored == old @ignored
  claim if @is_clean() { (old self).is_clean() and hazards.is_empty() }

  @values += 1
  if not hazards.is_empty() { @flagged_values += 1 }
  for hazard in hazards { @counts[Int(hazard)] += 1 }
}

fn Audit.check_values(
  edit self,
  edit report: Text,
  schema: Schema,
  fields: [Field],
  line: [u8],
  line_number: Int,
  ends: FileEnds,
) {
  spec whole = in_file(line, line_number, ends)

  claim if @has_passed() {
    (old self).has_passed() and splits_right(schema, fields, line, whole)
  }

  restored = ends.put_back(line, line_number)
  by_ascii = SplitLine(restored else line, ends.bom_size(line_number), line.size)
  blanked = by_ascii.with_spaces_blanked(@encoding)
  by_python: SplitLine? = if blanked is some(bytes) { by_ascii.with_bytes(bytes) } else { none }
  for position, field in fields {
    invariant if @has_passed() {
      (old self).has_passed() and splits_right(schema, fields[..position], line, whole)
    }

    value = schema.read(field, line)
    var verdict = judge(field, position, value, by_ascii, by_python)
    verdict.hazards.retain(hazard => not @ignored.has(hazard))
    @count_value(verdict.hazards)
    if @lists_values and not verdict.hazards.is_empty() {
      list_value(edit report, line_number, schema.describe(field, line), value, verdict)
    }
  }
}

fn Audit.check_end(edit self, edit report: Text, shape: Line, line: [u8], line_number: Int) {
  extra = shape.text_past_end(line)
  if extra.is_empty() or @ignored.has(:extra) { return }

  @counts[Int(Hazard.extra)] += 1
  if @lists_values {
    report.add("line {line_number}: {quoted(extra)} after column {shape.width}: extra\n")
  }
}

// Returns the report's lines for this record.
pub fn Audit.add(edit self, schema: Schema, record: Record, ends: FileEnds) -> Text {
  // With nothing ignored, a file only passes if splitting gets all of every record right.
  claim if @has_passed() {
    (old self).has_passed() and all_split_right(schema, record.lines, record.first_line, ends)
  }

  var report = ""
  for offset, line in record.lines {
    invariant if @has_passed() {
      (old self).has_passed()
        and all_split_right(schema, record.lines[..offset], record.first_line, ends)
    }

    shape = schema.layout.lines[offset]
    line_number = record.first_line + offset
    @check_values(edit report, schema, shape.fields, line, line_number, ends)
    @check_end(edit report, shape, line, line_number)
  }

  report
}

pub fn Audit.is_clean(self) -> Bool { @counts.all(count => count == 0) }

pub fn Audit.summary(self) -> Text {
  var rows = List<List<Text>>()
  for hazard in Hazard.all {
    count = @counts[Int(hazard)]
    if count > 0 {
      rows.push([count.with_commas(), hazard.name, hazard.meaning])
    }
  }

  "{@flagged_values.with_commas()} of {@values.with_noun("value", "values")} flagged\n{unicode.format_table(rows, [:right])}"
}
