// Finds what a reader that splits each line at whitespace would get wrong.
import ./cells { Encoding }
import ./decimal { Decimal, Numeral }
import ./layout { Field }
import ./margins { Margins }
import ./reading { Value }

pub table Hazard | meaning: Str {
  touching       | "no blank separates the value from its neighbor"
  overflow       | "asterisks stand for a number that didn't fit"
  blank          | "the field is empty, so splitting skips it"
  missing        | "a missing-value code looks like a measurement"
  implied        | "an implied point, a scale factor or BZ changes the number"
  exponent       | "the exponent isn't written with E"
  split          | "a blank inside the value makes two words of it"
  shifted        | "splitting puts another word, or none, in this value's place"
  truncated      | "the line ends inside the number, so digits may be lost"
  unreadable     | "the field doesn't hold what its descriptor says"
  extra          | "the line has text past the format's last column"
}

// Python's split also splits at Unicode's spaces, and at four of ASCII's control characters.
// Returns the line with blanks over those, or none if it can't have any.
pub fn with_spaces_blanked(line: [u8], encoding: Encoding) -> List<u8>? {
  if line.all(c => c is ' '..='~') { return none }

  var blanked = copy line, at = 0
  while at < line.size {
    decoded = if encoding is :utf8 { line.decode_char(at) } else { none }
    (c, size) = decoded else (Char(line[at]), 1)
    if c.is_space() or Int(c) is 0x1c..=0x1f { blanked[at..at + size].fill(' ') }
    at += size
  }

  blanked
}

fn is_word_byte(line: [u8], at: Int) -> Bool { line.get(at) is some(c) and not c.is_space() }

// A value needn't fill its field to touch another, but it has to reach the field's edge.
fn is_touching(field: Field, line: [u8]) -> Bool {
  (is_word_byte(line, field.start - 1) and is_word_byte(line, field.start))
    or (is_word_byte(line, field.end() - 1) and is_word_byte(line, field.end()))
}

// A line may end inside a field, so a Ctrl-Z needn't be at the field's edge to touch its value.
fn touches_margin(field: Field, line: [u8], margins: Margins) -> Bool {
  (margins.has_mark and field.start == 0 and is_word_byte(line, 0))
    or (margins.ctrl_zs > 0
      and field.start < line.size <= field.end()
      and is_word_byte(line, line.size - 1))
}

// `value` is what the field holds, and `word` is what splitting gives in its place.
pub fn find_hazards(
  field: Field,
  line: [u8],
  value: Value,
  word: [u8]?,
  margins: Margins,
) -> List<Hazard> {
  // If nothing is flagged, then splitting gives this field's own characters, and they mean what
  // they seem to.
  claim if result.is_empty() { word == field.text_in(line).trim_chars(" ") }
  claim if result.is_empty() { value is :number(_) | :text(_) | :logical(_) }
  claim if result.is_empty() and value is :number(number) {
    word is some(text) and Decimal.parse(text) is some(seen) and seen.is_same_as(number)
  }

  var found = List<Hazard>()
  written = field.text_in(line).trim_chars(" ")
  is_split = written.any(c => c.is_space())
  touches = is_touching(field, line) or touches_margin(field, line, margins)
  if touches { found.push(:touching) }

  match value {
    :blank => return [:blank]
    :overflow => found.push(:overflow)
    :missing(_) => found.push(:missing)
    :unreadable => found.push(:unreadable)
    :number(number) => {
      if not is_split {
        if not (Numeral.parse(written) is some(seen) and seen.value().is_same_as(number)) {
          found.push(:implied)
        }

        if Numeral.parse(written) is not none and Decimal.parse(written) is none {
          found.push(:exponent)
        }
      }

      if field.is_cut_short(line) { found.push(:truncated) }
    }
    :text(_) | :logical(_) => {}
  }

  if is_split { found.push(:split) }
  if not touches and not is_split and word != written { found.push(:shifted) }
  found
}
