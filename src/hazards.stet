// Finds what a reader that splits each line at whitespace would get wrong.
import ./cells { Encoding }
import ./decimal { Decimal, Numeral }
import ./layout { Field }
import ./reading { Value }

pub table Hazard | meaning: Str {
  touching       | "no blank separates the value from its neighbor"
  overflow       | "asterisks stand for a number that didn't fit"
  blank          | "the field is empty, so splitting skips it"
  missing        | "a missing-value code looks like a measurement"
  implied        | "an implied point, a scale factor or BZ changes the number"
  exponent       | "the exponent isn't written with E"
  split          | "a blank inside the value makes two words of it"
  shifted        | "splitting puts another word, or none, in this value's place"
  truncated      | "the line ends inside the number, so digits may be lost"
  unreadable     | "the field doesn't hold what its descriptor says"
  extra          | "the line has text past the format's last column"
}

// A line as a splitting reader sees it. `in_file` also has what was dropped from the file's ends,
// and `line` is the part of it from `start` on that the format reads.
pub type SplitLine { in_file: [u8], start: Size, line: [u8], words: List<[u8]> }

pub fn SplitLine.new(in_file: [u8], start: Size, size: Size) -> SplitLine {
  SplitLine { in_file, start, line: in_file[start..start + size], words: in_file.words().list() }
}

// Python's split also splits at Unicode's spaces, and at four of ASCII's control characters.
// Returns the file's line with blanks over those, or none if it has none.
pub fn SplitLine.with_spaces_blanked(self, encoding: Encoding) -> List<u8>? {
  if @line.all(c => c is ' '..='~') { return none }

  var blanked = copy @in_file, at = 0
  while at < @in_file.size {
    decoded = if encoding is :utf8 { @in_file.decode_char(at) } else { none }
    (c, size) = decoded else (Char(@in_file[at]), 1)
    if c.is_space() or Int(c) is 0x1c..=0x1f { blanked[at..at + size].fill(' ') }
    at += size
  }

  if blanked == @in_file { none } else { blanked }
}

// Splits the bytes that `with_spaces_blanked` returned, in place of the file's own.
pub fn SplitLine.with_bytes(self, bytes: [u8]) -> SplitLine {
  from bytes

  SplitLine(bytes, @start, @line.size)
}

fn SplitLine.is_word_byte(self, at: Int) -> Bool {
  @in_file.get(@start + at) is some(c) and not c.is_space()
}

// Whether one word has the bytes on both sides of this place in the line.
fn SplitLine.is_inside_word(self, at: Int) -> Bool { @is_word_byte(at - 1) and @is_word_byte(at) }

// A value needn't fill its field to touch another, but it has to reach the field's edge, or the end
// of a line that stops inside the field.
fn SplitLine.is_touching(self, field: Field) -> Bool {
  @is_inside_word(field.start) or @is_inside_word(min(field.end(), @line.size))
}

// `value` is what the field holds, and `word` is what splitting gives in its place.
fn find_hazards(field: Field, split: SplitLine, value: Value, word: [u8]?) -> List<Hazard> {
  // If nothing is flagged, then splitting gives this field's own characters, and they mean what
  // they seem to.
  claim if result.is_empty() { word == field.text_in(split.line).trim_chars(" ") }
  claim if result.is_empty() { value is :number(_) | :text(_) | :logical(_) }
  claim if result.is_empty() and value is :number(number) {
    word is some(text) and Decimal.parse(text) is some(seen) and seen.is_same_as(number)
  }

  var found = List<Hazard>()
  written = field.text_in(split.line).trim_chars(" ")
  is_split = written.any(c => c.is_space())
  touches = split.is_touching(field)
  if touches { found.push(:touching) }

  match value {
    :blank => return [:blank]
    :overflow => found.push(:overflow)
    :missing(_) => found.push(:missing)
    :unreadable => found.push(:unreadable)
    :number(number) => {
      if not is_split {
        numeral = Numeral.parse(written)
        if not (numeral is some(seen) and seen.value().is_same_as(number)) { found.push(:implied) }
        if numeral is not none and Decimal.parse(written) is none { found.push(:exponent) }
      }

      if field.is_cut_short(split.line) { found.push(:truncated) }
    }
    :text(_) | :logical(_) => {}
  }

  if is_split { found.push(:split) }
  if not touches and not is_split and word != written { found.push(:shifted) }
  found
}

// `word` is what splitting gives in a value's place.
pub data Verdict { word: [u8]?, hazards: List<Hazard> }

// Judges the value that's at `position` in its line. `by_python` is none if Python splits the line
// just as a reader that only knows ASCII's blanks does.
pub inline fn judge(
  field: Field,
  position: Size,
  value: Value,
  by_ascii: SplitLine,
  by_python: SplitLine?,
) -> Verdict {
  var word = by_ascii.words.get(position)
  var hazards = find_hazards(field, by_ascii, value, word)

  // Python may get a word wrong that the other reader gets right.
  if by_python is some(split) and word == field.text_in(by_ascii.line).trim_chars(" ") {
    word = split.words.get(position)
    for hazard in find_hazards(field, split, value, word) { hazards.push_unique(hazard) }
  }

  Verdict { word, hazards }
}
