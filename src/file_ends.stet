// All that happens to the byte-order mark (BOM) that may open a file, and to the Ctrl-Zs that may
// end one. At the file's two ends they're dropped and take no column, but check puts them back,
// since a reader that splits at whitespace sees them. Anywhere else they're strays. A stray is
// data, unless it starts a line that has a field, where reading stops and writing is refused.
import io
import ./layout { Line }

const bom = "\u{feff}"
const ctrl_z = "\u{1a}"
const ctrl_z_set = ascii_set(ctrl_z)

// What was dropped from the file, as far as it has been read.
pub data FileEnds { lines_read: Size = 0, has_bom: Bool = false, ctrl_zs: Size = 0 }

// Returns how many bytes were dropped before this line.
pub fn FileEnds.bom_size(self, line_number: Int) -> Size {
  if @has_bom and line_number == 1 { bom.size } else { 0 }
}

// It looks at one byte at a time, so that it never waits for input past a short first line.
fn is_at_bom(edit input: io.Reader) -> Bool {
  for at, byte in bom.bytes {
    if input.fill(at + 1) <= at or input.buffered()[at] != byte { return false }
  }

  true
}

// Reads the next line without the opening BOM or the final Ctrl-Zs, and notes what it dropped.
pub fn FileEnds.read_line(edit self, edit input: io.Reader) -> List<u8>? {
  if @lines_read == 0 { @has_bom = is_at_bom(edit input) }
  start = input.position() + @bom_size(@lines_read + 1)
  var line = try input.read_line()  // This drops the opening BOM and the line's ending.
  @lines_read += 1
  has_ending = input.position() > start + line.size
  if has_ending { return line }

  // Only the file's last line can lack an ending. Ctrl-Zs by themselves don't make a line.
  @ctrl_zs = line.size - line.trim_end_chars(ctrl_z_set).size
  line.truncate(line.size - @ctrl_zs)
  if line.is_empty() and @bom_size(@lines_read) == 0 { none } else { line }
}

// The line as the file has it.
pub spec fn in_file(line: [u8], line_number: Int, ends: FileEnds) -> [u8] {
  (if ends.has_bom and line_number == 1 { "\u{feff}".bytes } else { [] })
    + line
    + repeated_byte(0x1a, if line_number == ends.lines_read { ends.ctrl_zs } else { 0 })
}

// Returns none if the line lost nothing, so that most lines aren't copied.
pub fn FileEnds.put_back(self, line: [u8], line_number: Int) -> List<u8>? {
  claim (result else line) == in_file(line, line_number, self)

  before = bom.bytes[..@bom_size(line_number)]
  ctrl_zs = if line_number == @lines_read { @ctrl_zs } else { 0 }
  if before.is_empty() and ctrl_zs == 0 { return none }

  var restored = concat([before, line])
  restored.grow_by(ctrl_zs, ctrl_z[0])
  restored
}

// Whether a line has values, and starts with what ends or begins a file.
pub spec fn is_join(shape: Line, line: [u8]) -> Bool {
  shape.fields.size > 0 and (line.starts_with([0x1a]) or line.starts_with([0xef, 0xbb, 0xbf]))
}

// Names what joining two files left at the start of the line, if it would shift a field.
fn stray_at_start(shape: Line, line: [u8]) -> Str? {
  if shape.fields.is_empty() { return none }
  if line.starts_with(ctrl_z) { return "a Ctrl-Z" }
  if line.starts_with(bom) { return "a byte-order mark" }
  none
}

// Returns why reading has to stop at the start of this line, if it does.
pub fn problem_reading(shape: Line, line: [u8]) -> Text? {
  stray = try stray_at_start(shape, line)
  "the line starts with {stray}, as if two files were joined here, so remove it"
}

// Returns why the start of this line wouldn't read back, if it wouldn't.
pub fn problem_writing(shape: Line, line: [u8], is_first_line: Bool) -> Text? {
  if is_first_line and line.starts_with(bom) {
    return "the record would start with a byte-order mark, which reading drops"
  }

  stray = try stray_at_start(shape, line)
  "a line would start with {stray}, at which reading stops"
}
