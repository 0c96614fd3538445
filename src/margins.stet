// What reading drops from a file's two ends: its opening byte-order mark and its final Ctrl-Zs.
// They take no column, but a reader that splits lines at whitespace sees them.

// What was dropped before and after one line.
pub data Margins { has_mark: Bool = false, ctrl_zs: Size = 0 }

// The line as the file has it.
pub spec fn in_file(line: [u8], margins: Margins) -> [u8] {
  (if margins.has_mark { "\u{feff}".bytes } else { [] })
    + line
    + repeated_byte(0x1a, margins.ctrl_zs)
}

// Returns none if nothing was dropped, so that the other lines aren't copied.
pub fn Margins.around(self, line: [u8]) -> List<u8>? {
  claim (result else line) == in_file(line, self)

  if not @has_mark and @ctrl_zs == 0 { return none }

  var whole = concat([if @has_mark { "\u{feff}" } else { "" }, line])
  whole.grow_by(@ctrl_zs, 0x1a)
  whole
}

// What was dropped from the file, as far as it has been read.
pub data FileEnds { lines_read: Size = 0, has_mark: Bool = false, ctrl_zs: Size = 0 }

pub fn FileEnds.margins_of(self, line_number: Int) -> Margins {
  Margins {
    has_mark: @has_mark and line_number == 1,
    ctrl_zs: if line_number == @lines_read { @ctrl_zs } else { 0 },
  }
}
