fn integer(width: Positive) -> Item { :value(:integer(1), width) }

fn real(notation: Notation, width: Positive, places: Count) -> Item {
  :value(:real(Real { notation, places }), width)
}

fn refusal(text: Str) -> Text {
  _ = parse(text) catch e { return "{e.position}: {e.message}" }
  "accepted"
}

test "descriptors that hold a value" {
  expect parse("(I5,I4.3,A11,L1)")
    == [integer(5), :value(:integer(3), 4), :value(:text, 11), :value(:logical, 1)]
  for notation in Notation.all {
    expect parse("({notation.letters}12.4)") == [real(notation, 12, 4)]
  }

  for notation in [Notation.exponential, :scientific, :engineering, :general] {
    expect parse("({notation.letters}12.4E3)")
      == [:value(:real(Real { notation, places: 4, exponent_digits: 3 }), 12)]
  }
}

test "repeats and nested groups" {
  expect parse("(3I2,2(I1,4(I3)))")
    == [:repeat(3, integer(2)), :group(2, [integer(1), :group(4, [integer(3)])])]
  expect parse("2(I1)") == [:group(2, [integer(1)])]
}

test "moves and modes" {
  expect parse("(X,3X,T7,TL2,TR4)")
    == [:move_right(1), :move_right(3), :move_to(7), :move_left(2), :move_right(4)]
  expect parse("(I1/:,2/)") == [integer(1), :next_line, :stop_if_done, :repeat(2, :next_line)]
  expect parse("(BN,BZ)") == [:blanks_are_zeros(false), :blanks_are_zeros(true)]
  expect parse("(SP,SS,S)") == [:shows_plus(true), :shows_plus(false), :shows_plus(false)]
  expect parse("(+2P)") == [:scale(2)]
  expect parse("(-2P,0P,1P2F5.1)")
    == [:scale(-2), :scale(0), :scale(1), :repeat(2, real(:fixed, 5, 1))]
}

test "literals keep their blanks and their case" {
  expect parse(each("('it''s, )')", "(\"it's, )\")", "(7Hit's, ))")) == [:literal("it's, )".bytes)]
}

test "a format may be written as it stands in old source code" {
  expect parse(each("1X,I12", " ( 1x, i 1 2 ) ", "(1XI12)", " 100 format (1X,\nI12)"))
    == [:move_right(1), integer(12)]
}

test "a mistake is reported with its position" {
  expect refusal("(I5") == "4: a parenthesis isn't closed"
  expect refusal("(I5))") == "5: a parenthesis has nothing to close"
  expect refusal("(A)") == "3: expected a width"
  expect refusal("(I0)") == "4: a width can't be 0"
  expect refusal("(0I1)") == "3: a count can't be 0"
  expect refusal("(F5)") == "4: expected a point and a number of digits, as in F6.1"
  expect refusal("(I2.3)") == "6: there are more digits than the width holds"
  expect refusal("(I5 2X)") == "6: expected a comma"
  expect refusal("(TR5 2X)") == "7: expected a comma"
  expect refusal("(-2I5)") == "4: only a scale factor has a sign, as in -1P"
  expect refusal("('a)") == "5: a quote isn't closed"
  expect refusal("('a\n')") == "6: a literal can't hold a line break"
  expect refusal("(9Ha)") == "4: expected 9 characters after H"
  expect refusal("(I100000001)") == "11: a number can't be above 100,000,000"
  expect refusal("(Z8)").starts_with("2: expected a descriptor")
  expect refusal("(2T5)").starts_with("3: expected a group")
  expect refusal("(".repeat(500)).ends_with("groups are nested too deeply")
}

test "a damaged format is parsed or refused" (position: u8, new_byte: Ascii?) {
  var text = copy "1 FORMAT(2(I5.2,1PE9.2E2),3X/T4,'a''b',2Hab,BZ,SP:A2)".bytes
  at = Int(position) % text.size
  if new_byte is some(byte) { text[at] = byte } else { text.truncate(at) }
  _ = refusal(text.utf8_lossy())
}

test "a continuation mark isn't taken for part of a count" {
  expect refusal("  100 FORMAT(I4,\n     1 3X,F5.1)")
    == "23: this may be a continuation mark, so remove any marks and join the lines"
}

test "no continuation mark changes what a statement means, wherever its line breaks" {
  statement = "  100 FORMAT(I4,3X,2(F5.1,A1),1PE9.2)"
  at = each(13..statement.size)
  marks = "123456789XIATS/:.,+-&$*".char_list().map(mark => "     {mark}")
  for mark in marks + "123456789".char_list().map(digit => "\t{digit}") {
    for ending in ["\n", "\r\n"] {
      expect refusal("{statement[..at]}{ending}{mark}{statement[at..]}") != "accepted"
    }
  }

  // Any other indent is just blanks.
  for indent in ["", "    ", "      "] {
    expect parse("{statement[..at]}\n{indent}{statement[at..]}") == parse(statement)
  }
}
