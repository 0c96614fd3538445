import ./descriptors

fn layout_of(format: Str, values: Positive? = none) -> Layout {
  Layout(descriptors.parse(format), values)
}

// Shows the fields' columns, with a slash between lines.
fn columns(layout: Layout) -> Text {
  layout.lines.map(line => line.fields.map(field => field.columns()).join(" ")).join("/")
}

test "fields follow each other, through repeats and nested groups" {
  expect columns(layout_of("(A3,2I2)")) == "1-3 4-5 6-7"
  expect columns(layout_of("(2(I2,2(1X,A1)),L1)")) == "1-2 4 6 7-8 10 12 13"
}

test "moves and literals skip columns" {
  expect columns(layout_of("(T10,I2,TL4,I1,TR3,I1,'ab',I1,TL99,I1)")) == "10-11 8 12 15 1"
  expect layout_of("(I2,8X,T1,I1)").lines[0].width == 10
}

test "each slash moves to the next line, even at the end" {
  expect columns(layout_of("(I2/I3,2/I4)")) == "1-2/1-3//1-4"
  expect columns(layout_of("(2(I2/))")) == "1-2/1-2/"
  expect columns(layout_of("(2(I2:/))")) == "1-2/1-2"
}

test "a format that runs out goes back to its last outer group" {
  expect columns(layout_of("(2I2)", 5)) == "1-2 3-4/1-2 3-4/1-2"
  expect columns(layout_of("(A4,2I1)", 5)) == "1-4 5 6/1-4 5"
  expect columns(layout_of("(A4/(2I1))", 6)) == "1-4/1 2/1 2/1"
  expect columns(layout_of("(A4,(I3),2(I1,(I2)),L1)", 12))
    == "1-4 5-7 8 9-10 11 12-13 14/1 2-3 4 5-6 7"
}

test "a record with fewer values stops at the first descriptor that it doesn't need" {
  expect columns(layout_of("(3I2/I2)", 2)) == "1-2 3-4"
  expect columns(layout_of("(3I2/I2)", 3)) == "1-2 3-4 5-6/"
}

test "modes last across groups, lines and a return to the start" {
  layout = layout_of("(F4.1,(BZ,2P)/(F4.1,BN,I2.2))", 4)
  expect layout.lines.flat_map(line => line.fields.map(field => field.descriptor()))
    == ["F4.1", "BZ,2PF4.1", "I2.2", "2PF4.1"]
}

test "a format that can't describe a record is refused" {
  expect layout_of(each("", "()", "(3X/'a')")) fails LayoutError.no_values
  expect layout_of("(I1,2(1X))", 2) fails LayoutError.nothing_to_repeat
  expect layout_of("(99999999(99999999(99999999I1)))") fails LayoutError.too_many_steps
  expect layout_of("(I1,99999999(99999999()))") fails LayoutError.too_many_steps
  expect layout_of("(2(A60000000/))") fails LayoutError.too_many_columns
}

type Small = Int where 1 <= it <= 4
type Piece = value(Small) | skip(Small) | back(Small) | tab(Small) | slash | open(Small) | close

// The model writes the groups out in full, and then follows the format with a line and a column.
test "matches a simple model" (pieces: List<Piece>) {
  var format = "(I1,", flat: List<Piece> = [:value(1)], groups = List<(Int, Int)>()
  for piece in pieces + [:close, :close, :close] {
    if piece is :open(_) and groups.size == 3 or piece is :close and groups.is_empty() { continue }
    format += match piece {
      :value(n) => "I{n},"
      :skip(n) => "{n}X,"
      :back(n) => "TL{n},"
      :tab(n) => "T{n},"
      :slash => "/"
      :open(n) => "{n}("
      :close => "),"
    }

    if piece is :open(n) {
      groups.push((flat.size, n))
    } else if piece is :close and groups.pop() is some((from, times)) {
      body = copy flat[from..]
      for _ in 1..times { flat.extend(body) }
    } else {
      flat.push(piece)
    }
  }

  var expected = List<(Int, Int, Int)>(), line = 0, column = 1
  for piece in flat {
    if piece is :value(n) { expected.push((line, column, n)) }
    if piece is :slash { line += 1 }
    column = match piece {
      :value(n) | :skip(n) => column + n
      :back(n) => max(column - n, 1)
      :tab(n) => n
      else => 1
    }
  }

  layout = layout_of("{format})")
  var found = List<(Int, Int, Int)>()
  for number, each_line in layout.lines {
    for field in each_line.fields {
      expect field.index == found.size
      found.push((number, field.start + 1, field.width))
    }
  }

  expect found == expected
  expect (layout.lines.size, layout.value_count) == (line + 1, expected.size)
}
