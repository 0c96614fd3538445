import ./descriptors

pub fn layout_of(format: Str, values: Positive? = none) -> Layout {
  Layout(descriptors.parse(format), values)
}

pub fn first_field(format: Str) -> Field { layout_of(format).lines[0].fields[0] }

// Shows the fields' columns, with a slash between lines.
fn columns(layout: Layout) -> Text {
  layout.lines.map(line => line.fields.map(field => field.columns()).join(" ")).join("/")
}

test "fields follow each other, through repeats and nested groups" {
  expect columns(layout_of("(A3,2I2)")) == "1-3 4-5 6-7"
  expect columns(layout_of("(2(I2,2(1X,A1)),L1)")) == "1-2 4 6 7-8 10 12 13"
}

test "moves and literals skip columns" {
  expect columns(layout_of("(T10,I2,TL4,I1,TR3,I1,'ab',I1,TL99,I1)")) == "10-11 8 12 15 1"
  expect layout_of("(I2,8X,T1,I1)").lines[0].width == 10
}

test "each slash moves to the next line, even at the end" {
  expect columns(layout_of("(I2/I3,2/I4)")) == "1-2/1-3//1-4"
  expect columns(layout_of("(2(I2/))")) == "1-2/1-2/"
  expect columns(layout_of("(2(I2:/))")) == "1-2/1-2"
}

test "a format that runs out goes back to its last outer group" {
  expect columns(layout_of("(2I2)", 5)) == "1-2 3-4/1-2 3-4/1-2"
  expect columns(layout_of("(A4,2I1)", 5)) == "1-4 5 6/1-4 5"
  expect columns(layout_of("(A4/(2I1))", 6)) == "1-4/1 2/1 2/1"
  expect columns(layout_of("(A4,(I3),2(I1,(I2)),L1)", 12))
    == "1-4 5-7 8 9-10 11 12-13 14/1 2-3 4 5-6 7"
}

test "a record with fewer values stops at the first descriptor that it doesn't need" {
  expect columns(layout_of("(3I2/I2)", 2)) == "1-2 3-4"
  expect columns(layout_of("(3I2/I2)", 3)) == "1-2 3-4 5-6/"
}

test "modes last across groups, lines and a return to the start" {
  layout = layout_of("(F4.1,(BZ,2P)/(F4.1,BN,I2.2))", 4)
  expect layout.lines.flat_map(line => line.fields.map(field => field.descriptor()))
    == ["F4.1", "BZ,2PF4.1", "I2.2", "2PF4.1"]
}

test "a field is described as a format would give it" {
  format = each("I5", "BZ,I5.3", "-1PES12.4E3", "BZ,2PD9.2", "A8", "L2")
  expect layout_of(format).lines[0].fields[0].descriptor() == format
}

test "a format that can't describe a record is refused" {
  expect layout_of(each("", "()", "(3X/'a')")) fails LayoutError.no_values
  expect layout_of("(I1,2(1X))", 2) fails LayoutError.nothing_to_repeat
  expect layout_of("(99999999(99999999(99999999I1)))") fails LayoutError.too_many_steps
  expect layout_of("(I1,99999999(99999999()))") fails LayoutError.too_many_steps
  expect layout_of("(2(A60000000/))") fails LayoutError.too_many_columns
}

type Small = Int where 1 <= it <= 4
type Scale = Int where -2 <= it <= 2
type Wanted = Int where 1 <= it <= 30

type Piece =
  | value(Small)
  | values(times: Small, width: Small)
  | skip(Small)
  | right(Small)
  | back(Small)
  | tab(Small)
  | literal(Small)
  | slashes(Small)
  | colon
  | scale(Scale)
  | zeros(Bool)
  | plus(Bool)
  | open(Small)
  | close

fn Piece.spelled(self) -> Text {
  match self {
    :value(n) => "I{n},"
    :values(times, n) => "{times}F{n}.1,"
    :skip(n) => "{n}X,"
    :right(n) => "TR{n},"
    :back(n) => "TL{n},"
    :tab(n) => "T{n},"
    :literal(n) => "'{"x".repeat(n)}',"
    :slashes(n) => if n == 1 { "/" } else { "{n}/" }
    :colon => ":"
    :scale(k) => "{k}P,"
    :zeros(is_on) => if is_on { "BZ," } else { "BN," }
    :plus(is_on) => if is_on { "SP," } else { "SS," }
    :open(n) => "{n}("
    :close => "),"
  }
}

// `flat` is the format with its repeats written out, and `restart` is where in it the last outer
// group begins.
data Unrolled { format: Text, flat: List<Piece> = [], restart: Int = 0 }

fn unroll(pieces: List<Piece>) -> Unrolled {
  var out = Unrolled { format: "(" }, groups = List<(Int, Int)>()
  for piece in pieces + [:close, :close, :close] {
    if piece is :open(_) and groups.size == 3 or piece is :close and groups.is_empty() { continue }
    out.format += piece.spelled()
    if piece is :open(n) {
      if groups.is_empty() { out.restart = out.flat.size }
      groups.push((out.flat.size, n))
    } else if piece is :close and groups.pop() is some((from, times)) {
      body = copy out.flat[from..]
      for _ in 1..times { out.flat.extend(body) }
    } else if piece is :values(times, width) {
      out.flat.grow_by(times, :value(width))
    } else {
      out.flat.push(piece)
    }
  }

  out.format += ")"
  out
}

// A value's line from 0, its column from 1, its width and its modes.
type Place = (Int, Int, Int, Modes)

// Follows the format as Fortran does for a READ of `wanted` values. Returns where they are, and how
// many lines it takes.
fn follow(format: Unrolled, wanted: Int) -> (List<Place>, Int) {
  var places = List<Place>(), at = 0, line = 0, column = 1, modes = Modes {}
  loop {
    next = format.flat.get(at)
    if places.size == wanted and next is none | some(:value(_) | :colon) { break }

    at += 1
    match next {
      none => (at, line, column) = (format.restart, line + 1, 1)
      some(:value(n)) => {
        places.push((line, column, n, modes))
        column += n
      }
      some(:skip(n) | :right(n) | :literal(n)) => column += n
      some(:back(n)) => column = max(column - n, 1)
      some(:tab(n)) => column = n
      some(:slashes(n)) => (line, column) = (line + n, 1)
      some(:scale(k)) => modes.scale = k
      some(:zeros(is_on)) => modes.blanks_are_zeros = is_on
      some(:plus(is_on)) => modes.shows_plus = is_on
      some(:colon) => {}
      some(:values(_, _) | :open(_) | :close) => panic("these were written out")
    }
  }

  (places, line + 1)
}

fn expect_as_modeled(pieces: List<Piece>, values: Positive?) {
  model = unroll(pieces)
  per_pass = model.flat.count(piece => piece is :value(_))
  wanted = values else per_pass
  if per_pass == 0 {
    expect layout_of(model.format, values) fails LayoutError.no_values
    return
  }

  if wanted > per_pass and not model.flat[model.restart..].any(piece => piece is :value(_)) {
    expect layout_of(model.format, values) fails LayoutError.nothing_to_repeat
    return
  }

  layout = layout_of(model.format, values)
  var found = List<Place>()
  for number, line in layout.lines {
    for field in line.fields {
      expect field.index == found.size
      found.push((number, field.start + 1, field.width, field.modes))
    }
  }

  expect (found, layout.lines.size) == follow(model, wanted)
  expect layout.value_count == wanted
}

test "matches a simple model" (pieces: List<Piece>, values: Wanted?) {
  expect_as_modeled(pieces, values)
  expect_as_modeled([Piece.value(1)] + pieces, none)
}

// Few drawn formats have a value in their last group, so these are given such a group.
test "matches the model when the format goes back to its last group" (
  before: List<Piece>,
  times: Small,
  inside: (Piece, Piece, Piece),
  after: Piece,
  values: Wanted,
) {
  group: List<Piece> = [:open(times), inside.0, :value(2), inside.1, inside.2, :close]
  expect_as_modeled(before + group + [after], values)
}

test "a group with a count of 1 isn't the outer parentheses" {
  expect columns(layout_of("1(A4,2(I1))", 5)) == "1-4 5 6/1-4 5"
}

test "a format means the same without its outer parentheses" (pieces: List<Piece>, times: Small) {
  starts: List<List<Piece>> = [[], [:open(times), :value(1)]]
  for start in starts {
    format = unroll(start + pieces).format
    expect descriptors.parse(format[1..format.size - 1]) == descriptors.parse(format)
  }
}

test "a count that's only meant to be large enough doesn't make a short record too long" {
  expect columns(layout_of("(99999999F5.1)", 2)) == "1-5 6-10"
}

test "what comes after a record's last value doesn't count toward its limits" (
  pieces: List<Piece>,
  values: Wanted,
) {
  start = unroll(pieces).format.strip_suffix(")") else panic("a format is enclosed")
  rest = each("99999999I1", "99999999(I1)", "9999(9999(9999I1))", "9999999I1,9999999I1")
  expect columns(layout_of("{start}{rest})", values)) == columns(layout_of("{start}30I1)", values))
}
