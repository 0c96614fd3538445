// Runs a format as Fortran does for one READ or WRITE, to find where each value of a record lies.
import ./decimal { Exponent }
import ./descriptors { Count, Item, Kind, Positive, max_columns }

// The most descriptors that one record may run through, once its repeats are unrolled.
pub const max_steps = 10_000_000

// The settings that P, BN, BZ, S, SP and SS change for the fields after them.
pub data Modes { scale: Exponent = 0, blanks_are_zeros: Bool = false, shows_plus: Bool = false }

// `index` is the value's place in the record, and `start` its place in the line, both from 0.
pub data Field { index: Size, start: Count, width: Positive, kind: Kind, modes: Modes = Modes {} }

pub data Caption { start: Count, text: List<u8> }

// `width` reaches the last column that the format reads or skips.
pub data Line { fields: List<Field> = [], captions: List<Caption> = [], width: Count = 0 }

pub spec fn Line.is_wide_enough(self) -> Bool {
  @fields.all(field => field.start + field.width <= @width)
    and @captions.all(caption => caption.start + caption.text.size <= @width)
}

// The fields' indexes, in the order that they're read.
pub spec fn indexes(lines: [Line]) -> List<Int> {
  lines.flat_map(line => line.fields.map(field => Int(field.index)))
}

pub type Layout { pub readonly lines: List<Line>, pub readonly value_count: Size }
  where lines.size > 0
  // Each value has one field, and they come in order, so an index finds its name, codes and cell.
  claim indexes(@lines) == range_list(0, @value_count)
  claim @lines.all(line => line.is_wide_enough())

pub table LayoutError | message: Str {
  no_values           | "it has no descriptor that holds a value"
  nothing_to_repeat   | "it runs out of values, and its last group has none to repeat"
  too_many_steps      | "a record takes more than 10,000,000 descriptors"
  too_many_columns    | "a record has more than 100,000,000 columns"
}

// Fortran ignores this text, but it may mean that the format is the wrong one.
pub fn Line.text_past_end(self, line: [u8]) -> [u8] { line[min(@width, line.size)..].trim() }

pub fn Field.end(self) -> Int { @start + @width }

pub fn Field.is_number(self) -> Bool { @kind is :integer(_) | :real(_) }

// Returns the field's columns. A line that ends early gives fewer, and the rest count as blanks.
pub fn Field.text_in(self, line: [u8]) -> [u8] {
  claim every offset in 0..@width { result.get(offset) == line.get(@start + offset) }
  claim result.size <= @width

  line[min(@start, line.size)..min(@end(), line.size)]
}

pub fn Field.is_cut_short(self, line: [u8]) -> Bool { line.size < @end() }

// Returns the columns as people count them, from 1.
pub fn Field.columns(self) -> Text {
  if @width == 1 { "{@end()}" } else { "{@start + 1}-{@end()}" }
}

// Returns the field's descriptor, with the modes that change how it's read.
pub fn Field.descriptor(self) -> Text {
  zeros = if @modes.blanks_are_zeros { "BZ," } else { "" }
  match @kind {
    :integer(1) => "{zeros}I{@width}"
    :integer(min_digits) => "{zeros}I{@width}.{min_digits}"
    :real(real) => {
      scale = if @modes.scale == 0 { "" } else { "{@modes.scale}P" }
      exponent = if real.exponent_digits is some(digits) { "E{digits}" } else { "" }
      "{zeros}{scale}{real.notation.letters}{@width}.{real.places}{exponent}"
    }
    :text => "A{@width}"
    :logical => "L{@width}"
  }
}

type Walker {
  wanted: Size,
  placed: Size = 0,
  steps: Size = 0,
  lines: List<Line> = [],
  finished_columns: Count = 0,  // the total width of `lines`
  line: Line = Line {},
  column: Count = 0,
  modes: Modes = Modes {},
}
  claim @placed <= @wanted
  claim indexes(@lines) + @line.fields.map(field => Int(field.index)) == range_list(0, @placed)
  claim @lines.all(line => line.is_wide_enough()) and @line.is_wide_enough()
  claim every method { @wanted == old @wanted }

fn Walker.move_to(edit self, column: Size) {
  if @finished_columns + column > max_columns { fail LayoutError.too_many_columns }
  @column = column
  @line.width = max(@line.width, @column)
}

fn Walker.end_line(edit self) {
  @finished_columns += @line.width
  @lines.push(replace(edit @line, Line {}))
  @column = 0
}

// Returns false once the record has ended. It goes on past the last value, as far as the next
// descriptor that needs one, or a colon.
fn Walker.walk(edit self, item: Item) -> Bool {
  @steps += 1
  if @steps > max_steps { fail LayoutError.too_many_steps }

  match item {
    :value(kind, width) => {
      if @placed == @wanted { return false }
      start = @column
      @move_to(start + width)
      @line.fields.push(Field { index: @placed, start, width, kind, modes: @modes })
      @placed += 1
    }
    :group(times, items) => for _ in 0..times {
      if items.is_empty() { break }
      if not @walk_all(items) { return false }
    }
    :repeat(times, repeated) => for _ in 0..times {
      if not @walk(repeated) { return false }
    }
    :literal(text) => {
      start = @column
      @move_to(start + text.size)
      @line.captions.push(Caption { start, text })
    }
    :move_right(distance) => @move_to(@column + distance)
    :move_left(distance) => @move_to(max(@column - distance, 0))  // TL stops at the first column.
    :move_to(column) => @move_to(column - 1)
    :next_line => @end_line()
    :stop_if_done => return @placed < @wanted
    :scale(scale) => @modes.scale = scale
    :blanks_are_zeros(is_on) => @modes.blanks_are_zeros = is_on
    :shows_plus(is_on) => @modes.shows_plus = is_on
  }

  true
}

fn Walker.walk_all(edit self, items: [Item]) -> Bool {
  for item in items {
    if not @walk(item) { return false }
  }

  true
}

// Returns how many values one pass through the items holds, or one more than a record may have.
fn count_values(items: [Item]) -> Size {
  var total = 0
  for item in items {
    total += match item {
      :value(_, _) => 1
      :repeat(times, :value(_, _)) => times
      :group(times, inner) => times * count_values(inner)
      else => 0
    }

    if total > max_steps { return max_steps + 1 }
  }

  total
}

// A record holds `value_count` values, or by default one pass through the format. If the format
// runs out first, it starts a new line and goes back to its last outer group, or to its start.
pub fn Layout.new(items: [Item], value_count: Positive? = none) -> Layout fails LayoutError {
  claim if succeeds and value_count is some(wanted) { result.value_count == wanted }

  per_pass = count_values(items)
  if per_pass == 0 { fail LayoutError.no_values }

  var walker = Walker { wanted: value_count else per_pass }
  if walker.wanted > max_steps { fail LayoutError.too_many_steps }

  tail = items[(items.find_last_where(item => item is :group(_, _)) else 0)..]
  if walker.wanted > per_pass and count_values(tail) == 0 { fail LayoutError.nothing_to_repeat }

  _ = walker.walk_all(items)
  walker.end_line()
  while walker.placed < walker.wanted {
    _ = walker.walk_all(tail)
    walker.end_line()
  }

  Layout { lines: take walker.lines, value_count: walker.wanted }
}

pub proof fn index_is_position(layout: Layout, line: Int, at: Int) {
  require 0 <= line < layout.lines.size, 0 <= at < layout.lines[line].fields.size

  claim layout.lines[line].fields[at].index == indexes(layout.lines[..line]).size + at

  // The earlier lines' indexes come first, and an index equals its place in the whole list.
  lines = layout.lines
  prove indexes(lines)
    == indexes(lines[..line]) + indexes([lines[line]]) + indexes(lines[line + 1..])
}
