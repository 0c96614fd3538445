import ./layout { layout_of }

// Returns each record as the number of its first line, and its lines.
fn gather(format: Str, skip: Size, lines: [Text]) -> List<(Int, List<Text>)> {
  layout = layout_of(format)
  var gatherer = Gatherer(skip), found = List<Record>()
  for line in lines {
    if gatherer.add(layout, copy line.bytes) is some(record) { found.push(record) }
  }

  if gatherer.finish(layout) is some(record) { found.push(record) }
  found.map(record => (record.first_line, record.lines.map(line => line.utf8_lossy())))
}

type Skip = Int where 0 <= it <= 4
type Shape = List<Bool> where 1 <= it.size <= 4  // whether each line of a record holds a value
type Content = empty | blanks | text

test "matches cutting the file into equal runs of lines" (
  shape: Shape,
  skip: Skip,
  contents: List<Content>,
) {
  if not shape.has(true) { return }

  format = shape.map(has_value => if has_value { "A9" } else { "1X" }).join("/")
  lines = List.filled_by(contents.size, at => match contents[at] {
    :empty => ""
    :blanks => "  "
    :text => "line {at}"
  })

  var expected = List<(Int, List<Text>)>()
  for first in skip..lines.size by shape.size {
    var run = copy lines[first..].first_items(shape.size)
    if run.size < shape.size and run.all(line => line.is_blank()) { break }
    if shape[run.size..].has(true) {
      expect gather(format, skip, lines) fails DataError { .. }
      return
    }

    run.grow_to(shape.size, "")
    expected.push((first + 1, run))
  }

  expect gather(format, skip, lines) == expected
}
