type Name = bore | creek | ridge | outside
type Strokes = List<(Square, Square, Name)> where it.size <= 6

fn name_of(name: Name) -> Str {
  if name == :outside { "" } else { name.name }
}

// The last stroke over a square decides whose it is.
fn owner(strokes: Strokes, column: Int, row: Int) -> Name {
  stroke = strokes.last_where(
    ((a, b, _)) => (a.column - column) * (b.column - column) <= 0
      and (a.row - row) * (b.row - row) <= 0
  )

  if stroke is some((_, _, name)) { name } else { :outside }
}

test "two paddocks have one fence, as long as the sides that their squares share" (
  strokes: Strokes,
) {
  var map = Layout {}, lengths = Map<Text, Int>()
  for (from, to, name) in strokes { map.paint(from, to, name_of(name)) }
  for row in 0..16 {
    for column in 0..24 {
      here = owner(strokes, column, row)
      for there in [owner(strokes, column + 1, row), owner(strokes, column, row + 1)] {
        if here == there or here == :outside or there == :outside { continue }
        lengths.get_or_insert([here.name, there.name].sorted().join(" – "), 0) += 1
      }
    }
  }

  expect outline(map) == lengths.map((title, length) => "{title} {length}").sorted()
}
