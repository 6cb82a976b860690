// The station's map: a grid of squares, each of which is in one paddock or outside the station.
// A fence runs wherever two paddocks meet, so the map and the fences can't disagree.

pub const columns = 24
pub const rows = 16

pub type Column = Int where 0 <= it < columns
pub type Row = Int where 0 <= it < rows
pub data Square { column: Column, row: Row }

// The squares' corners are numbered as the squares are, with one more along each side.
pub data Corner { column: Int, row: Int }

// One side of a square, with what lies on each side of it. Outside the station is "".
pub data Edge { start: Corner, end: Corner, sides: Sides }

pub data Sides { first: Text, second: Text }

pub fn sides_of(one: Str, other: Str) -> Sides {
  if one < other {
    Sides { first: one, second: other }
  } else {
    Sides { first: other, second: one }
  }
}

pub fn Sides.title(self) -> Text { "{@first} – {@second}" }

fn Sides.across_from(self, paddock: Str) -> Text? {
  if paddock == @first { @second } else if paddock == @second { @first } else { none }
}

pub data Fence { sides: Sides, edges: List<Edge> }

pub data Layout { squares: List<Text> = List.filled(columns * rows, "") }
  where squares.size == columns * rows

pub fn Layout.at(self, column: Int, row: Int) -> Str {
  if 0 <= column < columns and 0 <= row < rows { @squares[row * columns + column] } else { "" }
}

// Gives a paddock the whole block between two opposite squares.
pub fn Layout.paint(edit self, from: Square, to: Square, paddock: Str) {
  for row in min(from.row, to.row)..=max(from.row, to.row) {
    for column in min(from.column, to.column)..=max(from.column, to.column) {
      @squares[row * columns + column] = paddock
    }
  }
}

pub fn Layout.paddocks(self) -> List<Text> {
  var found = List<Text>()
  for name in @squares {
    if not name.is_empty() and not found.has(name) { found.push(name) }
  }

  found
}

pub fn Layout.squares_of(self, paddock: Str) -> List<Square> {
  var found = List<Square>()
  for row in 0..rows {
    for column in 0..columns {
      if @at(column, row) == paddock { found.push(Square { column, row }) }
    }
  }

  found
}

// Every edge that has something different on its two sides, including the station's boundary.
pub fn Layout.edges(self) -> List<Edge> {
  var found = List<Edge>()
  for row in 0..=rows {
    for column in 0..=columns {
      start = Corner { column, row }
      (here, left, above) = (@at(column, row), @at(column - 1, row), @at(column, row - 1))
      if here != left {
        found.push(Edge {
          start,
          end: Corner { column, row: row + 1 },
          sides: sides_of(here, left),
        })
      }

      if here != above {
        found.push(Edge {
          start,
          end: Corner { column: column + 1, row },
          sides: sides_of(here, above),
        })
      }
    }
  }

  found
}

// The fences that two paddocks share. Paddocks that touch only at a corner have none.
pub fn Layout.fences(self) -> List<Fence> {
  var by_sides = Map<Sides, List<Edge>>()
  for edge in @edges() {
    if not edge.sides.first.is_empty() { by_sides.get_or_insert(edge.sides, []).push(edge) }
  }

  by_sides.map((sides, edges) => Fence { sides, edges })
}

pub fn neighbours_of(fences: [Fence], paddock: Str) -> List<Text> {
  fences.filter_map(fence => fence.sides.across_from(paddock))
}

fn outline(layout: Layout) -> List<Text> {
  layout.fences().map(fence => "{fence.sides.title()} {fence.edges.size}").sorted()
}

test "a fence is as long as the edge that two paddocks share" {
  var layout = Layout {}
  expect outline(layout) == []
  layout.paint(Square { column: 3, row: 2 }, Square { column: 0, row: 0 }, "Bore")
  layout.paint(Square { column: 4, row: 1 }, Square { column: 23, row: 15 }, "Creek")
  expect outline(layout) == ["Bore – Creek 2"]
  expect layout.squares_of("Bore").size == 12
}

test "paddocks that touch at a corner, or across the map's sides, share no fence" {
  var layout = Layout {}
  layout.paint(Square { column: 23, row: 0 }, Square { column: 23, row: 0 }, "Bore")
  layout.paint(Square { column: 0, row: 1 }, Square { column: 22, row: 1 }, "Creek")
  expect outline(layout) == []
}

test "a paddock that's drawn inside another is fenced all round" {
  var layout = Layout {}
  layout.paint(Square { column: 0, row: 0 }, Square { column: 9, row: 9 }, "Ridge")
  layout.paint(Square { column: 2, row: 2 }, Square { column: 3, row: 4 }, "Bull")
  expect outline(layout) == ["Bull – Ridge 10"]
}
