// Turns the map's squares into shapes to draw.
import random
import ../rules/layout { Corner, Edge, Layout, Square }

pub const square_size = 40.0
pub const margin = 12.0
pub const width = F64(layout.columns) * square_size + 2.0 * margin
pub const height = F64(layout.rows) * square_size + 2.0 * margin

pub data Point { x: F64, y: F64 }

pub fn Point.text(self) -> Text { "{@x.to_fixed(1)} {@y.to_fixed(1)}" }

pub fn Point.toward(self, other: Point, share: F64) -> Point {
  Point { x: @x + (other.x - @x) * share, y: @y + (other.y - @y) * share }
}

pub fn Point.distance_to(self, other: Point) -> F64 {
  (across, down) = (other.x - @x, other.y - @y)
  (across * across + down * down).sqrt()
}

pub fn at(column: F64, row: F64) -> Point {
  Point { x: margin + column * square_size, y: margin + row * square_size }
}

pub fn middle_of(square: Square) -> Point { at(F64(square.column) + 0.5, F64(square.row) + 0.5) }

// Each corner is a little out of true, as fence posts are, so that the map looks drawn by hand.
pub fn post_at(corner: Corner) -> Point {
  var dice = random.new(corner.row * 100 + corner.column)
  at(F64(corner.column) + (dice.float() - 0.5) * 0.1, F64(corner.row) + (dice.float() - 0.5) * 0.1)
}

pub fn line_along(edges: [Edge]) -> Text {
  edges.map(edge => "M{post_at(edge.start).text()}L{post_at(edge.end).text()}").join("")
}

pub fn area_of(squares: [Square]) -> Text {
  squares
    .map(square => {
      posts = [(0, 0), (1, 0), (1, 1), (0, 1)].map(
        ((across, down)) => post_at(Corner {
          column: square.column + across,
          row: square.row + down,
        }).text()
      )
      "M{posts.join("L")}Z"
    })
    .join("")
}

// Where a paddock's name goes. That's its middle, unless it's so bent that its middle is outside
// it.
pub fn label_point(map: Layout, paddock: Str) -> Point? {
  middles = map.squares_of(paddock).map(middle_of)
  if middles.is_empty() { return none }
  count = F64(middles.size)
  centre = Point { x: middles.sum(it => it.x) / count, y: middles.sum(it => it.y) / count }
  square = square_at(centre)
  if map.at(square.column, square.row) == paddock { return centre }
  middles.min_by(middle => middle.distance_to(centre).to_int_clamped(0, 10_000))
}

// How much a name has to shrink to fit across its paddock, though never so much that it can't be
// read.
pub fn label_scale(map: Layout, paddock: Str, label: Point) -> F64 {
  row = square_at(label).row
  room = F64(map.squares_of(paddock).count(square => square.row == row)) * square_size
  (room / max(F64(paddock.char_count()) * 17.0, 200.0)).clamp(0.5, 1.0)
}

// A point that's off the map gives the nearest square on it.
pub fn square_at(point: Point) -> Square {
  Square {
    column: ((point.x - margin) / square_size).floor().to_int_clamped(0, layout.columns - 1),
    row: ((point.y - margin) / square_size).floor().to_int_clamped(0, layout.rows - 1),
  }
}

// Returns `count` places for cattle in a paddock, which keep clear of its name. They only overlap
// once the paddock is full.
pub fn scatter(squares: [Square], label: Point, count: Int) -> List<Point> {
  var dice = random.new((label.x * height + label.y).to_int_clamped(0, 1_000_000))
  var spots = List<Point>()
  for square in squares {
    for spot in 0..9 {
      spots.push(
        at(
          F64(square.column) + 0.2 + 0.3 * F64(spot % 3),
          F64(square.row) + 0.2 + 0.3 * F64(spot / 3),
        )
      )
    }
  }

  clear = spots.filter(spot => (spot.x - label.x).abs() > 66.0 or (spot.y - label.y).abs() > 28.0)
  if not clear.is_empty() { spots = clear }
  if spots.is_empty() { return [] }
  dice.shuffle(edit spots)
  List.filled_by(count, index => {
    spot = spots[index % spots.size]
    Point { x: spot.x + (dice.float() - 0.5) * 5.0, y: spot.y + (dice.float() - 0.5) * 5.0 }
  })
}

// A line of no length is drawn as a dot, so one path can hold a whole mob.
pub fn dots_at(points: [Point]) -> Text { points.map(point => "M{point.text()}h0").join("") }

test "a bent paddock's name and cattle stay inside it" {
  var map = Layout {}
  map.paint(Square { column: 0, row: 0 }, Square { column: 8, row: 8 }, "Ring")
  map.paint(Square { column: 2, row: 2 }, Square { column: 6, row: 6 }, "Middle")
  label = label_point(map, "Ring") else panic("it's on the map")
  cattle = scatter(map.squares_of("Ring"), label, 2000)
  expect cattle.size == 2000
  for point in cattle + [label] {
    square = square_at(point)
    expect map.at(square.column, square.row) == "Ring"
  }
}
