// Places an arrow on the map for each group of cattle that went from one paddock to another.
import ../rules/herd { Animal }
import ../rules/layout { Fence, Layout }
import ../rules/strays
import ./geometry { Point }

pub data Route { from: Text, to: Text, is_recorded: Bool }

// `heading` is in degrees, clockwise from east.
pub data Arrow { key route: Route, head: Int, at: Point, heading: Int }

// Strays between paddocks that share no fence get a curve, which points at no fence in particular.
pub data Curve { key route: Route, head: Int, path: Text, middle: Point }

pub fn Route.describe(self, head: Int) -> Text {
  "{head} {if @is_recorded { "transferred" } else { "strayed" }} from {@from} to {@to}"
}

pub fn count_routes(animals: [Animal]) -> Map<Route, Int> {
  var counts = Map<Route, Int>()
  for animal in animals {
    (start, expected) = (animal.entry.paddock, animal.expected_in())
    if start != expected {
      counts.get_or_insert(Route { from: start, to: expected, is_recorded: true }, 0) += 1
    }

    if strays.is_stray(animal) {
      counts.get_or_insert(
        Route { from: expected, to: animal.paddock(), is_recorded: false },
        0,
      ) += 1
    }
  }

  counts
}

// The arrows that cross one fence are spaced out along it.
pub fn arrows(routes: Map<Route, Int>, map: Layout) -> List<Arrow> {
  var placed = List<Arrow>()
  for fence in map.fences() {
    crossing = routes.keys().filter(route => layout.sides_of(route.from, route.to) == fence.sides)
    for index, route in crossing {
      share = (F64(index) + 0.5) / F64(crossing.size)
      placed.push(arrow_across(fence, share, route, routes[route], map))
    }
  }

  placed
}

fn arrow_across(fence: Fence, share: F64, route: Route, head: Int, map: Layout) -> Arrow {
  along = share * F64(fence.edges.size)
  edge = fence.edges[along.floor().to_int_clamped(0, fence.edges.size - 1)]
  at = geometry.post_at(edge.start).toward(geometry.post_at(edge.end), along - along.floor())

  // An edge starts at the top left corner of the square to its east or its south.
  forward = if edge.start.column == edge.end.column { 0 } else { 90 }
  goes_forward = map.at(edge.start.column, edge.start.row) == route.to
  Arrow { route, head, at, heading: if goes_forward { forward } else { forward + 180 } }
}

pub fn curves(routes: Map<Route, Int>, map: Layout) -> List<Curve> {
  fenced = map.fences().map(fence => fence.sides)
  var placed = List<Curve>()
  for route, head in routes {
    if route.is_recorded or fenced.has(layout.sides_of(route.from, route.to)) { continue }
    from = geometry.label_point(map, route.from) else continue
    to = geometry.label_point(map, route.to) else continue
    halfway = from.toward(to, 0.5)
    bend = Point { x: halfway.x - (to.y - from.y) * 0.22, y: halfway.y + (to.x - from.x) * 0.22 }
    (start, end) = (clear_of_name(from, bend), clear_of_name(to, bend))
    path = "M{start.text()}Q{bend.text()} {end.text()}"
    placed.push(Curve { route, head, path, middle: start.toward(end, 0.5).toward(bend, 0.5) })
  }

  placed
}

fn clear_of_name(name: Point, bend: Point) -> Point {
  name.toward(bend, 70.0 / max(name.distance_to(bend), 140.0))
}
