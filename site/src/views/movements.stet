// The arrows on the map. These go inside an <svg>.
import ../map/flows { Arrow, Curve }
import ../map/geometry { Point }
import ../rules/layout { Sides }
import ../state

// If a fence is picked out, the other fences' arrows fade.
pub view Movements(picked: Sides?) {
  live routes = flows.count_routes(state.findings.animals)

  <defs>
    <marker
      id="tip"
      viewBox="0 0 10 10"
      refX="6"
      refY="5"
      markerWidth="6"
      markerHeight="6"
      orient="auto"
    >
      <path class="tip" d="M0 0L10 5L0 10z"/>
    </marker>
  </defs>
  for inspection in state.findings.inspections key inspection.fence.sides {
    <path
      class="suspect"
      class.faded={picked is some(sides) and sides != inspection.fence.sides}
      data-fence={inspection.fence.sides.title()}
      d={geometry.line_along(inspection.fence.edges)}
    />
  }
  for curve in flows.curves(@routes, state.current.layout) {
    <Wander curve={curve} is_faded={picked is not none}/>
  }
  for arrow in flows.arrows(@routes, state.current.layout) {
    sides = layout.sides_of(arrow.route.from, arrow.route.to)
    <Crossing arrow={arrow} is_faded={picked is not none and picked != sides}/>
  }
}

view Crossing(arrow: Arrow, is_faded: Bool) {
  // The more paddocks there are, the less room each has for arrows.
  room = (3.0 / F64(max(state.findings.paddocks.size, 1)).sqrt()).clamp(0.6, 1.0)
  size = room * min(0.85 + F64(arrow.head).sqrt() * 0.11, 1.5)

  <g
    class="flow-arrow"
    class.recorded={arrow.route.is_recorded}
    class.faded={is_faded}
    role="img"
    aria-label={arrow.route.describe(arrow.head)}
    transform="translate({arrow.at.x} {arrow.at.y}) scale({size})"
  >
    <path transform="rotate({arrow.heading})" d="M-32 -11H12V-20L36 0L12 20V11H-32L-25 0z"/>
    <text y="5.5">{arrow.head}</text>
  </g>
}

view Wander(curve: Curve, is_faded: Bool) {
  <g class="wander" class.faded={is_faded} role="img" aria-label={curve.route.describe(curve.head)}>
    <path d={curve.path} marker-end="url(#tip)"/>
    <circle cx={curve.middle.x} cy={curve.middle.y} r="11"/>
    <text x={curve.middle.x} y={curve.middle.y + 5.0}>{curve.head}</text>
  </g>
}
