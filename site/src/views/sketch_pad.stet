// A map on which a block of squares is picked out, by dragging or by the keys.
import ../map/geometry { Point }
import ../map/scene
import ../rules/layout { Square }
import ../state
import ./land { FenceLines, Ground, Hatching, Name }

pub view SketchPad(is_ready: Bool, on.block: (Square, Square)) {
  var cursor = Square { column: 0, row: 0 }

  // The first corner of the block that's being picked out.
  var anchor: Square? = none
  live fields = scene.fields_of(state.current.layout, state.findings.paddocks)

  fn begin() {
    if is_ready { @anchor = @cursor }
  }

  fn finish() {
    if replace(edit @anchor, none) is some(first) { on.block((first, @cursor)) }
  }

  fn step(across: Int, down: Int) {
    @cursor = Square {
      column: (@cursor.column + across).clamp(0, layout.columns - 1),
      row: (@cursor.row + down).clamp(0, layout.rows - 1),
    }
  }

  <svg
    class="pad"
    viewBox="0 0 {geometry.width} {geometry.height}"
    role="application"
    aria-label="Sketch of the station"
    tabindex="0"
    on.pointerdown={
      @cursor = square_under(event)
      if event.button == 0 { begin() }
    }
    on.pointermove={@cursor = square_under(event)}
    on.pointerup={finish()}
    on.pointercancel={@anchor = none}
    on.blur={@anchor = none}
    on.keydown.escape={@anchor = none}
    on.keydown.enter={if @anchor is none { begin() } else { finish() }}
    on.keydown.left.prevent={step(-1, 0)}
    on.keydown.right.prevent={step(1, 0)}
    on.keydown.up.prevent={step(0, -1)}
    on.keydown.down.prevent={step(0, 1)}
  >
    <Hatching/>
    for field in @fields { <Ground field={field}/> }
    <path class="grid" d={grid_lines}/>
    <FenceLines map={state.current.layout}/>
    for field in @fields { <Name field={field}/> }
    <path
      class="block"
      class.held={@anchor is not none}
      d={outline(@anchor else @cursor, @cursor)}
    />
  </svg>
}

fn square_under(event: PointerEvent) -> Square {
  scale = geometry.width / max(event.width, 1.0)
  geometry.square_at(Point { x: event.x * scale, y: event.y * scale })
}

const grid_lines: Text = {
  (right, bottom) = (F64(layout.columns), F64(layout.rows))
  var path = ""
  for column in 0..=layout.columns {
    path.add("M{geometry.at(F64(column), 0.0).text()}L{geometry.at(F64(column), bottom).text()}")
  }

  for row in 0..=layout.rows {
    path.add("M{geometry.at(0.0, F64(row)).text()}L{geometry.at(right, F64(row)).text()}")
  }

  path
}

fn outline(from: Square, to: Square) -> Text {
  start = geometry.at(F64(min(from.column, to.column)), F64(min(from.row, to.row)))
  end = geometry.at(F64(max(from.column, to.column) + 1), F64(max(from.row, to.row) + 1))
  "M{start.text()}H{end.x}V{end.y}H{start.x}z"
}
