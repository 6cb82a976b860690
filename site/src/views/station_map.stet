// The station, with a dot for each animal and an arrow for each movement.
import extra/zoomable { Zoomable }
import ../map/geometry
import ../map/scene { Dot, Field }
import ../rules/layout { Sides }
import ../screens
import ../state
import ./land { FenceLines, Ground, Hatching, Name }
import ./movements { Movements }

pub view StationMap(picked: Sides? = none) {
  live fields = scene.fields_of(state.current.layout, state.findings.paddocks)

  if @fields.is_empty() {
    <section class="panel empty">
      <h2>"There's no map yet"</h2>
      <p>"Sketch which paddock lies next to which, and the strays will point to fences."</p>
      <button class="no-print" on.click={screens.show(:paddocks)}>"Draw the map"</button>
    </section>
    return
  }

  <figure class="panel">
    <Zoomable label="Map of {state.current.title()}">
      <svg
        class="map"
        viewBox="0 0 {geometry.width} {geometry.height}"
        role="group"
        aria-label="Paddocks"
      >
        <Hatching/>
        for field in @fields {
          <g class="paddock" data-paddock={field.name}>
            <Ground field={field}/>
            <Cattle field={field}/>
          </g>
        }
        <FenceLines map={state.current.layout}/>
        <Movements picked={picked}/>
        for field in @fields { <Name field={field} caption={caption_for(field)}/> }
      </svg>
    </Zoomable>
    <Legend/>
    unmapped = state.findings.unmapped()
    if not unmapped.is_empty() {
      <p class="warning">"Not on the map yet: {unmapped.join(", ")}."</p>
    }
  </figure>
}

fn caption_for(field: Field) -> Text {
  tally = field.paddock.tally
  if not field.paddock.is_mustered { return "not mustered" }
  seen = "{tally.seen.with_commas()} seen"
  if tally.missing == 0 { seen } else { "{seen} · {tally.missing.with_commas()} missing" }
}

view Cattle(field: Field) {
  for group in scene.dot_groups_in(field, state.current.layout, state.findings) {
    <Dots dot={group.dot} path={group.path}/>
  }
}

// An animal that wasn't seen is drawn as a ring.
view Dots(dot: Dot, path: Str) {
  <path class="dots {dot.name}" d={path}/>
  if dot is :missing | :not_mustered { <path class="hollow" d={path}/> }
}

view Legend() {
  each = scene.head_per_dot(state.findings)

  <figcaption>
    for dot in Dot.all {
      <span>
        <svg viewBox="0 0 12 12" width="12" aria-hidden="true"><Dots dot={dot} path="M6 6h0"/></svg>
        {dot.label}
      </span>
    }
    <span><b class="key-stray">"➜"</b>"Unexplained"</span>
    <span><b class="key-transfer">"⇨"</b>"Recorded transfer"</span>
    <span>
      if each == 1 { "One dot for each animal" } else { "One dot for up to {each} head" }
    </span>
  </figcaption>
}
