// Where the manager sketches the station, by dragging out a block for each paddock.
import icons { Icon }
import ../rules/cells { PaddockNames }
import ../rules/layout { Square }
import ../rules/station { Kilometres }
import ../state
import ./sketch_pad { SketchPad }

// Painting with no name puts squares outside the station.
const eraser = ""

pub view MapEditor() {
  var chosen: Text? = none

  // Until one is chosen, the brush moves on through the paddocks that haven't been drawn.
  live brush: Text? = if @chosen is none { state.findings.unmapped().first() } else { @chosen }

  fn paint(from: Square, to: Square) {
    paddock = copy (@brush else return)
    state.paint(from, to, paddock)
    is_drawn = paddock != eraser and @chosen is none and state.findings.unmapped().is_empty()
    if is_drawn { @chosen = paddock }
  }

  <div class="beside-map">
    <section class="panel">
      <p role="status">
        match @brush {
          none => "Choose a paddock, and then drag across the map to draw it."
          some(name) => if name == eraser {
            "Drag across what isn't part of the station."
          } else {
            "Drag across the map to draw " <b>{name}</b> "."
          }
        }
      </p>
      <SketchPad is_ready={@brush is not none} on.block={paint(value.0, value.1)}/>
      <small class="muted">
        "By keyboard, move with the arrows, and press Enter at two opposite corners."
      </small>
    </section>
    <section class="panel">
      <hgroup>
        <h2>"Paddocks"</h2>
        <p>"A rough sketch will do. Wherever two paddocks meet, they share a fence."</p>
      </hgroup>
      <Brushes brush={@brush} on.choose={@chosen = value}/>
      <NewPaddock on.add={@chosen = value}/>
      width: Kilometres = state.current.width
      <label>
        "Width of the map, in km"
        <input inputmode="numeric" value={width} on.change={state.set_width(value)}/>
      </label>
    </section>
  </div>
}

view Brushes(brush: Text?, on.choose: Text) {
  <div class="brushes" role="group" aria-label="Paddock to draw">
    for paddock in state.findings.paddocks {
      <button
        aria-label={paddock.name}
        aria-pressed={brush == paddock.name}
        on.click={on.choose(paddock.name)}
      >
        {paddock.name}
        if not paddock.is_on_map { <span class="badge warning">"not drawn"</span> }
      </button>
    }
    <button aria-pressed={brush == eraser} on.click={on.choose(eraser)}>
      <Icon name={icons.eraser}/>"Erase"
    </button>
  </div>
}

// A paddock with no cattle is in no list, but it still keeps its neighbours apart.
view NewPaddock(on.add: Text) {
  var typed = ""

  fn add() {
    var names = PaddockNames()
    for paddock in state.findings.paddocks { _ = names.spell(paddock.name) }
    on.add(names.spell(@typed))
    @typed = ""
  }

  <form on.submit={add()}>
    <label>"A paddock that's in no list" <input value={edit @typed}/></label>
    <button disabled={@typed.is_blank()}>"Draw it"</button>
  </form>
}
