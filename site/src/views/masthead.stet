// The top of every screen.
import icons { Icon }
import ../state
import ./station_menu { StationMenu, start_afresh }

pub view Masthead() {
  <header class="masthead">
    <img src="/tag.svg" alt="" width="40" height="40"/>
    <hgroup>
      <h1>{state.current.title()}</h1>
      <p>"The {state.current.year - 1} and {state.current.year} musters compared"</p>
    </hgroup>
    <button
      class="ghost icon no-print"
      aria-label="Undo"
      data-tip="Undo"
      disabled={not state.can_undo}
      on.click={state.undo()}
    >
      <Icon name={icons.undo_2}/>
    </button>
    <button
      class="ghost icon no-print"
      aria-label="Redo"
      data-tip="Redo"
      disabled={not state.can_redo}
      on.click={state.redo()}
    >
      <Icon name={icons.redo_2}/>
    </button>
    <StationMenu/>
  </header>
}

pub view ExampleNotice() {
  <aside class="example no-print">
    <p>
      <b>"This is a made-up station. "</b>
      "Paste two seasons' ear tag lists to see what strayed, what lost a tag and what was missed."
    </p>
    <button class="primary" on.click={start_afresh()}>"Use my own lists"</button>
  </aside>
}
