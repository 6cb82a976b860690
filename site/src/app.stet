// Compares two cattle musters. The rules are in rules/, and the screens are in views/.
import ./state
import ./views/overview { Overview }

view Page() {
  <div class="app">
    <header class="masthead">
      <img src="/tag.svg" alt="" width="40" height="40"/>
      <hgroup>
        <h1>{state.station.name}</h1>
        <p>"The {state.station.year - 1} and {state.station.year} musters compared"</p>
      </hgroup>
    </header>
    <main><Overview/></main>
  </div>
}
