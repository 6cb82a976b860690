// The first screen: the books, and what the two musters show.
import ../rules/example
import ../screens
import ../state
import ./balance { Balance }
import ./findings { Completeness, Findings }
import ./paddock_table { PaddockTable }
import ./station_map { StationMap }

pub view Overview() {
  if state.findings.animals.is_empty() {
    <section class="panel empty">
      <h2>"No cattle yet"</h2>
      <p>"Paste last season's and this season's tag lists, and the books will appear here."</p>
      <button class="primary" on.click={screens.show(:lists)}>"Paste the lists"</button>
    </section>
    return
  }

  <div class="screen">
    <Doubts/>
    <Balance/>
    <div class="beside-map">
      <StationMap/>
      <div class="screen"><Findings/><Completeness/></div>
    </div>
    <PaddockTable/>
  </div>
}

// Reasons not to trust the figures yet.
view Doubts() {
  problems = state.findings.problem_count()
  made_up = example.lists_left_in(state.current).map(source => "{source.title}")

  if not state.current.is_example and not made_up.is_empty() {
    <p class="alert warning" id="made-up">
      "These figures still include the example's made-up lists: {made_up.join(", ")}."
    </p>
  }
  if problems > 0 {
    <p class="alert warning">
      <span>
        "These figures may be out, as the lists have {problems.with_noun("line")} to check. "
        <button class="link no-print" on.click={screens.show(:lists)}>"See which"</button>
      </span>
    </p>
  }
  for paddock in state.findings.paddocks if paddock.looks_unmustered() {
    if state.current.tick_for(paddock.name) is not none { continue }
    <p class="alert warning">
      <span>
        "Only {paddock.tally.seen} of {paddock.tally.on_books()} turned up in {paddock.name}. Was it mustered? "
        <button
          class="small"
          aria-label="{paddock.name} was mustered"
          on.click={state.set_mustered(paddock.name, true)}
        >
          "Yes"
        </button>
        " "
        <button
          class="small"
          aria-label="{paddock.name} wasn't mustered"
          on.click={state.set_mustered(paddock.name, false)}
        >
          "No"
        </button>
      </span>
    </p>
  }
}
