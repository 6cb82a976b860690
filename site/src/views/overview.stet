// The first screen: the books, and what the two musters show.
import ../screens
import ../state
import ./balance { Balance }
import ./findings { Completeness, Findings }
import ./paddock_table { PaddockTable }
import ./station_map { StationMap }

pub view Overview() {
  problems = state.findings.problem_count()

  if state.findings.animals.is_empty() {
    <section class="panel empty">
      <h2>"No cattle yet"</h2>
      <p>"Paste last season's and this season's tag lists, and the books will appear here."</p>
      <button class="primary" on.click={screens.show(:lists)}>"Paste the lists"</button>
    </section>
    return
  }

  <div class="screen">
    if problems > 0 {
      <p class="alert warning">
        <span>
          "These figures may be out, as the lists have {problems.with_noun("line")} to check. "
          <button class="link no-print" on.click={screens.show(:lists)}>"See which"</button>
        </span>
      </p>
    }
    <Balance/>
    <div class="beside-map">
      <StationMap/>
      <div class="screen"><Findings/><Completeness/></div>
    </div>
    <PaddockTable/>
  </div>
}
