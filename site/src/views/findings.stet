// What the two musters show, in words.
import ../rules/completeness { Estimate }
import ../rules/report { Reason, Report }
import ../rules/strays
import ../screens { Screen }
import ../state

pub view Findings() {
  report = state.findings

  <section class="panel">
    <h2>"What the musters show"</h2>
    <Finding
      class="stray"
      count={report.animals.count(strays.is_stray)}
      title="Strayed"
      screen={:fences}
    >
      {about_strays(report)}
    </Finding>
    <Finding
      class="tag"
      count={confirmed_retags(report) + likely_retags(report)}
      title="Lost a tag"
      screen={:settle}
    >
      {about_tags(report)}
    </Finding>
    <Finding
      class="missed"
      count={report.absent_for(:missed)}
      title="Probably missed"
      screen={:settle}
    >
      {about_missing(report)}
    </Finding>
  </section>
}

view Finding(count: Int, title: Str, screen: Screen, children: view(), ...div) {
  <div class="finding" ...>
    <strong>{count.with_commas()}</strong>
    <div>
      <h3><button class="link" on.click={screens.show(screen)}>{title}</button></h3>
      <p>children()</p>
    </div>
  </div>
}

fn about_strays(report: Report) -> Text {
  if report.inspections.first() is some(worst) {
    return "The {worst.fence.sides.title()} fence was crossed most, by {worst.strays.size} head."
  }

  if report.far_strays.is_empty() {
    "No move is left unexplained."
  } else {
    "None of their paddocks share a fence on the map."
  }
}

fn confirmed_retags(report: Report) -> Int { report.animals.count(it => it.is_retagged()) }
fn likely_retags(report: Report) -> Int { report.suggestions.count(it => it.is_likely) }

fn about_tags(report: Report) -> Text {
  (confirmed, likely) = (confirmed_retags(report), likely_retags(report))
  others = report.suggestions.size - likely
  start = "{confirmed} confirmed and {likely} likely."
  if others == 0 { start } else { "{start} {others.with_noun("other")} still to identify." }
}

fn about_missing(report: Report) -> Text {
  missing = report.tally.missing
  if missing == 0 {
    return "Nothing is missing from the paddocks that were mustered."
  }

  retagged = report.absent_for(:lost_tag)
  doubtful = [Reason.old_age, :unseen_twice, :presumed_dead].sum(it => report.absent_for(it))
  var others = List<Text>()
  if retagged > 0 { others.push("{retagged} probably lost a tag") }
  if doubtful > 0 { others.push("{doubtful} may have died") }
  if others.is_empty() { return "They stay on the books until you say otherwise." }
  "Among the other missing cattle, {others.join(" and ")}."
}

pub view Completeness() {
  Report { last_muster, this_muster, .. } = state.findings

  <section class="panel">
    <h2>"How complete were they?"</h2>
    <Gauge year={state.current.year - 1} estimate={last_muster} sample="grown cattle seen since"/>
    <Gauge
      year={state.current.year}
      estimate={this_muster}
      sample="expected, counting likely retags"
    />
    <p class="footnote">
      if completeness.never_seen(last_muster, this_muster) is some(head) and head > 0 {
        "About {head} head may have dodged both. "
      }
      "Unrecorded deaths make this season's figure too low, and cattle that always hide make both too high. "
      if not state.findings.suggestions.is_empty() { "Settling the newcomers will firm them up." }
    </p>
  </section>
}

view Gauge(year: Int, estimate: Estimate, sample: Str) {
  <div class="gauge">
    if estimate.percent() is some(percent) and estimate.range() is some((low, high)) {
      <div><b>"{year} muster"</b><span><strong>"{percent}%"</strong>" ({low}–{high}%)"</span></div>
      <div class="track" aria-hidden="true">
        <div class="found" style.width="{percent}%"></div>
        <div class="doubt" style.left="{low}%" style.width="{high - low}%"></div>
      </div>
      <small>
        "Found {estimate.found.with_commas()} of {estimate.sample.with_commas()} {sample}"
      </small>
    } else {
      <div><b>"{year} muster"</b><span>"Not enough to go on"</span></div>
    }
  </div>
}
