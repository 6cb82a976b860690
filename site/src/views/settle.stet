// The leftovers that only the manager can decide.
import ../rules/report { Conflict }
import ../rules/rulings
import ../state
import ./absences { Absences }
import ./ear_tag { EarTag, Looks, tag_text }
import ./newcomers { Newcomers }

pub view Settle() {
  <div class="screen">
    <Newcomers/>
    if not state.findings.conflicts.is_empty() { <Conflicts conflicts={state.findings.conflicts}/> }
    <Absences/>
    <Settled/>
  </div>
}

view Conflicts(conflicts: [Conflict]) {
  live sold = conflicts.filter(it => it.recorded_as == :sold).map(it => it.animal.id)

  <section class="panel" tabindex="-1">
    <header>
      <hgroup>
        <h2>"Seen, but recorded as gone"</h2>
        <p>
          "These were in the yards, so they count as seen until you say that they left afterwards."
        </p>
      </hgroup>
      if @sold.size > 1 {
        <button on.click={state.rule_on(copy @sold, :left_after_muster)}>
          "All {@sold.size} were sold after the muster"
        </button>
      }
    </header>
    <ul class="rows">
      for conflict in conflicts key conflict.animal.id {
        animal = conflict.animal
        left = "{conflict.recorded_as.label} after the muster"
        <li>
          <EarTag tag={animal.tag()}/>
          <Looks traits={animal.traits()} place="found in {animal.paddock()}"/>
          <div class="row end">
            <button
              class="small"
              aria-label="{tag_text(animal.tag())}: {left}"
              on.click={state.rule_on([animal.id], :left_after_muster)}
            >
              {left}
            </button>
            <button
              class="small"
              aria-label="{tag_text(animal.tag())}: Still here"
              on.click={state.rule_on([animal.id], :still_here)}
            >
              "Still here"
            </button>
          </div>
        </li>
      }
    </ul>
  </section>
}

view Settled() {
  live settled = rulings.in_force(state.findings.animals, state.current)

  if @settled.is_empty() { return }
  <section class="panel" tabindex="-1">
    <h2>"Settled"</h2>
    <ul class="rows settled">
      for ruling in @settled {
        <li>
          <EarTag tag={ruling.tag}/>
          <span class="outcome">{ruling.outcome}</span>
          <button
            class="ghost small end"
            aria-label="Reopen {tag_text(ruling.tag)}: {ruling.outcome}"
            on.click={state.reopen(ruling.question)}
          >
            "Reopen"
          </button>
        </li>
      }
    </ul>
  </section>
}
