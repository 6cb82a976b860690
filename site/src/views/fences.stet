// The fences to check, in order, and the evidence against each.
import icons { Icon }
import widgets/toasts
import ../rules/herd { Animal }
import ../rules/layout { Sides }
import ../rules/station { FenceState }
import ../rules/strays { Inspection, Mob }
import ../state
import ./ear_tag { EarTag, tag_text }
import ./station_map { StationMap }

pub view Fences() {
  var pointed_at: Sides? = none

  // The fence that was pointed at may have left the list, without the pointer having moved.
  live picked = if state.findings.inspections.any(it => it.fence.sides == @pointed_at) {
    @pointed_at
  } else {
    none
  }

  live back_again = state.findings.animals.filter(it => strays.movement_of(it) == :back_again)

  inspections = state.findings.inspections

  <div class="beside-map">
    <div class="stays-in-view"><StationMap picked={@picked}/></div>
    <div class="screen">
      <section class="panel" tabindex="-1">
        <header>
          <h2>"Inspection order"</h2>
          <button
            class="small no-print"
            disabled={inspections.is_empty()}
            on.click={Window.print()}
          >
            <Icon name={icons.printer}/>"Print"
          </button>
        </header>
        <p class="muted">
          if inspections.is_empty() {
            "No unexplained move crosses a fence on the map."
          } else {
            "The fence that most cattle crossed is first. Recorded transfers don't count."
          }
        </p>
        <ol on.pointerleave={@pointed_at = none} on.focusout={@pointed_at = none}>
          for index, inspection in inspections key inspection.fence.sides {
            <FenceCard
              rank={index + 1}
              inspection={inspection}
              on.pointerenter={@pointed_at = inspection.fence.sides}
              on.focusin={@pointed_at = inspection.fence.sides}
            />
          }
        </ol>
      </section>
      <Aside id="far-strays" title="No shared fence" animals={state.findings.far_strays}>
        "These strayed between paddocks that don't meet on the map, so no one fence is blamed."
      </Aside>
      <Aside id="back-again" title="Back where they were" animals={@back_again}>
        "These were found in a paddock that they're recorded as leaving. Check that the transfer was made."
      </Aside>
    </div>
  </div>
}

view FenceCard(rank: Int, inspection: Inspection, ...li) {
  fence = inspection.fence
  found = state.current.state_of(fence)
  <li class="fence-card" class.done={found != :unchecked} ...>
    <span class="rank" aria-hidden="true">{rank}</span>
    <div class="evidence">
      <h3>{fence.sides.title()}</h3>
      <p class="muted size">
        "{inspection.strays.size} head · about {state.current.length_of(fence).to_fixed(1)} km"
      </p>
      <Mobs animals={inspection.strays}/>
      <select
        aria-label="State of the {fence.sides.title()} fence"
        value={found}
        on.change={state.set_fence_state(fence.sides, value)}
      >
        for choice in FenceState.all { <option value={choice.name}>{choice.label}</option> }
      </select>
    </div>
  </li>
}

view Aside(title: Str, animals: [Animal], children: view(), ...section) {
  if animals.is_empty() { return }
  <section class="panel" ...>
    <hgroup><h2>{title}</h2><p>children()</p></hgroup>
    <div><Mobs animals={animals}/></div>
  </section>
}

view Mobs(animals: [Animal]) {
  for mob in strays.mobs_of(animals) key (mob.from, mob.to) {
    <details>
      <summary>"{mob.animals.size} from {mob.from} to {mob.to}"</summary>
      <p class="muted hint no-print">"Press a tag if that one was moved on purpose."</p>
      <div class="tags">
        for animal in mob.animals {
          <button
            class="plain"
            aria-label="We moved {tag_text(animal.tag())}"
            on.click={explain(Mob { ..mob, animals: [animal] })}
          >
            <EarTag tag={animal.tag()}/>
          </button>
        }
        if mob.animals.size > 1 {
          <button class="small no-print" on.click={explain(copy mob)}>
            "We moved all {mob.animals.size}"
          </button>
        }
      </div>
    </details>
    guessed = mob.animals.count(animal => animal.droving.is_guess)
    if guessed > 0 {
      <p class="muted hint guess">
        if guessed == mob.animals.size {
          "Their tags are a guess"
        } else {
          "The tags of {guessed} of them are a guess"
        }
        ", since a part move doesn't say which went."
      </p>
    }
  }
}

fn explain(mob: Mob) {
  toasts.show("Recorded a transfer of {mob.animals.size} head to {mob.to}.", kind: :success)
  state.record_transfer(mob)
}
