// The animals that turned up with a tag that the books don't know, and who each might be.
import text_search
import widgets/combobox
import widgets/menus
import widgets/toasts
import ../rules/animal_ids
import ../rules/herd { Animal }
import ../rules/matching { Candidate, Suggestion }
import ../rules/records { Identity }
import ../state
import ./ear_tag { EarTag, Looks, tag_text }

const cards_at_a_time = 12
const most_search_results = 8

pub view Newcomers() {
  var shown = cards_at_a_time
  live waiting =
    state.findings.suggestions.sorted_by(it => (not it.is_likely, it.candidates.is_empty()))

  <section class="panel" id="newcomers" tabindex="-1">
    <header>
      <hgroup>
        <h2>"Who are these?"</h2>
        <p>
          if @waiting.is_empty() {
            "Every animal that was seen has been identified."
          } else {
            "{@waiting.size} turned up with no tag, or one that the books don't know. Each counts as an addition until you say."
          }
        </p>
      </hgroup>
      <AllAtOnce waiting={@waiting}/>
    </header>
    if not @waiting.is_empty() {
      <div class="cards">
        for suggestion in @waiting[..min(@shown, @waiting.size)] key suggestion.newcomer.id {
          <Card suggestion={suggestion}/>
        }
      </div>
    }
    if @waiting.size > @shown {
      <button on.click={@shown += cards_at_a_time}>"Show more"</button>
    }
  </section>
}

view AllAtOnce(waiting: [Suggestion]) {
  live likely =
    waiting.filter_map(it => some((it.newcomer.id, Identity.same_as(try it.likely_id()))))
  live unmatched =
    waiting.filter(it => it.is_compared and it.candidates.is_empty()).map(it => it.newcomer.id)

  fn call_unmatched(identity: Identity) { settle(@unmatched.map(id => (id, identity))) }

  <div class="row">
    if @unmatched.size > 1 {
      <menus.Menu>
        view label() { "The {@unmatched.size} with no match are…" }
        <menus.MenuItem on.click={call_unmatched(:calf)}>"All calves"</menus.MenuItem>
        <menus.MenuItem on.click={call_unmatched(:missed_before)}>
          "All missed last season"
        </menus.MenuItem>
      </menus.Menu>
    }
    if not @likely.is_empty() {
      <button class="primary" on.click={settle(@likely)}>
        "Accept {@likely.size.with_noun("likely match", "likely matches")}"
      </button>
    }
  </div>
}

fn settle(answers: [(Text, Identity)]) {
  toasts.show("Settled {answers.size} head.", kind: :success)
  state.identify(copy answers)
}

view Card(suggestion: Suggestion) {
  live name = tag_text(suggestion.newcomer.tag())

  fn answer(identity: Identity) { settle([(suggestion.newcomer.id, identity)]) }

  newcomer = suggestion.newcomer

  <article class="newcomer" aria-label="Who is {@name}?">
    <div class="animal">
      <EarTag tag={newcomer.tag()} is_large={true}/>
      <Looks traits={newcomer.entry.traits} place="found in {newcomer.paddock()}"/>
    </div>
    <div class="candidates">
      for index, candidate in suggestion.candidates key candidate.former.id {
        former = candidate.former
        is_likely = suggestion.is_likely and index == 0
        <div class="candidate" class.likely={is_likely}>
          <div class="who">
            <EarTag tag={former.tag()}/>
            <small>
              if is_likely { "Likely" } else { "Possible" }
            </small>
          </div>
          <Looks
            traits={former.entry.traits}
            place={former.expected_in()}
            shared_words={candidate.shared_words}
          />
          <button
            class="small"
            aria-label="{@name} is {tag_text(former.tag())}"
            on.click={answer(:same_as(former.id))}
          >
            "Same"
          </button>
        </div>
      }
      if not suggestion.is_compared {
        <p class="muted">
          "There are too many to compare at once. Settle some of the others first."
        </p>
      } else if suggestion.candidates.is_empty() {
        <p class="muted">"No unseen animal looks like this one."</p>
      }
    </div>
    <FormerTag name={@name} on.pick={answer(:same_as(value))}/>
    <footer>
      <button class="small" aria-label="{@name} is a calf" on.click={answer(:calf)}>"Calf"</button>
      <button
        class="small"
        aria-label="{@name} was missed last season"
        on.click={answer(:missed_before)}
      >
        "Missed last season"
      </button>
      <button class="small" aria-label="{@name} is a neighbour's" on.click={answer(:neighbours)}>
        "Neighbour's"
      </button>
    </footer>
  </article>
}

// The manager may know better than the suggestions, so he can pick any animal that wasn't seen.
view FormerTag(name: Str, on.pick: Text) {
  var typed = ""
  live found = search_unseen(state.findings.animals, @typed)

  <combobox.Combobox
    aria-label="Former tag of {name}"
    placeholder="Find another unseen animal…"
    text={@typed}
    options={@found}
    on.input={@typed = value}
    on.pick={on.pick(value.id)}
  >
    view row(animal) { {one_line(animal)} }
  </combobox.Combobox>
}

fn search_unseen(animals: [Animal], typed: Str) -> List<Animal> {
  if typed.is_blank() { return [] }
  id = animal_ids.of_tag(typed.trim())
  var found = animals.filter(
    it => it.is_unseen() and (it.id == id or text_search.contains(one_line(it), typed.trim()))
  )

  // A short tag is also part of many other tags and birth years.
  found.sort_by(it => it.id != id)
  found.truncate(most_search_results)
  found
}

fn one_line(animal: Animal) -> Text {
  traits = animal.entry.traits
  parts: List<Text> = [
    tag_text(animal.tag()),
    traits.sex_and_age(),
    traits.markings,
    animal.expected_in(),
  ]
  parts.filter(part => not part.is_empty()).join(" · ")
}
