// The station's books, written as the sum that they have to satisfy.
import ../rules/herd { Animal, Fate, Origin }
import ../state

pub view Balance() {
  tally = state.findings.tally
  animals = state.findings.animals

  <section class="panel balance" aria-label="The books">
    <div class="side">
      <Term label="Opening" count={tally.opening} detail="on the {state.current.year - 1} list"/>
      <span class="sign">"+"</span>
      <Term label="Additions" count={tally.additions} detail={additions_in(animals)}/>
      <span class="sign">"−"</span>
      <Term label="Removals" count={tally.removals} detail={removals_in(animals)}/>
    </div>
    <div class="equals">
      <span class="sign">"="</span><small>"{tally.on_books().with_commas()} head"</small>
    </div>
    <div class="side">
      <Term
        class="seen"
        label="Seen"
        count={tally.seen}
        detail="at the {state.current.year} muster"
      />
      <span class="sign">"+"</span>
      <Term
        class="missing"
        label="Still missing"
        count={tally.missing}
        detail="and still on the books"
      />
      if tally.not_mustered > 0 {
        <span class="sign">"+"</span>
        <Term
          class="not_mustered"
          label="Not mustered"
          count={tally.not_mustered}
          detail="so not counted as missing"
        />
      }
    </div>
  </section>
}

view Term(label: Str, count: Int, detail: Str, ...div) {
  <div class="term" ...>
    <span>{label}</span>
    <strong>{count.with_commas()}</strong>
    <small>{detail}</small>
  </div>
}

fn additions_in(animals: [Animal]) -> Text {
  list_counts([
    (count_from(animals, :calf), "born"),
    (count_from(animals, :bought), "bought"),
    (count_from(animals, :missed_before), "missed before"),
    (count_from(animals, :neighbours), "from next door"),
    (count_from(animals, :unidentified), "to identify"),
  ])
}

fn count_from(animals: [Animal], origin: Origin) -> Int { animals.count(it => it.origin == origin) }

fn removals_in(animals: [Animal]) -> Text {
  list_counts(
    Fate.all
      .filter(fate => fate.is_removal)
      .map(fate => (Int(animals.count(it => it.fate == fate)), fate.label.lower_ascii()))
  )
}

fn list_counts(counts: [(Int, Text)]) -> Text {
  parts =
    counts.filter(((count, _)) => count > 0).map(((count, what)) => "{count.with_commas()} {what}")
  if parts.is_empty() { "none" } else { parts.join(", ") }
}
