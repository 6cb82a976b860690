// Where the lists are pasted.
import uploads
import extra/code_view
import widgets/toasts
import ../rules/paste { Sheet, Source }
import ../state
import ./year_field { YearField }

const most_problems_shown = 8

table hint_for(source: Source) -> Str {
  :last_muster => "Bore:\nY101, cow, 2019, red, white face\nY102, steer, 2023, black\n\nTen Mile:\nY201 Y202 Y203"
  :this_muster => "Tag, Paddock, Sex, Born, Markings\nY101, Bore, cow, 2019, red, white face\nno tag, Bore, steer, 2023, black\nY201, Bore"
  :sales       => "Y202 Y203"
  :deaths      => "Y204"
  :transfers   => "Tag, From, To\nY201, Ten Mile, Bore"
  :purchases   => "B17, Bore, bull, 2022, grey"
  :mob_moves   => "Date, From, To, Head\n5/3/26, Bore, Ten Mile, all\n2/6/26, Ten Mile, Bore, 40"
}

pub view Lists() {
  <div class="screen">
    <Details/>
    <div class="musters">
      <ListBox source={:last_muster}/>
      <ListBox source={:this_muster}/>
    </div>
    <MusteredPaddocks/>
    <div class="records">
      for source in [Source.sales, :deaths, :transfers, :purchases] { <ListBox source={source}/> }
    </div>
    <div class="records"><ListBox source={:mob_moves}/></div>
  </div>
}

view Details() {
  <section class="panel details">
    <label>
      "Station"
      <input
        placeholder="My station"
        value={state.current.name}
        on.input={state.rename(value)}
        on.blur={state.stop_typing()}
      />
    </label>
    <YearField/>
    <p class="muted">
      "Paste columns from a spreadsheet with their header row, or type a paddock's name with a colon and its tags below. "
      "Sex, birth year or age, and markings are optional, but they're how a lost tag is traced. "
      "Write “no tag” for an animal without one. It all stays in this browser. To leave a list by keyboard, press Escape and then Tab."
    </p>
  </section>
}

view ListBox(source: Source) {
  action open(file: File) {
    queue if running

    if await Files.read_text(file) is some(text) and not text.has('\u{0}') {
      state.stop_typing()
      state.set_list(source, text)
      state.stop_typing()
    } else {
      toasts.show(
        "That isn't a text file. Save it as CSV in UTF-8, or paste its cells.",
        kind: :error,
      )
    }
  }

  sheet = state.findings.sheets[source]
  problems = state.findings.problems_in(source)

  <section class="panel" data-list={source.name}>
    <header>
      <div>
        <h2>{source.title}</h2><small class="muted summary">{summarize(sheet, source)}</small>
      </div>
      <uploads.FileButton
        class="ghost small"
        aria-label="Open a file of {source.title}"
        accept=".csv,.tsv,.txt"
        multiple={false}
        on.files={for file in value { open(file) }}
      >
        "Open file"
      </uploads.FileButton>
    </header>
    <uploads.DropZone on.files={if value.first() is some(file) { open(file) }}>
      <ListField source={source}/>
    </uploads.DropZone>
    if not problems.is_empty() { <Problems problems={problems}/> }
    if source == :mob_moves { <WholeMobs/> }
  </section>
}

// Every line is shown, since each has a gate count to be checked against.
view WholeMobs() {
  live whole = state.findings.mob_counts.filter(count => count.move.is_whole())

  if @whole.is_empty() { return }
  <ul class="taken" tabindex="0" aria-label="What each whole mob's move took">
    for count in @whole key count.move.line {
      move = count.move
      <li>
        <b>"Line {move.line}"</b>
        " took {count.taken.with_commas()} head from {move.from} to {move.to}."
      </li>
    }
  </ul>
  <small class="muted">
    "These are the cattle on the books, with any that were sold or died, and without new calves. "
    if @whole.size < state.findings.mob_counts.size { "They don't allow for the part moves." }
  </small>
}

// The field's own var follows the saved list, which Undo, a file or another tab may change.
view ListField(source: Source) {
  var typed: Text = state.current.list(source)
  live saved: Text = state.current.list(source)
  live marks = marks_for(state.findings.problems_in(source), @saved)

  task follow_saved_list {
    restart on @saved

    @typed = @saved
  }

  <code_view.CodeField
    aria-label={source.title}
    placeholder={hint_for(source)}
    indent="\t"
    marks={@marks}
    value={edit @typed}
    on.input={state.set_list(source, @typed)}
    on.blur={state.stop_typing()}
  />
}

fn marks_for(problems: [paste.Problem], text: Str) -> List<code_view.Mark> {
  if problems.is_empty() { return [] }
  lines = text.lines()
  problems.filter_map(problem => {
    line = try Size.of(problem.line)
    code_view.Mark { line, start: 0, end: (try lines.get(line - 1)).size }
  })
}

fn summarize(sheet: Sheet, source: Source) -> Text {
  if not sheet.moves.is_empty() { return sheet.moves.size.with_noun("move") }
  rows = sheet.rows.filter(row => source != :this_muster or row.entry.was_seen())
  head = Set.of(rows.map(row => row.id)).size
  if head == 0 { return "Nothing listed" }
  if not source.needs_paddock { return "{head.with_commas()} head" }
  paddocks = Set.of(rows.map(row => row.entry.paddock)).size
  "{head.with_commas()} head, {paddocks.with_noun("paddock")}"
}

view Problems(problems: [paste.Problem]) {
  <ul class="problems">
    for index, problem in problems[..min(problems.size, most_problems_shown)] key index {
      <li><b>"Line {problem.line}: "</b>{problem.message}</li>
    }
    if problems.size > most_problems_shown {
      <li>"And {problems.size - most_problems_shown} more."</li>
    }
  </ul>
}

view MusteredPaddocks() {
  if state.findings.paddocks.is_empty() { return }
  <div class="panel">
    <fieldset>
      <legend>"Paddocks mustered this season"</legend>
      for paddock in state.findings.paddocks {
        <label>
          <input
            type="checkbox"
            checked={paddock.is_mustered}
            on.change={state.set_mustered(paddock.name, checked)}
          />
          {paddock.name}
        </label>
      }
      <small class="muted">
        "Cattle are never counted as missing from a paddock that isn't ticked."
      </small>
    </fieldset>
  </div>
}
