// The updated herd list, to search, download or carry into next season.
import browser
import icons { Icon }
import extra/data_table { DataTable, column }
import widgets/dialog
import widgets/toasts
import ../rules/herd { Fate }
import ../rules/herd_list
import ../screens
import ../state
import ./ear_tag { EarTag }

pub view Herd() {
  var shows_removals = false
  live kept = herd_list.on_books(state.findings.animals)
  live removed = state.findings.animals.filter(animal => animal.fate.is_removal)
  live lines = herd_list.lines_for(if @shows_removals { @removed } else { @kept })
  live columns = [
    column("tag", "Tag"),
    column("paddock", "Paddock", filter: true),
    column("sex", "Sex", filter: true),
    column("born", "Born"),
    column("markings", "Markings"),
    column("status", "Status", filter: true),
    column("times_missed", "Times missed", searchable: false),
    column("note", "Note"),
  ]

  live table = data_table.table(@lines, line => line.id, @columns)

  open = state.findings.open_questions()

  <section class="panel" id="herd">
    <header>
      <hgroup>
        <h2>"Herd list for {state.current.year}"</h2>
        <p>"{@kept.size.with_commas()} head on the books, including any that weren't seen."</p>
      </hgroup>
      <div class="row no-print">
        <button disabled={@kept.is_empty()} on.click={start_next_season()}>
          "Start next season…"
        </button>
        <button class="primary" disabled={@kept.is_empty()} on.click={download()}>
          <Icon name={icons.download}/>"Download herd list"
        </button>
      </div>
    </header>
    if open > 0 {
      <p class="warning">
        "{open} still to settle, so an animal that lost its tag may be here twice. "
        <button class="link no-print" on.click={screens.show(:settle)}>"Settle them"</button>
      </p>
    }
    <DataTable table={@table} label="Herd" empty="There are no cattle here.">
      view cell(line, field) {
        match field {
          "tag" => <EarTag tag={line.tag}/>
          "status" => <span
            class="status"
            class.success={line.status == Fate.seen.label}
            class.danger={line.status == Fate.missing.label}
          >
            {line.status}
          </span>
          else => "{@table.cell_text(line, field)}"
        }
      }
      view buttons() {
        <button aria-pressed={@shows_removals} on.click={@shows_removals = not @shows_removals}>
          "Show the {@removed.size} removed"
        </button>
      }
    </DataTable>
  </section>
}

fn download() {
  // Excel needs the mark at the start to read the file as UTF-8.
  text = "\u{feff}{herd_list.to_csv(herd_list.on_books(state.findings.animals))}"
  Files.download(File([text], "{state.current.title()} herd {state.current.year}.csv"))
}

action start_next_season() {
  skip if running

  year = state.current.year
  open = state.findings.open_questions()
  unsettled = if open == 0 { "" } else { "There are still {open} to settle. " }
  detail = "{unsettled}This herd list becomes last season's, and the map stays. The other lists and your decisions are cleared."
  if not await dialog.confirm(
    "Start the {year + 1} season?",
    detail: detail,
    accept: "Start {year + 1}",
  ) {
    return
  }

  // Another tab may have started the season while the question was up.
  if state.current.year != year { return }
  next = herd_list.next_season(state.current, state.findings.animals) else {
    toasts.show(
      "Next season can't be started from this herd list. Download it, and paste it into a new station.",
      kind: :error,
    )
    return
  }

  state.start(next)
  screens.show(:lists)
}
