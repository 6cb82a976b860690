// The animals that are still missing. This is the only place where one can be written off.
import fields
import extra/data_table { DataTable, column }
import widgets/dialog
import widgets/toasts
import ../rules/herd_list
import ../rules/records { TimesMissed }
import ../rules/report { Absence }
import ../state
import ./ear_tag { EarTag }

data Line {
  id: Text,
  tag: Text,
  paddock: Text,
  sex: Text,
  born: Text,
  markings: Text,
  times_missed: TimesMissed?,
  reason: Text,
}

Line is fields.Fields

// The animal is described as it is in the herd list.
fn line_for(absence: Absence) -> Line {
  herd_list.Line { id, tag, paddock, sex, born, markings, times_missed, .. } =
    herd_list.line_for(absence.animal)
  Line { id, tag, paddock, sex, born, markings, times_missed, reason: absence.reason.label }
}

pub view Absences() {
  live lines = state.findings.absences.map(line_for)
  live columns = [
    column("tag", "Tag"),
    column("paddock", "Paddock", filter: true),
    column("sex", "Sex"),
    column("born", "Born"),
    column("markings", "Markings"),
    column("times_missed", "Times missed", searchable: false),
    column("reason", "Likeliest reason", filter: true),
  ]

  live table =
    data_table.table(@lines, line => line.id, @columns, default_sort: "reason", selectable: true)

  // An animal may have been matched to a newcomer since it was ticked.
  live ticked = state.findings.absences.filter(it => @table.selected.has(it.animal.id))

  action write_off() {
    skip if running

    ids = @ticked.map(it => it.animal.id)
    asked_about = copy state.current
    is_sure = await dialog.confirm(
      "Write off {ids.size} head?",
      detail: warning_for(@ticked),
      accept: "Write off",
      is_destructive: true,
    )

    if not is_sure { return }

    // By now, these tags may be another season's or another station's.
    if state.current != asked_about {
      toasts.show(
        "The station was changed in another tab, so nothing was written off.",
        kind: :error,
      )
      return
    }

    state.rule_on(ids, :write_off)
    @table.clear_selection()
  }

  <section class="panel" id="absences">
    <hgroup>
      <h2>"Still missing"</h2>
      <p>
        "Most will turn up next season, so they stay on the books. Tick any that you've given up on."
      </p>
    </hgroup>
    <DataTable
      table={@table}
      label="Missing cattle"
      empty="Nothing is missing from the paddocks that were mustered."
    >
      view cell(line, field) {
        if field == "tag" { <EarTag tag={line.tag}/> } else { {@table.cell_text(line, field)} }
      }
      view buttons() {
        <button disabled={@ticked.is_empty()} on.click={write_off()}>"Write off…"</button>
      }
    </DataTable>
  </section>
}

fn warning_for(absences: [Absence]) -> Text {
  retagged = absences.count(it => it.reason == :lost_tag)
  effect = "They come off the herd list as removals. You can reopen this later."
  if retagged == 0 {
    effect
  } else {
    "{retagged} of them may have been seen under a new tag. {effect}"
  }
}
