// Compares two cattle musters. The rules are in rules/, and the screens are in views/.
import json
import widgets/dialog
import widgets/tabs
import widgets/toasts
import widgets/tooltips
import ./rules/station { Station }
import ./screens { Screen }
import ./state
import ./views/fences { Fences }
import ./views/herd_table { Herd }
import ./views/lists { Lists }
import ./views/map_editor { MapEditor }
import ./views/masthead { ExampleNotice, Masthead }
import ./views/overview { Overview }
import ./views/settle { Settle }

// No handler writes an animal off unless the manager has just said yes to that question.
claim before state.change(made) {
  made is not :rule_on(_, :write_off) or dialog.confirm(accept: "Write off") returned true
}

// The only other change that can bring in a write-off is a backup, as it was decoded.
claim before state.change(made) {
  if made is :restore(backup) { json.try_decode<Station> returned some(backup) }
}

// Nothing else is saved, except that Undo and Redo put back what was there before.
claim never uses Storage.set except [state.change, state.undo, state.redo]

view Page() {
  <div class="app">
    <Masthead/>
    <tabs.Tabs
      id="screens"
      class="no-print"
      aria-label="Screens"
      items={Screen.all}
      selected={screens.showing}
      on.select={screens.show(value)}
    >
      view label(screen) {
        {screen.label}
        if waiting_on(screen) > 0 {
          " " <span class="badge warning">{waiting_on(screen)}</span>
        }
      }
    </tabs.Tabs>
    <main>
      if state.is_unreadable {
        <p class="alert danger" role="alert">
          "What this browser had saved can't be read. Open a backup from the menu."
        </p>
      }
      if state.current.is_example { <ExampleNotice/> }
      <tabs.Panel id="screens">
        match screens.showing {
          :overview => <Overview/>
          :lists => <Lists/>
          :paddocks => <MapEditor/>
          :settle => <Settle/>
          :fences => <Fences/>
          :herd => <Herd/>
        }
      </tabs.Panel>
    </main>
    <dialog.ConfirmDialog/>
    <toasts.ToastList/>
    <tooltips.Tooltips/>
  </div>
}

// How many things on a screen need the manager's attention.
fn waiting_on(screen: Screen) -> Int {
  match screen {
    :overview | :herd => 0
    :lists => state.findings.problem_count()
    :paddocks => state.findings.unmapped().size
    :settle => state.findings.open_questions()
    :fences =>
      state.findings.inspections.count(it => state.current.state_of(it.fence) == :unchecked)
  }
}
