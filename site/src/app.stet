// Compares two cattle musters. The rules are in rules/, and the screens are in views/.
import widgets/dialog
import widgets/tabs
import widgets/toasts
import widgets/tooltips
import ./screens { Screen }
import ./state
import ./views/fences { Fences }
import ./views/herd_table { Herd }
import ./views/lists { Lists }
import ./views/map_editor { MapEditor }
import ./views/masthead { ExampleNotice, Masthead }
import ./views/overview { Overview }
import ./views/settle { Settle }

// No handler writes an animal off unless the manager has just said yes.
claim before state.rule_on(_, verdict) { verdict != :write_off or dialog.confirm returned true }

view Page() {
  <div class="app">
    <Masthead/>
    <tabs.Tabs
      id="screens"
      class="no-print"
      aria-label="Screens"
      items={Screen.all}
      selected={screens.showing}
      on.select={screens.show(value)}
    >
      view label(screen) {
        {screen.label}
        if waiting_on(screen) > 0 {
          " " <span class="badge warning">{waiting_on(screen)}</span>
        }
      }
    </tabs.Tabs>
    <main>
      if state.is_unreadable {
        <p class="alert danger" role="alert">
          "What this browser had saved can't be read. Open a backup from the menu."
        </p>
      }
      if state.current.is_example { <ExampleNotice/> }
      <tabs.Panel id="screens">
        match screens.showing {
          :overview => <Overview/>
          :lists => <Lists/>
          :paddocks => <MapEditor/>
          :settle => <Settle/>
          :fences => <Fences/>
          :herd => <Herd/>
        }
      </tabs.Panel>
    </main>
    <dialog.ConfirmDialog/>
    <toasts.ToastList/>
    <tooltips.Tooltips/>
  </div>
}

// How many things on a screen need the manager's attention.
fn waiting_on(screen: Screen) -> Int {
  match screen {
    :overview | :herd => 0
    :lists => state.findings.problem_count()
    :paddocks => state.findings.unmapped().size
    :settle => state.findings.open_questions()
    :fences =>
      state.findings.inspections.count(it => state.current.state_of(it.fence) == :unchecked)
  }
}
