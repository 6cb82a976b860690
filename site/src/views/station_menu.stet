// Starting over, and keeping a copy of the station outside the browser.
import browser
import icons { Icon }
import json
import locale
import uploads
import widgets/dialog
import widgets/menus
import widgets/toasts
import ../rules/example
import ../rules/records { Year }
import ../rules/station { Station }
import ../screens { Screen }
import ../state

pub view StationMenu() {
  var is_restoring = false

  <menus.Menu class="ghost icon no-print" aria-label="Station menu">
    view label() { <Icon name={icons.ellipsis}/> }
    <menus.MenuItem on.click={save_backup()}>"Save a backup"</menus.MenuItem>
    <menus.MenuItem on.click={@is_restoring = true}>"Open a backup…"</menus.MenuItem>
    <menus.MenuItem on.click={start_afresh()}>"New station"</menus.MenuItem>
    <menus.MenuItem on.click={switch_to(example.mulga_downs, :overview)}>
      "Show the example"
    </menus.MenuItem>
  </menus.Menu>
  if @is_restoring { <Restore on.close={@is_restoring = false}/> }
}

view Restore(on.close) {
  var is_unreadable = false

  action open(file: File) {
    skip if running

    found = json.try_decode<Station>(await Files.read_text(file) else "")
    @is_unreadable = found is none
    if found is some(backup) {
      state.restore(backup)
      toasts.show("Opened {backup.title()}.", kind: :success)
      await on.close()
    }
  }

  <dialog.Dialog aria-label="Open a backup" on.close={on.close()}>
    <h2>"Open a backup"</h2>
    <p>"It takes the place of {state.current.title()} in this browser."</p>
    <uploads.DropZone class="empty" on.files={if value.first() is some(file) { open(file) }}>
      <uploads.FileButton
        class="primary"
        accept=".json"
        multiple={false}
        on.files={for file in value { open(file) }}
      >
        "Choose the file"
      </uploads.FileButton>
    </uploads.DropZone>
    if @is_unreadable {
      <p class="danger" role="alert">"That isn't a backup from this page."</p>
    }
    <footer><button on.click={on.close()}>"Cancel"</button></footer>
  </dialog.Dialog>
}

fn save_backup() {
  name = "{state.current.title()} {state.current.year} backup.json"
  Files.download(File([json.encode(state.current)], name))
}

pub fn start_afresh() {
  switch_to(Station { name: "", year: this_year() else state.current.year }, :lists)
}

fn this_year() -> Year? { Year.of((try locale.local_date(Clock.now())).year) }

action switch_to(other: Station, screen: Screen) {
  skip if running

  if state.current != example.mulga_downs {
    detail =
      "Its lists, map and decisions go. Undo brings them back only until this page is closed."
    question = "Replace {state.current.title()}?"
    if not await dialog.confirm(question, detail: detail, accept: "Replace", is_destructive: true) {
      return
    }
  }

  state.start(other)
  screens.show(screen)
}
