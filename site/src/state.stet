// The station, which is saved in the browser, and every change that can be made to it.
import storage
import extra/undo
import ./rules/example
import ./rules/layout { Square }
import ./rules/paste { Source }
import ./rules/records { Identity, Verdict, Year }
import ./rules/report
import ./rules/rulings
import ./rules/station { Station }
import ./rules/strays

var history = undo.History<Station>.new(max_steps: 50)

// The field that the last change was typed in. A run of typing in one field is undone as one step.
var typing_in: Text? = none

// Undo would erase what another tab has done.
live saved = storage.slot("station", example.mulga_downs, on.outside_change: forget_history())

pub live current = @saved.value
pub live findings = report.of(@current)
pub live is_unreadable = @saved.is_unreadable
pub live can_undo = @history.can_undo()
pub live can_redo = @history.can_redo()

fn forget_history() {
  @history.clear()
  @typing_in = none
}

fn change(make: pure fn(edit Station), field: Text? = none) {
  before = copy @current
  @saved.change(make)
  if @current == before { return }
  if field is none or field != @typing_in { @history.record(before) }
  @typing_in = field
}

pub fn undo() {
  var earlier = copy @current
  if @history.undo(edit earlier) { @saved.set(earlier) }
  @typing_in = none
}

pub fn redo() {
  var later = copy @current
  if @history.redo(edit later) { @saved.set(later) }
  @typing_in = none
}

pub fn stop_typing() { @typing_in = none }

pub fn replace_station(other: Station) { change(it => it = copy other) }

pub fn rename(name: Str) { change(it => it.name = name, field: "name") }

pub fn set_year(year: Year) { change(it => it.year = year) }

// Once a list has been changed, the station is the manager's own work.
pub fn set_list(source: Source, text: Str) {
  change(it => (it.lists[source], it.is_example) = (text, false), field: source.name)
}

pub fn set_mustered(paddock: Str, is_mustered: Bool) {
  change(it => it.set_mustered(paddock, is_mustered))
}

pub fn paint(from: Square, to: Square, paddock: Str) {
  change(it => it.layout.paint(from, to, paddock))
}

pub fn set_width(width: station.Kilometres) { change(it => it.width = width) }

// Each pair is a newcomer's id, and who it is.
pub fn identify(answers: [(Text, Identity)]) {
  change(it => for (id, identity) in answers { it.decisions.identities[id] = identity })
}

pub fn rule_on(ids: [Text], verdict: Verdict) {
  change(it => for id in ids { it.decisions.verdicts[id] = verdict })
}

pub fn reopen(question: rulings.Question) { change(it => rulings.reopen(edit it, question)) }

pub fn record_transfer(mob: strays.Mob) { change(it => it.record_transfer(mob)) }

pub fn set_fence_state(sides: layout.Sides, found: station.FenceState) {
  change(it => it.fence_states[sides] = found)
}
