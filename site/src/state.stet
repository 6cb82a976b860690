// The station, which is saved in the browser, and every change that can be made to it.
import storage
import extra/undo
import ./rules/changes { Change }
import ./rules/example
import ./rules/layout { Square }
import ./rules/paste { Source }
import ./rules/records { Identity, Verdict, Year }
import ./rules/report
import ./rules/rulings
import ./rules/station { Station }
import ./rules/strays

var history = undo.History<Station>.new(max_steps: 50)

// The field that the last change was typed in. A run of typing in one field is undone as one step.
var typing_in: Text? = none

// Undo would erase what another tab has done.
live saved = storage.slot("station", example.mulga_downs, on.outside_change: forget_history())

pub live current = @saved.value
pub live findings = report.of(@current)
pub live is_unreadable = @saved.is_unreadable
pub live can_undo = @history.can_undo()
pub live can_redo = @history.can_redo()

fn forget_history() {
  @history.clear()
  @typing_in = none
}

fn change(made: Change, field: Text? = none) {
  before = copy @current
  @saved.change(it => changes.apply(edit it, made))
  if @current == before { return }
  if field is none or field != @typing_in { @history.record(before) }
  @typing_in = field
}

pub fn undo() {
  var earlier = copy @current
  if @history.undo(edit earlier) { @saved.set(earlier) }
  @typing_in = none
}

pub fn redo() {
  var later = copy @current
  if @history.redo(edit later) { @saved.set(later) }
  @typing_in = none
}

pub fn stop_typing() { @typing_in = none }

pub fn start(other: Station) { change(:start(other)) }

pub fn restore(backup: Station) { change(:restore(backup)) }

pub fn rename(name: Str) { change(:rename(name), field: "name") }

pub fn set_year(year: Year) { change(:set_year(year)) }

pub fn set_year_and_clear(year: Year) { change(:set_year_and_clear(year)) }

pub fn set_list(source: Source, text: Str) { change(:set_list(source, text), field: source.name) }

pub fn set_mustered(paddock: Str, is_mustered: Bool) { change(:set_mustered(paddock, is_mustered)) }

pub fn paint(from: Square, to: Square, paddock: Str) { change(:paint(from, to, paddock)) }

pub fn set_width(width: station.Kilometres) { change(:set_width(width)) }

pub fn identify(answers: [(Text, Identity)]) { change(:identify(answers)) }

pub fn rule_on(ids: [Text], verdict: Verdict) { change(:rule_on(ids, verdict)) }

pub fn reopen(question: rulings.Question) { change(:reopen(question)) }

pub fn record_transfer(mob: strays.Mob) { change(:record_transfer(mob)) }

pub fn set_fence_state(sides: layout.Sides, found: station.FenceState) {
  change(:set_fence_state(sides, found))
}
