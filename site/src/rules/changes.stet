// Every change that can be made to a station. They're values, so that one claim covers them all.
import ./layout { Sides, Square }
import ./new_year
import ./paste { Source }
import ./records { Decisions, Identity, Verdict, Year }
import ./rulings { Question }
import ./station { FenceState, Kilometres, Station }
import ./strays { Mob }

pub type Change =
  // Another station or season, in which nothing has been decided.
  | start(Station)
  | restore(backup: Station)
  | rename(Text)
  | set_year(Year)
  | set_year_and_clear(Year)
  | set_list(Source, Text)
  | set_mustered(paddock: Text, is_mustered: Bool)
  | paint(from: Square, to: Square, paddock: Text)
  | set_width(Kilometres)
  // Each pair is a newcomer's id, and who it is.
  | identify(List<(Text, Identity)>)
  | rule_on(ids: List<Text>, verdict: Verdict)
  | reopen(Question)
  | record_transfer(Mob)
  | set_fence_state(Sides, FenceState)

pub fn apply(edit saved: Station, change: Change) {
  // Outside a backup, a decision is only ever made by a change that names it and its animal. A new
  // year or list only carries over those that were made before, as the later claims say.
  spec may_rename = change is :restore(_) | :set_year(_) | :set_list(_, _)
  claim may_rename or every id, verdict in saved.decisions.verdicts {
    (old saved).decisions.verdicts.get(id) == verdict
      or (change is :rule_on(ids, given) and ids.has(id) and given == verdict)
  }

  claim may_rename or every id, identity in saved.decisions.identities {
    (old saved).decisions.identities.get(id) == identity
      or (change is :identify(answers) and answers.has((id, identity)))
  }

  claim if change is :rule_on(ids, verdict) {
    every id in ids { saved.decisions.verdicts.get(id) == verdict }
  }

  claim if change is :set_mustered(paddock, tick) { saved.mustered.get(paddock) == tick }
  claim if change is :record_transfer(mob) {
    every animal in mob.animals { saved.late_transfers.get(animal.latest_id) == mob.to }
  }

  // A new year keeps everything that was settled or nothing, and never touches the lists or the
  // map.
  claim if change is :set_year(year) { new_year.keeps_each_decision(old saved, saved, year) }
  claim if change is :set_year_and_clear(year) {
    saved.year == year
      and not saved.has_anything_settled()
      and saved.lists == (old saved).lists
      and saved.layout == (old saved).layout
      and saved.width == (old saved).width
  }

  claim if change is :set_list(_, _) {
    new_year.keeps_each_decision(
      Station { ..old saved, lists: saved.lists, is_example: false },
      saved,
      (old saved).year,
    )
  }

  match change {
    :start(other) => saved = Station { ..other, decisions: Decisions {} }
    :restore(backup) => saved = backup
    :rename(name) => saved.name = name
    :set_year(year) => new_year.carry_to(edit saved, year)
    :set_year_and_clear(year) => saved = Station {
      ..saved,
      year,
      mustered: Map(),
      decisions: Decisions {},
      late_transfers: Map(),
      fence_states: Map(),
    }
    :set_list(source, text) => {
      // Once a list has been changed, the station is the manager's own work.
      (saved.lists[source], saved.is_example) = (text, false)
      new_year.bring_back_waiting(edit saved)
    }
    :set_mustered(paddock, is_mustered) => saved.set_mustered(paddock, is_mustered)
    :paint(from, to, paddock) => saved.layout.paint(from, to, paddock)
    :set_width(width) => saved.width = width
    :identify(answers) => for (id, identity) in answers {
      saved.decisions.identities[id] = identity
    }
    :rule_on(ids, verdict) => for id in ids { saved.decisions.verdicts[id] = verdict }
    :reopen(question) => rulings.reopen(edit saved, question)
    :record_transfer(mob) => saved.record_transfer(mob)
    :set_fence_state(sides, found) => saved.fence_states[sides] = found
  }
}
