// The manager's decisions that are in force, so that he can look them over and take one back.
import ./herd { Animal }
import ./station { Station }

pub type Question = identity(id: Text) | verdict(id: Text) | transfer(id: Text)

pub data Ruling { key question: Question, tag: Text, outcome: Text }

pub fn in_force(animals: [Animal], saved: Station) -> List<Ruling> {
  var found = List<Ruling>()
  for animal in animals {
    tag = animal.tag()
    if identity_of(animal, saved) is some(outcome) {
      found.push(Ruling { question: :identity(animal.latest_id), tag, outcome })
    }

    if verdict_on(animal, saved) is some(outcome) {
      found.push(Ruling { question: :verdict(animal.id), tag, outcome })
    }

    for id in Set.of([animal.id, animal.latest_id]) {
      paddock = saved.late_transfers.get(id) else continue
      found.push(Ruling { question: :transfer(id), tag, outcome: "Moved to {paddock} on purpose" })
    }
  }

  found
}

fn identity_of(animal: Animal, saved: Station) -> Text? {
  if animal.is_retagged() {
    return if animal.entry.tag.is_empty() {
      "Had no tag last season"
    } else {
      "Was {animal.entry.tag}"
    }
  }

  match animal.origin {
    :calf if saved.decisions.identities.get(animal.id) == some(:calf) => "A calf"
    :missed_before => "Missed last season"
    :neighbours => "A neighbour's, sent home"
    else => none
  }
}

fn verdict_on(animal: Animal, saved: Station) -> Text? {
  was_seen = animal.sighting is not none
  match (try saved.decisions.verdicts.get(animal.id), animal.fate) {
    (:write_off, :written_off) => "Written off"
    (:left_after_muster, :sold) if was_seen => "Sold after the muster"
    (:left_after_muster, :died) if was_seen => "Died after the muster"
    (:still_here, :seen) => "Still here, whatever the record says"
    else => none
  }
}

pub fn reopen(edit saved: Station, question: Question) {
  match question {
    :identity(id) => _ = saved.decisions.identities.swap_remove(id)
    :verdict(id) => _ = saved.decisions.verdicts.swap_remove(id)
    :transfer(id) => _ = saved.late_transfers.swap_remove(id)
  }
}
