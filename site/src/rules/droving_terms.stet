// The terms in which droving.stet makes its claims.
part of droving

// Each animal is as it was, except for its droving and whether it's missing or not mustered.
pub spec fn is_same_herd(now: [Animal], before: [Animal]) -> Bool {
  now.size == before.size and every at in 0..now.size { is_same_animal(now[at], before[at]) }
}

spec fn is_same_animal(now: Animal, was: Animal) -> Bool {
  now == Animal { ..was, droving: now.droving, fate: now.fate }
    and (now.fate == was.fate or (now.is_unseen() and was.is_unseen()))
}

pub spec fn is_counted_fairly(animal: Animal, mustered: Set<Text>) -> Bool {
  not animal.is_unseen()
    or (animal.sighting is none and (animal.fate == :missing) == mustered.has(animal.expected_in()))
}

// Whether a mob move is later than the animal's purchase and the first `count` of its transfers.
pub spec fn comes_after(move: MobMove, animal: Animal, count: Int) -> Bool {
  is_dated = every it in animal.transfers { it.is_late or it.day is not none }
  (animal.entry.bought_on else move.day) <= move.day and every at, it in animal.transfers {
    at >= count or (not it.is_late and (not is_dated or (it.day else 0) <= move.day))
  }
}

// The mob moves that may have taken it, since it was last recorded by its tag.
pub spec fn open_to(animal: Animal, moves: [MobMove]) -> [MobMove] {
  moves.filter(move => comes_after(move, animal, animal.transfers.size))
}

pub spec fn last_recorded_in(animal: Animal) -> Str {
  if animal.transfers.is_empty() {
    animal.entry.paddock
  } else {
    animal.transfers[animal.transfers.size - 1].to
  }
}

// An animal is only missing or a stray from where its transfers and the whole mobs' moves left it.
pub spec fn is_sought_by_the_books(animal: Animal, moves: [MobMove]) -> Bool {
  not (herd.is_listed_or_bought(animal.origin) and is_in_doubt(animal))
    or animal.expected_in()
      == Journey { start: last_recorded_in(animal) }.end(open_to(animal, moves))
}

pub spec fn is_in_doubt(animal: Animal) -> Bool {
  animal.fate == :missing or strays.is_stray(animal)
}

// Nothing need have strayed: each animal has a journey that ends where it was found, and no part
// move has more of them than its Head.
pub spec fn accounts_for(journeys: [Journey], animals: [Animal], moves: [MobMove]) -> Bool {
  journeys.size == animals.size
    and keeps_to_heads(journeys, moves)
    and every at, animal in animals { may_have_made(journeys[at], animal, moves) }
}

pub spec fn keeps_to_heads(journeys: [Journey], moves: [MobMove]) -> Bool {
  every move in moves {
    if move.head is some(head) { journeys.count(it => it.parts.has(move.line)) <= head }
  }
}

pub spec fn may_have_made(journey: Journey, animal: Animal, moves: [MobMove]) -> Bool {
  if not herd.is_listed_or_bought(animal.origin) { return true }
  found = animal.sighting else return true
  journey.end(open_to(animal, moves)) == found.paddock
    and (journey.start == last_recorded_in(animal)
      or (animal.transfers.is_empty() and animal.entry.may_be_in.has(journey.start)))
}

// Nothing is taken to a paddock, or excused for being there, unless a mob move or last season's
// note names it.
pub spec fn is_only_moved_on_record(animal: Animal, moves: [MobMove]) -> Bool {
  is_only_excused_on_record(animal, moves)
    and if animal.droving.to is some(to) {
      to == last_recorded_in(animal)
        or animal.entry.may_be_in.has(to)
        or any move in open_to(animal, moves) { move.to == to }
    }
}

spec fn is_only_excused_on_record(animal: Animal, moves: [MobMove]) -> Bool {
  not animal.droving.is_found_on_trail
    or (animal.sighting is some(found) and mob_moves.has_an_end_in(found.paddock, moves))
}

spec fn is_newest(move: Transfer, own: [Transfer], moves: [MobMove]) -> Bool {
  newest = move.day else return false
  (every mob in moves { mob.day < newest }) and every other in own {
    not other.is_late and other.day is some(day) and (day < newest or other == move)
  }
}
