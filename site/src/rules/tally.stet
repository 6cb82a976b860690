// Counts the herd, for the whole station and for one paddock. Each figure is counted by itself, and
// none is worked out from the others, so that they balance is a fact about the animals.
import ./droving
import ./herd { Animal }
import ./records { Decisions, MobMove, Records }

pub data Tally {
  opening: Int = 0,
  additions: Int = 0,
  removals: Int = 0,
  // These two are what came in less what went out, so they're zero for the whole station.
  transferred: Int = 0,
  strayed: Int = 0,
  seen: Int = 0,
  missing: Int = 0,
  not_mustered: Int = 0,
}

// What the books say should be there.
pub fn Tally.on_books(self) -> Int { @opening + @additions - @removals + @transferred + @strayed }

pub fn of_station(animals: [Animal]) -> Tally {
  claim result.opening + result.additions - result.removals
    == result.seen + result.missing + result.not_mustered
  claim result.opening == animals.count(animal => animal.origin == :opening)
  claim result.additions == animals.count(animal => animal.origin != :opening)
  claim result.removals == animals.count(animal => animal.fate.is_removal)
  claim result.seen == animals.count(animal => animal.fate == :seen)
  claim result.missing == animals.count(animal => animal.fate == :missing)
  claim result.not_mustered == animals.count(animal => animal.fate == :not_mustered)

  var tally = Tally {}
  for animal in animals {
    tally.count_arrival(animal)
    tally.count_fate(animal)
  }

  tally
}

pub fn of_paddock(animals: [Animal], paddock: Str) -> Tally {
  claim result.opening + result.additions - result.removals + result.transferred + result.strayed
    == result.seen + result.missing + result.not_mustered
  claim result.opening == animals.count(it => it.origin == :opening and it.entry.paddock == paddock)
  claim result.additions
    == animals.count(it => it.origin != :opening and it.entry.paddock == paddock)
  claim result.seen == animals.count(it => it.fate == :seen and it.paddock() == paddock)
  claim result.missing == animals.count(it => it.fate == :missing and it.paddock() == paddock)
  claim result.not_mustered
    == animals.count(it => it.fate == :not_mustered and it.paddock() == paddock)
  claim result.transferred
    == animals.count(it => it.expected_in() == paddock)
      - animals.count(it => it.entry.paddock == paddock)
  claim result.strayed
    == animals.count(it => it.paddock() == paddock)
      - animals.count(it => it.expected_in() == paddock)

  var tally = Tally {}
  for animal in animals {
    started_here = animal.entry.paddock == paddock
    belongs_here = animal.expected_in() == paddock
    ended_here = animal.paddock() == paddock
    if started_here { tally.count_arrival(animal) }
    tally.transferred += gain(started_here, belongs_here)
    tally.strayed += gain(belongs_here, ended_here)
    if ended_here { tally.count_fate(animal) }
  }

  tally
}

table gain(was_here: Bool, is_here: Bool) -> Int {
  false | true  => 1
  true  | false => -1
  _     | _     => 0
}

fn Tally.count_arrival(edit self, animal: Animal) {
  if animal.origin == :opening { @opening += 1 } else { @additions += 1 }
}

fn Tally.count_fate(edit self, animal: Animal) {
  match animal.fate {
    :seen => @seen += 1
    :missing => @missing += 1
    :not_mustered => @not_mustered += 1
    :sold | :died | :written_off | :returned => @removals += 1
  }
}

// A paddock that wasn't mustered has nothing missing. One that was has nothing "not mustered", so
// there the books equal just those seen plus those missing.
pub proof fn mustering_decides_what_is_missing(
  records: Records,
  decisions: Decisions,
  moves: [MobMove],
  paddock: Str,
) {
  claim if droving.reconcile(records, decisions, moves) returns followed {
    tally = of_paddock(followed.animals, paddock)
    if records.mustered.has(paddock) { tally.not_mustered == 0 } else { tally.missing == 0 }
  }

  prove if droving.reconcile(records, decisions, moves) returns followed {
    every animal in followed.animals {
      if animal.is_unseen() {
        (animal.fate == :missing) == records.mustered.has(animal.paddock())
      }
    }
  }
}
