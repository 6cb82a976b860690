// Works out everything that the page shows about a station.
import ./completeness { Estimate }
import ./droving
import ./herd { Animal, Fate }
import ./layout { Fence }
import ./matching { Suggestion }
import ./mob_moves
import ./paste { Problem, Sheet, Source }
import ./records { Records }
import ./station { Station }
import ./strays { Inspection }
import ./tally { Tally }

// Few range cattle live much past this age.
const old_age = 13

// The station gives up on an animal once this many musters running have missed it.
const misses_to_give_up = 3

// The likeliest reason that an animal is missing. It's advice, and takes nothing off the books.
pub table Reason | label: Str {
  lost_tag       | "Probably lost its tag"
  missed         | "Probably missed"
  old_age        | "Old, and may have died"
  unseen_twice   | "Unseen two musters running"
  presumed_dead  | "Presumed dead"
}

pub data Absence { animal: Animal, reason: Reason }

// An animal that was seen, though it's recorded as sold or dead.
pub data Conflict { animal: Animal, recorded_as: Fate }

pub data Paddock {
  key name: Text,
  is_mustered: Bool,
  is_on_map: Bool,
  tally: Tally,
  last_muster: Estimate,
  this_muster: Estimate,
}

// A few cattle picked up in passing don't make a muster, though they'd be listed as if they did.
pub fn Paddock.looks_unmustered(self) -> Bool {
  @is_mustered and @tally.missing >= 5 and @tally.missing > 3 * @tally.seen
}

pub data Report {
  sheets: Map<Source, Sheet>,
  animals: List<Animal>,
  mob_counts: List<droving.Count>,
  tally: Tally,
  paddocks: List<Paddock>,
  inspections: List<Inspection>,
  // These strayed between paddocks that share no fence on the map.
  far_strays: List<Animal>,
  suggestions: List<Suggestion>,
  conflicts: List<Conflict>,
  absences: List<Absence>,
  last_muster: Estimate,
  this_muster: Estimate,
}

pub fn Report.open_questions(self) -> Int { @suggestions.size + @conflicts.size }

// What's wrong with a mob move may only show once the cattle have been followed.
pub fn Report.problems_in(self, source: Source) -> List<Problem> {
  as_read = @sheets[source].problems
  if source != :mob_moves { return as_read }
  from_nowhere = @mob_counts.filter(count => not count.is_possible).map(count => Problem {
    line: count.move.line,
    message: "No cattle on the books could have been in {count.move.from} then, so this moves none.",
  })

  (as_read + from_nowhere).sorted_by(problem => problem.line)
}

pub fn Report.problem_count(self) -> Int { Source.all.sum(source => @problems_in(source).size) }

pub fn Report.unmapped(self) -> List<Text> {
  @paddocks.filter(paddock => not paddock.is_on_map).map(paddock => paddock.name)
}

pub fn Report.absent_for(self, reason: Reason) -> Int { @absences.count(it => it.reason == reason) }

pub fn of(saved: Station) -> Report {
  // These are the figures at the top of the page.
  claim result.tally.opening + result.tally.additions - result.tally.removals
    == result.tally.seen + result.tally.missing + result.tally.not_mustered
  claim result.tally.opening == saved.read().records.opening.size

  // No mob move changes the first four of them.
  spec unmoved = tally.of_station(herd.reconcile(saved.read().records, saved.decisions))
  claim result.tally.opening == unmoved.opening and result.tally.additions == unmoved.additions
  claim result.tally.removals == unmoved.removals and result.tally.seen == unmoved.seen

  claim every paddock in result.paddocks {
    if paddock.is_mustered { paddock.tally.not_mustered == 0 } else { paddock.tally.missing == 0 }
  }

  claim every paddock in result.paddocks {
    paddock.is_mustered == saved.read().records.mustered.has(paddock.name)
  }

  // Nothing is missing from a paddock that's been unticked, or that nobody has ticked or seen
  // cattle in.
  claim every paddock in result.paddocks {
    if paddock.tally.missing > 0 {
      saved.tick_for(paddock.name)
        else station.has_seen_cattle(station.rows_in(result.sheets, :this_muster), paddock.name)
    }
  }

  // What the screens list is what the rules were proved of, and what those figures count.
  claim result.sheets == saved.read().sheets
  claim result.animals
    == droving.reconcile(
      saved.read().records,
      saved.decisions,
      station.moves_on(result.sheets),
    ).animals
  claim result.inspections == strays.inspection_order(result.animals, saved.layout.fences())
  claim result.suggestions == matching.suggest(result.animals, saved.layout.fences())
  claim result.tally == tally.of_station(result.animals)
  claim result.paddocks.map(it => it.name) == saved.read().paddocks
  claim every paddock in result.paddocks {
    paddock.tally == tally.of_paddock(result.animals, paddock.name)
  }

  claim result.absences.map(it => it.animal) == result.animals.filter(it => it.fate == :missing)
  claim result.far_strays == result.animals.filter(
    it => strays.is_stray(it)
      and not any fence in saved.layout.fences() { fence.sides == strays.route_of(it) }
  )

  // If the mob moves can account for where every animal was found, no fence is blamed.
  claim every journeys: List<mob_moves.Journey> {
    if droving.accounts_for(journeys, result.animals, station.moves_on(result.sheets)) {
      not result.animals.any(strays.is_stray) and result.inspections.is_empty()
    }
  }

  // Nothing is shown as written off without the manager's word.
  claim every animal in result.animals {
    if animal.fate == :written_off {
      animal.sighting is none and saved.decisions.verdicts.get(animal.id) == some(:write_off)
    }
  }

  // Nothing is offered for writing off from a paddock that wasn't mustered.
  claim every absence in result.absences {
    absence.animal.sighting is none
      and saved.read().records.mustered.has(absence.animal.expected_in())
  }

  // An animal that was seen under either tag has no miss against it, and one that nobody looked for
  // gets no new one.
  claim every animal in result.animals {
    if saved.read().records.sightings.has(animal.id)
        or saved.read().records.sightings.has(animal.latest_id) {
      animal.times_missed() == 0 or animal.fate.is_removal
    }
  }

  claim every animal in result.animals {
    if not saved.read().records.mustered.has(animal.paddock()) {
      (animal.times_missed() else 0) <= herd.starting_count(animal)
    }
  }

  claim every absence in result.absences { goes_by_the_count(absence) }

  // None is presumed dead unless last season's list says that it had been missed twice already.
  claim every absence in result.absences {
    if absence.reason == :presumed_dead {
      absence.animal.origin == :opening and (absence.animal.entry.times_missed else 0) >= 2
    }
  }

  // No fence is shown as crossed by an animal that was found at either end of a transfer.
  claim every inspection in result.inspections {
    every stray in inspection.strays { strays.is_unrecorded(stray, saved.read().records) }
  }

  // That goes for every row of the transfers, and for "We moved".
  claim every inspection in result.inspections {
    every stray in inspection.strays {
      every row in station.rows_in(result.sheets, :transfers) {
        if row.id == stray.id or row.id == stray.latest_id {
          row.entry.paddock != stray.paddock() and row.from != some(stray.paddock())
        }
      }
    }
  }

  claim every inspection in result.inspections {
    every stray in inspection.strays {
      saved.late_transfers.get(stray.latest_id) != some(stray.paddock())
    }
  }

  station.Reading { records, paddocks, sheets } = saved.read()
  proof station.transfers_are_on_record(saved)
  moves = station.moves_on(sheets)
  droving.Followed { animals, counts } = droving.reconcile(records, saved.decisions, moves)
  prove every animal in animals {
    if animal.sighting is some(found)
        and saved.late_transfers.get(animal.latest_id) == some(found.paddock) {
      strays.is_on_record(records, animal.latest_id, found.paddock)
    }
  }

  prove every journeys: List<mob_moves.Journey> {
    if droving.accounts_for(journeys, animals, moves) { not animals.any(strays.is_stray) }
  }

  fences = saved.layout.fences()
  proof strays.transfers_are_never_evidence(records, saved.decisions, moves, fences)
  suggestions = matching.suggest(animals, fences)
  likely = likely_retags(suggestions)
  mapped = saved.layout.paddocks()
  Report {
    tally: tally.of_station(animals),
    paddocks: paddocks.map(
      name => describe_paddock(name, mapped.has(name), animals, records, likely)
    ),
    inspections: strays.inspection_order(animals, fences),
    far_strays: animals.filter(animal => strayed_far(animal, fences)),
    conflicts: animals.filter_map(animal => conflict_of(animal, records, saved.decisions)),
    absences: absences_in(animals, saved.year, likely),
    last_muster: completeness.of_last_muster(animals, records, likely),
    this_muster: completeness.of_this_muster(animals, records, likely),
    mob_counts: counts,
    sheets,
    suggestions,
    animals,
  }
}

fn likely_retags(suggestions: [Suggestion]) -> Map<Text, Text> {
  var likely = Map<Text, Text>()
  for suggestion in suggestions {
    if suggestion.likely_id() is some(former) { likely[suggestion.newcomer.id] = former }
  }

  likely
}

fn describe_paddock(
  name: Str,
  is_on_map: Bool,
  animals: [Animal],
  records: Records,
  likely: Map<Text, Text>,
) -> Paddock {
  proved require every animal in animals {
    if animal.is_unseen() {
      (animal.fate == :missing) == records.mustered.has(animal.paddock())
    }
  }

  claim if result.is_mustered { result.tally.not_mustered == 0 } else { result.tally.missing == 0 }
  claim result.name == name and result.tally == tally.of_paddock(animals, name)
  claim result.is_mustered == records.mustered.has(name)
  claim result.tally.missing == animals.count(it => it.fate == :missing and it.paddock() == name)
  claim result.tally.not_mustered
    == animals.count(it => it.fate == :not_mustered and it.paddock() == name)

  Paddock {
    name,
    is_mustered: records.mustered.has(name),
    is_on_map,
    tally: tally.of_paddock(animals, name),
    last_muster: completeness.of_last_muster(
      animals.filter(it => it.entry.paddock == name),
      records,
      likely,
    ),
    this_muster: completeness.of_this_muster(
      animals.filter(it => it.expected_in() == name),
      records,
      likely,
    ),
  }
}

fn strayed_far(animal: Animal, fences: [Fence]) -> Bool {
  strays.is_stray(animal) and not fences.any(fence => fence.sides == strays.route_of(animal))
}

fn conflict_of(animal: Animal, records: Records, decisions: records.Decisions) -> Conflict? {
  if animal.fate != :seen or decisions.verdicts.get(animal.id) == some(:still_here) { return none }
  Conflict { recorded_as: try herd.recorded_removal(animal, records), animal }
}

// Only a lost tag beats the count.
spec fn goes_by_the_count(absence: Absence) -> Bool {
  count = absence.animal.times_missed() else return false
  match absence.reason {
    :lost_tag => true
    :presumed_dead => count >= 3
    :unseen_twice => count == 2
    :old_age | :missed => count == 1
  }
}

fn absences_in(animals: [Animal], year: Int, likely: Map<Text, Text>) -> List<Absence> {
  probably_retagged = Set.of(likely.values())
  animals.filter(animal => animal.fate == :missing).map(animal => {
    times = animal.times_missed() else panic("a missing animal is on the books")
    reason: Reason = if probably_retagged.has(animal.id) {
      :lost_tag
    } else if times >= misses_to_give_up {
      :presumed_dead
    } else if times == 2 {
      :unseen_twice
    } else if animal.entry.traits.born is some(born) and year - born >= old_age {
      :old_age
    } else {
      :missed
    }

    Absence { animal, reason }
  })
}
