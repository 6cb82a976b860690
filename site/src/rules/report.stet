// Works out everything that the page shows about a station.
import ./completeness { Estimate }
import ./herd { Animal, Fate }
import ./layout { Fence }
import ./matching { Suggestion }
import ./paste { Sheet, Source }
import ./records { Records }
import ./station { Station }
import ./strays { Inspection }
import ./tally { Tally }

// Few range cattle live much past this age.
const old_age = 13

// The likeliest reason that an animal is missing. It's advice, and takes nothing off the books.
pub table Reason | label: Str {
  lost_tag       | "Probably lost its tag"
  missed         | "Probably missed"
  old_age        | "Old, and may have died"
  unseen_twice   | "Unseen two musters running"
}

pub data Absence { animal: Animal, reason: Reason }

// An animal that was seen, though it's recorded as sold or dead.
pub data Conflict { animal: Animal, recorded_as: Fate }

pub data Paddock {
  key name: Text,
  is_mustered: Bool,
  is_on_map: Bool,
  tally: Tally,
  last_muster: Estimate,
  this_muster: Estimate,
}

// A few cattle picked up in passing don't make a muster, though they'd be listed as if they did.
pub fn Paddock.looks_unmustered(self) -> Bool {
  @is_mustered and @tally.missing >= 5 and @tally.missing > 3 * @tally.seen
}

pub data Report {
  sheets: Map<Source, Sheet>,
  animals: List<Animal>,
  tally: Tally,
  paddocks: List<Paddock>,
  inspections: List<Inspection>,
  // These strayed between paddocks that share no fence on the map.
  far_strays: List<Animal>,
  suggestions: List<Suggestion>,
  conflicts: List<Conflict>,
  absences: List<Absence>,
  last_muster: Estimate,
  this_muster: Estimate,
}

pub fn Report.open_questions(self) -> Int { @suggestions.size + @conflicts.size }

pub fn Report.problem_count(self) -> Int { @sheets.values().sum(sheet => sheet.problems.size) }

pub fn Report.unmapped(self) -> List<Text> {
  @paddocks.filter(paddock => not paddock.is_on_map).map(paddock => paddock.name)
}

pub fn Report.absent_for(self, reason: Reason) -> Int { @absences.count(it => it.reason == reason) }

pub fn of(saved: Station) -> Report {
  // These are the figures at the top of the page.
  claim result.tally.opening + result.tally.additions - result.tally.removals
    == result.tally.seen + result.tally.missing + result.tally.carried
  claim result.tally.opening == saved.read().records.opening.size
  claim every paddock in result.paddocks {
    if paddock.is_mustered { paddock.tally.carried == 0 } else { paddock.tally.missing == 0 }
  }

  station.Reading { records, paddocks, sheets } = saved.read()
  animals = herd.reconcile(records, saved.decisions)
  fences = saved.layout.fences()
  suggestions = matching.suggest(animals, fences)
  likely = likely_retags(suggestions)
  mapped = saved.layout.paddocks()
  Report {
    tally: tally.of_station(animals),
    paddocks: paddocks.map(
      name => describe_paddock(name, mapped.has(name), animals, records, likely)
    ),
    inspections: strays.inspection_order(animals, fences),
    far_strays: animals.filter(animal => strayed_far(animal, fences)),
    conflicts: animals.filter_map(animal => conflict_of(animal, records, saved.decisions)),
    absences: absences_in(animals, saved.year, likely),
    last_muster: completeness.of_last_muster(animals, records, likely),
    this_muster: completeness.of_this_muster(animals, records, likely),
    sheets,
    suggestions,
    animals,
  }
}

fn likely_retags(suggestions: [Suggestion]) -> Map<Text, Text> {
  var likely = Map<Text, Text>()
  for suggestion in suggestions {
    if suggestion.likely_id() is some(former) { likely[suggestion.newcomer.id] = former }
  }

  likely
}

fn describe_paddock(
  name: Str,
  is_on_map: Bool,
  animals: [Animal],
  records: Records,
  likely: Map<Text, Text>,
) -> Paddock {
  claim result.is_mustered == records.mustered.has(name)
  claim result.tally.missing == animals.count(it => it.fate == :missing and it.paddock() == name)
  claim result.tally.carried == animals.count(it => it.fate == :carried and it.paddock() == name)

  Paddock {
    name,
    is_mustered: records.mustered.has(name),
    is_on_map,
    tally: tally.of_paddock(animals, name),
    last_muster: completeness.of_last_muster(
      animals.filter(it => it.entry.paddock == name),
      records,
      likely,
    ),
    this_muster: completeness.of_this_muster(
      animals.filter(it => it.expected_in() == name),
      records,
      likely,
    ),
  }
}

fn strayed_far(animal: Animal, fences: [Fence]) -> Bool {
  strays.is_stray(animal) and not fences.any(fence => fence.sides == strays.route_of(animal))
}

fn conflict_of(animal: Animal, records: Records, decisions: records.Decisions) -> Conflict? {
  if animal.fate != :seen or decisions.verdicts.get(animal.id) == some(:still_here) { return none }
  Conflict { recorded_as: try herd.recorded_removal(animal, records), animal }
}

fn absences_in(animals: [Animal], year: Int, likely: Map<Text, Text>) -> List<Absence> {
  probably_retagged = Set.of(likely.values())
  animals.filter(animal => animal.fate == :missing).map(animal => {
    reason: Reason = if probably_retagged.has(animal.id) {
      :lost_tag
    } else if not animal.entry.was_seen {
      :unseen_twice
    } else if animal.entry.traits.born is some(born) and year - born >= old_age {
      :old_age
    } else {
      :missed
    }

    Absence { animal, reason }
  })
}
