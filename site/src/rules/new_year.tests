// Changing the year leaves every decision with the animal that it was made about.
import ./changes
import ./fixtures { mapped }
import ./paste { Source }
import ./records { Year }
import ./report
import ./station { Station }

test "a match and a neighbour's stay with their untagged cattle" {
  var saved = mapped(
    "Bore:\n101, cow, 2019, red, bob tail\n102",
    "Bore:\nno tag, cow, 7y, red, bob tail\nno tag, steer, 3y\nno tag, steer, 2y\n102",
  )

  ids = report.of(saved).suggestions.map(it => it.newcomer.id)
  changes.apply(edit saved, :identify([(ids[0], :same_as("101")), (ids[1], :neighbours)]))
  years: List<Year> = [2025, 2027]
  for year in years {
    changes.apply(edit saved, :set_year(year))
    found = report.of(saved)
    expect found.animals.map(it => (it.fate, it.traits().born))
      == [(:seen, 2019), (:seen, none), (:returned, year - 3), (:seen, year - 2)]
    expect found.suggestions.map(it => it.newcomer.entry.traits.born) == [year - 2]
  }
}

// Some of these are the same birth year in one of the years below, and unreadable in another.
table Age  | text: Str {
  unknown  | ""
  calf     | "calf"
  one      | "1y"
  two      | "2"
  thirty   | "30 years"
  recent   | "2024"
  latest   | "2026"
  earliest | "1996"
}

table Season | year: Year {
  first      | 1900
  earlier    | 2024
  last       | 2025
  this       | 2026
  next       | 2027
}

type Place = u8 where it < 4

type Step =
  | change_year(Season)
  // The lists are cut short after this many animals, or are made whole again.
  | keep_only(Place)
  | keep_all
  | write_off(Place)
  | send_home(Place)
  | pair(newcomer: Place, former: Place)
  | own_up_to_moving(Place)

// What the manager has said, by each animal's place in its list.
type Said {
  written_off: Set<Place> = Set(),
  sent_home: Set<Place> = Set(),
  paired: Map<Place, Place> = Map(),
  moved: Set<Place> = Set(),
}

// The second line of a list is at place 0.
fn ids_in(saved: Station, source: Source) -> Map<Place, Text> {
  Map.of(saved.read().sheets[source].rows, row => (u8(row.line - 2), row.id))
}

fn list_both(edit saved: Station, pattern: (Str, Str), ages: [Age]) {
  text = pattern.0 + ages.map(age => "\n{pattern.1}{age.text}").join("")
  for source in [Source.last_muster, :this_muster] {
    changes.apply(edit saved, :set_list(source, text))
  }
}

fn expect_as_said(saved: Station, said: Said) {
  formers = ids_in(saved, :last_muster)
  for place, id in formers {
    expect saved.decisions.verdicts.has(id) == said.written_off.has(place)
  }

  for place, id in ids_in(saved, :this_muster) {
    identity = saved.decisions.identities.get(id)
    expect saved.late_transfers.has(id) == said.moved.has(place)
    expect (identity == some(:neighbours)) == said.sent_home.has(place)
    for other, former in formers {
      expect (identity == some(:same_as(former))) == (said.paired.get(place) == other)
    }
  }
}

test "through any years, each untagged animal has just the decisions that were made about it" (
  herd: (Age, Age, Age, Age),
  steps: List<Step>,
) {
  ages = [herd.0, herd.1, herd.2, herd.3]
  pattern = each(("Bore:", "no tag, cow, "), ("Tag, Paddock, Born", ", Bore, "))
  var saved = mapped("", ""), said = Said {}
  list_both(edit saved, pattern, ages)
  for step in steps + [:keep_all, :change_year(:this)] {
    (formers, newcomers) = (ids_in(saved, :last_muster), ids_in(saved, :this_muster))
    match step {
      :change_year(season) => changes.apply(edit saved, :set_year(season.year))
      :keep_only(count) => list_both(edit saved, pattern, ages[..Int(count)])
      :keep_all => list_both(edit saved, pattern, ages)
      :write_off(place) => if formers.get(place) is some(id) {
        changes.apply(edit saved, :rule_on([id], :write_off))
        said.written_off.add(place)
      }
      :send_home(place) => if newcomers.get(place) is some(id) {
        changes.apply(edit saved, :identify([(id, :neighbours)]))
        said.sent_home.add(place)
        _ = said.paired.swap_remove(place)
      }
      :pair(place, other) => if newcomers.get(place) is some(id)
          and formers.get(other) is some(former) {
        changes.apply(edit saved, :identify([(id, :same_as(former))]))
        said.paired[place] = other
        _ = said.sent_home.swap_remove(place)
      }
      :own_up_to_moving(place) => if newcomers.get(place) is some(id) {
        saved.late_transfers[id] = "Bore"
        said.moved.add(place)
      }
    }

    expect_as_said(saved, said)
  }
}
