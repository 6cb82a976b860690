// Changing the year leaves every decision with the animal that it was made about.
import ./changes
import ./fixtures { mapped }
import ./records { Identity, Year }
import ./report

test "a match and a neighbour's stay with their untagged cattle" {
  var saved = mapped(
    "Bore:\n101, cow, 2019, red, bob tail\n102",
    "Bore:\nno tag, cow, 7y, red, bob tail\nno tag, steer, 3y\nno tag, steer, 2y\n102",
  )

  ids = report.of(saved).suggestions.map(it => it.newcomer.id)
  changes.apply(edit saved, :identify([(ids[0], :same_as("101")), (ids[1], :neighbours)]))
  years: List<Year> = [2025, 2027]
  for year in years {
    changes.apply(edit saved, :set_year(year))
    found = report.of(saved)
    expect found.animals.map(it => (it.fate, it.traits().born))
      == [(:seen, 2019), (:seen, none), (:returned, year - 3), (:seen, year - 2)]
    expect found.suggestions.map(it => it.newcomer.entry.traits.born) == [year - 2]
  }
}
