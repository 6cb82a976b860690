// With no header row, an animal's paddock, sex and age are told by their looks.
import ../fixtures { books, paddocks, pasted, reported, sheet_of }
import ../records { Sex, Year }
import ./samples { Place, muster_with_101_in }

test "a heifer stays under her heading, though there's a Heifer paddock" {
  report = pasted("Heifer paddock: 201 202\nBore: 101", "Bore:\n101, heifer, 2023")
  expect books(report) == "3 + 0 - 0 = 1 + 0, and 2 not mustered" and report.problem_count() == 0
  expect report.animals[2].paddock() == "Bore" and report.animals[2].traits().sex == some(:heifer)
}

test "a bull that's bought with no paddock doesn't make one called bull" {
  report = pasted("Bore: 101", "Bore: 101", others: [(:purchases, "B17, bull, 2022, grey")])
  expect reported(report, :purchases) == [1] and paddocks(report) == ["Bore", "Creek", "Ridge"]
}

test "whatever the paddocks are called, an animal that's typed under a heading is in that one" {
  source = each(Source.this_muster, Source.purchases)
  for place in Place.all {
    for (looks, is_clear) in [("heifer", true), ("7y", true), ("B", false), ("7", false)] {
      text = "{place.title}:\nY9, {looks}, red"
      report = pasted(muster_with_101_in(place), "", others: [(source, text)])
      if not is_clear and reported(report, source) == [2] { continue }
      found = report.sheets[source].rows.map(it => (it.entry.paddock, it.entry.traits.markings))
      expect (text, found, report.problem_count()) == (text, [("{place.title}", "red")], 0)
    }
  }
}

test "an animal that's called a calf was born this year" {
  line =
    each("Y1, calf", "Y1 calf", "Y1, red, calf", "Y1 bull calf", "Y1, heifer, calf", "Y1, Cow calf")
  expect sheet_of("Bore:\n{line}").rows.map(it => it.entry.traits.born) == [2026]
}

test "what's said about a calf doesn't change its mother's sex or age" {
  separator = each(", ", " ")
  for (mother, sex) in [("cow", Sex.cow), ("heifer", Sex.heifer)] {
    for remark in ["in calf", "with calf", "& calf", "lost calf", "bull calf", "with heifer calf"] {
      for (year, born) in [("", none), ("2022", Year.of(2022))] {
        line = ["Y1", mother, remark, year].join(separator)
        found =
          sheet_of("Bore:\n{line}").rows.map(it => (it.entry.traits.sex, it.entry.traits.born))
        expect (line, found) == (line, [(some(sex), born)])
      }
    }
  }
}

test "a cow that's in calf and has lost her tag is offered her old one" {
  report =
    pasted("101, Bore, cow, 2019, roan, bob tail", "Bore:\nno tag, cow, in calf, roan, bob tail")
  expect report.suggestions.map(it => it.candidates.map(candidate => candidate.former.id))
    == [["101"]]
}
