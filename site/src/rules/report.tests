import ./example { mulga_downs }

// The answers here are added up by hand from the example's script.
test "the example's books are as they were added up by hand" {
  report = of(mulga_downs)
  expect report.problem_count() == 0
  expect report.tally
    == Tally { opening: 370, additions: 47, removals: 31, seen: 319, missing: 33, not_mustered: 34 }
}

test "the example's fences leave out its sixteen transfers" {
  report = of(mulga_downs)
  expect report.inspections.map(it => "{it.fence.sides.title()} {it.strays.size}")
    == ["Bore – Ten Mile 13", "Coolibah – Gidgee 6", "Gidgee – Ironstone 3", "Claypan – Ten Mile 1"]
  expect report.far_strays.map(it => it.entry.paddock) == ["Claypan"]
}

test "each of the five true retags is the first suggestion, and no wrong one is likely" {
  report = of(mulga_downs)
  retags = report.suggestions.filter(it => it.newcomer.id.starts_with("G"))
  expect retags.size == 5
    and retags.all(it => it.candidates[0].former.id[1..] == it.newcomer.id[1..])

  // G369 is a year out, and "black" and "white" are common, so it's only a possible match.
  expect likely_retags(report.suggestions).keys() == ["G196", "G197", "G284", "G444"]
  expect report.absent_for(:lost_tag) == 4
  expect report.conflicts.map(it => it.animal.id) == ["Y903"]
}

test "each missing animal gets its likeliest reason" {
  var saved = Station { name: "Test", year: 2026 }
  saved.lists[:last_muster] =
    "tag,paddock,born,status\n1,Bore,2013\n2,Bore,2014\n3,Bore,2013,Missing\n4,Ridge,2000"
  saved.mustered["Bore"] = true
  expect of(saved).absences.map(it => it.reason) == [:old_age, :missed, :unseen_twice]
}

test "a paddock is queried if at least five are missing, and under a quarter turned up" {
  (seen, missing, is_queried) = each((1, 4, false), (1, 5, true), (2, 6, false), (2, 7, true))
  paddock = Paddock {
    name: "Bore",
    is_mustered: true,
    is_on_map: true,
    tally: Tally { seen, missing },
    last_muster: Estimate {},
    this_muster: Estimate {},
  }

  expect paddock.looks_unmustered() == is_queried
}
