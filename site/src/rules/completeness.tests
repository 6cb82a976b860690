import ./fixtures { musters, roll }
import ./records { Decisions }

test "this muster is judged only on cattle that it could have found" {
  var records =
    musters("1@Bore 2@Bore 3@Bore 4@Bore 5@Bore 6@Ridge 7@Ridge", "1@Creek 7@Bore 9@Bore")
  records.sold.add("2")
  var decisions = Decisions {}
  decisions.verdicts["3"] = :write_off
  animals = herd.reconcile(records, decisions)
  expect of_this_muster(animals, records, Map()) == Estimate { found: 1, sample: 4 }
  expect of_this_muster(animals, records, Map.of(["9"], id => ("{id}", "4")))
    == Estimate { found: 2, sample: 4 }
}

test "the last muster is judged on the grown cattle that turned up since" {
  var records = musters("1@Bore 2@Bore 3@Bore", "1@Bore 2@Bore 6@Bore 7@Bore 8@Bore 9@Creek")
  records.opening["2"].status = :missing
  records.sightings["6"].traits.born = 2025
  for id in ["7", "9"] { records.sightings[id].traits.born = 2024 }
  var decisions = Decisions {}
  decisions.identities["8"] = :missed_before
  animals = herd.reconcile(records, decisions)

  // It found 1, and missed 2, 7 and 8. 6 may be a calf, and 9's paddock wasn't mustered.
  expect of_last_muster(animals, records, Map()) == Estimate { found: 1, sample: 4 }
  expect of_last_muster(animals, records, Map.of(["7"], id => ("{id}", "3")))
    == Estimate { found: 2, sample: 4 }
}

test "the interval agrees with published tables" {
  expect Estimate { found: 90, sample: 100 }.range() == some((82, 95))
  expect Estimate { found: 10, sample: 10 }.range() == some((72, 100))
  expect Estimate {}.range() is none
}

test "of a thousand head, musters of 80% and 90% both miss twenty" {
  expect never_seen(Estimate { found: 720, sample: 900 }, Estimate { found: 720, sample: 800 })
    == 20
  expect never_seen(Estimate {}, Estimate {}) is none
}

test "those that both missed are counted to the nearest head" {
  last = Estimate { found: 9, sample: 10 }
  expect never_seen(last, Estimate { found: 10, sample: 14 }) == 0
  expect never_seen(last, Estimate { found: 10, sample: 16 }) == 1
}

test "this muster should have found the cattle that were bought" {
  var records = musters("", "1@Bore")
  records.purchases = roll("1@Bore 2@Bore 3@Ridge")
  expect of_this_muster(herd.reconcile(records, Decisions {}), records, Map())
    == Estimate { found: 1, sample: 2 }
}

test "the last muster isn't judged on a paddock where it saw nothing" {
  var records = musters("1@Bore 2@Creek", "1@Bore 2@Creek")
  records.opening["2"].status = :missing
  expect of_last_muster(herd.reconcile(records, Decisions {}), records, Map())
    == Estimate { found: 1, sample: 1 }
}
