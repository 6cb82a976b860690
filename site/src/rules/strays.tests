import ./fixtures { books, fences, mapped, moves_to, musters, three_in_a_row }
import ./report

fn order(records: Records, decisions: Decisions = Decisions {}) -> List<Text> {
  inspection_order(herd.reconcile(records, decisions), three_in_a_row()).map(
    inspection => "{inspection.fence.sides.title()}: {inspection.strays.map(it => it.id).join(" ")}"
  )
}

test "crossings count in both directions, and the busiest fence is first" {
  expect order(musters("1@Bore 2@Creek 3@Creek 4@Bore", "1@Creek 2@Bore 3@Ridge 4@Bore"))
    == ["Bore – Creek: 1 2", "Creek – Ridge: 3"]
}

test "the shorter of two tied fences is first" {
  expect order(musters("1@Bore 2@Creek", "1@Creek 2@Ridge"))
    == ["Creek – Ridge: 2", "Bore – Creek: 1"]
}

test "a stray between paddocks that don't meet blames no fence" {
  expect order(musters("1@Bore", "1@Ridge")) == []
}

test "only what happened after the last transfer is evidence" {
  var records = musters("1@Bore 2@Bore 3@Bore 4@Bore", "1@Creek 2@Bore 3@Ridge 4@Ridge")
  for id in ["1", "2", "3"] { records.transfers[id] = moves_to(["Creek"]) }
  records.transfers["4"] = moves_to(["Ridge", "Creek"])
  expect order(records) == ["Creek – Ridge: 3"]
}

test "a transfer under a retagged animal's new tag explains its move" {
  var records = musters("1@Bore", "9@Creek"), decisions = Decisions {}
  decisions.identities["9"] = :same_as("1")
  expect order(records, decisions: decisions) == ["Bore – Creek: 1"]
  records.transfers["9"] = moves_to(["Creek"])
  expect order(records, decisions: decisions) == []
}

test "a From under either of a retagged animal's tags clears the fence" {
  var records = musters("1@Bore", "9@Creek"), decisions = Decisions {}
  decisions.identities["9"] = :same_as("1")
  records.transfers[each("1", "9")] = [Transfer { from: "Creek", to: "Ridge" }]
  expect order(records, decisions: decisions) == []
}

test "a bought animal can stray, and a newcomer can't until it's matched to one on the books" {
  var saved = mapped("Bore: 101", "Bore: 101\nCreek: 301 900", others: [
    (:purchases, "Bore: 301 302"),
    (:transfers, "Ridge: 900"),
  ])

  unmatched = report.of(saved)
  expect books(unmatched) == "1 + 3 - 0 = 3 + 1" and unmatched.problem_count() == 0
  expect unmatched.animals.filter(is_stray).map(it => it.id) == ["301"]
  expect fences(unmatched) == ["Bore – Creek: 1"]

  saved.decisions.identities["900"] = :same_as("302")
  matched = report.of(saved)
  expect books(matched) == "1 + 2 - 0 = 3 + 0" and matched.problem_count() == 0
  expect fences(matched) == ["Creek – Ridge: 1", "Bore – Creek: 1"]
}
