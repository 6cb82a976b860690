import ./fixtures { moves_to, musters, three_in_a_row }

fn order(records: Records, decisions: Decisions = Decisions {}) -> List<Text> {
  inspection_order(herd.reconcile(records, decisions), three_in_a_row()).map(
    inspection => "{inspection.fence.sides.title()}: {inspection.strays.map(it => it.id).join(" ")}"
  )
}

test "crossings count in both directions, and the busiest fence is first" {
  expect order(musters("1@Bore 2@Creek 3@Creek 4@Bore", "1@Creek 2@Bore 3@Ridge 4@Bore"))
    == ["Bore – Creek: 1 2", "Creek – Ridge: 3"]
}

test "the shorter of two tied fences is first" {
  expect order(musters("1@Bore 2@Creek", "1@Creek 2@Ridge"))
    == ["Creek – Ridge: 2", "Bore – Creek: 1"]
}

test "a stray between paddocks that don't meet blames no fence" {
  expect order(musters("1@Bore", "1@Ridge")) == []
}

test "only what happened after the last transfer is evidence" {
  var records = musters("1@Bore 2@Bore 3@Bore 4@Bore", "1@Creek 2@Bore 3@Ridge 4@Ridge")
  for id in ["1", "2", "3"] { records.transfers[id] = moves_to(["Creek"]) }
  records.transfers["4"] = moves_to(["Ridge", "Creek"])
  expect order(records) == ["Creek – Ridge: 3"]
}

test "a transfer under a retagged animal's new tag explains its move" {
  var records = musters("1@Bore", "9@Creek"), decisions = Decisions {}
  decisions.identities["9"] = :same_as("1")
  expect order(records, decisions: decisions) == ["Bore – Creek: 1"]
  records.transfers["9"] = moves_to(["Creek"])
  expect order(records, decisions: decisions) == []
}

test "a From under either of a retagged animal's tags clears the fence" {
  var records = musters("1@Bore", "9@Creek"), decisions = Decisions {}
  decisions.identities["9"] = :same_as("1")
  records.transfers[each("1", "9")] = [Transfer { from: "Creek", to: "Ridge" }]
  expect order(records, decisions: decisions) == []
}
