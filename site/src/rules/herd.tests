import ./fixtures { Fact, moves_to, musters, roll, world_of }

fn outline(records: Records, decisions: Decisions = Decisions {}) -> List<Text> {
  reconcile(records, decisions)
    .map(it => "{it.tag()} {it.origin.name} {it.fate.name} {it.paddock()}")
}

test "an unseen animal is missing only if its paddock was mustered" {
  expect outline(musters("1@Bore 2@Bore 3@Ridge 4@Ridge", "1@Bore 4@Creek")) == [
    "1 opening seen Bore",
    "2 opening missing Bore",
    "3 opening not_mustered Ridge",
    "4 opening seen Creek",
  ]
}

test "an animal is looked for where its last transfer took it" {
  var records = musters("1@Bore 2@Ridge", "")
  records.transfers["1"] = moves_to(["Creek", "Ridge"])
  records.transfers["2"] = moves_to(["Creek"])
  expect outline(records) == ["1 opening not_mustered Ridge", "2 opening missing Creek"]
}

test "sales and deaths are removals, and purchases and calves are additions" {
  var records = musters("1@Bore 2@Bore", "7@Bore 8@Bore")
  records.sold.add("1")
  records.dead.add("2")
  records.purchases = roll("1@Creek 5@Creek")
  records.sightings["7"] = Entry { tag: "7", paddock: "Bore", traits: Traits { born: 2026 } }
  expect outline(records) == [
    "1 opening sold Bore",
    "2 opening died Bore",
    "5 bought missing Creek",
    "7 calf seen Bore",
    "8 unidentified seen Bore",
  ]
}

test "a sold animal that turns up stays, until the manager says that it left afterwards" {
  var records = musters("1@Bore", "1@Bore"), decisions = Decisions {}
  records.sold.add("1")
  expect outline(records) == ["1 opening seen Bore"]
  decisions.verdicts["1"] = :left_after_muster
  expect outline(records, decisions) == ["1 opening sold Bore"]
}

test "a write-off lapses if the animal turns up" {
  var decisions = Decisions {}
  decisions.verdicts["1"] = :write_off
  expect outline(musters("1@Bore", ""), decisions) == ["1 opening written_off Bore"]
  expect outline(musters("1@Bore", "1@Bore"), decisions) == ["1 opening seen Bore"]
}

test "a retag joins two entries, but only once, and not if the old tag was read" {
  var decisions = Decisions {}
  decisions.identities["8"] = :same_as("1")
  decisions.identities["9"] = :same_as("1")
  expect outline(musters("1@Bore", "8@Bore 9@Bore"), decisions)
    == ["8 opening seen Bore", "9 unidentified seen Bore"]
  expect outline(musters("1@Bore", "8@Bore 1@Creek"), decisions)
    == ["1 opening seen Creek", "8 unidentified seen Bore"]
}

test "every entry of either muster belongs to exactly one animal" (facts: List<Fact>) {
  (records, decisions) = world_of(facts)
  animals = reconcile(records, decisions)
  for id, entry in records.opening {
    expect animals.count(it => it.id == id and it.origin == :opening and it.entry == entry) == 1
  }

  for id, entry in records.sightings {
    expect animals.count(it => it.latest_id == id and it.sighting == entry) == 1
  }
}

test "an animal has its latest markings, or its old ones if none were noted" {
  var records = musters("1@Bore 2@Bore", "1@Bore 2@Bore")
  for id in ["1", "2"] { records.opening[id].traits.markings = "red" }
  records.sightings["1"].traits.markings = "red, torn ear"
  expect reconcile(records, Decisions {}).map(it => it.traits().markings)
    == ["red, torn ear", "red"]
}
