import ./fixtures { Fact, Paddock, moves_to, musters, roll, world_of }

fn busy_season() -> List<Animal> {
  var records =
    musters("1@Bore 2@Bore 3@Bore 4@Bore 5@Bore 6@Ridge", "1@Bore 2@Creek 3@Creek 9@Creek")
  records.transfers["2"] = moves_to(["Creek"])
  records.sold.add("4")
  records.purchases = roll("7@Creek")
  herd.reconcile(records, Decisions {})
}

test "the station's figures count each animal by its origin and its fate" {
  expect of_station(busy_season())
    == Tally { opening: 6, additions: 2, removals: 1, seen: 4, missing: 2, not_mustered: 1 }
}

test "a paddock's figures tell a transfer from a stray" {
  animals = busy_season()
  expect of_paddock(animals, "Bore")
    == Tally { opening: 5, removals: 1, transferred: -1, strayed: -1, seen: 1, missing: 1 }
  expect of_paddock(animals, "Creek")
    == Tally { additions: 2, transferred: 1, strayed: 1, seen: 3, missing: 1 }
  expect of_paddock(animals, "Ridge") == Tally { opening: 1, not_mustered: 1 }
}

test "the paddocks add up to the station" (facts: List<Fact>) {
  (records, decisions) = world_of(facts)
  animals = herd.reconcile(records, decisions)
  parts = Paddock.all.map(paddock => of_paddock(animals, paddock.name))
  expect of_station(animals) == Tally {
    opening: parts.sum(it => it.opening),
    additions: parts.sum(it => it.additions),
    removals: parts.sum(it => it.removals),
    transferred: parts.sum(it => it.transferred),
    strayed: parts.sum(it => it.strayed),
    seen: parts.sum(it => it.seen),
    missing: parts.sum(it => it.missing),
    not_mustered: parts.sum(it => it.not_mustered),
  }
}
