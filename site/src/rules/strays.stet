// Finds the movements that no record explains, and puts the fences that they crossed in order.
import ./droving
import ./herd { Animal }
import ./layout { Fence, Sides }
import ./records { Decisions, MobMove, Records, Transfer }

pub type Movement =
  | as_recorded
  // It's in a paddock that it was recorded as leaving. The transfer may never have been made, or
  // may be listed out of order, so this says nothing about a fence.
  | back_again
  | unexplained

pub fn movement_of(animal: Animal) -> Movement {
  found = animal.paddock()
  if not animal.origin.was_on_books or found == animal.expected_in() { return :as_recorded }

  is_on_trail = animal.droving.is_found_on_trail
    or animal.transfers.any(move => move.to == found or move.from == found)
  if found == animal.entry.paddock or is_on_trail { :back_again } else { :unexplained }
}

pub fn is_stray(animal: Animal) -> Bool {
  // One of the station's own that's found where no record ever put it isn't overlooked.
  claim if herd.is_listed_or_bought(animal.origin) and animal.sighting is some(found) {
    result
      == (found.paddock != animal.entry.paddock
        and not mentions(animal.transfers, found.paddock)
        and found.paddock != animal.expected_in()
        and not animal.droving.is_found_on_trail)
  }

  movement_of(animal) == :unexplained
}

// The two paddocks that it went between, whichever way it went.
pub fn route_of(animal: Animal) -> Sides {
  claim result == Sides { first: animal.expected_in(), second: animal.paddock() }
    or result == Sides { first: animal.paddock(), second: animal.expected_in() }

  layout.sides_of(animal.expected_in(), animal.paddock())
}

pub data Inspection { fence: Fence, strays: List<Animal> }

// Cattle that should have been in one paddock, and were found in another.
pub data Mob { from: Text, to: Text, animals: List<Animal> }

// The largest mob comes first.
pub fn mobs_of(animals: [Animal]) -> List<Mob> {
  claim every mob in result {
    every animal in mob.animals {
      animals.has(animal) and animal.expected_in() == mob.from and animal.paddock() == mob.to
    }
  }

  claim every animal in animals {
    any mob in result { mob.animals.has(animal) }
  }

  var by_route = Map<(Text, Text), List<Animal>>()
  for at, animal in animals {
    // Each animal so far is with the others on its route.
    invariant every done in animals[..at] {
      by_route.get((done.expected_in(), done.paddock())) is some(members) and members.has(done)
    }

    invariant every route, members in by_route {
      every member in members {
        animals.has(member) and member.expected_in() == route.0 and member.paddock() == route.1
      }
    }

    by_route.get_or_insert((animal.expected_in(), animal.paddock()), []).push(animal)
  }

  mobs = by_route.map((route, members) => Mob { from: route.0, to: route.1, animals: members })
  mobs.sorted_by(mob => -mob.animals.size)
}

// The fence that the most cattle crossed comes first. Of two that tie, the shorter is quicker to
// ride.
pub fn inspection_order(animals: [Animal], fences: [Fence]) -> List<Inspection> {
  claim every inspection in result {
    fences.has(inspection.fence) and not inspection.strays.is_empty()
  }

  claim every inspection in result {
    every stray in inspection.strays {
      animals.has(stray) and is_stray(stray) and route_of(stray) == inspection.fence.sides
    }
  }

  claim every animal in animals {
    every fence in fences {
      if is_stray(animal) and route_of(animal) == fence.sides {
        any inspection in result { inspection.fence == fence and inspection.strays.has(animal) }
      }
    }
  }

  claim animals.any(is_stray) or result.is_empty()

  // No stray counts twice against its fence.
  claim every inspection in result {
    inspection.strays.size
      == animals.count(it => is_stray(it) and route_of(it) == inspection.fence.sides)
  }

  claim every place in 1..result.size { may_come_before(result[place - 1], result[place]) }

  strays = animals.filter(is_stray)
  fences
    .map(fence => Inspection { fence, strays: strays.filter(it => route_of(it) == fence.sides) })
    .filter(inspection => not inspection.strays.is_empty())
    .sorted_by(inspection => (-inspection.strays.size, inspection.fence.edges.size))
}

spec fn may_come_before(first: Inspection, second: Inspection) -> Bool {
  first.strays.size > second.strays.size
    or (first.strays.size == second.strays.size
      and first.fence.edges.size <= second.fence.edges.size)
}

// No fence is blamed for an animal that was found at either end of a transfer, under either of its
// tags, or where it started.
pub proof fn transfers_are_never_evidence(
  records: Records,
  decisions: Decisions,
  moves: [MobMove],
  fences: [Fence],
) {
  claim if droving.reconcile(records, decisions, moves) returns followed {
    every inspection in inspection_order(followed.animals, fences) {
      every stray in inspection.strays { is_unrecorded(stray, records) }
    }
  }

  prove if droving.reconcile(records, decisions, moves) returns followed {
    every animal in followed.animals {
      if is_stray(animal) { is_unrecorded(animal, records) }
    }
  }
}

pub spec fn is_unrecorded(stray: Animal, records: Records) -> Bool {
  stray.sighting is some(found)
    and found.paddock != stray.entry.paddock
    and not is_on_record(records, stray.id, found.paddock)
    and not is_on_record(records, stray.latest_id, found.paddock)
}

pub spec fn is_on_record(records: Records, id: Str, paddock: Str) -> Bool {
  records.transfers.get(id) is some(moves) and mentions(moves, paddock)
}

spec fn mentions(moves: [Transfer], paddock: Str) -> Bool {
  any move in moves {
    move.to == paddock or (move.from is some(from) and from == paddock)
  }
}
