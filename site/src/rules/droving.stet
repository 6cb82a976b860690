// Follows each animal through the mob moves. They only change where it's expected, and so whether
// it strayed, and whether it's missing or not mustered.
import ./herd { Animal }
import ./mob_moves { Journey, Spread, Trail }
import ./records { Decisions, MobMove, Records, Transfer }
import ./strays
import ./transfers

part guesses
part droving_terms
part droving_proofs

// How many head a move took on the books, which only follow a whole mob. It `is_possible` if any
// cattle could have been in its From.
pub data Count { move: MobMove, taken: Int = 0, is_possible: Bool = false }

pub data Followed { animals: List<Animal>, counts: List<Count> }

// A stretch of an animal's season, between two transfers of its own. The mob moves from `first` up
// to `end` were made during it. The first leg has `other_starts` if last season left a doubt.
data Leg { start: Text, other_starts: List<Text> = [], first: Int, end: Int }

// What those moves did. It's worked out once, for all the cattle that share a leg.
data Walk { trail: Trail, spread: Spread, may_be_in: List<Text>, from_other_starts: Set<Text> }

type Walks = Map<Leg, Frozen<Walk>>

// Reconciles the musters, and then follows `moves`, which are in the order that they were made.
pub fn reconcile(records: Records, decisions: Decisions, moves: [MobMove]) -> Followed {
  spec unmoved = herd.reconcile(records, decisions)
  claim is_same_herd(result.animals, unmoved)
  claim every animal in result.animals { is_counted_fairly(animal, records.mustered) }

  // No mob move changes the opening, the additions, the removals or the number seen.
  claim result.animals.size == unmoved.size
  claim result.animals.count(it => it.origin == :opening) == records.opening.size
  claim result.animals.count(it => it.origin != :opening)
    == unmoved.count(it => it.origin != :opening)
  claim result.animals.count(it => it.fate.is_removal) == unmoved.count(it => it.fate.is_removal)
  claim result.animals.count(it => it.fate == :seen) == unmoved.count(it => it.fate == :seen)

  // Nor does one write an animal off, or hide one of its own transfers.
  claim every animal in result.animals {
    if animal.fate == :written_off {
      animal.sighting is none and decisions.verdicts.get(animal.id) == some(:write_off)
    }
  }

  claim every animal in result.animals {
    animal.sighting == records.sightings.get(animal.latest_id)
  }

  claim every animal in result.animals { herd.has_its_transfers(animal, records) }
  claim every animal in result.animals { herd.has_only_its_transfers(animal, records) }

  // The mob moves are followed in order, and explain nothing that they have no part in.
  claim if mob_moves.is_by_date(moves) {
    every animal in result.animals {
      is_sought_by_the_books(animal, moves) and is_only_moved_on_record(animal, moves)
    }
  }

  // If nothing need have strayed then nothing did, whichever cattle went with each part move.
  claim if mob_moves.is_by_date(moves) {
    every journeys: List<Journey> {
      if accounts_for(journeys, result.animals, moves) {
        every animal in result.animals { not strays.is_stray(animal) }
      }
    }
  }

  follow(herd.reconcile(records, decisions), moves, records.mustered)
}

// No animal is missing if its newest transfer took it to a paddock that wasn't mustered, and no mob
// move was made from that day on.
pub proof fn newest_transfer_decides(records: Records, decisions: Decisions, moves: [MobMove]) {
  require mob_moves.is_by_date(moves)
  claim if reconcile(records, decisions, moves) returns followed {
    every animal in followed.animals {
      every move in animal.transfers {
        if is_newest(move, animal.transfers, moves) and not records.mustered.has(move.to) {
          animal.fate != :missing
        }
      }
    }
  }

  prove if reconcile(records, decisions, moves) returns followed {
    every animal in followed.animals { herd.has_only_its_transfers(animal, records) }
  }

  prove every animal: Animal {
    every move in animal.transfers {
      if herd.has_only_its_transfers(animal, records) and is_newest(move, animal.transfers, moves) {
        herd.is_listed_or_bought(animal.origin)
          and last_recorded_in(animal) == move.to
          and open_to(animal, moves).is_empty()
      }
    }
  }
}

fn follow(take animals: List<Animal>, moves: [MobMove], mustered: Set<Text>) -> Followed {
  proved require every animal in animals {
    is_counted_fairly(animal, mustered) and animal.droving == herd.Droving {}
  }

  claim is_same_herd(result.animals, old animals)
  claim every animal in result.animals { is_counted_fairly(animal, mustered) }
  claim if mob_moves.is_by_date(moves) {
    every animal in result.animals {
      is_sought_by_the_books(animal, moves) and is_only_moved_on_record(animal, moves)
    }
  }

  claim if mob_moves.is_by_date(moves) {
    every journeys: List<Journey> {
      if accounts_for(journeys, result.animals, moves) {
        every animal in result.animals { not strays.is_stray(animal) }
      }
    }
  }

  if moves.is_empty() and animals.all(animal => animal.entry.may_be_in.is_empty()) {
    return Followed { animals, counts: [] }
  }

  legs = animals.map(animal => legs_of(animal, moves))
  head_on = head_on_each(legs)
  walks = walks_for(head_on.keys(), moves)

  // An animal's own transfer settles where it was, so only its last leg leaves any doubt.
  latest = legs.map(own => if own is [.., last] { some(walks[last]) } else { none })
  prove if mob_moves.is_by_date(moves) {
    every at, animal in animals { is_latest_walk(latest[at], animal, moves) }
  }

  for at, edit animal in animals {
    invariant is_same_herd(animals, old animals)
    invariant every other in animals { is_counted_fairly(other, mustered) }
    invariant every done in 0..at {
      is_placed_by(latest[done], animals[done]) and is_only_excused_on_record(animals[done], moves)
    }

    invariant every later in at..animals.size {
      animals[later].droving.to is none and not animals[later].droving.is_found_on_trail
    }

    if animal.sighting is some(found) {
      animal.droving.is_found_on_trail =
        legs[at].any(leg => walks[leg].trail.paddocks.has(found.paddock))
    }

    if latest[at] is some(walk) { go_with_mobs(edit animal, walk, mustered) }
  }

  explain_strays(edit animals, latest, moves, mustered)
  spec explained = animals
  for paddock in alphabetical(Set.of(moves.map(move => move.to)).difference(mustered)) {
    invariant only_clears_doubts(animals, explained, latest)
    invariant every other in animals { is_counted_fairly(other, mustered) }

    explain_missing(edit animals, paddock, latest, moves, mustered)
  }

  Followed { animals, counts: count_all(head_on, walks, moves) }
}

// A newcomer has none, since it enters the books where it was found.
fn legs_of(animal: Animal, moves: [MobMove]) -> List<Leg> {
  claim result.is_empty() != herd.is_listed_or_bought(animal.origin)
  claim if mob_moves.is_by_date(moves) and result.last() is some(leg) {
    is_last_leg(leg, animal, moves)
  }

  if not animal.origin.was_on_books { return [] }
  first = if animal.entry.bought_on is some(day) { mob_moves.count_before(day, moves) } else { 0 }
  is_dated = transfers.are_all_dated(animal.transfers)
  var legs = List<Leg>()
  var leg = Leg {
    start: animal.entry.paddock,
    other_starts: animal.entry.may_be_in,
    first,
    end: moves.size,
  }

  for done, transfer in animal.transfers {
    invariant leg.start
      == if done == 0 { animal.entry.paddock } else { animal.transfers[done - 1].to }
    invariant leg.other_starts == if done == 0 { animal.entry.may_be_in } else { [] }
    invariant 0 <= leg.first <= leg.end and leg.end == moves.size
    invariant if mob_moves.is_by_date(moves) {
      every at, move in moves { (at >= leg.first) == comes_after(move, animal, done) }
    }

    turn = max(leg.first, moves_before(transfer, is_dated, moves))
    legs.push(Leg { ..leg, end: turn })
    leg = Leg { start: transfer.to, first: turn, end: moves.size }
  }

  legs.push(leg)
  legs
}

// `is_dated` is whether that animal's transfers are all dated.
fn moves_before(transfer: Transfer, is_dated: Bool, moves: [MobMove]) -> Int {
  if transfer.is_late { return moves.size }
  if is_dated and transfer.day is some(day) { mob_moves.count_before(day, moves) } else { 0 }
}

fn head_on_each(legs: [List<Leg>]) -> Map<Leg, Int> {
  var head_on = Map<Leg, Int>()
  for own in legs {
    for leg in own { head_on.get_or_insert(leg, 0) += 1 }
  }

  head_on
}

fn walks_for(legs: [Leg], moves: [MobMove]) -> Walks {
  claim every leg, walk in result {
    0 <= leg.first <= leg.end <= moves.size
      and is_walk_of(walk.value, leg.start, leg.other_starts, moves[leg.first..leg.end])
  }

  var walks = Walks()
  for leg in legs {
    walks[leg] = Frozen.of(walk_of(leg, moves[leg.first..leg.end]))
  }

  walks
}

fn walk_of(leg: Leg, made: [MobMove]) -> Walk {
  claim is_walk_of(result, leg.start, leg.other_starts, made)

  spread = mob_moves.spread_from([leg.start] + leg.other_starts, made)
  Walk {
    trail: mob_moves.trail_from(leg.start, made),
    may_be_in: alphabetical(spread.now),
    from_other_starts: mob_moves.spread_from(leg.other_starts, made).ever,
    spread,
  }
}

fn alphabetical(paddocks: Set<Text>) -> List<Text> {
  paddocks.keys().sorted_by(name => name.lower_ascii())
}

// Does all that needs no guess. `walk` is the animal's last.
fn go_with_mobs(edit animal: Animal, walk: Walk, mustered: Set<Text>) {
  if walk.trail.end != animal.expected_in() { expect_in(edit animal, walk.trail.end, mustered) }
  if animal.is_unseen() { animal.droving.may_be_in = walk.may_be_in }

  // Last season's numbers are gone, so there's no Head to hold this against.
  if strays.is_stray(animal) and walk.from_other_starts.has(animal.paddock()) {
    expect_in(edit animal, "{animal.paddock()}", mustered)
  }
}

// Changes where the books have the animal. Its `transfers` stay just those recorded by its tag.
fn expect_in(edit animal: Animal, to: Str, mustered: Set<Text>) {
  animal.droving.to = to
  if animal.is_unseen() {
    animal.fate = if mustered.has(to) { :missing } else { :not_mustered }
  }
}

fn count_all(head_on: Map<Leg, Int>, walks: Walks, moves: [MobMove]) -> List<Count> {
  var counts = Map.of(moves, move => (move.line, Count { move }))
  for leg, walk in walks {
    for line in walk.trail.lines { counts[line].taken += head_on[leg] }
    for line in walk.spread.lines { counts[line].is_possible = true }
  }

  counts.values().sorted_by(count => count.move.line)
}
