// Follows each animal through the mob moves. They only change where it's expected, and so whether
// it strayed, and whether it's missing or not mustered.
import ./herd { Animal }
import ./mob_moves { Spread, Trail }
import ./records { Decisions, MobMove, Records, Transfer }
import ./strays

// How many head a move took on the books, which only follow a whole mob. It `is_possible` if any
// cattle could have been in its From.
pub data Count { move: MobMove, taken: Int = 0, is_possible: Bool = false }

pub data Followed { animals: List<Animal>, counts: List<Count> }

// A stretch of an animal's season, between two transfers of its own. The mob moves from `first` up
// to `end` were made during it. The first leg has `other_starts` if last season left a doubt.
data Leg { start: Text, other_starts: List<Text> = [], first: Int, end: Int }

// What those moves did. It's worked out once, for all the cattle that share a leg.
data Walk { trail: Trail, spread: Spread, may_be_in: List<Text>, from_other_starts: Set<Text> }

type Walks = Map<Leg, Frozen<Walk>>

// Reconciles the musters, and then follows `moves`, which are in the order that they were made.
pub fn reconcile(records: Records, decisions: Decisions, moves: [MobMove]) -> Followed {
  spec unmoved = herd.reconcile(records, decisions)
  claim is_same_herd(result.animals, unmoved)
  claim every animal in result.animals { is_counted_fairly(animal, records.mustered) }

  // No mob move changes the opening, the additions, the removals or the number seen.
  claim result.animals.size == unmoved.size
  claim result.animals.count(it => it.origin == :opening) == records.opening.size
  claim result.animals.count(it => it.origin != :opening)
    == unmoved.count(it => it.origin != :opening)
  claim result.animals.count(it => it.fate.is_removal) == unmoved.count(it => it.fate.is_removal)
  claim result.animals.count(it => it.fate == :seen) == unmoved.count(it => it.fate == :seen)

  // Nor does one write an animal off, or hide one of its own transfers.
  claim every animal in result.animals {
    if animal.fate == :written_off {
      animal.sighting is none and decisions.verdicts.get(animal.id) == some(:write_off)
    }
  }

  claim every animal in result.animals {
    animal.sighting == records.sightings.get(animal.latest_id)
  }

  claim every animal in result.animals { herd.has_its_transfers(animal, records) }

  follow(herd.reconcile(records, decisions), moves, records.mustered)
}

fn follow(take animals: List<Animal>, moves: [MobMove], mustered: Set<Text>) -> Followed {
  proved require every animal in animals { is_counted_fairly(animal, mustered) }

  // The herd is the same, and nothing in it is missing from a paddock that wasn't mustered.
  claim is_same_herd(result.animals, old animals)
  claim every animal in result.animals { is_counted_fairly(animal, mustered) }

  if moves.is_empty() and animals.all(animal => animal.entry.may_be_in.is_empty()) {
    return Followed { animals, counts: [] }
  }

  legs = animals.map(animal => legs_of(animal, moves))
  head_on = head_on_each(legs)
  walks: Walks = Map.of(head_on.keys(), leg => (leg, Frozen.of(walk_of(leg, moves))))
  for at, edit animal in animals {
    invariant is_same_herd(animals, old animals)
    invariant every other in animals { is_counted_fairly(other, mustered) }

    go_with_whole_mobs(edit animal, legs[at], walks, mustered)
  }

  // An animal's own transfer settles where it was, so only its last leg leaves any doubt.
  latest = legs.map(own => if own is [.., last] { some(walks[last]) } else { none })
  explain_strays(edit animals, latest, moves, mustered)
  for paddock in alphabetical(Set.of(moves.map(move => move.to)).difference(mustered)) {
    invariant is_same_herd(animals, old animals)
    invariant every other in animals { is_counted_fairly(other, mustered) }

    explain_missing(edit animals, paddock, latest, moves, mustered)
  }

  Followed { animals, counts: count_all(head_on, walks, moves) }
}

// Each animal is as it was, except for its droving and whether it's missing or not mustered.
pub spec fn is_same_herd(now: [Animal], before: [Animal]) -> Bool {
  now.size == before.size and every at in 0..now.size { is_same_animal(now[at], before[at]) }
}

spec fn is_same_animal(now: Animal, was: Animal) -> Bool {
  now == Animal { ..was, droving: now.droving, fate: now.fate }
    and (now.fate == was.fate or (now.is_unseen() and was.is_unseen()))
}

pub spec fn is_counted_fairly(animal: Animal, mustered: Set<Text>) -> Bool {
  not animal.is_unseen()
    or (animal.sighting is none and (animal.fate == :missing) == mustered.has(animal.expected_in()))
}

// A newcomer has none, since it enters the books where it was found.
fn legs_of(animal: Animal, moves: [MobMove]) -> List<Leg> {
  if animal.origin is not (:opening | :bought) { return [] }
  first = if animal.entry.bought_on is some(day) { mob_moves.count_before(day, moves) } else { 0 }
  is_dated = animal.transfers.all(it => it.is_late or it.day is not none)
  var legs = List<Leg>()
  var leg = Leg {
    start: animal.entry.paddock,
    other_starts: animal.entry.may_be_in,
    first,
    end: moves.size,
  }

  for transfer in animal.transfers {
    turn = max(leg.first, moves_before(transfer, is_dated, moves))
    legs.push(Leg { ..leg, end: turn })
    leg = Leg { start: transfer.to, first: turn, end: moves.size }
  }

  legs.push(leg)
  legs
}

// `is_dated` is whether all of that animal's listed transfers are.
fn moves_before(transfer: Transfer, is_dated: Bool, moves: [MobMove]) -> Int {
  if transfer.is_late { return moves.size }
  if is_dated and transfer.day is some(day) { mob_moves.count_before(day, moves) } else { 0 }
}

fn head_on_each(legs: [List<Leg>]) -> Map<Leg, Int> {
  var head_on = Map<Leg, Int>()
  for own in legs {
    for leg in own { head_on.get_or_insert(leg, 0) += 1 }
  }

  head_on
}

fn walk_of(leg: Leg, moves: [MobMove]) -> Walk {
  made = moves[leg.first..leg.end]
  spread = mob_moves.spread_from([leg.start] + leg.other_starts, made)
  Walk {
    trail: mob_moves.trail_from(leg.start, made),
    may_be_in: alphabetical(spread.now),
    from_other_starts: mob_moves.spread_from(leg.other_starts, made).ever,
    spread,
  }
}

fn alphabetical(paddocks: Set<Text>) -> List<Text> {
  paddocks.keys().sorted_by(name => name.lower_ascii())
}

fn go_with_whole_mobs(edit animal: Animal, legs: [Leg], walks: Walks, mustered: Set<Text>) {
  last = walks[legs.last() else return]
  if last.trail.end != animal.expected_in() { transfer(edit animal, last.trail.end, mustered) }
  if animal.is_unseen() { animal.droving.may_be_in = last.may_be_in }
  if animal.sighting is some(found) {
    animal.droving.is_found_on_trail = legs.any(leg => walks[leg].trail.paddocks.has(found.paddock))
  }
}

fn explain_strays(
  edit animals: List<Animal>,
  latest: [Frozen<Walk>?],
  moves: [MobMove],
  mustered: Set<Text>,
) {
  proved require every animal in animals { is_counted_fairly(animal, mustered) }
  claim is_same_herd(animals, old animals)
  claim every animal in animals { is_counted_fairly(animal, mustered) }

  var by_route = Map<(Text, Text), List<Int>>()
  for at, edit animal in animals {
    walk = latest[at] else continue
    if not strays.is_stray(animal) { continue }
    found: Text = animal.paddock()
    if walk.from_other_starts.has(found) {
      // Last season's numbers are gone, so there's no Head to hold this against.
      transfer(edit animal, found, mustered)
    } else if walk.spread.ever.has(found) {
      by_route.get_or_insert((animal.expected_in(), found), []).push(at)
    }
  }

  for route, group in by_route {
    to = route.1
    room = room_for(group, latest, mob_moves.leading_to(to, moves))
    for at in group[..room] { transfer(edit animals[at], to, mustered) }
    for at in group[room..] { animals[at].droving.is_guess = true }
  }
}

// `to` wasn't mustered, so the cattle that are taken to have gone there aren't missing.
fn explain_missing(
  edit animals: List<Animal>,
  to: Str,
  latest: [Frozen<Walk>?],
  moves: [MobMove],
  mustered: Set<Text>,
) {
  proved require every animal in animals { is_counted_fairly(animal, mustered) }
  claim is_same_herd(animals, old animals)
  claim every animal in animals { is_counted_fairly(animal, mustered) }

  var by_paddock = Map<Text, List<Int>>()
  for at, animal in animals {
    if animal.fate == :missing and latest[at] is some(walk) and walk.spread.now.has(to) {
      by_paddock.get_or_insert(animal.expected_in(), []).push(at)
    }
  }

  leading = mob_moves.leading_to(to, moves, to_stay: true)
  for _, group in by_paddock {
    for at in group[..room_for(group, latest, leading)] { transfer(edit animals[at], to, mustered) }
  }
}

// Adds up the Heads of the part moves that any of the group may have gone with, until they're
// enough for all of it. `group` has places in the herd.
fn room_for(group: [Int], latest: [Frozen<Walk>?], moves: [MobMove]) -> Int {
  var left_over: Int = group.size
  for move in moves {
    head = move.head else continue
    if left_over > 0
        and group.any(at => latest[at] is some(walk) and walk.spread.lines.has(move.line)) {
      left_over -= min(head, left_over)
    }
  }

  group.size - left_over
}

fn transfer(edit animal: Animal, to: Str, mustered: Set<Text>) {
  animal.droving.to = to
  if animal.is_unseen() {
    animal.fate = if mustered.has(to) { :missing } else { :carried }
  }
}

fn count_all(head_on: Map<Leg, Int>, walks: Walks, moves: [MobMove]) -> List<Count> {
  var counts = Map.of(moves, move => (move.line, Count { move }))
  for leg, walk in walks {
    for line in walk.trail.lines { counts[line].taken += head_on[leg] }
    for line in walk.spread.lines { counts[line].is_possible = true }
  }

  counts.values().sorted_by(count => count.move.line)
}
