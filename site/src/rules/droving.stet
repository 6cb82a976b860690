// Follows each animal through the mob moves. They only change where it's expected, and so whether
// it strayed, and whether it's missing or not mustered.
import ./herd { Animal }
import ./mob_moves { Spread, Trail }
import ./records { MobMove, Transfer }

// How many head a move took on the books, which only follow a whole mob. It `is_possible` if any
// cattle could have been in its From.
pub data Count { move: MobMove, taken: Int = 0, is_possible: Bool = false }

pub data Followed { animals: List<Animal>, counts: List<Count> }

// A stretch of an animal's season, between two transfers of its own. The mob moves from `first` up
// to `end` were made during it.
data Leg { start: Text, first: Int, end: Int }

// What those moves did to the `head` of cattle that share a leg. It's worked out once for them all.
data Walk { trail: Trail, spread: Spread, head: Int = 0 }

// `moves` are in the order that they were made.
pub fn follow(take animals: List<Animal>, moves: [MobMove], mustered: Set<Text>) -> Followed {
  legs = animals.map(animal => legs_of(animal, moves))
  walks = walks_for(legs, moves)
  for at, edit animal in animals { go_with_whole_mobs(edit animal, legs[at], walks, mustered) }

  Followed { animals, counts: count_all(walks, moves) }
}

// A newcomer has none, since it enters the books where it was found.
fn legs_of(animal: Animal, moves: [MobMove]) -> List<Leg> {
  if animal.origin is not (:opening | :bought) { return [] }
  first = if animal.entry.bought_on is some(day) { mob_moves.count_before(day, moves) } else { 0 }
  is_dated = animal.transfers.all(it => it.is_late or it.day is not none)
  var legs = List<Leg>(), leg = Leg { start: animal.entry.paddock, first, end: moves.size }
  for transfer in animal.transfers {
    turn = max(leg.first, moves_before(transfer, is_dated, moves))
    legs.push(Leg { ..leg, end: turn })
    leg = Leg { start: transfer.to, first: turn, end: moves.size }
  }

  legs.push(leg)
  legs
}

// `is_dated` is whether all of that animal's listed transfers are.
fn moves_before(transfer: Transfer, is_dated: Bool, moves: [MobMove]) -> Int {
  if transfer.is_late { return moves.size }
  if is_dated and transfer.day is some(day) { mob_moves.count_before(day, moves) } else { 0 }
}

fn walks_for(legs: [List<Leg>], moves: [MobMove]) -> Map<Leg, Walk> {
  var walks = Map<Leg, Walk>()
  for own in legs {
    for leg in own {
      if not walks.has(leg) { walks[leg] = walk_of(leg, moves) }
      walks[leg].head += 1
    }
  }

  walks
}

fn walk_of(leg: Leg, moves: [MobMove]) -> Walk {
  made = moves[leg.first..leg.end]
  Walk {
    trail: mob_moves.trail_from(leg.start, made),
    spread: mob_moves.spread_from([leg.start], made),
  }
}

fn go_with_whole_mobs(
  edit animal: Animal,
  legs: [Leg],
  walks: Map<Leg, Walk>,
  mustered: Set<Text>,
) {
  last = walks[legs.last() else return]
  if last.trail.end != animal.expected_in() { transfer(edit animal, last.trail.end, mustered) }
  if animal.sighting is some(found) {
    animal.droving.is_found_on_trail = legs.any(leg => walks[leg].trail.paddocks.has(found.paddock))
  }
}

fn transfer(edit animal: Animal, to: Str, mustered: Set<Text>) {
  animal.droving.to = to
  if animal.is_unseen() {
    animal.fate = if mustered.has(to) { :missing } else { :carried }
  }
}

fn count_all(walks: Map<Leg, Walk>, moves: [MobMove]) -> List<Count> {
  var counts = Map.of(moves, move => (move.line, Count { move }))
  for _, walk in walks {
    for line in walk.trail.lines { counts[line].taken += walk.head }
    for line in walk.spread.lines { counts[line].is_possible = true }
  }

  counts.values().sorted_by(count => count.move.line)
}
