// Works out where a run of mob moves takes cattle, from the paddocks alone.
import ./records { MobMove }

// The other functions here take their moves in this order.
pub fn in_order(listed: [MobMove]) -> List<MobMove> {
  claim is_by_date(result) and keeps_ties(result, listed, (one, other) => one.day < other.day)

  listed.sorted_by(move => move.day)
}

pub spec fn is_by_date(moves: [MobMove]) -> Bool {
  every later in 0..moves.size {
    every earlier in 0..later { moves[earlier].day <= moves[later].day }
  }
}

pub fn count_before(day: Int, moves: [MobMove]) -> Int {
  moves.partition_point(move => move.day < day)
}

// Those made on or after the day `first`, and before the day `end`.
pub fn between(first: Int, end: Int, moves: [MobMove]) -> [MobMove] {
  later = moves[count_before(first, moves)..]
  later[..count_before(end, later)]
}

// How the books move an animal, which is with each whole mob that leaves its paddock. `lines` has
// those moves, and `paddocks` has both ends of each.
pub data Trail { end: Text, lines: List<Int> = [], paddocks: Set<Text> = Set() }

pub fn trail_from(start: Str, moves: [MobMove]) -> Trail {
  var trail = Trail { end: start }
  for move in moves {
    if move.is_whole() and move.from == trail.end {
      trail.end = move.to
      trail.lines.push(move.line)
      trail.paddocks.add(move.from)
      trail.paddocks.add(move.to)
    }
  }

  trail
}

// Where an animal may be `now`, and where it may `ever` have been. `lines` has the moves that it
// may have gone with.
pub data Spread { now: Set<Text>, ever: Set<Text>, lines: Set<Int> = Set() }

// The animal began in one of `starts`.
pub fn spread_from(starts: [Text], moves: [MobMove]) -> Spread {
  var spread = Spread { now: Set.of(starts), ever: Set.of(starts) }
  for move in moves {
    if not spread.now.has(move.from) { continue }
    if move.is_whole() { spread.now.swap_remove(move.from) }
    spread.now.add(move.to)
    spread.ever.add(move.to)
    spread.lines.add(move.line)
  }

  spread
}

// The moves that may be on an animal's way to `paddock`, the latest first. If it has `to_stay`
// there, a way doesn't count if a whole mob's move would take it out again for good.
pub fn leading_to(paddock: Str, moves: [MobMove], to_stay: Bool = false) -> List<MobMove> {
  // An animal that's in one of these, between this move and the next, may get there.
  var on_the_way = Set<Text>(), leading = List<MobMove>()
  on_the_way.add(paddock)
  for move in reverse moves {
    if on_the_way.has(move.to) {
      on_the_way.add(move.from)
      leading.push(move)
    } else if move.is_whole() and (to_stay or move.from != paddock) {
      on_the_way.swap_remove(move.from)
    }
  }

  leading
}
