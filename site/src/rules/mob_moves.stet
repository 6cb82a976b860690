// Works out where a run of mob moves takes cattle, from the paddocks alone.
import ./records { MobMove }

// The other functions here take their moves in this order.
pub fn in_order(listed: [MobMove]) -> List<MobMove> {
  claim is_by_date(result) and keeps_ties(result, listed, (one, other) => one.day < other.day)

  listed.sorted_by(move => move.day)
}

pub spec fn is_by_date(moves: [MobMove]) -> Bool {
  every later in 0..moves.size {
    every earlier in 0..later { moves[earlier].day <= moves[later].day }
  }
}

pub fn count_before(day: Int, moves: [MobMove]) -> Int {
  claim 0 <= result <= moves.size
  claim if is_by_date(moves) {
    every at, move in moves { (at < result) == (move.day < day) }
  }

  moves.partition_point(move => move.day < day)
}

// Those made on or after the day `first`, and before the day `end`.
pub fn between(first: Int, end: Int, moves: [MobMove]) -> [MobMove] {
  later = moves[count_before(first, moves)..]
  later[..count_before(end, later)]
}

// One way that an animal may have gone, which only the claims know of. `parts` has the lines of the
// part moves that took it. On the books, there are none.
pub data Journey { start: Text, parts: Set<Int> = Set() }

// Where it is after the first `count` moves.
pub spec fn Journey.place_after(self, count: Int, moves: [MobMove]) -> Str {
  if not (0 < count <= moves.size) { return @start }
  (before, move) = (@place_after(count - 1, moves), moves[count - 1])
  if before == move.from and (move.is_whole() or @parts.has(move.line)) { move.to } else { before }
}

pub spec fn Journey.end(self, moves: [MobMove]) -> Str { @place_after(moves.size, moves) }

pub spec fn Journey.goes_with(self, at: Int, moves: [MobMove]) -> Bool {
  0 <= at < moves.size
    and @place_after(at, moves) == moves[at].from
    and (moves[at].is_whole() or @parts.has(moves[at].line))
}

// How the books move an animal, which is with each whole mob that leaves its paddock. `lines` has
// those moves, and `paddocks` has both ends of each.
pub data Trail { end: Text, lines: List<Int> = [], paddocks: Set<Text> = Set() }

pub fn trail_from(start: Str, moves: [MobMove]) -> Trail {
  // Only a part move can take an animal anywhere else.
  claim every journey: Journey {
    if journey.start == start and journey.end(moves) != result.end {
      any at in 0..moves.size { journey.goes_with(at, moves) and not moves[at].is_whole() }
    }
  }

  claim result.end == start or any move in moves { move.to == result.end }
  claim every paddock in result.paddocks { has_an_end_in(paddock, moves) }

  var trail = Trail { end: start }
  for move in moves {
    if move.is_whole() and move.from == trail.end {
      trail.end = move.to
      trail.lines.push(move.line)
      trail.paddocks.add(move.from)
      trail.paddocks.add(move.to)
    }
  }

  trail
}

pub spec fn has_an_end_in(paddock: Str, moves: [MobMove]) -> Bool {
  any move in moves { move.from == paddock or move.to == paddock }
}

// Where an animal may be `now`, and where it may `ever` have been. `lines` has the moves that it
// may have gone with.
pub data Spread { now: Set<Text>, ever: Set<Text>, lines: Set<Int> = Set() }

// The animal began in one of `starts`.
pub fn spread_from(starts: [Text], moves: [MobMove]) -> Spread {
  // No journey is overlooked.
  claim every journey: Journey {
    if starts.has(journey.start) { result.covers(journey, moves.size, moves) }
  }

  claim every paddock in result.now { result.ever.has(paddock) }
  claim every paddock in result.ever {
    starts.has(paddock) or any move in moves { move.to == paddock }
  }

  var spread = Spread { now: Set.of(starts), ever: Set.of(starts) }
  for done, move in moves {
    invariant every journey: Journey {
      if starts.has(journey.start) { spread.covers(journey, done, moves) }
    }

    if not spread.now.has(move.from) { continue }
    if move.is_whole() { spread.now.swap_remove(move.from) }
    spread.now.add(move.to)
    spread.ever.add(move.to)
    spread.lines.add(move.line)
  }

  spread
}

pub spec fn Spread.covers(self, journey: Journey, count: Int, moves: [MobMove]) -> Bool {
  place = journey.place_after(count, moves)
  @now.has(place) and @ever.has(place) and every at in 0..count {
    if journey.goes_with(at, moves) { @lines.has(moves[at].line) }
  }
}

// The moves that may be on an animal's way to `paddock`, the latest first. If it has `to_stay`
// there, a way doesn't count if a whole mob's move would take it out again for good.
pub fn leading_to(paddock: Str, moves: [MobMove], to_stay: Bool = false) -> List<MobMove> {
  claim every move in result { moves.has(move) }
  claim every journey: Journey {
    every first in 0..=moves.size {
      if journey.end(moves[first..]) == paddock {
        every at in first..moves.size {
          if journey.goes_with(at - first, moves[first..]) { result.has(moves[at]) }
        }
      }
    }
  }

  // An animal that's in one of these, between this move and the next, may get there.
  var on_the_way = Set<Text>(), leading = List<MobMove>()
  on_the_way.add(paddock)
  for left, move in reverse moves {
    invariant every journey: Journey {
      every first in 0..=moves.size {
        if journey.end(moves[first..]) == paddock {
          (first > left or on_the_way.has(journey.place_after(left - first, moves[first..])))
            and every at in left..moves.size {
              if journey.goes_with(at - first, moves[first..]) { leading.has(moves[at]) }
            }
        }
      }
    }

    if on_the_way.has(move.to) {
      on_the_way.add(move.from)
      leading.push(move)
    } else if move.is_whole() and (to_stay or move.from != paddock) {
      on_the_way.swap_remove(move.from)
    }
  }

  leading
}
