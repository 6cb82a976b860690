// What the steps of droving.stet promise each other.
part of droving

spec fn is_last_leg(leg: Leg, animal: Animal, moves: [MobMove]) -> Bool {
  leg.start == last_recorded_in(animal)
    and leg.other_starts == (if animal.transfers.is_empty() { animal.entry.may_be_in } else { [] })
    and 0 <= leg.first <= leg.end
    and leg.end == moves.size
    and moves[leg.first..leg.end] == open_to(animal, moves)
}

spec fn is_walk_of(walk: Walk, start: Str, other_starts: [Text], made: [MobMove]) -> Bool {
  walk.trail.end == Journey { start }.end(made)
    and (every paddock in walk.trail.paddocks { mob_moves.has_an_end_in(paddock, made) })
    and (every paddock: Text {
      if walk.reaches(paddock) {
        paddock == start or other_starts.has(paddock) or any move in made { move.to == paddock }
      }
    })
    and every journey: Journey {
      end = journey.end(made)
      (not other_starts.has(journey.start) or walk.from_other_starts.has(end))
        and (journey.start != start
          or end == walk.trail.end
          or went_with_a_part(journey, walk, made))
    }
}

spec fn Walk.reaches(self, paddock: Str) -> Bool {
  paddock == @trail.end
    or @spread.now.has(paddock)
    or @spread.ever.has(paddock)
    or @from_other_starts.has(paddock)
}

spec fn went_with_a_part(journey: Journey, walk: Walk, made: [MobMove]) -> Bool {
  walk.spread.ever.has(journey.end(made)) and any at in 0..made.size {
    journey.goes_with(at, made) and not made[at].is_whole() and walk.spread.lines.has(made[at].line)
  }
}

spec fn is_latest_walk(latest: Frozen<Walk>?, animal: Animal, moves: [MobMove]) -> Bool {
  walk = latest else return not herd.is_listed_or_bought(animal.origin)
  any leg: Leg {
    is_last_leg(leg, animal, moves)
      and is_walk_of(walk.value, leg.start, leg.other_starts, moves[leg.first..leg.end])
  }
}

spec fn is_placed_by(latest: Frozen<Walk>?, animal: Animal) -> Bool {
  walk = latest else return animal.droving.to is none
  (animal.droving.to is not some(to) or walk.value.reaches(to))
    and (not is_in_doubt(animal) or animal.expected_in() == walk.trail.end)
    and not (strays.is_stray(animal) and walk.from_other_starts.has(animal.paddock()))
}

// A guess never makes an animal missing or a stray, and doesn't move one that stays so.
spec fn only_clears_doubts(now: [Animal], before: [Animal], latest: [Frozen<Walk>?]) -> Bool {
  is_same_herd(now, before) and every at, animal in now {
    (not is_in_doubt(animal) or animal.expected_in() == before[at].expected_in())
      and (animal.fate != :missing or before[at].fate == :missing)
      and (not strays.is_stray(animal) or strays.is_stray(before[at]))
      and animal.droving.is_found_on_trail == before[at].droving.is_found_on_trail
      and (animal.droving.to == before[at].droving.to
        or (animal.droving.to is some(to) and may_reach(at, to, latest)))
  }
}

spec fn may_reach(at: Int, paddock: Str, latest: [Frozen<Walk>?]) -> Bool {
  latest.get(at) is some(some(walk)) and walk.value.reaches(paddock)
}

spec fn all_went_with_parts(
  journeys: [Journey],
  animals: [Animal],
  latest: [Frozen<Walk>?],
  moves: [MobMove],
) -> Bool {
  journeys.size == animals.size
    and keeps_to_heads(journeys, moves)
    and every at, animal in animals {
      if strays.is_stray(animal) {
        latest.get(at) is some(some(walk))
          and came_with_a_part(journeys[at], walk.value, animal.paddock(), moves)
      }
    }
}

spec fn came_with_a_part(journey: Journey, walk: Walk, to: Str, moves: [MobMove]) -> Bool {
  any first in 0..=moves.size {
    journey.end(moves[first..]) == to and went_with_a_part(journey, walk, moves[first..])
  }
}

spec fn is_rising(group: [Int], end: Int) -> Bool {
  every later in 0..group.size {
    0 <= group[later] < end and every earlier in 0..later { group[earlier] < group[later] }
  }
}

spec fn is_on(move: MobMove, at: Int, journeys: [Journey]) -> Bool {
  0 <= at < journeys.size and journeys[at].parts.has(move.line)
}

// Whether the animal went with one of the first `count` moves, whose Head is then added.
spec fn is_among(
  moves: [MobMove],
  count: Int,
  at: Int,
  journeys: [Journey],
  latest: [Frozen<Walk>?],
) -> Bool {
  any done, move in moves {
    done < count
      and not move.is_whole()
      and is_on(move, at, journeys)
      and latest.get(at) is some(some(walk))
      and walk.spread.lines.has(move.line)
  }
}

spec fn has_room(
  group: [Int],
  journeys: [Journey],
  latest: [Frozen<Walk>?],
  moves: [MobMove],
) -> Bool {
  (every at in group { is_among(moves, moves.size, at, journeys, latest) })
    and every move in moves {
      if move.head is some(head) { group.count(at => is_on(move, at, journeys)) <= head }
    }
}

// No more of a group went with a move than of the whole herd, since it has no animal twice.
proof fn count_among(group: [Int], journeys: [Journey], move: MobMove) {
  require is_rising(group, journeys.size)
  claim group.count(at => is_on(move, at, journeys))
    <= journeys.count(it => it.parts.has(move.line))

  if group.last() is some(last) { count_among(group[..group.size - 1], journeys[..last], move) }
}
