// Guesses which cattle went with the part moves. `latest` has each animal's last walk, and a group
// has places in the herd, in the order of last season's list and then the purchases.
part of droving

fn explain_strays(
  edit animals: List<Animal>,
  latest: [Frozen<Walk>?],
  moves: [MobMove],
  mustered: Set<Text>,
) {
  proved require every animal in animals { is_counted_fairly(animal, mustered) }
  claim only_clears_doubts(animals, old animals, latest)
  claim every animal in animals { is_counted_fairly(animal, mustered) }
  claim every journeys: List<Journey> {
    if all_went_with_parts(journeys, old animals, latest, moves) {
      every animal in animals { not strays.is_stray(animal) }
    }
  }

  by_route = strays_by_route(animals, latest)
  for route, group in by_route {
    invariant only_clears_doubts(animals, old animals, latest)
    invariant every journeys: List<Journey> {
      if all_went_with_parts(journeys, old animals, latest, moves) {
        every animal in animals {
          if strays.is_stray(animal) { _rest.has(route_taken(animal)) }
        }
      }
    }

    to = route.1
    leading = mob_moves.leading_to(to, moves)
    room = room_for(group, latest, leading)
    prove every journeys: List<Journey> {
      if all_went_with_parts(journeys, old animals, latest, moves) { room == group.size }
    } by {
      prove every move in leading {
        group.count(at => is_on(move, at, journeys))
          <= journeys.count(it => it.parts.has(move.line))
      } by {
        count_among(group, journeys, move)
      }

      prove has_room(group, journeys, latest, leading)
    }

    expect_all_in(edit animals, group[..room], to, mustered)
    mark_as_guesses(edit animals, group[room..])
  }
}

// These are the strays that may have been where they were found.
fn strays_by_route(animals: [Animal], latest: [Frozen<Walk>?]) -> Map<(Text, Text), List<Int>> {
  claim every route, group in result {
    is_rising(group, animals.size) and every at in group {
      strays.is_stray(animals[at])
        and route_taken(animals[at]) == route
        and may_reach(at, route.1, latest)
    }
  }

  claim every at, animal in animals {
    if strays.is_stray(animal)
        and latest.get(at) is some(some(walk))
        and walk.spread.ever.has(animal.paddock()) {
      result.get(route_taken(animal)) is some(group) and group.has(at)
    }
  }

  var by_route = Map<(Text, Text), List<Int>>()
  for at, animal in animals {
    invariant every route, group in by_route {
      is_rising(group, at) and every done in group {
        strays.is_stray(animals[done])
          and route_taken(animals[done]) == route
          and may_reach(done, route.1, latest)
      }
    }

    invariant every done in 0..at {
      if strays.is_stray(animals[done])
          and latest.get(done) is some(some(walk))
          and walk.spread.ever.has(animals[done].paddock()) {
        by_route.get(route_taken(animals[done])) is some(group) and group.has(done)
      }
    }

    walk = latest[at] else continue
    if strays.is_stray(animal) and walk.spread.ever.has(animal.paddock()) {
      by_route.get_or_insert(route_taken(animal), []).push(at)
    }
  }

  by_route
}

fn route_taken(animal: Animal) -> (Text, Text) { (animal.expected_in(), animal.paddock()) }

// `to` wasn't mustered, so the cattle that are taken to have gone there aren't missing.
fn explain_missing(
  edit animals: List<Animal>,
  to: Str,
  latest: [Frozen<Walk>?],
  moves: [MobMove],
  mustered: Set<Text>,
) {
  proved require every animal in animals { is_counted_fairly(animal, mustered) }
  proved require not mustered.has(to)
  claim only_clears_doubts(animals, old animals, latest)
  claim every animal in animals { is_counted_fairly(animal, mustered) }

  var by_paddock = Map<Text, List<Int>>()
  for at, animal in animals {
    invariant every _, group in by_paddock {
      every done in group {
        0 <= done < at and animals[done].fate == :missing and may_reach(done, to, latest)
      }
    }

    if animal.fate == :missing and latest[at] is some(walk) and walk.spread.now.has(to) {
      by_paddock.get_or_insert(animal.expected_in(), []).push(at)
    }
  }

  leading = mob_moves.leading_to(to, moves, to_stay: true)
  for _, group in by_paddock {
    invariant every animal in animals { is_counted_fairly(animal, mustered) }

    expect_all_in(edit animals, group[..room_for(group, latest, leading)], to, mustered)
  }
}

// Adds up the Heads of the part moves that any of the group may have gone with, until they're
// enough for all of it.
fn room_for(group: [Int], latest: [Frozen<Walk>?], moves: [MobMove]) -> Int {
  claim 0 <= result <= group.size
  claim every journeys: List<Journey> {
    if has_room(group, journeys, latest, moves) { result == group.size }
  }

  var left_over: Int = group.size
  for done, move in moves {
    invariant 0 <= left_over <= group.size
    invariant every journeys: List<Journey> {
      if has_room(group, journeys, latest, moves) {
        left_over <= group.count(at => not is_among(moves, done, at, journeys, latest))
      }
    }

    head = move.head else continue
    if left_over > 0
        and group.any(at => latest[at] is some(walk) and walk.spread.lines.has(move.line)) {
      left_over -= min(head, left_over)
    }
  }

  group.size - left_over
}

fn expect_all_in(edit animals: List<Animal>, group: [Int], to: Str, mustered: Set<Text>) {
  proved require every animal in animals { is_counted_fairly(animal, mustered) }
  claim is_same_herd(animals, old animals)
  claim every animal in animals { is_counted_fairly(animal, mustered) }
  claim every at, animal in animals {
    if group.has(at) {
      animal.droving == herd.Droving { ..(old animals)[at].droving, to }
    } else {
      animal == (old animals)[at]
    }
  }

  for at in group { expect_in(edit animals[at], to, mustered) }
}

fn mark_as_guesses(edit animals: List<Animal>, group: [Int]) {
  claim animals.size == (old animals).size
  claim every at, animal in animals {
    animal == Animal {
      ..(old animals)[at],
      droving: herd.Droving { ..(old animals)[at].droving, is_guess: animal.droving.is_guess },
    }
  }

  for at in group { animals[at].droving.is_guess = true }
}
