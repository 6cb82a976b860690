// Suggests who an unidentified animal might be, from among those that weren't seen. It only
// suggests: nothing here changes the books. markings.stet has the two ways that it reads markings.
import ./herd { Animal }
import ./layout { Fence }
import ./markings
import ./records { Sex, Traits }

// Sex, birth year and paddock give six points at most, so a likely match needs markings too.
const possible_score = 5
const likely_score = 10
const winning_margin = 3
const most_candidates = 3

// Ages are guessed from teeth, and are often out by a year or two.
const most_years_out = 2

pub data Candidate { former: Animal, score: Int, shared_words: List<Text> }

// The best candidate is first. A suggestion is likely if that one is clearly ahead of the others,
// and no other newcomer fits it nearly as well.
pub data Suggestion {
  newcomer: Animal,
  candidates: List<Candidate>,
  is_likely: Bool = false,
  is_compared: Bool = true,
}

pub fn Suggestion.likely_id(self) -> Text? {
  if @is_likely { @candidates.first()?.former.id } else { none }
}

pub fn could_become(before: Traits, now: Traits) -> Bool {
  claim if before.sex is some(was)
      and now.sex is some(is_now)
      and was.is_female != is_now.is_female {
    not result
  }

  claim if before.born is some(then) and now.born is some(later) and (then - later).abs() > 2 {
    not result
  }

  if before.sex is some(was) and now.sex is some(is_now) and not can_turn_into(was, is_now) {
    return false
  }

  (years_apart(before, now) else 0) <= most_years_out
}

// A bull can be made a steer, but not the other way round.
fn can_turn_into(was: Sex, is_now: Sex) -> Bool {
  was.is_female == is_now.is_female and not (was == :steer and is_now == :bull)
}

pub fn years_apart(one: Traits, other: Traits) -> Int? {
  (Int(try one.born) - (try other.born)).abs()
}

// Returns a suggestion for each unidentified animal, which may have no candidates. If thousands of
// tags differ, comparing every pair would freeze the page, so the later newcomers wait their turn.
pub fn suggest(
  animals: [Animal],
  fences: [Fence],
  most_comparisons: Int = 3_000_000,
) -> List<Suggestion> {
  claim every suggestion in result {
    every candidate in suggestion.candidates {
      candidate.former.is_unseen()
        and could_become(candidate.former.entry.traits, suggestion.newcomer.entry.traits)
    }
  }

  claim every suggestion in result {
    if suggestion.is_likely {
      suggestion.candidates.first() is some(best)
        and not markings.clash(best.former.entry.traits, suggestion.newcomer.entry.traits)
    }
  }

  weights = word_weights(animals)
  unseen = animals.filter(animal => animal.is_unseen()).map(describe)
  newcomers = animals.filter(animal => animal.origin == :unidentified)
  waiting = ids_beyond(most_comparisons / max(unseen.size, 1), newcomers)
  ranked = newcomers.map(newcomer => if waiting.has(newcomer.id) {
    Suggestion { newcomer, candidates: [], is_compared: false }
  } else {
    Suggestion {
      newcomer,
      candidates: best_candidates(describe(newcomer), unseen, weights, fences),
    }
  })

  // One that wasn't compared could be a rival for any match.
  ranked.map(it => Suggestion { ..it, is_likely: waiting.is_empty() and stands_out(it, ranked) })
}

// A bare tag has nothing to compare, so it takes up no room.
fn ids_beyond(room: Int, newcomers: [Animal]) -> Set<Text> {
  ids = newcomers.filter(it => it.entry.traits != Traits {}).map(it => it.id)
  Set.of(ids[room.clamp(0, ids.size)..])
}

data Described { animal: Animal, words: List<Text> }

fn describe(animal: Animal) -> Described {
  claim result.animal == animal

  Described { animal, words: markings.words_to_score(animal.entry.traits.markings) }
}

fn best_candidates(
  newcomer: Described,
  unseen: [Described],
  weights: Map<Text, Int>,
  fences: [Fence],
) -> List<Candidate> {
  proved require every described in unseen { described.animal.is_unseen() }
  claim every candidate in result {
    candidate.former.is_unseen()
      and could_become(candidate.former.entry.traits, newcomer.animal.entry.traits)
  }

  if newcomer.animal.entry.traits == Traits {} { return [] }
  here = newcomer.animal.paddock()
  next_door = layout.neighbours_of(fences, here)
  var best = List<Candidate>()
  for former in unseen {
    if not could_become(former.animal.entry.traits, newcomer.animal.entry.traits) { continue }
    there = former.animal.expected_in()
    nearness = if there == here { 2 } else if next_door.has(there) { 1 } else { 0 }
    score = nearness
      + score_sex_and_age(former.animal.entry.traits, newcomer.animal.entry.traits)
      + score_markings(former.words, newcomer.words, weights)

    place = best.count(other => other.score >= score)
    if score < possible_score or place >= most_candidates { continue }
    shared_words = former.words.filter(word => newcomer.words.has(word))
    best.insert(place, Candidate { former: former.animal, score, shared_words })
    best.truncate(most_candidates)
  }

  best
}

fn score_sex_and_age(before: Traits, now: Traits) -> Int {
  for_sex = if before.sex is none or now.sex is none { 0 } else { 1 }
  for_age = match years_apart(before, now) {
    some(0) => 3
    some(1) => 1
    else => 0
  }

  for_sex + for_age
}

// One description is often briefer than the other, so only the briefer one's extra words count
// against a match.
fn score_markings(before: [Text], now: [Text], weights: Map<Text, Int>) -> Int {
  var score = 0, shared = 0
  for word in before {
    if now.has(word) {
      score += weights.get(word) else panic("every word in the herd has a weight")
      shared += 1
    }
  }

  if markings.have_other_coats(before, now) { score -= 5 }
  if markings.have_other_sides(before, now) { score -= 5 }
  score - (min(before.size, now.size) - shared)
}

// A word is worth more the fewer animals it describes. In a red herd, "red" says little.
fn word_weights(animals: [Animal]) -> Map<Text, Int> {
  var uses = Map<Text, Int>()
  for animal in animals {
    for word in markings.words_to_score(animal.entry.traits.markings) {
      uses.get_or_insert(word, 0) += 1
    }
  }

  for _, edit count in uses {
    count = if count <= max(2, animals.size / 50) {
      3
    } else if count <= animals.size / 10 {
      2
    } else {
      1
    }
  }

  uses
}

fn stands_out(suggestion: Suggestion, all: [Suggestion]) -> Bool {
  claim if result {
    suggestion.candidates.first() is some(first)
      and not markings.clash(first.former.entry.traits, suggestion.newcomer.entry.traits)
  }

  best = suggestion.candidates.first() else return false
  bar = best.score - winning_margin
  best.score >= likely_score
    and not markings.clash(best.former.entry.traits, suggestion.newcomer.entry.traits)
    and suggestion.candidates[1..].all(other => other.score <= bar)
    and all.all(
      rival => rival.newcomer.id == suggestion.newcomer.id
        or rival.candidates.all(other => other.score <= bar or other.former.id != best.former.id)
    )
}
