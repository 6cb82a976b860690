// Compares the mob moves with a slow model, which lists every journey that each animal could make.
import random
import ./fixtures { mapped, reported }
import ./report
import ./station { Station }
import ./strays
import ./tally

// These are in alphabetical order.
const places: List<Text> = ["Bore", "Creek", "dam", "Ridge"]

type Walked { line: Int, day: Int, from: Text, to: Text, head: Int? }
type Tagged { day: Int?, to: Text }

type Beast {
  tag: Int,
  start: Text,
  may_be_in: List<Text>,
  is_bought: Bool,
  bought_on: Int?,
  transfers: List<Tagged>,
  we_moved: Text?,
  found: Text?,
  is_sold: Bool,
}

type Season { beasts: List<Beast>, moves: List<Walked>, mustered: List<Text> }

fn any_place(edit dice: random.Rng) -> Text { places[dice.below(places.size)] }

fn maybe_place(edit dice: random.Rng, chance: F64) -> Text? {
  if dice.chance(chance) { any_place(edit dice) } else { none }
}

fn maybe_day(edit dice: random.Rng) -> Int? {
  if dice.chance(0.8) { dice.between(1, 5) } else { none }
}

// Most cattle start in one paddock, so that there are often more of them than a part move took.
fn any_beast(edit dice: random.Rng, tag: Int, is_bought: Bool) -> Beast {
  start = maybe_place(edit dice, 0.3) else "Bore"
  doubt = maybe_place(edit dice, if is_bought { 0.0 } else { 0.15 })
  Beast {
    tag,
    may_be_in: if doubt is some(other) and other != start { [other] } else { [] },
    start,
    is_bought,
    bought_on: if is_bought { maybe_day(edit dice) } else { none },
    transfers: List.filled_by(max(0, dice.between(-5, 2)), _ => Tagged {
      day: maybe_day(edit dice),
      to: any_place(edit dice),
    }),
    we_moved: maybe_place(edit dice, 0.05),
    found: maybe_place(edit dice, 0.6),
    is_sold: dice.chance(0.1),
  }
}

fn any_season(edit dice: random.Rng) -> Season {
  moves = List.filled_by(dice.between(0, 6), at => Walked {
    line: at + 1,
    day: dice.between(1, 5),
    from: maybe_place(edit dice, 0.7) else "Bore",
    to: any_place(edit dice),
    head: if dice.chance(0.7) { dice.between(1, 2) } else { none },
  })

  Season {
    beasts: List.filled_by(20, at => any_beast(edit dice, 120 - at, at >= 16)),
    moves,
    mustered: places.filter(_ => dice.chance(0.6)),
  }
}

fn date_of(day: Int?) -> Text { "{day else return ""}/3/26" }

fn as_pasted(season: Season) -> Station {
  var last = "dam:\nTag, Paddock, Status, Note\n", this = "", sales = ""
  var purchases = "Tag, Paddock, Date\n", transfers = "Tag, To, Date\n"
  for it in season.beasts {
    if it.is_bought {
      purchases.add("{it.tag}, {it.start}, {date_of(it.bought_on)}\n")
    } else {
      last.add(
        "{it.tag}, {it.start}, Missing, {it.may_be_in.map(name => "May be in {name}").join("")}\n"
      )
    }

    for move in it.transfers { transfers.add("{it.tag}, {move.to}, {date_of(move.day)}\n") }
    if it.found is some(found) { this.add("{found}: {it.tag}\n") }
    if it.is_sold { sales.add("{it.tag}\n") }
  }

  moves = season.moves.map(
    it => "{date_of(it.day)}, {it.from}, {it.to}, {it.head.map(head => "{head}") else "all"}"
  )
  var saved = mapped(last, this, others: [
    (:purchases, purchases),
    (:transfers, transfers),
    (:sales, sales),
    (:mob_moves, moves.join("\n")),
  ])
  for place in places { saved.set_mustered(place, season.mustered.has(place)) }
  for it in season.beasts { saved.late_transfers["{it.tag}"] = it.we_moved else continue }
  saved
}

type Event = own(to: Text) | mob(Walked)

fn events_for(beast: Beast, moves: [Walked]) -> List<Event> {
  is_dated = beast.transfers.all(it => it.day is not none)
  var events = List<Event>()
  for day in 0..=5 {
    for it in beast.transfers {
      if (if is_dated { it.day else 0 } else { 0 }) == day { events.push(:own(it.to)) }
    }

    for it in moves {
      if it.day == day and day >= (beast.bought_on else 0) and it.from != it.to {
        events.push(:mob(it))
      }
    }
  }

  if beast.we_moved is some(to) { events.push(:own(to)) }
  events
}

// `parts` has the part moves that it went with.
type Journey { at: Text, parts: List<Walked> = [], began_elsewhere: Bool = false }

// The journeys that are `so_far` include those that have gone further since.
type Story {
  beast: Beast,
  books: Text,
  on_record: List<Text>,
  now: List<Journey>,
  so_far: List<Journey>,
  taken_by: List<Int> = [],
  could_join: List<Int> = [],
  is_guess: Bool = false,
}

fn story_of(beast: Beast, moves: [Walked]) -> Story {
  now = [Journey { at: beast.start }]
    + beast.may_be_in.map(at => Journey { at, began_elsewhere: true })
  var story = Story { beast, books: beast.start, on_record: [beast.start], now, so_far: now }
  for event in events_for(beast, moves) {
    match event {
      :own(to) => (story.books, story.now, story.so_far) = (to, [Journey { at: to }], [])
      :mob(move) => {
        is_whole = move.head is none
        went = story.now.filter(it => it.at == move.from).map(it => Journey {
          ..it,
          at: move.to,
          parts: if is_whole { it.parts } else { it.parts + [move] },
        })

        if not went.is_empty() { story.could_join.push(move.line) }
        story.now = story.now.filter(it => not is_whole or it.at != move.from) + went
        if is_whole and story.books == move.from {
          story.books = move.to
          story.taken_by.push(move.line)
        }
      }
    }

    story.on_record.push(story.books)
    story.so_far.extend(story.now)
  }

  story
}

fn Story.is_stray(self) -> Bool {
  @beast.found is some(found) and found != @books and not @on_record.has(found)
}

fn Story.is_unseen(self) -> Bool { @beast.found is none and not @beast.is_sold }

// Transfers as many as the part moves allow, of the cattle that have a way from `from` to `to`.
fn guess(edit stories: List<Story>, from: Str, to: Str, journeys_of: fn(Story) -> List<Journey>) {
  ways = stories.map(story => journeys_of(story).filter(it => story.books == from and it.at == to))
  parts =
    Map.of(ways.flat_map(own => own.flat_map(way => way.parts)), it => (it.line, it.head else 0))
  var room = parts.values().sum()
  for at, edit story in stories {
    if ways[at].is_empty() { continue }
    if room > 0 { story.books = to } else { story.is_guess = story.is_stray() }
    room -= 1
  }
}

fn stories_of(season: Season) -> List<Story> {
  var stories = season.beasts.map(beast => story_of(beast, season.moves))
  for edit story in stories {
    found = story.beast.found else continue
    if story.is_stray() and story.so_far.any(it => it.began_elsewhere and it.at == found) {
      story.books = found
    }
  }

  for to in places {
    for from in places {
      guess(edit stories, from, to, it => if it.is_stray() and it.beast.found == to {
        it.so_far
      } else {
        []
      })

      if season.mustered.has(from) and not season.mustered.has(to) {
        guess(edit stories, from, to, it => if it.is_unseen() { it.now } else { [] })
      }
    }
  }

  stories
}

test "the page follows any mob moves as the slow model does" (seed: u32) {
  var dice = random.new(seed)
  season = any_season(edit dice)
  stories = stories_of(season)
  found = report.of(as_pasted(season))
  expect found.animals.size == stories.size
  for at, story in stories {
    animal = found.animals[at]
    others = places.filter(
      place => story.is_unseen() and place != story.books and story.now.any(it => it.at == place)
    )
    expect (animal.id, animal.expected_in(), animal.other_paddocks())
      == ("{story.beast.tag}", story.books, others)
    expect (strays.is_stray(animal), animal.droving.is_guess) == (story.is_stray(), story.is_guess)
    expect (animal.fate == :missing) == (story.is_unseen() and season.mustered.has(story.books))
    expect animal.is_unseen() == story.is_unseen()
  }

  expect found.mob_counts.map(it => (it.move.line, it.taken))
    == season.moves
      .filter(it => it.from != it.to)
      .map(move => (move.line, stories.count(it => it.taken_by.has(move.line))))
  expect reported(found, :mob_moves) == season.moves
    .map(it => it.line)
    .filter(line => not stories.any(it => it.could_join.has(line)))
}

test "no mob move changes the station's opening, additions, removals or seen" (seed: u32) {
  var dice = random.new(seed)
  season = any_season(edit dice)
  [walked, still] = [season, Season { ..season, moves: [] }].map(
    it => report.of(as_pasted(it)).tally
  ) else panic("there are two")
  expect walked
    == tally.Tally { ..still, missing: walked.missing, not_mustered: walked.not_mustered }
}
