// Runs a station on which nothing strays and everything is written down, and chooses at random
// which cattle go with each part move.
import random
import ./fixtures { mapped }
import ./herd_list
import ./report
import ./station { Station }
import ./strays

const places: List<Text> = ["Bore", "Creek", "Ridge", "Dam", "Flat"]

// `cattle` has where each tag really is.
type Run {
  dice: random.Rng,
  cattle: Map<Int, Text> = Map(),
  next_tag: Int = 1,
  purchases: List<Text> = [],
  transfers: List<Text> = [],
  mob_moves: List<Text> = [],
}

fn Run.any_place(edit self) -> Text { places[@dice.below(places.size)] }

fn Run.arrive(edit self, place: Str) -> Int {
  @cattle[@next_tag] = place
  @next_tag += 1
  @next_tag - 1
}

fn Run.walk_a_mob(edit self, date: Str) {
  (from, to) = (@any_place(), @any_place())
  var mob = @cattle.filter((_, place) => place == from).keys()
  if from == to or mob.is_empty() { return }
  is_whole = @dice.chance(0.3)
  @dice.shuffle(edit mob)
  if not is_whole { mob.truncate(@dice.between(1, mob.size)) }
  for tag in mob { @cattle[tag] = to }

  @mob_moves.push("{date}, {from}, {to}, {if is_whole { "all" } else { "{mob.size}" }}")
}

fn Run.pass_a_day(edit self, date: Str) {
  if @dice.chance(0.3) {
    place = @any_place()
    tag = @arrive(place)
    @purchases.push("{tag}, {place}, {date}")
  }

  if @dice.chance(0.4) {
    (tag, to) = (@dice.between(1, @next_tag - 1), @any_place())
    @transfers.push("{tag}, {@cattle[tag]}, {to}, {date}")
    @cattle[tag] = to
  }

  for _ in 0..@dice.below(3) { @walk_a_mob(date) }
}

// Fills in the lists, and the muster finds most of the cattle in most of the paddocks.
fn Run.pass_a_season(edit self, edit saved: Station) {
  (@purchases, @transfers, @mob_moves) = ([], [], [])
  for day in 1..=@dice.between(1, 8) { @pass_a_day("{day}/3/{saved.year}") }

  mustered = places.filter(_ => @dice.chance(0.7))
  var muster = places.map(place => "{place}:")
  for tag, place in copy @cattle {
    if mustered.has(place) and @dice.chance(0.8) { muster.push("{place}: {tag}") }
  }

  saved.lists[:this_muster] = muster.join("\n")
  saved.lists[:purchases] = "Tag, Paddock, Date\n{@purchases.join("\n")}"
  saved.lists[:transfers] = "Tag, From, To, Date\n{@transfers.reversed().join("\n")}"
  saved.lists[:mob_moves] = @mob_moves.join("\n")
}

test "if everything is recorded and nothing strays, no fence is blamed, season after season" (
  seed: u32,
) {
  var run = Run { dice: random.new(seed) }, opening = ""
  for _ in 0..25 {
    place = run.any_place()
    opening.add("{place}: {run.arrive(place)}\n")
  }

  var saved = mapped(opening, "")
  for _ in 0..3 {
    run.pass_a_season(edit saved)
    found = report.of(saved)
    expect found.animals.filter(strays.is_stray) == [] and found.problem_count() == 0
    expect found.animals.size == run.cattle.size and found.tally.removals == 0
    for animal in found.animals {
      really_in = run.cattle[animal.id.to_int() else panic("the tags are numbers")]
      expect animal.paddock() == really_in or animal.other_paddocks().has(really_in)
      expect found.paddocks.any(
        it => it.name == animal.paddock() and (it.is_mustered or animal.fate != :missing)
      )
    }

    saved = herd_list.next_season(saved, found.animals) else panic("the herd list reads back")
  }
}
