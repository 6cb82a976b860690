// Follows the count of musters missed from last season's list, through the herd list, to the next.
import random
import ./example { mulga_downs }
import ./fixtures {
  Paddock, Tag, TagList, books, download, fences, mapped, outcomes, pasted, reported, season_after,
  sheet_of, tag_of,
}
import ./herd_list
import ./report { Report }
import ./strays

test "last season's count is a whole number from 0 to 99" {
  (cell, wanted) = each(("0", 0), ("7", 7), (" 07 ", 7), ("99", 99))
  sheet = sheet_of("Tag, Paddock, TIMES MISSED\n1, Bore,{cell}", source: :last_muster)
  expect sheet.rows.map(row => row.entry.times_missed) == [wanted] and sheet.problems == []
}

test "a count that isn't from 0 to 99 is reported, and the animal is kept as if it had none" {
  cell = each("100", "-1", "+1", "1.0", "1 2", "1_0", "1e1", "twice", "-", "٣", "9".repeat(30))
  sheet = sheet_of("Tag, Paddock, Times missed\n1, Bore, {cell}", source: :last_muster)
  blank = sheet_of("Tag, Paddock, Times missed\n1, Bore,", source: :last_muster)
  expect sheet.rows == blank.rows and sheet.rows.size == 1 and blank.problems == []
  expect sheet.problems.map(it => "{it.line}: {it.message}")
    == ["2: “{cell}” isn't a count from 0 to 99. The animal is counted without it."]
}

test "every list but last season's ignores a Times missed column" (source: TagList) {
  if source == :last_muster { return }
  sheet = sheet_of("Tag, Paddock, Times missed\n1, Bore, 7\n2, Bore, lots", source: source)
  expect sheet == sheet_of("Tag, Paddock\n1, Bore\n2, Bore", source: source)
}

test "a count in the transfers isn't taken for a paddock of that name" {
  found = pasted("Bore: 101\n2:\n102", "Creek: 101\n2:\n102", others: [
    (:transfers, "Tag, Paddock, Times missed\n101, Creek, 2"),
  ])
  expect books(found) == "2 + 0 - 0 = 2 + 0"
  expect reported(found, :transfers) == [] and fences(found) == []
}

// As in "101:0 102:1 103:", where the last has no count.
fn counts(found: Report) -> Text {
  herd_list.lines_for(found.animals)
    .map(line => "{line.tag}:{line.times_missed.map(times => "{times}") else ""}")
    .sorted()
    .join(" ")
}

test "the seen have a count of 0, and the missing have 1 whether they were listed or bought" {
  found = pasted("Bore: 101 102", "Bore: 101 900", others: [(:purchases, "301, Bore")])
  expect books(found) == "2 + 2 - 0 = 2 + 2" and found.problem_count() == 0
  expect counts(found) == "101:0 102:1 301:1 900:0"
  expect found.absences.map(it => it.reason) == [:missed, :missed]
  lines = download(found).lines()
  expect lines[0] == "Tag,Paddock,Sex,Born,Markings,Status,Note,Times missed"
  expect lines[2] == "102,Bore,,,,Missing,,1"
}

test "a bought animal's count starts at 0, whatever its row says" {
  found = pasted("Bore: 101", "Bore: 101", others: [
    (:purchases, "Tag, Paddock, Status, Times missed\n301, Bore, Missing, 4"),
  ])
  expect counts(found) == "101:0 301:1"
}

test "a count is taken as given, and a blank one goes by the Status" {
  found = pasted(
    "Tag, Paddock, Status, Times missed\n101, Bore, Missing, 5\n102, Bore, Missing,\n103, Bore, Missing, 9\n104, Bore, Seen, 2\n105, Bore, Missing, twice\n106, Bore, Missing, 99\n107, Bore, Seen, 2024",
    "Bore: 101",
  )
  expect reported(found, :last_muster) == [6, 8] and found.problem_count() == 2
  expect books(found) == "7 + 0 - 0 = 1 + 6"
  expect counts(found) == "101:0 102:2 103:10 104:3 105:2 106:99 107:1"
}

test "with no Times missed column, only an animal that was missed last season starts at 1" {
  last = each(
    "Tag, Paddock, Status\n1, Bore, Seen\n2, Bore, Missing\n3, Bore, Not mustered",
    "Tag, Paddock, Status, Seen\n1, Bore, Missing, Y\n2, Bore,, N\n3, Bore, Not mustered, N",
  )
  expect counts(pasted(last, "Bore: 9")) == "1:1 2:2 3:1 9:0"
}

test "this season's Times missed column changes no count, and a sold animal has none" {
  found = pasted(
    "Tag, Paddock, Status\n101, Bore, Seen\n102, Bore, Missing\n103, Bore, Missing",
    "Tag, Paddock, Status, Times missed\n101, Bore, Seen, 7\n102, Bore, Missing, lots",
    others: [(:sales, "103")],
  )
  expect books(found) == "3 + 0 - 1 = 1 + 1" and found.problem_count() == 0
  expect counts(found) == "101:0 102:2 103:"
}

test "an animal that two part moves may have taken elsewhere is still missed" {
  found = pasted(
    "Bore: 101 102 103 104 105 106 107",
    "Bore: 106\nRidge: 101 102 103 104 105\nCreek: 900",
    others: [(:mob_moves, "5/3/26, Bore, Creek, 3\n2/6/26, Creek, Ridge, 2")],
  )
  expect not found.animals.any(strays.is_stray) and found.problem_count() == 0
  expect download(found).lines().has("107,Bore,,,,Missing,May be in Creek or Ridge,1")
}

test "a season in which its paddock isn't mustered neither adds to a count nor clears it" (
  is_pasted: Bool,
) {
  var saved = mapped("Bore: 1\nRidge: 2 3", "Bore: 1\nRidge: 3")
  for _ in 0..3 {
    saved = season_after(saved, muster: "Bore: 1", is_pasted: is_pasted)
    expect counts(report.of(saved)) == "1:0 2:1 3:0"
  }

  expect counts(report.of(season_after(saved, muster: "Ridge: 1", is_pasted: is_pasted)))
    == "1:0 2:2 3:1"
}

test "untagged cattle that look alike keep their own counts" (is_pasted: Bool) {
  saved = mapped("Tag, Paddock, Times missed\nno tag, Bore, 4\nno tag, Bore, 0", "Bore: 1")
  expect counts(report.of(season_after(saved, muster: "Bore: 1", is_pasted: is_pasted)))
    == "1:0 :2 :6"
}

test "in a download with no header row, the count isn't taken for an age or a marking" (
  source: TagList,
) {
  separator = each(",", "\t")
  rows = download(
    pasted("Tag, Paddock, Times missed\n1, Bore,\n2, Bore, 4\n3, Bore, 50\n4, Ridge, 7", "Bore: 1")
  ).lines()[1..]

  with_counts = rows.join("{each("", ",,")}\n").replace(",", separator)
  without = rows.map(row => "{row.cut_last(',').0}").join("\n").replace(",", separator)
  expect sheet_of(with_counts, source: source) == sheet_of(without, source: source)
}

fn reasons(found: Report) -> List<Text> {
  found.absences.map(it => "{it.animal.id} {it.reason.label}")
}

test "an animal is presumed dead at its third muster running, and stays on the books" (
  is_pasted: Bool,
) {
  first = mapped("Bore: 101 102 103", "Bore: 101")
  expect counts(report.of(first)) == "101:0 102:1 103:1"

  second = season_after(first, muster: "Bore: 101 103", is_pasted: is_pasted)
  expect counts(report.of(second)) == "101:0 102:2 103:0"
  expect reasons(report.of(second)) == ["102 Unseen two musters running"]

  third = report.of(season_after(second, muster: "Bore: 101", is_pasted: is_pasted))
  expect counts(third) == "101:0 102:3 103:1"
  expect reasons(third) == ["102 Presumed dead", "103 Probably missed"]
  expect books(third) == "3 + 0 - 0 = 1 + 2" and third.problem_count() == 0
}

test "a lost tag beats the count, which beats old age, and only an accepted match clears it" {
  var saved = mapped(
    "Tag, Paddock, Sex, Born, Markings, Times missed\n101, Bore, cow, 2019, red white face, 4\n102, Bore, steer, 2010, black, 2\n103, Bore, steer, 2010, black, 0",
    "Bore:\n900, cow, 2019, red white face",
  )
  found = report.of(saved)
  expect counts(found) == "101:5 102:3 103:1 900:0" and found.problem_count() == 0
  expect reasons(found)
    == ["101 Probably lost its tag", "102 Presumed dead", "103 Old, and may have died"]

  saved.decisions.identities["900"] = :same_as("101")
  expect counts(report.of(saved)) == "102:3 103:1 900:0"
}

test "the likeliest reason goes by the count, and not by last season's Status" {
  found = pasted(
    "Tag, Paddock, Status, Times missed\n1, Bore, Missing, 0\n2, Bore, Seen, 1\n3, Bore, Not mustered, 99",
    "Bore: 9",
  )
  expect reasons(found) == ["1 Probably missed", "2 Unseen two musters running", "3 Presumed dead"]
}

// The rest compares the page with the count that the manager kept by hand.
type Count = Int where 0 <= it <= 3 or 97 <= it <= 99
type Season { seen: Map<Tag, Paddock>, sold: Tag?, unticked: Paddock?, is_pasted: Bool }
type Seasons = List<Season> where it.size <= 6

test "the counts agree with a tally kept by hand, season after season" (
  opening: Map<Tag, (Paddock, Count)>,
  seasons: Seasons,
) {
  var by_hand = Map<Tag, (Paddock, Int)>(), last = "Tag, Paddock, Times missed"
  for tag, start in opening {
    by_hand[tag] = (start.0, start.1)
    last.add("\n{tag_of(tag)}, {start.0.name}, {start.1}")
  }

  var saved = mapped(last, "")
  for season in seasons {
    saved.lists[:this_muster] = season.seen.map((tag, at) => "{at.name}: {tag_of(tag)}").join("\n")
    if season.unticked is some(paddock) { saved.set_mustered(paddock.name, false) }
    if season.sold is some(tag) {
      saved.lists[:sales] = tag_of(tag)
      by_hand.swap_remove(tag)
    }

    var dead = List<Text>()
    for tag, (paddock, count) in copy by_hand {
      was_mustered = season.seen.values().has(paddock) and season.unticked != paddock
      if season.seen.has(tag) or not was_mustered { continue }
      by_hand[tag] = (paddock, if count == 99 { 99 } else { count + 1 })
      if count >= 2 { dead.push(tag_of(tag)) }
    }

    for tag, paddock in season.seen { by_hand[tag] = (paddock, 0) }

    found = report.of(saved)
    expect counts(Report { ..found, animals: herd_list.on_books(found.animals) })
      == by_hand.map((tag, kept) => "{tag_of(tag)}:{kept.1}").sorted().join(" ")
    expect found.absences.filter(it => it.reason == :presumed_dead).map(it => it.animal.id).sorted()
      == dead.sorted()
    saved = season_after(saved, is_pasted: season.is_pasted)
  }
}

// The example, with mob moves and some statuses. Every animal in last season's list gets a count.
fn example_with(count: fn(Int) -> Text) -> Report {
  var saved = mulga_downs, last = "Times missed, Status, Tag, Paddock, Sex, Born, Markings"
  for at, row in mulga_downs.list(:last_muster).lines()[1..] {
    last.add("\n{count(at)}, {if at % 5 == 0 { "Missing" } else { "Seen" }}, {row}")
  }

  saved.lists[:last_muster] = last
  saved.lists[:mob_moves] = "5/3/26, Ten Mile, Bore, 6\n2/6/26, Gidgee, Ironstone, 5"
  report.of(saved)
}

test "the counts change no figure in the books, no estimate, no fence and no match" (seed: u32) {
  var dice = random.new(seed)
  drawn = List.filled_by(370, _ => ["", "0", "1", "2", "3", "40", "99", "lots"][dice.below(8)])
  (counted, blank) = (example_with(at => drawn[at]), example_with(_ => ""))
  expect counted.tally.opening == 370 and counts(counted) != counts(blank)
  expect counted.tally == blank.tally and counted.paddocks == blank.paddocks
  expect (counted.last_muster, counted.this_muster) == (blank.last_muster, blank.this_muster)
  expect fences(counted) == fences(blank) and outcomes(counted) == outcomes(blank)
  expect counted.suggestions.map(it => it.likely_id())
    == blank.suggestions.map(it => it.likely_id())
}
