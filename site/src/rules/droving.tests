import ./fixtures { books, fences, mapped, outcomes, paddocks, pasted, reported }
import ./herd_list
import ./paste { Source }
import ./report { Report }
import ./strays

fn walked(last: Str, this: Str, moves: Str) -> Report {
  pasted(last, this, others: [(:mob_moves, moves)])
}

fn taken(report: Report) -> List<Int> { report.mob_counts.map(count => count.taken) }

test "a whole mob's move takes its unseen along, and leaves only the real stray" {
  report = walked(
    "Bore: 101 102 103 104\nCreek: 201",
    "Creek: 101 102 201\nRidge: 103",
    "5/3/26, Bore, Creek, all",
  )
  expect taken(report) == [4] and report.problem_count() == 0
  expect books(report) == "5 + 0 - 0 = 4 + 1" and outcomes(report).has("104 missing Creek")
  expect report.paddocks.map(it => it.tally.transferred) == [-4, 4, 0]
  expect fences(report) == ["Creek – Ridge: 1"] and report.far_strays == []
}

fn with_301_bought_on(date: Str) -> Report {
  pasted("Bore: 101 102 103\nCreek: 201", "Ridge: 101 103", others: [
    (:purchases, "Tag, Paddock, Date\n301, Bore, {date}"),
    (
      :transfers,
      "Date, Tag, From, To\n1/2/26, 201, Creek, Bore\n5/3/26, 103, Bore, Ridge\n1/7/26, 201, Ridge, Bore",
    ),
    (:mob_moves, "Head, From, To, Date\nall, Creek, Ridge, 2/6/26\nall, Bore, Creek, 5/3/26"),
  ])
}

test "mob moves go by date, after that day's transfers, and take nothing that's bought later" {
  report = with_301_bought_on(each("1/4/26", "6/3/26"))
  expect taken(report) == [3, 3] and books(report) == "4 + 1 - 0 = 2 + 1, and 2 not mustered"
  expect outcomes(report) == [
    "101 seen Ridge",
    "102 missing Ridge",
    "103 seen Ridge",
    "201 not_mustered Bore",
    "301 not_mustered Bore",
  ]
  expect report.animals.all(it => strays.movement_of(it) == :as_recorded)
  expect report.problem_count() == 0
}

test "a mob move takes an animal that's bought that day, or whose purchase has no date" {
  (date, lines) = each(("5/3/26", 0), ("", 0), ("autumn", 1))
  report = with_301_bought_on(date)
  expect taken(report) == [4, 4] and outcomes(report).has("301 missing Ridge")
  expect reported(report, :purchases).size == lines and report.problem_count() == lines
}

test "mob moves on one day go as listed" {
  (first, second) = ("5/3/26, Bore, Creek, all", "5/3/26, Creek, Ridge, all")
  expect outcomes(walked("Bore: 1", "", "{first}\n{second}")) == ["1 not_mustered Ridge"]
  expect outcomes(walked("Bore: 1", "", "{second}\n{first}")) == ["1 not_mustered Creek"]
}

test "an animal with an undated transfer makes them all before any mob move" {
  report = pasted("Bore: 1 2", "", others: [
    (:transfers, "Date, Tag, To\n, 1, Ridge\n1/7/26, 1, Creek\n1/7/26, 2, Creek"),
    (:mob_moves, "5/3/26, Creek, Ridge, all"),
  ])

  expect outcomes(report) == ["1 not_mustered Ridge", "2 not_mustered Creek"]
}

test "“We moved” comes after every mob move" {
  var saved = mapped("Bore: 1", "Ridge: 1", others: [
    (:mob_moves, "5/3/26, Bore, Creek, all\n6/3/26, Ridge, Bore, all"),
  ])
  saved.late_transfers["1"] = "Ridge"
  found = report.of(saved)
  expect found.animals[0].expected_in() == "Ridge" and taken(found) == [1, 0]
}

test "a whole mob takes the untagged, and one that's found under a new tag" {
  var saved = mapped(
    "Bore:\n101, cow, 2019, red\nno tag, steer, 2023, black",
    "Creek:\n900, cow, 2019, red",
    others: [(:mob_moves, "5/3/26, Bore, Creek, all")],
  )
  before = report.of(saved)
  expect taken(before) == [2] and books(before) == "2 + 1 - 0 = 1 + 2"
  expect before.absences.map(it => "{it.animal.paddock()}") == ["Creek", "Creek"]
  saved.decisions.identities["900"] = :same_as("101")
  after = report.of(saved)
  expect taken(after) == [2] and books(after) == "2 + 0 - 0 = 1 + 1"
  expect not after.animals.any(strays.is_stray) and after.problem_count() == 0
}

test "a whole mob takes the sold and the dead, which leave the books where it ended" {
  report = pasted("Bore: 1 2 3", "Creek: 1", others: [
    (:sales, "2"),
    (:deaths, "3"),
    (:mob_moves, "5/3/26, Bore, Creek, all"),
  ])
  expect taken(report) == [3] and report.paddocks.map(it => it.tally.removals) == [0, 2, 0]
}

test "an animal that's found anywhere along its mob's way is back where it was" {
  report = pasted("Bore: 1 2", "Creek: 1 2", others: [
    (:transfers, "Date, Tag, To\n1/7/26, 2, Bore"),
    (:mob_moves, "5/3/26, Bore, Creek, all\n2/6/26, Creek, Ridge, all"),
  ])

  expect report.animals.map(strays.movement_of) == [:back_again, :back_again]
}

test "a paddock that a muster names with no cattle has its own books once a mob goes there" {
  report = walked("Bore: 1\nDam:", "", "5/3/26, Bore, Dam, all")
  expect paddocks(report) == ["Bore", "Creek", "Dam", "Ridge"]
    and report.paddocks[2].tally.not_mustered == 1
}

test "a mob move is reported if no cattle could then be in its From" {
  (moves, line) = each(
    ("5/3/26, Creek, Bore, 3", 1),
    ("5/3/26, Bore, Creek, 3\n2/6/26, Creek, Ridge, all\n3/6/26, Bore, Ridge, 1", 0),
    ("2/6/26, Bore, Creek, 3\n5/3/26, Creek, Ridge, all", 2),
    ("5/3/26, Bore, Creek, all\n2/6/26, Bore, Ridge, 1", 2),
    ("5/3/26, Bore, Creek, 3\n2/6/26, Creek, Ridge, all\n3/6/26, Creek, Bore, 1", 3),
  )

  expect reported(walked("Bore: 1 2 3 4", "Creek: 9", moves), :mob_moves)
    == if line == 0 { [] } else { [line] }
}

test "cattle that are bought or transferred into a paddock are there from that day" {
  arrival = each((Source.purchases, "2"), (Source.transfers, "1"))
  report = pasted("Bore: 1", "", others: [
    (arrival.0, "Tag, To, Date\n{arrival.1}, Creek, 5/3/26"),
    (:mob_moves, "4/3/26, Creek, Ridge, 1\n5/3/26, Creek, Ridge, 1"),
  ])

  expect reported(report, :mob_moves) == [1]
}

// Each stray's tag, with a question mark if it's a guess.
fn strayed(report: Report) -> Text {
  report.animals.filter(strays.is_stray)
    .map(it => "{it.id}{if it.droving.is_guess { "?" } else { "" }}")
    .join(" ")
}

fn four_in_creek(moves: Str) -> Report {
  walked("Bore: 101 102 103 104 105 106", "Bore: 105\nCreek: 104 103 102 101", moves)
}

test "a part move explains as many strays as its Head, in the order of last season's list" {
  report = four_in_creek("5/3/26, Bore, Creek, 3")
  expect books(report) == "6 + 0 - 0 = 5 + 1" and report.problem_count() == 0
  expect fences(report) == ["Bore – Creek: 1"] and strayed(report) == "104?"
  expect (report.paddocks[0].tally.transferred, report.paddocks[0].tally.strayed) == (-3, -1)
  expect outcomes(report).has("106 missing Bore")
}

test "nothing strayed if the part moves' Heads are enough, however large they are" {
  moves = each(
    "5/3/26, Bore, Creek, 4",
    "5/3/26, Bore, Creek, 9",
    "5/3/26, Bore, Creek, 2\n".repeat(2),
    "5/3/26, Bore, Creek, {Int.max_value()}\n".repeat(2),
  )
  report = four_in_creek(moves)
  expect strayed(report) == "" and report.problem_count() == 0
  expect report.paddocks[0].tally.transferred == -4
}

test "a part move the other way explains nothing" {
  report = four_in_creek("5/3/26, Creek, Bore, 3")
  expect reported(report, :mob_moves) == [1] and fences(report) == ["Bore – Creek: 4"]
  expect strayed(report) == "101 102 103 104"
}

fn along_the_row(moves: Str) -> Report {
  walked("Bore: 101 102 103 104", "Bore: 104\nCreek: 103\nRidge: 101 102", moves)
}

test "later mob moves carry a part move on" {
  report = along_the_row("5/3/26, Bore, Creek, 3\n2/6/26, Creek, Ridge, {each("all", "2")}")
  expect report.animals.all(it => strays.movement_of(it) == :as_recorded)
    and report.problem_count() == 0
}

test "a mob move that was made before a part move doesn't carry it on" {
  report = along_the_row("2/6/26, Bore, Creek, 3\n5/3/26, Creek, Ridge, {each("all", "2")}")
  expect reported(report, :mob_moves) == [2] and strayed(report) == "101 102"
  expect report.far_strays.size == 2 and fences(report) == []
}

test "every part move along the way is added, and none that leads elsewhere" {
  report = walked(
    "Bore: 1 2 3 4 5 6\nDam: 7",
    "Ridge: 1 2 3 4 5 6",
    "1/3/26, Bore, Creek, 3\n2/3/26, Dam, Ridge, 9\n3/3/26, Creek, Ridge, 2\n4/3/26, Bore, Creek, 9",
  )
  expect strayed(report) == "6?"
}

test "last season's cattle are taken to have gone before the purchases" {
  report = pasted("Bore: 9", "Creek: 1 9", others: [
    (:purchases, "Bore: 1"),
    (:mob_moves, "5/3/26, Bore, Creek, 1"),
  ])
  expect strayed(report) == "1?"
}

test "an animal's own next transfer settles where it was" {
  (date, wanted) = each(("5/3/26", ""), ("6/3/26", "1"))
  report = pasted("Bore: 1", "Creek: 1", others: [
    (:transfers, "Date, Tag, To\n{date}, 1, Bore"),
    (:mob_moves, "5/3/26, Bore, Creek, 1"),
  ])
  expect strayed(report) == wanted
}

fn unseen(report: Report) -> List<Text> {
  herd_list.lines_for(report.animals.filter(it => it.is_unseen()))
    .map(it => "{it.tag}, {it.paddock}, {it.status}, {it.note}")
}

test "a part move to an unmustered paddock makes as many not mustered as its Head" {
  report = walked("Bore: 101 102 103 104 105", "Bore: 101 102", "5/3/26, Bore, Creek, 2")
  expect books(report) == "5 + 0 - 0 = 2 + 1, and 2 not mustered" and report.problem_count() == 0
  expect unseen(report) == [
    "105, Bore, Missing, May be in Creek",
    "103, Creek, Not mustered, Transferred from Bore. May be in Bore",
    "104, Creek, Not mustered, Transferred from Bore. May be in Bore",
  ]
}

test "a part move to a mustered paddock leaves the unseen missing, and only they have a note" {
  report = four_in_creek("5/3/26, Bore, Creek, 3")
  expect unseen(report) == ["106, Bore, Missing, May be in Creek"]
  expect report.animals.count(it => not it.other_paddocks().is_empty()) == 1
}

test "the unmustered paddocks are taken alphabetically, whatever their capitals" {
  report = walked(
    "Bore: 1 2 3 4\ndam:",
    "Bore: 1",
    "1/3/26, Bore, Ridge, 2\n2/3/26, Bore, dam, 1\n3/3/26, Bore, Creek, 1",
  )
  expect outcomes(report)[1..]
    == ["2 not_mustered Creek", "3 not_mustered dam", "4 not_mustered Ridge"]
  expect unseen(report)[0].ends_with("May be in Bore or dam or Ridge")
}

test "a part move doesn't count for a paddock that's since been emptied" {
  report = walked(
    "Bore: 1 2 3 4 5",
    "Bore: 1\nRidge: 9",
    "1/3/26, Bore, Creek, 3\n2/3/26, Creek, Ridge, all\n3/3/26, Bore, Creek, 1",
  )
  expect outcomes(report)[1..3] == ["2 not_mustered Creek", "3 missing Bore"]
    and report.tally.not_mustered == 1
}

test "cattle that have left the books take up none of a part move's Head" {
  var saved = mapped("Bore: 1 2 3 4 5", "Bore: 1", others: [
    (:sales, "2"),
    (:mob_moves, "5/3/26, Bore, Creek, 1"),
  ])
  saved.decisions.verdicts["3"] = :write_off
  expect outcomes(report.of(saved))[1..]
    == ["2 sold Bore", "3 written_off Bore", "4 not_mustered Creek", "5 missing Bore"]
}

test "a Head isn't used up by an animal that can't still be in the unmustered paddock" {
  report = walked(
    "Bore: 1\nDam: 2",
    "Bore: 8\nRidge: 9",
    "1/3/26, Bore, Creek, 1\n2/3/26, Creek, Ridge, all\n3/3/26, Dam, Creek, 1\n4/3/26, Dam, Bore, all",
  )
  expect outcomes(report)[..2] == ["1 missing Bore", "2 not_mustered Creek"]
}
