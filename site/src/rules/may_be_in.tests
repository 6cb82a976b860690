// Follows the note from one season's herd list into the next season.
import ./fixtures { fences, mapped, outcomes, pasted, reported, season_after }
import ./herd_list
import ./paste { Source }
import ./report { Report }
import ./station { Station }
import ./strays

// 103 and 104 are in Creek and may be in Bore, and 105 is in Bore and may be in Creek.
fn after_a_part_move() -> Station {
  season_after(mapped("Bore: 101 102 103 104 105", "Bore: 101 102", others: [
    (:mob_moves, "5/3/26, Bore, Creek, 2"),
  ]))
}

fn next_with(this: Str, others: [(Source, Str)] = []) -> Report {
  var next = after_a_part_move()
  next.lists[:this_muster] = this
  for (source, text) in others { next.lists[source] = text }
  report.of(next)
}

fn is_all_as_recorded(found: Report) -> Bool {
  found.animals.all(it => strays.movement_of(it) == :as_recorded) and found.problem_count() == 0
}

test "next season has no mob moves, and finding an animal where it may be blames no fence" {
  expect after_a_part_move().list(:mob_moves) == ""
  expect is_all_as_recorded(next_with("Bore: 101 102 103\nCreek: 104 105"))
  expect fences(next_with("Bore: 102 103\nCreek: 101 104 105")) == ["Bore – Creek: 1"]
}

test "an animal found where mob moves lead from its “May be in” is no stray, and takes no Head" {
  found = next_with("Bore: 101 102\nRidge: 103 105", others: [
    (:mob_moves, "5/3/27, Creek, Ridge, {each("all", "1")}"),
  ])
  expect is_all_as_recorded(found)
}

test "an animal with a “May be in” still needs room in a part move from where it was listed" {
  found = next_with("Ridge: 101 105", others: [(:mob_moves, "5/3/27, Bore, Ridge, 1")])
  expect found.far_strays.map(it => it.id) == ["105"]
}

test "an animal's own transfer overrules its “May be in”" {
  expect fences(next_with("Creek: 105", others: [(:transfers, "Ridge: 105")]))
    == ["Creek – Ridge: 1"]
}

test "an animal that's unseen again keeps its other paddocks, as the mob moves leave them" {
  found = next_with("Bore: 101 102", others: [(:mob_moves, "5/3/27, Creek, Ridge, all")])
  expect herd_list.lines_for(found.animals)[2..]
      .map(it => "{it.tag}, {it.paddock}, {it.status}, {it.note}")
    == [
      "105, Bore, Missing, May be in Ridge",
      "103, Ridge, Not mustered, Transferred from Creek. May be in Bore",
      "104, Ridge, Not mustered, Transferred from Creek. May be in Bore",
    ]
}

test "“May be in” is read from a pasted download, even from a spreadsheet or without its header row" {
  download = after_a_part_move().list(:last_muster)
  last = each(
    "\u{feff}{download}",
    download.replace(",", "\t"),
    download.lines()[1..].join("\n"),
    download.replace("May be in Creek", "May be in creek paddock. Lame"),
  )

  expect is_all_as_recorded(pasted(last, "Bore: 101 102 103\nCreek: 104 105"))
}

test "a mob can be moved from a paddock that only a note names" {
  found = pasted(
    "Tag, Paddock, Status, Note\n1, Bore, Missing, May be in Dam",
    "Creek: 1",
    others: [(:mob_moves, "5/3/26, Dam, Creek, all")],
  )
  expect is_all_as_recorded(found)
}

test "a cow that may be in calf makes no paddock" {
  found = pasted("Tag, Paddock, Note\n1, Bore, May be in calf", "Bore: 2", others: [
    (:mob_moves, "5/3/26, Bore, calf, all"),
  ])
  expect found.animals[0].other_paddocks() == [] and reported(found, :mob_moves) == [1]
}

const scraps: List<Text> = [
  "Roo", " or ", "or", " ", ". ", ",", ";", "\"", "'", " paddock", "Ñ", ". May be in ",
]

type Scrap = Int where 0 <= it < 12

test "whatever the paddocks are called, next season reads back where an animal may be" (
  one: List<Scrap>,
  other: List<Scrap>,
) {
  names = [("A", one), ("B", other)].map(
    ((first, rest)) => "\"{first}{rest.map(at => scraps[at]).join("").replace("\"", "\"\"")}\""
  )
  saved = mapped("Tag\tPaddock\n1\t{names[0]}\n2\t{names[1]}", "", others: [
    (
      :mob_moves,
      "1/3/26\t{names[0]}\tCreek\tall\n2/3/26\tCreek\t{names[0]}\t1\n3/3/26\tCreek\t{names[1]}\t1",
    ),
  ])

  next = report.of(season_after(saved))
  expect next.problem_count() == 0
    and next.animals.map(it => it.other_paddocks().size).sorted() == [0, 2]
}

test "a paddock's name isn't split at an “or” or a “May be in” of its own" {
  note = added_to("Transferred from A. May be in Roo", ["This or That", "Creek"])
  expect named_in(note) == ["This Or That", "Creek"]
  expect named_in(added_to("Transferred from A. May be in Roo", [])) == []
}
