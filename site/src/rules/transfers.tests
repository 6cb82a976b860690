import ./fixtures { Paddock, books, mapped, pasted, reported }
import ./report { Report }
import ./strays

fn with_101_unseen(transfers: Str) -> Report {
  pasted("Bore: 101 102\nCreek: 103", "Bore: 102\nCreek: 103", others: [(:transfers, transfers)])
}

test "transfers that are listed newest first leave an animal where the newest took it" {
  report =
    with_101_unseen("Date, Tag, From, To\n2/6/2026, 101, Creek, Ridge\n5/3/26, 101, Bore, Creek")
  expect books(report) == "3 + 0 - 0 = 2 + 0, and 1 not mustered"
  expect report.animals[0].paddock() == "Ridge" and report.problem_count() == 0
}

test "transfers that can't be put in order are followed as listed, and are reported" {
  (transfers, line) = each(
    ("Tag, From, To\n101, Creek, Ridge\n101, Bore, Creek", 3),
    ("Date, Tag, To\n31/6/2026, 101, Ridge\n2026-03-05, 101, Creek", 2),
  )

  report = with_101_unseen(transfers)
  expect report.animals[0].fate == :missing and report.animals[0].paddock() == "Creek"
  expect reported(report, :transfers) == [line] and report.problem_count() == 1
}

test "an only transfer needs no date" {
  report = with_101_unseen("Date, Tag, To\nwinter, 101, Ridge")
  expect report.animals[0].fate == :not_mustered and report.animals[0].paddock() == "Ridge"
  expect report.problem_count() == 0
}

test "From is checked however it's written, even if that paddock is new or only comes later" {
  (transfers, message) = each(
    ("Date, Tag, From, To\n2/6/26, 101, dam paddock, Ridge\n5/3/26, 101, Bore, Dam", ""),
    ("To Creek: 101\nTo Ridge: 101", ""),
    (
      "Tag, From, To\n101, Bore, Creek\n101, Yards, Ridge",
      "from Yards, but line 2 left it in Creek",
    ),
    ("Bore to Creek: 101\nYards to Ridge: 101", "from Yards, but line 1 left it in Creek"),
    ("Tag, Paddock, To\n101, Bore, Dam\n101, bore, Ridge", "from Bore, but line 2 left it in Dam"),
  )

  var wanted = List<Text>()
  if transfers.contains("Dam") {
    wanted.push(
      "“Dam” isn't on the map, in a muster or in the purchases. The transfer still counts."
    )
  }

  if not message.is_empty() { wanted.push("This moves 101 {message}. Both still count.") }
  report = with_101_unseen(transfers)
  expect report.animals[0].paddock() == "Ridge"
  expect report.sheets[:transfers].problems.map(it => it.message) == wanted
}

test "a transfer above the header row is reported if it keeps the dates below from counting" {
  report = with_101_unseen("Ridge: 101\nDate, Tag, To\n5/3/26, 101, Creek")
  expect report.animals[0].paddock() == "Creek" and reported(report, :transfers) == [1]
}

// These are in order, which they wouldn't be as text, or with the month first.
table Day  | short: Str | long: Str    | dashed: Str {
  december | "31/12/25" | "31/12/2025" | "2025-12-31"
  march    | "5/3/26"   | "05/03/2026" | "2026-03-05"
  may      | "3/5/26"   | "3/5/2026"   | "2026-05-03"
}

type Style = short | long | dashed
type Move { is_under_new_tag: Bool, from: Paddock?, to: Paddock, day: Day, style: Style }

// One line of the transfers, whose date may have been left out.
type Written { line: Int, move: Move, is_dated: Bool }

fn Written.text(self) -> Text {
  date = match @move.style {
    :short => @move.day.short
    :long => @move.day.long
    :dashed => @move.day.dashed
  }

  tag = if @move.is_under_new_tag { 900 } else { 101 }
  "{if @is_dated { date } else { "" }}, {tag}, {@move.from?.name else ""}, {@move.to.name}"
}

fn as_made(rows: [Written]) -> List<Written> {
  if rows.any(row => not row.is_dated) { return rows }
  Day.all.flat_map(day => rows.filter(row => row.move.day == day))
}

fn lines_to_check(rows: [Written]) -> List<Int> {
  var lines = List<Int>()
  made = as_made(rows)
  for at, row in made {
    if not row.is_dated and rows.size > 1 { lines.push(row.line) }
    if at > 0 and row.move.from is some(from) and from != made[at - 1].move.to {
      lines.push(row.line)
    }
  }

  lines
}

test "however its transfers are listed, a retagged animal follows them as they were made" (
  moves: List<Move>,
  undated: u8?,
  we_moved: Map<Bool, Paddock>,
) {
  rows = List.filled_by(moves.size, at => Written {
    line: at + 2,
    move: moves[at],
    is_dated: undated is not some(n) or Int(n) % moves.size != at,
  })

  text = "Date, Tag, From, To\n{rows.map(row => row.text()).join("\n")}"
  var saved = mapped("Bore: 101", "Creek: 900", others: [(:transfers, text)])
  saved.decisions.identities["900"] = :same_as("101")
  var late = List<Paddock>()
  for (is_under_new_tag, id) in [(false, "101"), (true, "900")] {
    to = we_moved.get(is_under_new_tag) else continue
    saved.late_transfers[id] = to.name
    late.push(to)
  }

  found = report.of(saved)
  under_old = rows.filter(row => not row.move.is_under_new_tag)
  under_new = rows.filter(row => row.move.is_under_new_tag)
  trail = as_made(under_old + under_new).map(row => row.move.to) + late
  expect found.animals[0].transfers.map(it => it.to.lower_ascii()) == trail.map(it => "{it.name}")
  expect reported(found, :transfers)
    == (lines_to_check(under_old) + lines_to_check(under_new)).sorted()
}

test "a transfer to a paddock that no other list has is reported, and still counts" {
  report = pasted("Bore: 101 102", "Bore: 102\nCreek: 101", others: [(:transfers, "Creak: 102")])
  expect report.sheets[:transfers].problems.map(it => "{it.line}: {it.message}")
    == ["1: “Creak” isn't on the map, in a muster or in the purchases. The transfer still counts."]
  expect report.animals.map(strays.movement_of) == [:unexplained, :back_again]
}

test "each transfer to an unknown paddock is reported once, and none to a known one" {
  report = pasted("Dam: 1 2 3\nWell:", "Flat: 1", others: [
    (:purchases, "Yards: 4"),
    (:transfers, "Lane: 1 2\nRidge: 1\nDam: 1\nWell: 1\nFlat: 1\nYards: 1\nlane:\n3"),
  ])

  expect reported(report, :transfers) == [1, 8]
}

test "a From isn't reported if a mob move since the last transfer may have put the animal there" {
  (moves, from, message) = each(
    ("5/3/26, Creek, Ridge, all", "ridge", ""),
    ("1/2/26, Creek, Ridge, 2", "Ridge", ""),
    ("1/2/26, Creek, Ridge, 2", "Creek", ""),
    ("5/3/26, Creek, Bore, 2\n6/3/26, Bore, Ridge, all", "Ridge", ""),
    ("5/3/26, Creek, Ridge, all\n6/3/26, Ridge, Bore, all", "Ridge", ""),
    ("5/3/26, Creek, Ridge, all", "Creek", "a mob move left it in Ridge"),
    ("5/3/26, Bore, Ridge, all", "Ridge", "line 2 left it in Creek"),
    ("31/1/26, Creek, Ridge, all", "Ridge", "line 2 left it in Creek"),
    ("1/7/26, Creek, Ridge, all", "Ridge", "line 2 left it in Creek"),
  )

  report = pasted("Bore: 101", "", others: [
    (:transfers, "Date, Tag, From, To\n1/2/26, 101, Bore, Creek\n1/7/26, 101, {from}, Bore"),
    (:mob_moves, moves),
  ])

  expect report.sheets[:transfers].problems.map(it => it.message)
    == if message.is_empty() {
      []
    } else {
      ["This moves 101 from {from}, but {message}. Both still count."]
    }
}

test "no mob move comes between transfers that aren't all dated" {
  report = pasted("Bore: 101", "", others: [
    (:transfers, "Date, Tag, From, To\n, 101, Bore, Creek\n1/7/26, 101, Ridge, Bore"),
    (:mob_moves, "5/3/26, Creek, Ridge, all"),
  ])

  expect reported(report, :transfers) == [2, 3]
}
