import ../fixtures { books, fences, paddocks, pasted, reported }
import ../report { Report }

fn with_moves(text: Str) -> Report {
  pasted("Bore: 101 102", "Bore: 102\nCreek: 101", others: [(:mob_moves, text)])
}

fn moves_of(report: Report) -> List<Text> {
  report.sheets[:mob_moves].moves.map(it => "{it.from} {it.to} {it.head else 0}")
}

test "a mob move is read in the usual order, or in any order under a header row" {
  pattern = each(
    "5/3/26, Bore, Creek, #",
    "\n05/03/2026\tbore paddock\tCREEK\t#\t\t\r\n",
    "Head, From, To, Date\n#, Bore, Creek, 5/3/26",
    "Destination;HEAD.;Who;Date;From paddock\nCreek;#;Jo;2026-03-05;Bore",
  )

  (typed, head) = each(("all", 0), ("All", 0), ("1", 1), ("040", 40))
  report = with_moves(pattern.replace("#", typed))
  expect moves_of(report) == ["Bore Creek {head}"] and report.problem_count() == 0
  expect report.sheets[:mob_moves].moves[0].day == cells.day_of("5/3/2026")
}

test "a mob move with an unknown paddock, a bad date or Head, or no move is left out and reported" {
  report = with_moves(
    "5/3/26, Bore, Creak, all\nwinter, Bore, Creek, all\n5/3/26, Bore, Bore, 2\n5/3/26, Bore, Creek, 0\n5/3/26, Bore, Creek,"
  )

  expect report.sheets[:mob_moves].problems.map(it => "{it.line}: {it.message}") == [
    "1: “Creak” isn't on the map, in a muster or in the purchases. It was left out.",
    "2: “winter” isn't a date such as 5/3/2026. It was left out.",
    "3: This starts and ends in Bore. It was left out.",
    "4: “0” isn't “all”, or a whole number from 1. It was left out.",
    "5: This has no Head. A mob move needs Date, From, To and Head. It was left out.",
  ]
  expect paddocks(report) == ["Bore", "Creek", "Ridge"] and fences(report) == ["Bore – Creek: 1"]
  expect books(report) == "2 + 0 - 0 = 2 + 0"
}

test "any line of the mob moves that isn't one clear move is left out and reported" {
  text = each(
    "5/3/26, Bore, Creek, 1,200",
    "5/3/26, Bore, Creek, -3",
    "5/3/26, Bore, Creek, 2.5",
    "5/3/26, Bore, Creek, 99999999999999999999",
    "5/3/26, Bore, bore paddock, all",
    "5/3/26, Bor, Creek, all",
    "5/3/26, , Creek, all",
    "31/6/26, Bore, Creek, all",
    "Bore, Creek, all",
    "Bore to Creek:",
    "Total, , , 45",
    "Head, 45",
    "Date, To, From, Number\n5/3/26, Creek, Bore, 2",
  )

  report = with_moves(text)
  expect moves_of(report) == [] and reported(report, :mob_moves) == [text.lines().size]
}

test "a mob move knows the paddocks of the map, the musters and the purchases, but no transfer's" {
  report = pasted("Dam: 1\nWell:", "Flat: 1", others: [
    (:purchases, "Yards: 2"),
    (:transfers, "Lane: 2"),
    (
      :mob_moves,
      ["Ridge", "Well", "Flat", "Yards", "Lane"].map(to => "5/3/26, Dam, {to}, 1").join("\n"),
    ),
  ])

  expect moves_of(report) == ["Dam Ridge 1", "Dam Well 1", "Dam Flat 1", "Dam Yards 1"]
  expect reported(report, :mob_moves) == [5]
}
