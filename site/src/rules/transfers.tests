import ./fixtures { books, pasted, reported }
import ./report { Report }

fn with_101_unseen(transfers: Str) -> Report {
  pasted("Bore: 101 102\nCreek: 103", "Bore: 102\nCreek: 103", others: [(:transfers, transfers)])
}

test "transfers that are listed newest first leave an animal where the newest took it" {
  report =
    with_101_unseen("Date, Tag, From, To\n2/6/2026, 101, Creek, Ridge\n5/3/26, 101, Bore, Creek")
  expect books(report) == "3 + 0 - 0 = 2 + 0, and 1 not mustered"
  expect report.animals[0].paddock() == "Ridge" and report.problem_count() == 0
}

test "transfers that can't be put in order are followed as listed, and are reported" {
  (transfers, line) = each(
    ("Tag, From, To\n101, Creek, Ridge\n101, Bore, Creek", 3),
    ("Date, Tag, To\n31/6/2026, 101, Ridge\n2026-03-05, 101, Creek", 2),
  )

  report = with_101_unseen(transfers)
  expect report.animals[0].fate == :missing and report.animals[0].paddock() == "Creek"
  expect reported(report, :transfers) == [line] and report.problem_count() == 1
}

test "an only transfer needs no date" {
  report = with_101_unseen("Date, Tag, To\nwinter, 101, Ridge")
  expect report.animals[0].fate == :carried and report.animals[0].paddock() == "Ridge"
  expect report.problem_count() == 0
}
