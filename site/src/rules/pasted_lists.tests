// Follows pasted text all the way to the books and the fences.
import ./fixtures { pasted }
import ./paste { Source }
import ./report { Report }
import ./strays

fn books(report: Report) -> Text {
  it = report.tally
  sum = "{it.opening} + {it.additions} - {it.removals} = {it.seen} + {it.missing}"
  if it.carried == 0 { sum } else { "{sum}, and {it.carried} not mustered" }
}

fn reported(report: Report, source: Source) -> List<Int> {
  report.sheets[source].problems.map(problem => problem.line)
}

fn fences(report: Report) -> List<Text> {
  report.inspections.map(it => "{it.fence.sides.title()}: {it.strays.size}")
}

fn paddocks(report: Report) -> List<Text> { report.paddocks.map(it => it.name) }

fn two_in_creek(transfers: Str) -> Report {
  pasted("Bore: 101 102 103", "Bore: 103\nCreek: 101 102", others: [(:transfers, transfers)])
}

test "a transfer is understood under any of its headers and headings" {
  report = two_in_creek(
    each(
      "Tag, Paddock, Destination\n101, Bore, Creek\n102, Bore, Creek",
      "Tag, Paddock, New paddock\n101, Bore, Creek\n102, Bore, Creek",
      "Bore to Creek:\n101 102",
      "To Creek:\n101 102",
      "Tag, Paddock, Date\n101, Creek, 3/4/2026\n102, Creek, 3/4/2026",
    )
  )

  expect books(report) == "3 + 0 - 0 = 3 + 0" and report.problem_count() == 0
  expect report.animals.map(it => "{it.expected_in()}") == ["Creek", "Creek", "Bore"]
  expect not report.animals.any(strays.is_stray) and fences(report) == []
  expect paddocks(report) == ["Bore", "Creek", "Ridge"]
}

test "a transfer that names another paddock in an unknown column is left out" {
  report = two_in_creek("Tag, Paddock, Shifted\n101, Bore, Creek\n102, Bore, Creek")
  expect reported(report, :transfers) == [2, 3] and report.sheets[:transfers].rows == []
}
