// A total or a count is neither an animal nor a paddock.
import ../fixtures { TagList, books, paddocks, pasted, reported, sheet_of }
import ./samples { places, totals }

test "a total is reported, and is neither a paddock nor an animal" {
  report = pasted("Bore:\n101\n102\nTotal: 2\n103", "")
  expect reported(report, :last_muster) == [4] and report.tally.opening == 3
  expect report.animals.all(it => it.entry.paddock == "Bore")
  expect paddocks(report) == ["Bore", "Creek", "Ridge"]
}

test "a grand total in the sales sells nothing" {
  report = pasted("Bore: 1 2 3 4", "Bore: 1", others: [(:sales, "3 4\nGrand total: 2")])
  expect books(report) == "4 + 0 - 2 = 1 + 1" and reported(report, :sales) == [2]
}

test "a total is left out of any list, with or without a header" (source: TagList) {
  for total in totals {
    for start in ["Bore:\n1", "Tag, Paddock\n1, Bore"] {
      sheet = sheet_of("{start}\n{total}", source: source)
      expect sheet.rows.size == 1 and sheet.problems.map(problem => problem.line) == [3]
    }
  }

  expect places("Totally Dry: 1\n2, total loss of tail") == ["1@Totally Dry", "2@Totally Dry"]
}

test "a count is left out of any list, whatever it's called" (source: TagList) {
  start = each("Bore:\n1", "Tag, Paddock\n1, Bore", "Paddock, Tag\nBore, 1")
  for name in "Totals|Grand total|Subtotal|Sub-total|Bore Total|12 Mile total|Head|Count|Tally".split(
    '|'
  ) {
    for line in ["{name}", "{name}:", "{name}: 2", "{name}, 2", "{name}\t2"] {
      sheet = sheet_of("{start}\n{line}", source: source)
      expect (line, sheet.rows.size, sheet.problems.map(it => it.line)) == (line, 1, [3])
    }
  }

  expect places("Tally Ho: 1\nHead, Tag, Paddock\n1, 2, Black Head")
    == ["1@Tally Ho", "2@Black Head"]
}
