// Follows the count of musters missed from last season's list, through the herd list, to the next.
import ./fixtures { TagList, books, fences, pasted, reported, sheet_of }

test "last season's count is a whole number from 0 to 99" {
  (cell, wanted) = each(("0", 0), ("7", 7), (" 07 ", 7), ("99", 99))
  sheet = sheet_of("Tag, Paddock, TIMES MISSED\n1, Bore,{cell}", source: :last_muster)
  expect sheet.rows.map(row => row.entry.times_missed) == [wanted] and sheet.problems == []
}

test "any other count is reported, and the animal is kept as if it had none" {
  cell = each("100", "-1", "+1", "1.0", "1 2", "1_0", "1e1", "twice", "-", "٣", "9".repeat(30))
  sheet = sheet_of("Tag, Paddock, Times missed\n1, Bore, {cell}", source: :last_muster)
  blank = sheet_of("Tag, Paddock, Times missed\n1, Bore,", source: :last_muster)
  expect sheet.rows == blank.rows and sheet.rows.size == 1 and blank.problems == []
  expect sheet.problems.map(it => "{it.line}: {it.message}")
    == ["2: “{cell}” isn't a count from 0 to 99. The animal is counted without it."]
}

test "the other lists ignore the column" (source: TagList) {
  if source == :last_muster { return }
  sheet = sheet_of("Tag, Paddock, Times missed\n1, Bore, 7\n2, Bore, lots", source: source)
  expect sheet == sheet_of("Tag, Paddock\n1, Bore\n2, Bore", source: source)
}

test "a count in the transfers isn't taken for a paddock of that name" {
  found = pasted("Bore: 101\n2:\n102", "Creek: 101\n2:\n102", others: [
    (:transfers, "Tag, Paddock, Times missed\n101, Creek, 2"),
  ])
  expect books(found) == "2 + 0 - 0 = 2 + 0"
  expect reported(found, :transfers) == [] and fences(found) == []
}
