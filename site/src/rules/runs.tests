// Every tag in a run of tags is counted as itself, or its line is reported.
import ./fixtures { books, pasted, reported }

test "tags that have a year in them, or end in Y, are a run and not an animal and its age" {
  on_one_line = "Bore: 2019-001 2019-002 2019-003 12Y 13Y 14Y 7/2021 8/2021"
  below = each(
    "Bore:\n2019-001 2019-002 2019-003\n12Y 13Y 14Y\n7/2021 8/2021",
    "Bore:\n2019-001, 2019-002, 2019-003\n12Y, 13Y, 14Y\n7/2021 8/2021",
  )

  for report in [pasted(on_one_line, below), pasted(below, on_one_line)] {
    expect books(report) == "8 + 0 - 0 = 8 + 0" and report.problem_count() == 0
    expect report.animals.all(it => it.traits().born is none)
  }
}

test "two such tags with a comma between them are left out, as any two are" {
  report = pasted("", "Bore:\n{each("12Y, 13Y", "Y101, Y102")}")
  expect report.animals == [] and reported(report, :this_muster) == [2]
}

test "an age after another kind of tag, or after a sex, is still an age" {
  (line, born) = each(
    ("101 3y", 2023),
    ("101, cow, 3/2019", 2019),
    ("2005, 3/2019", 2019),
    ("Y2005 2019/20", 2019),
    ("2019-001 3y", 2023),
    ("2019-001, 2019", 2019),
    ("12Y, cow, 3y", 2023),
    ("12Y, Creek, 3y", 2023),
  )

  report = pasted("", "Bore:\n{line}")
  expect report.animals.map(it => it.traits().born.map(year => Int(year))) == [born]
  expect report.problem_count() == 0
}

test "a run with one comma in it is reported, and isn't cut short" {
  report = pasted("Bore: 101 102 103", "Bore:\n101, 102 103", others: [(:sales, "101, 102 103")])
  expect reported(report, :this_muster) == [2] and reported(report, :sales) == [1]
}

test "an electronic tag in a run is one animal" {
  both = each("982 123456789012, 982 123456789013", "982 123456789012 982 123456789013")
  report = pasted("Bore:\n982 123456789012\n982 123456789013", "Bore: {both}")
  expect books(report) == "2 + 0 - 0 = 2 + 0" and report.problem_count() == 0
}
