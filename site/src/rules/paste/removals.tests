// Only a tag in the sales or deaths takes an animal off the books, and never some other figure.
import ../fixtures { books, fences, outcomes, pasted, reported, sheet_of }
import ./samples { places, refused_lines }

const numbered_herd = "Bore: 1 2 5 101 102 103 Y104"

test "a date or a count in the sales sells nothing" {
  sales = "5 March\n101 102\n2 head\n1 bull\nY104 steer"
  report = pasted(numbered_herd, "Bore: 103", others: [(:sales, sales)])
  expect reported(report, :sales) == [1, 3, 4] and report.problem_count() == 3
  expect books(report) == "7 + 0 - 3 = 1 + 3"
  expect report.absences.map(it => it.animal.id) == ["1", "2", "5"]
}

test "a numbered paddock in the deaths kills nothing" {
  report = pasted("12 Mile: 12 101 103", "12 Mile: 103", others: [(:deaths, "12 Mile\n101")])
  expect reported(report, :deaths) == [1] and report.problem_count() == 1
  expect books(report) == "3 + 0 - 1 = 1 + 1"
  expect outcomes(report) == ["101 died 12 Mile", "103 seen 12 Mile", "12 missing 12 Mile"]
}

test "a count that's written like a tag sells the animal of that number" {
  report = pasted("Bore: 2 101", "Bore: 101", others: [(:sales, each("2", "2, head", "Sold: 2"))])
  expect books(report) == "2 + 0 - 1 = 1 + 0" and report.problem_count() == 0
  expect outcomes(report) == ["101 seen Bore", "2 sold Bore"]
}

test "a note after a paddock's name in the sales is reported, and sells nothing" {
  report = pasted("Bore: 2 101", "Bore: 101", others: [(:sales, "Bore: gate was open")])
  expect books(report) == "2 + 0 - 0 = 1 + 1"
  expect reported(report, :sales) == [1] and report.problem_count() == 1
}

test "a buyer's name isn't one of the paddocks" {
  report = pasted("Bore: 101 102", "Creek: 101", others: [
    (:sales, "Smith: 102"),
    (:transfers, "Tag, Paddock, Carrier\n101, Creek, Smith"),
  ])

  expect report.problem_count() == 0 and fences(report) == []
}

type Remark = head | march | mile | bull | cow | to | dash | full_stop | weight | age | year

table text_of(remark: Remark) -> Str {
  :dash      => "-"
  :full_stop => "hd."
  :weight    => "450.5kg"
  :age       => "3 years"
  :year      => "March 2026"
  else       => remark.name
}

test "a number and words remove an animal only if a comma or a tab marks it as a tag" (
  number: u16,
  first: Remark,
  later: List<Remark>,
) {
  source = each(Source.sales, Source.deaths)
  words = ([first] + later).map(it => "{text_of(it)}").join(" ")
  for (before, after) in [("", ""), (" ", " "), ("", ",,"), (",", ""), ("\t", "\t"), ("\"", "\"")] {
    line = "{before}{number} {words}{after}"
    sheet = sheet_of("Y1\n{line}", source: source)
    expect (line, sheet.rows.map(row => row.id)) == (line, ["Y1"])
    expect sheet.problems.map(it => it.line) == [2]
  }

  for separator in [", ", ";", "\t"] {
    sheet = sheet_of("{number}{separator}{words}", source: source)
    expect sheet.rows.map(row => row.id) == ["{number}"] and sheet.problems == []
  }
}

test "a comma marks a number as a tag, and the figures after one may be a weight and a price" {
  report = pasted(numbered_herd, "Bore: 103", others: [(:sales, "101, steer\n102, 450, 1200")])
  expect report.animals.filter(it => it.fate == :sold).map(it => it.id) == ["101"]
  expect reported(report, :sales) == [2] and report.problem_count() == 1
  expect report.problems_in(:sales)[0].message.contains("could be a weight or a price")
}

test "a weight and a price don't leave the books with the animal" {
  source = each(Source.sales, Source.deaths)
  (text, is_reported, sum) = each(
    ("101, 450, 980", true, "4 + 0 - 0 = 1 + 3"),
    ("Tag, Weight, Price\n101, 450, 980", false, "4 + 0 - 1 = 1 + 2"),
    ("101 450 980", false, "4 + 0 - 3 = 1 + 0"),
  )

  report = pasted("Bore: 101 102 450 980", "Bore: 102", others: [(source, text)])
  expect books(report) == sum
  expect reported(report, source) == if is_reported { [1] } else { [] }
}

test "a price or a date beside a sold tag isn't taken for another tag" {
  expect places("1042\tSmith\n1043, 2026-03-04, 1200\n1044 1045", source: :sales)
    == ["1042@", "1043@", "1044@", "1045@"]
  expect places("tag,price\n1042,1200", source: :sales) == ["1042@"]
  expect refused_lines("1042,1200\n1043,450,1200\n1044\t1200", source: :sales) == [1, 2, 3]
}

test "sold tags that can't be figures may have commas between them, and a muster's always may" {
  expect places("Y101, Y102, Y103\n1001; Y104; Y105\n,Y106\n\t107", source: :sales).size == 8
  expect places("Smith: 101 102, Y103\n450, Smith, 450", source: :sales).size == 4
  expect places(",982 000123456789", source: :deaths) == ["982 000123456789@"]
  expect places("Bore: 101, 102\n103, 104, 105\n,106").size == 6
}

// Every row of up to three of these.
fn rows_of(choices: [Str]) -> List<List<Text>> {
  var rows = List<List<Text>>()
  for a in choices {
    rows.push(["{a}"])
    for b in choices {
      rows.push(["{a}", "{b}"])
      for c in choices { rows.push(["{a}", "{b}", "{c}"]) }
    }
  }

  rows
}

test "whatever else is on its line, a figure after a comma or a semicolon removes no animal" {
  source = each(Source.sales, Source.deaths)
  start = each("", "101", "Y10", "101 102", "Smith:", "Smith: 101", "Lot 7: Y10 Y11")
  separator = each(",", ", ", ";")
  for rest in rows_of(["450", "\"450\"", "'450", "450 Y12", "Y12", "", "Smith"]) {
    line = "{start}{separator}{rest.join(separator)}"
    sheet = sheet_of(line, source: source)
    expect (line, sheet.rows.any(row => row.id == "450")) == (line, false)
    expect sheet.rows.is_empty() or sheet.problems.is_empty()
    if start.contains("10") {
      expect not sheet.rows.is_empty() or not sheet.problems.is_empty()
    }
  }
}

test "a line that's left out with a figure after its tag is warned of weights and prices" {
  source = each(Source.sales, Source.deaths)
  separator = each(", ", ";", "\t")
  for tag in ["7", "980", "1042", "Y104"] {
    for rest in ["450", "450|980", "450|1200", "1200|Smith", "Y12|450", "5|450", "Y105|Y106|980"] {
      line = "{tag}|{rest}".replace("|", separator)
      sheet = sheet_of(line, source: source)
      warnings = sheet.problems.map(it => it.message.contains("could be a weight or a price"))
      expect (line, sheet.rows, warnings) == (line, [], [true])
    }
  }
}
