// Which lines are header rows, and what's read from each column below them.
import ../fixtures { TagList, pasted, reported, sheet_of }
import ../herd_list
import ./samples { places, refused_lines }

test "an animal whose markings name a kind of tag isn't a header row" {
  marking = each("NLIS", "ear tag", "EID")
  (start, tag) = each(
    ("Bore:\nno tag, cow, #\n2", ""),
    ("Tag, Paddock, Marks\nno tag, Bore, #\n2, Bore", ""),
    ("Paddock, Tag, Marks\nBore, 1, #\nBore, 2", "1"),
    ("Tag, Paddock, Sex, Marks\n, Bore, cow, #\n2, Bore", ""),
    ("Bore:\nTag, Paddock, Marks\n, Bore, #\n2, Bore", ""),
  )

  expect places(start.replace("#", marking)) == ["{tag}@Bore", "2@Bore"]
}

test "a second header row takes over from the first" {
  expect places("Tag, Paddock, Marks\n1, Bore\nPaddock, Sex, NLIS\nCreek, cow, 2")
    == ["1@Bore", "2@Creek"]
  expect places("-, Tag, Paddock\n1, 7, Bore") == ["7@Bore"]
}

test "a row with more cells than its header is reported" {
  expect refused_lines("Bore:\nTags\n101, 102, 103") == [3]
  expect refused_lines("Tag, Markings, Paddock\n1, red, white face, Bore\n2, red, Bore,,") == [2]
}

test "an animal with an unreadable sex is still counted" {
  sheet = sheet_of("tag,paddock,sex\n1,Bore,xx")
  expect sheet.rows.size == 1 and sheet.problems.map(problem => problem.line) == [2]
}

test "an ID column is the tag only where there's no column for the ear tag" (source: TagList) {
  for header in ["Tag", "Tags", "Tag no.", "Tag number", "Ear tag", "VID"] {
    expect places("ID, {header}, Paddock\n1, 101, Bore", source: source)
      == places("{header}, ID, Paddock\n101, 1, Bore", source: source)
    expect sheet_of("ID, {header}, Paddock\n1, , Bore", source: source).rows == []
  }

  expect sheet_of("ID, EID, Paddock\n101, 9820001, Bore", source: source).rows.map(it => it.id)
    == ["101"]
}

test "a row number in an ID column isn't sold in place of the animal" {
  report = pasted("Bore: 1 2 101", "Bore: 2", others: [(:sales, "ID, Tag, Price\n1, 101, 980")])
  expect report.animals.map(it => it.fate) == [:missing, :seen, :sold]
}

test "last season's cattle start where they were moved to, or else where they were found" {
  report = pasted("Tag, Paddock, Moved to\n1, Bore, Creek\n2, Bore,", "")
  expect report.animals.map(it => it.entry.paddock) == ["Creek", "Bore"]
}

test "a purchase's date is read, and one that's unreadable is reported and counts as none" {
  text = "Tag, Paddock, Date\n1, Bore, 1/4/26\n2, Bore,\n3, Bore, autumn"
  sheet = sheet_of(text, source: :purchases)
  expect sheet.rows.map(row => row.entry.bought_on) == [cells.day_of("2026-04-01"), none, none]
  expect sheet.problems == [
    Problem {
      line: 4,
      message: "“autumn” isn't a date such as 5/3/2026. The animal is counted without it.",
    },
  ]

  for source in [Source.last_muster, :this_muster, :sales, :deaths, :transfers] {
    other = sheet_of(text, source: source)
    expect other.problems == [] and other.rows.all(row => row.entry.bought_on is none)
  }
}

const two_cows = "Bore:\n101, cow, 2019\n102, cow, 2019"

test "a Year column with the muster's year in it doesn't make a retagged cow a calf" {
  report = pasted(two_cows, "Tag, Paddock, Sex, Year\n101, Bore, cow, 2026\n900, Bore, cow, 2026")
  expect report.suggestions.map(it => it.newcomer.id) == ["900"]
  expect herd_list.line_for(report.animals[0]).born == "2019"
  expect reported(report, :this_muster) == [2] and report.problem_count() == 1
  expect report.sheets[:this_muster].problems[0].message.contains("head the column “Born”")
}

test "a Born column with this year in it makes a calf" {
  report = pasted(two_cows, "Tag, Paddock, Sex, Born\n900, Bore, heifer, 2026")
  expect report.animals[2].origin == :calf and report.suggestions == []
  expect report.problem_count() == 0
}

// How a Year cell is written. In a pattern, # is the year and @ is its last two digits.
table YearCell | pattern: Str | years_ago: Int | is_own_year: Bool {
  own          | "#"          | 0              | true
  own_short    | "@"          | 0              | true
  own_date     | "5/3/#"      | 0              | true
  earlier      | "#"          | 1              | false
  short        | "@"          | 7              | false
  calf         | "calf"       | 0              | false
}

test "in any list, only the list's own year under Year gives no birth year, and it's reported once" (
  source: TagList,
  written: List<YearCell>,
  has_age: Bool,
) {
  own_year = if source == :last_muster { 2025 } else { 2026 }
  var text = "Age, Tag, Paddock, YEAR", wanted = List<Int?>()
  for at, cell in written {
    year = own_year - cell.years_ago
    typed = cell.pattern.replace("#", "{year}").replace("@", "{year % 100}")
    text.add("\n{if has_age { "4" } else { "" }}, {at + 1}, Bore, {typed}")
    wanted.push(if not cell.is_own_year { year } else if has_age { own_year - 4 } else { none })
  }

  sheet = pasted("", "", others: [(source, text)]).sheets[source]
  expect sheet.rows.map(row => row.entry.traits.born.map(born => Int(born))) == wanted
  expect sheet.problems.filter(it => it.message.contains("“Born”")).map(it => it.line)
    == if written.find_where(cell => cell.is_own_year) is some(at) { [at + 2] } else { [] }
}
