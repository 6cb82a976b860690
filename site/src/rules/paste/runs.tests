// Every tag in a run of tags is counted as itself, or its line is reported.
import ../fixtures { TagList, books, pasted, reported, sheet_of }
import ./samples { places, refused_lines }

test "tags that have a year in them, or end in Y, are a run and not an animal and its age" {
  on_one_line = "Bore: 2019-001 2019-002 2019-003 12Y 13Y 14Y 7/2021 8/2021"
  below = each(
    "Bore:\n2019-001 2019-002 2019-003\n12Y 13Y 14Y\n7/2021 8/2021",
    "Bore:\n2019-001, 2019-002, 2019-003\n12Y, 13Y, 14Y\n7/2021 8/2021",
  )

  for report in [pasted(on_one_line, below), pasted(below, on_one_line)] {
    expect books(report) == "8 + 0 - 0 = 8 + 0" and report.problem_count() == 0
    expect report.animals.all(it => it.traits().born is none)
  }
}

test "two tags with a comma between them are left out, even if they end in Y" {
  report = pasted("", "Bore:\n{each("12Y, 13Y", "Y101, Y102")}")
  expect report.animals == [] and reported(report, :this_muster) == [2]
}

test "an age after a tag of another kind, or after a sex, is an age and not a tag" {
  (line, born) = each(
    ("101 3y", 2023),
    ("101, cow, 3/2019", 2019),
    ("2005, 3/2019", 2019),
    ("Y2005 2019/20", 2019),
    ("2019-001 3y", 2023),
    ("2019-001, 2019", 2019),
    ("12Y, cow, 3y", 2023),
    ("12Y, Creek, 3y", 2023),
  )

  report = pasted("", "Bore:\n{line}")
  expect report.animals.map(it => it.traits().born.map(year => Int(year))) == [born]
  expect report.problem_count() == 0
}

test "a run with one comma in it is reported, and isn't cut short" {
  report = pasted("Bore: 101 102 103", "Bore:\n101, 102 103", others: [(:sales, "101, 102 103")])
  expect reported(report, :this_muster) == [2] and reported(report, :sales) == [1]
}

test "an electronic tag in a run is one animal" {
  both = each("982 123456789012, 982 123456789013", "982 123456789012 982 123456789013")
  report = pasted("Bore:\n982 123456789012\n982 123456789013", "Bore: {both}")
  expect books(report) == "2 + 0 - 0 = 2 + 0" and report.problem_count() == 0
}

test "a tag isn't lost among the words that follow another" {
  expect refused_lines("1042 1043 to Smith\n1044, 1045, Smith\n6 and 7", source: :sales)
    == [1, 2, 3]
  expect refused_lines("Bore:\n2 and 3?\n??\n1042, 1043, red\n1044 cow 2019 red") == [2, 3, 4]
}

test "low tags with commas between them aren't taken for one animal and its age" {
  expect refused_lines("Bore:\n7, 8, 9, 10, 11\n21, 22\n2001, 2002\n45, 12, Y105") == [2, 3, 4, 5]
  expect places("Bore:\n101, 5\n1042, 2019\n5, 2019\n7, 8, cow\n8, 9y").size == 5
}

test "a line of tags is read in full or is reported, whatever their numbers" (source: TagList) {
  start = each("Bore:", "Bore:\nTag")
  separator = each(" ", ", ", ";", "\t")
  for first in [1, 8, 9, 29, 98, 999, 1995, 2001, 2025] {
    for count in 1..=4 {
      tags = List.filled_by(count, at => "{first + at}")
      text = "{start}\n{tags.join(separator)}"
      sheet = sheet_of(text, source: source)
      wanted = if sheet.problems.is_empty() { tags } else { [] }
      expect (text, sheet.rows.map(row => row.id)) == (text, wanted)
      if count == 1 { expect sheet.problems == [] }
    }
  }
}

// Each has # for its number.
table Style  | pattern: Str       | is_an_age_too: Bool {
  plain      | "10#"              | false
  lettered   | "Y10#"             | false
  spaced     | "Y 20#"            | false
  electronic | "982 12345678901#" | false
  year_first | "2019-00#"         | false
  long_ago   | "1987-00#"         | false
  year_last  | "#/2021"           | true
  ends_in_y  | "1#Y"              | true
  small_y    | "#y"               | true
}

fn tag_in(style: Style, number: Int) -> Text { style.pattern.replace("#", "{number}") }

table Gap   | text: Str {
  space     | " "
  comma     | ", "
  semicolon | ";"
  tab       | "\t"
}

type Later = List<(Gap, Style)> where 1 <= it.size <= 4

fn expect_counted_or_reported(start: Str, first: Style, later: [(Gap, Style)], source: TagList) {
  var tags: List<Text> = [tag_in(first, 1)], text = "{start}{tag_in(first, 1)}"
  for at, (gap, style) in later {
    tags.push(tag_in(style, at + 2))
    text.add("{gap.text}{tag_in(style, at + 2)}")
  }

  // As in "101 3y", this is one animal and its age.
  if later is [(_, second)] and second.is_an_age_too and second != first { return }
  sheet = sheet_of(text, source: source)
  if sheet.problems.any(it => it.line == text.lines().size) { return }
  expect (text, sheet.rows.map(row => row.entry))
    == (
      text,
      tags.map(tag => Entry {
        tag: tag.upper_ascii(),
        paddock: if source.needs_paddock { "Bore" } else { "" },
      }),
    )
}

test "any run of tags is counted tag by tag, or is reported" (
  first: Style,
  later: Later,
  source: TagList,
) {
  expect_counted_or_reported(each("Bore:\n", "Bore: ", "Bore:\nTag\n"), first, later, source)
}

test "every run of two or three tags below a heading is counted tag by tag, or is reported" {
  source: TagList = each(Source.last_muster, Source.sales, Source.transfers)
  for first in Style.all {
    for second in Style.all {
      for gap in Gap.all {
        expect_counted_or_reported("Bore:\n", first, [(gap, second)], source)
        for third in Style.all {
          for next in Gap.all {
            expect_counted_or_reported("Bore:\n", first, [(gap, second), (next, third)], source)
          }
        }
      }
    }
  }
}

test "a run with no heading, whose second tag could be a paddock, is counted or is reported" {
  source: TagList = each(Source.last_muster, Source.this_muster, Source.purchases, Source.deaths)
  for style in Style.all {
    for gap in Gap.all {
      expect_counted_or_reported("", style, [(gap, style)], source)
      for next in Gap.all {
        expect_counted_or_reported("", style, [(gap, style), (next, style)], source)
      }
    }
  }
}

// What's read of a list, with its three tags put back as they are in `pattern`.
fn reading_of(pattern: Str, tags: [Str], source: Source) -> (List<Entry>, List<Int>) {
  text = pattern.replace("@", tags[0]).replace("#", tags[1]).replace("$", tags[2])
  sheet = sheet_of(text, source: source)
  entries = sheet.rows.map(row => Entry {
    ..row.entry,
    tag: marks_for(row.entry.tag, tags),
    paddock: marks_for(row.entry.paddock, tags),
    traits: Traits { ..row.entry.traits, markings: marks_for(row.entry.traits.markings, tags) },
  })

  (entries, sheet.problems.map(it => it.line))
}

fn marks_for(text: Str, tags: [Str]) -> Text {
  text.replace(tags[0], "@").replace(tags[1], "#").replace(tags[2], "$")
}

test "tags with a year in them, or that end in Y, are read just as Y101, Y102 and Y103 are" {
  source = each(Source.last_muster, :this_muster, :sales, :deaths, :transfers, :purchases)
  tags = each(
    ["2019-001", "2019-002", "2019-003"],
    ["7/2021", "8/2021", "10/2021"],
    ["1987-1", "A/2026", "2031-003"],
    ["12Y", "13Y", "14Y"],
    ["9Y", "30Y", "101Y"],
  )

  for start in ["", "Bore:\n", "Bore: ", "Bore:\nTag\n"] {
    for end in ["", ",", " cow", ", red", ", cow, 2020"] {
      for gap in Gap.all {
        for rest in [""] + Gap.all.map(next => "{next.text}$") {
          pattern = "{start}@{gap.text}#{rest}{end}"
          expect (pattern, reading_of(pattern, tags, source))
            == (pattern, reading_of(pattern, ["Y101", "Y102", "Y103"], source))
        }
      }
    }
  }
}
