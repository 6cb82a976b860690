// The helpers and the sample lines that several of the reader's test files share.
import ../fixtures { pasted, sheet_of }
import ../paste { Source }
import ../report { Report }

// As in "101@Bore", for a list in which nothing may be reported.
pub fn places(text: Str, source: Source = :this_muster) -> List<Text> {
  sheet = sheet_of(text, source: source)
  expect sheet.problems == []
  sheet.rows.map(row => "{row.entry.tag}@{row.entry.paddock}")
}

pub fn refused_lines(text: Str, source: Source = :this_muster) -> List<Int> {
  sheet_of(text, source: source).problems.map(problem => problem.line)
}

// Names for a heading, some of which have the looks of an animal.
pub const titles: List<Text> = [
  "Bore", "Ten Mile", "12 Mile", "40 Acre Dam", "No 3", "no 45", "No 2 Dam",
]

pub const totals: List<Text> = [
  "Total", "Total: 2", "TOTAL:2", "total head: 45", "Total, 2", "Total 2", "\t\tTotal\t2",
  "\"Total\",2",
]

pub const four_paddocks: List<Str> = ["Bore", "Creek", "Ten Mile", "P1"]

// Each is two lines long, and leaves the cattle below it in Bore.
pub const starts: List<Text> = ["Bore:\n7", "Tag, Sex\nBore:", "Bore:\nTag, Paddock"]

// 101 and 102 strayed to Creek, unless the line takes them from that heading.
pub fn with_third_line(line: Str) -> Report {
  pasted("Bore: 101 102 103", "Bore: 103\nCreek:\n{line}\n101 102")
}

pub fn with_ridge_unseen(this: Str) -> Report {
  pasted("Bore: Y1\nRidge: Y2 Y3", "Bore: Y1\n{this}")
}

// Paddocks, most of whose names could be taken for something else.
pub table Place | title: Str {
  bore          | "Bore"
  creek         | "Creek"
  numbered      | "12 Mile"
  with_to       | "Road to Nowhere"
  a_sex         | "Heifer"
  a_letter      | "B"
  an_age        | "7"
}

// Each place has an animal of its own that stays put, and 101 is in the one that's given.
pub fn muster_with_101_in(place: Place) -> Text {
  Place.all.map(it => "{it.title}: {Int(it) + 1}\n").join("") + "{place.title}: 101"
}
