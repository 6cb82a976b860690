import ./fixtures { TagList, sheet_of }
import ./records { Sex, Year }

fn places(text: Str, source: Source = :this_muster) -> List<Text> {
  sheet = sheet_of(text, source: source)
  expect sheet.problems == []
  sheet.rows.map(row => "{row.entry.tag}@{row.entry.paddock}")
}

fn refused_lines(text: Str, source: Source = :this_muster) -> List<Int> {
  sheet_of(text, source: source).problems.map(problem => problem.line)
}

const red_cow = Entry {
  tag: "1042",
  paddock: "Bore",
  traits: Traits { sex: :cow, born: 2019, markings: "red, torn ear" },
}

test "an animal is read the same with or without a header row, whatever separates its cells" {
  text = each(
    "1042, Bore, cow, 2019, red, torn ear",
    "Bore paddock:\n1042, 7y, Cow, red, torn ear",
    "Bore\r\n1042\tcow\t2019\tred, torn ear\r\n",
    "Sex\tAge\tTag No.\tWeight\tPaddock\tColour\tMarks\nC\t7\t1042\t450\tBore\tred\ttorn ear",
    "\u{feff}tag,paddock,sex,born,markings\n'1042,Bore,cow,19,\"red, torn ear\"",
    "tag;sex;born;markings\rBore:\r1042;cow;2019;red;torn ear",
  )
  sheet = sheet_of(text)
  expect sheet.rows.map(row => row.entry) == [red_cow]

  // With no colon, a new paddock could be a note.
  expect sheet.problems.map(it => it.line) == if text.starts_with("Bore\r") { [1] } else { [] }
}

test "bare tags go under the heading above them" {
  expect places("Bore: 1 2\n3\n\nNo 2 Dam:\n11, 12, 13\n982 000123456789\nbore\n4 5") == [
    "1@Bore", "2@Bore", "3@Bore", "11@No 2 Dam", "12@No 2 Dam", "13@No 2 Dam",
    "982 000123456789@No 2 Dam", "4@Bore", "5@Bore",
  ]
  expect places("1, P1\n2, 7") == ["1@P1", "2@7"]
  expect places("P1: 1 2") == ["1@P1", "2@P1"]
}

test "a price or a date beside a sold tag isn't taken for another tag" {
  expect places("1042\tSmith\n1043, 2026-03-04, 1200\n1044 1045", source: :sales)
    == ["1042@", "1043@", "1044@", "1045@"]
  expect places("tag,price\n1042,1200", source: :sales) == ["1042@"]
  expect refused_lines("1042,1200\n1043,450,1200\n1044\t1200", source: :sales) == [1, 2, 3]
}

test "sold tags that can't be figures may have commas between them, and a muster's always may" {
  expect places("Y101, Y102, Y103\n1001; Y104; Y105\n,Y106\n\t107", source: :sales).size == 8
  expect places("Smith: 101 102, Y103\n450, Smith, 450", source: :sales).size == 4
  expect places(",982 000123456789", source: :deaths) == ["982 000123456789@"]
  expect places("Bore: 101, 102\n103, 104, 105\n,106").size == 6
}

// Every row of up to three of these.
fn rows_of(choices: [Str]) -> List<List<Text>> {
  var rows = List<List<Text>>()
  for a in choices {
    rows.push(["{a}"])
    for b in choices {
      rows.push(["{a}", "{b}"])
      for c in choices { rows.push(["{a}", "{b}", "{c}"]) }
    }
  }

  rows
}

test "whatever else is on its line, a figure after a comma or a semicolon removes no animal" {
  source = each(Source.sales, Source.deaths)
  start = each("", "101", "Y10", "101 102", "Smith:", "Smith: 101", "Lot 7: Y10 Y11")
  separator = each(",", ", ", ";")
  for rest in rows_of(["450", "\"450\"", "'450", "450 Y12", "Y12", "", "Smith"]) {
    line = "{start}{separator}{rest.join(separator)}"
    sheet = sheet_of(line, source: source)
    expect (line, sheet.rows.any(row => row.id == "450")) == (line, false)
    expect sheet.rows.is_empty() or sheet.problems.is_empty()
    if start.contains("10") {
      expect not sheet.rows.is_empty() or not sheet.problems.is_empty()
    }
  }
}

test "a tag isn't lost among the words that follow another" {
  expect refused_lines("1042 1043 to Smith\n1044, 1045, Smith\n6 and 7", source: :sales)
    == [1, 2, 3]
  expect refused_lines("Bore:\n2 and 3?\n??\n1042, 1043, red\n1044 cow 2019 red") == [2, 3, 4]
}

test "a transfer goes to its destination, or is refused if that's unclear" {
  expect places("tag,paddock,to\n1,Bore,Creek", source: :transfers) == ["1@Creek"]
  expect refused_lines("1,Creek\n2,Bore,Creek", source: :transfers) == [2]
}

test "only the transfers have moves for headings, or know Destination" {
  expect places("Tag, Paddock, Destination\n1, Bore, Creek") == ["1@Bore"]
  expect places("Creek: 1\nTag, Paddock, Was in\n2, Bore, Creek") == ["1@Creek", "2@Bore"]
  expect places("Bore to Creek: 1") == ["1@Bore to Creek"]
}

test "cattle under a heading that isn't one move don't follow the heading before it" {
  expect refused_lines("Dam: 1\nBore to Creek to Ridge:\n2", source: :transfers) == [2, 3]
}

test "a row's own paddock beats a move's heading, with a warning" {
  sheet = sheet_of("Ridge: 1\nTo Creek:\n2, Ridge\n3, Creek", source: :transfers)
  expect sheet.rows.map(row => row.entry.paddock) == ["Ridge", "Ridge", "Creek"]
  expect sheet.problems.map(problem => problem.line) == [3]
  expect places("To Creek:\nTag, To\n1, Ridge", source: :transfers) == ["1@Ridge"]
}

test "lines that can't be read are reported by number" {
  expect refused_lines("1042\nBore:\n1043\nTotal 45 head\nRidge: not mustered") == [1, 4, 5]
  expect refused_lines("no tag\nsome steers", source: :deaths) == [1, 2]
}

test "an animal with an unreadable sex is still counted" {
  sheet = sheet_of("tag,paddock,sex\n1,Bore,xx")
  expect sheet.rows.size == 1 and sheet.problems.map(problem => problem.line) == [2]
}

type Piece = tag | name | colon | comma | tab | space | quote | newline | header | sex

test "no line with a tag in it is dropped without a word" (pieces: List<Piece>, source: Source) {
  text = pieces
    .map(piece => match piece {
      :tag => "1042"
      :name => "Bore"
      :colon => ":"
      :comma => ","
      :tab => "\t"
      :space => " "
      :quote => "\""
      :newline => "\n"
      :header => "\ntag,paddock\n"
      :sex => "cow"
    })
    .join("")

  sheet = sheet_of(text, source: source)
  for index, line in text.lines() {
    if not line.contains("1042") or line.has(':') { continue }
    expect sheet.rows.any(row => row.line == index + 1)
      or sheet.problems.any(it => it.line == index + 1)
  }
}

const titles: List<Text> = [
  "Bore", "Ten Mile", "12 Mile", "40 Acre Dam", "No 3", "no 45", "No 2 Dam",
]

const totals: List<Text> = [
  "Total", "Total: 2", "TOTAL:2", "total head: 45", "Total, 2", "Total 2", "\t\tTotal\t2",
  "\"Total\",2",
]

// Each has # for its number.
const beasts: List<Text> = [
  "#", "Y #", "# cow red", "# red 3y", "# calf", "#, red", "#; red", "#\tred", "Y# red",
]

type Jotting = heading(u8, has_colon: Bool) | total(u8) | beast(u8)

test "a typed list has just the cattle that were written, each under its heading unless that's left out" (
  jottings: List<Jotting>,
) {
  var text = "Home:", paddock: Text = "Home", wanted = List<Text>()
  source = each(Source.last_muster, Source.this_muster, Source.purchases)
  for index, jotting in jottings {
    line = index + 2
    match jotting {
      :heading(kind, has_colon) => {
        title = titles[Int(kind) % titles.size]
        text.add("\n{title}{if has_colon { ":" } else { "" }}")
        is_left_out = sheet_of(text, source: source).problems
          .any(it => it.line == line and it.message.ends_with("left out."))
        if has_colon or not is_left_out { paddock = title }
      }
      :total(kind) => {
        text.add("\n{totals[Int(kind) % totals.size]}")
        expect refused_lines(text, source: source).has(line)
      }
      :beast(kind) => {
        text.add("\n{beasts[Int(kind) % beasts.size].replace("#", "{100 + line}")}")
        wanted.push("{line}@{paddock}")
      }
    }
  }

  expect sheet_of(text, source: source).rows.map(row => "{row.line}@{row.entry.paddock}") == wanted
}

test "a numbered paddock is told how to mend its line, where it could be an animal" {
  expect sheet_of("Bore:\n12 Mile").problems.map(problem => problem.message) == [
    "“12 Mile” could be a paddock or an animal. A paddock's name needs a colon, and an animal a comma. It was left out.",
  ]
  expect places("Bore:\n105 cow red\n106, red\nY 107\nNo 3,\n108 red\t").size == 5
  expect places("101, Smith\nNo 3", source: :sales) == ["101@", "NO 3@"]
  expect places("Tag\nBore:\nNo 3") == ["NO 3@Bore"]
}

test "a total is left out of any list, with or without a header" (source: TagList) {
  for total in totals {
    for start in ["Bore:\n1", "Tag, Paddock\n1, Bore"] {
      sheet = sheet_of("{start}\n{total}", source: source)
      expect sheet.rows.size == 1 and sheet.problems.map(problem => problem.line) == [3]
    }
  }

  expect places("Totally Dry: 1\n2, total loss of tail") == ["1@Totally Dry", "2@Totally Dry"]
}

test "a count is left out of any list, whatever it's called" (source: TagList) {
  start = each("Bore:\n1", "Tag, Paddock\n1, Bore", "Paddock, Tag\nBore, 1")
  for name in "Totals|Grand total|Subtotal|Sub-total|Bore Total|12 Mile total|Head|Count|Tally".split(
    '|'
  ) {
    for line in ["{name}", "{name}:", "{name}: 2", "{name}, 2", "{name}\t2"] {
      sheet = sheet_of("{start}\n{line}", source: source)
      expect (line, sheet.rows.size, sheet.problems.map(it => it.line)) == (line, 1, [3])
    }
  }

  expect places("Tally Ho: 1\nHead, Tag, Paddock\n1, 2, Black Head")
    == ["1@Tally Ho", "2@Black Head"]
}

test "an animal whose markings name a kind of tag isn't a header row" {
  marking = each("NLIS", "ear tag", "EID")
  (start, tag) = each(
    ("Bore:\nno tag, cow, #\n2", ""),
    ("Tag, Paddock, Marks\nno tag, Bore, #\n2, Bore", ""),
    ("Paddock, Tag, Marks\nBore, 1, #\nBore, 2", "1"),
    ("Tag, Paddock, Sex, Marks\n, Bore, cow, #\n2, Bore", ""),
    ("Bore:\nTag, Paddock, Marks\n, Bore, #\n2, Bore", ""),
  )

  expect places(start.replace("#", marking)) == ["{tag}@Bore", "2@Bore"]
}

test "a second header row takes over from the first" {
  expect places("Tag, Paddock, Marks\n1, Bore\nPaddock, Sex, NLIS\nCreek, cow, 2")
    == ["1@Bore", "2@Creek"]
  expect places("-, Tag, Paddock\n1, 7, Bore") == ["7@Bore"]
}

test "low tags with commas between them aren't taken for one animal and its age" {
  expect refused_lines("Bore:\n7, 8, 9, 10, 11\n21, 22\n2001, 2002\n45, 12, Y105") == [2, 3, 4, 5]
  expect places("Bore:\n101, 5\n1042, 2019\n5, 2019\n7, 8, cow\n8, 9y").size == 5
}

test "a row with more cells than its header is reported" {
  expect refused_lines("Bore:\nTags\n101, 102, 103") == [3]
  expect refused_lines("Tag, Markings, Paddock\n1, red, white face, Bore\n2, red, Bore,,") == [2]
}

test "a line of tags is read in full or is reported, whatever their numbers" (source: TagList) {
  start = each("Bore:", "Bore:\nTag")
  separator = each(" ", ", ", ";", "\t")
  for first in [1, 8, 9, 29, 98, 999, 1995, 2001, 2025] {
    for count in 1..=4 {
      tags = List.filled_by(count, at => "{first + at}")
      text = "{start}\n{tags.join(separator)}"
      sheet = sheet_of(text, source: source)
      wanted = if sheet.problems.is_empty() { tags } else { [] }
      expect (text, sheet.rows.map(row => row.id)) == (text, wanted)
      if count == 1 { expect sheet.problems == [] }
    }
  }
}

test "what's said about a calf doesn't change its mother's sex or age" {
  separator = each(", ", " ")
  for (mother, sex) in [("cow", Sex.cow), ("heifer", Sex.heifer)] {
    for remark in ["in calf", "with calf", "& calf", "lost calf", "bull calf", "with heifer calf"] {
      for (year, born) in [("", none), ("2022", Year.of(2022))] {
        line = ["Y1", mother, remark, year].join(separator)
        found =
          sheet_of("Bore:\n{line}").rows.map(it => (it.entry.traits.sex, it.entry.traits.born))
        expect (line, found) == (line, [(some(sex), born)])
      }
    }
  }
}

test "an animal that's called a calf was born this year" {
  line =
    each("Y1, calf", "Y1 calf", "Y1, red, calf", "Y1 bull calf", "Y1, heifer, calf", "Y1, Cow calf")
  expect sheet_of("Bore:\n{line}").rows.map(it => it.entry.traits.born) == [2026]
}

test "an ID column is the tag only where there's no column for the ear tag" (source: TagList) {
  for header in ["Tag", "Tags", "Tag no.", "Tag number", "Ear tag", "VID"] {
    expect places("ID, {header}, Paddock\n1, 101, Bore", source: source)
      == places("{header}, ID, Paddock\n101, 1, Bore", source: source)
    expect sheet_of("ID, {header}, Paddock\n1, , Bore", source: source).rows == []
  }

  expect sheet_of("ID, EID, Paddock\n101, 9820001, Bore", source: source).rows.map(it => it.id)
    == ["101"]
}

// What a row comes to, by its Status, when Seen says yes, says no, or can't be read.
const statuses: List<(Text, Status, Status, Status)> = [
  ("", :seen, :missing, :seen),
  ("Seen", :seen, :missing, :seen),
  ("Sold", :seen, :missing, :seen),
  ("Absent", :seen, :missing, :missing),
  ("Not mustered", :seen, :not_mustered, :not_mustered),
]

test "wherever a Seen column is, it and the Status together say whether an animal was seen" {
  source = each(Source.last_muster, Source.this_muster)
  pattern = each(
    "Tag, Paddock, Status, Seen\n1, Bore, @, #",
    "PRESENT\tStatus\tTag\tPaddock\n#\t@\t1\tBore",
    "Bore:\ntag;seen;status\n1;#;@",
  )

  for (status, if_yes, if_no, if_unread) in statuses {
    for (answers, wanted, doubts) in [
      ("Y|y|Yes|1|TRUE", if_yes, 0),
      ("N|n|NO|0|False|", if_no, 0),
      ("maybe|?|2|Seen", if_unread, 1),
    ] {
      for answer in answers.split('|') {
        text = pattern.replace("@", status).replace("#", answer)
        sheet = sheet_of(text, source: source)
        expect (text, sheet.rows.map(row => row.entry.status)) == (text, [wanted])
        expect (text, sheet.problems.size) == (text, doubts + if status == "Sold" { 1 } else { 0 })
        expect wanted == :seen
          or not sheet.problems.any(it => it.message.contains("counts as seen"))
      }
    }
  }
}

test "a row that stops short of its Seen column is unseen, but only in a muster" (source: TagList) {
  sheet = sheet_of("Tag, Paddock, Seen\n1, Bore\n2, Bore, maybe", source: source)
  is_muster = source is :last_muster | :this_muster
  expect sheet.rows.map(row => row.entry.was_seen()) == [not is_muster, true]
  expect sheet.problems.map(it => it.line) == if is_muster { [3] } else { [] }
}

test "an untagged animal isn't taken for a header row that has a Seen column" {
  expect places("Bore:\nno tag, NLIS, Seen\n2") == ["@Bore", "2@Bore"]
}

test "in any list, “Paddock:” and a name is the same as that name and a colon" (source: TagList) {
  start = each("Home:\n1", "Tag, Paddock\n1, Home", "Sex\tTag\nHome:\ncow\t1")
  others: List<Text> = [
    "3", "P1", "Cows", "Tag", "Total", "Missing", "Bore to Creek", "'Roo paddock",
  ]
  for name in titles + others {
    wanted = sheet_of("{start}\n{name}:\n2", source: source)
    for pattern in ["Paddock: #", "PADDOCK:#", " pdk : #,,", "Paddock:\t#", ",\"Paddock:\",#"] {
      line = pattern.replace("#", name)
      expect (line, sheet_of("{start}\n{line}\n2", source: source)) == (line, wanted)
    }
  }
}

test "“Paddock:” with several tags after it, or none, is a paddock of that name" {
  expect places("Paddock: 1 2\nPaddock: 3, 4\nPaddock:\n5")
    == ["1@Paddock", "2@Paddock", "3@Paddock", "4@Paddock", "5@Paddock"]
  expect refused_lines("Paddock: Bore 1 2\nPaddock: Bore: 3\nPaddock: Bore, 4") == [1, 2, 3]
}

test "a purchase's date is read, and one that's unreadable is reported and counts as none" {
  text = "Tag, Paddock, Date\n1, Bore, 1/4/26\n2, Bore,\n3, Bore, autumn"
  sheet = sheet_of(text, source: :purchases)
  expect sheet.rows.map(row => row.entry.bought_on) == [cells.day_of("2026-04-01"), none, none]
  expect sheet.problems == [
    Problem {
      line: 4,
      message: "“autumn” isn't a date such as 5/3/2026. The animal is counted without it.",
    },
  ]

  for source in [Source.last_muster, :this_muster, :sales, :deaths, :transfers] {
    other = sheet_of(text, source: source)
    expect other.problems == [] and other.rows.all(row => row.entry.bought_on is none)
  }
}
