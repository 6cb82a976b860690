// Which lines start a paddock. A note isn't one, and takes no cattle from the heading above it.
import ../fixtures { TagList, books, fences, paddocks, pasted, read_among, reported, sheet_of }
import ../strays
import ./samples { four_paddocks, places, refused_lines, starts, titles, with_third_line }

test "bare tags go under the heading above them" {
  expect places("Bore: 1 2\n3\n\nNo 2 Dam:\n11, 12, 13\n982 000123456789\nbore\n4 5") == [
    "1@Bore", "2@Bore", "3@Bore", "11@No 2 Dam", "12@No 2 Dam", "13@No 2 Dam",
    "982 000123456789@No 2 Dam", "4@Bore", "5@Bore",
  ]
  expect places("1, P1\n2, 7") == ["1@P1", "2@7"]
  expect places("P1: 1 2") == ["1@P1", "2@P1"]
}

test "a note makes no paddock, and a line that does start one says so" {
  (line, paddock, message) = each(
    ("Note: gate was open", "Creek", "“gate” isn't a tag. It was left out."),
    (
      "Ridge: gate was open",
      "Ridge",
      "“gate” isn't a tag. This line starts Ridge, but adds no cattle.",
    ),
    (
      "Swamp",
      "Swamp",
      "“Swamp” is taken as a new paddock. If it is one, put a colon after it. If it's a note, take it out.",
    ),
    ("Swamp:", "Swamp", ""),
    ("Ridge", "Ridge", ""),
  )

  report = with_third_line(line)
  expect books(report) == "3 + 0 - 0 = 3 + 0"
  expect report.animals.map(it => "{it.paddock()}") == [paddock, paddock, "Bore"]
  expect report.problems_in(:this_muster).map(it => (it.line, it.message))
    == if message.is_empty() { [] } else { [(3, "{message}")] }
  expect fences(report) == if paddock == "Creek" { ["Bore – Creek: 2"] } else { [] }
  expect not paddocks(report).has("Note")
}

test "a name, a colon and words start only a paddock that's known, and the report says which" {
  source = each(Source.last_muster, :this_muster, :purchases, :transfers)
  for start in starts {
    for (name, starts_it) in [
      ("Note", none), ("Swamp", none), ("creek pdk", "Creek"), ("P1", "P1"),
    ] {
      for words in ["gate was open", "2 gates open", "101 102 and a calf", "cows,,"] {
        text = "{start}\n{name}: {words}\n900"
        (sheet, names) = read_among(four_paddocks, text, source)
        expect (
          text,
          sheet.rows.filter(row => row.line >= 3).map(row => (row.id, row.entry.paddock)),
        ) == (text, [("900", "{starts_it else "Bore"}")])
        expect names.size == 4 and sheet.problems.map(it => it.line) == [3]
        expect sheet.problems[0].message.contains(
          if starts_it is some(paddock) { "starts {paddock}" } else { "left out" }
        )
      }
    }
  }
}

test "a name with no colon is reported just if it's new in this season's list" {
  report = pasted(
    "Old\n101\nEmpty:",
    "{each("", "Tag")}\nRidge\nold paddock\nEmpty\nBought\nSwamp\n101\nSwamp\nDam:\nDam\nPaddock: Hill\nLater\nLater:",
    others: [(:purchases, "Bought\n102"), (:transfers, "Old\n102")],
  )

  expect report.problems_in(:this_muster).map(it => it.line) == [6, 12]
  expect report.problem_count() == 2 and report.animals[0].paddock() == "Swamp"
}

test "“Steers:” and “cleanskin” are paddocks, and the one with no colon is reported" {
  (line, paddock, is_reported) =
    each(("Steers:", "Steers", false), ("cleanskin", "cleanskin", true))
  report = pasted("Bore: 101", "Bore:\n{line}\n101")
  expect books(report) == "1 + 0 - 0 = 1 + 0" and report.animals[0].paddock() == paddock
  expect reported(report, :this_muster) == if is_reported { [2] } else { [] }
  expect report.problem_count() == reported(report, :this_muster).size
}

test "“Cows”, or a note in a column of its own, isn't a paddock that cattle strayed to" {
  this = each("Bore:\nCows\n101", "Tag, Note\nBore:\n, rain delay\n101")
  report = pasted("Bore: 101", this)
  expect paddocks(report) == ["Bore", "Creek", "Ridge"] and report.problem_count() == 1
}

test "a known paddock with no colon isn't taken for an animal" {
  name = each("P1", "7 Bull Run")
  report = pasted("Bore: 101\n{name}: 102", "Bore\n101\n{name}\n102")
  expect report.tally.additions == 0 and reported(report, :this_muster) == [3]
}

test "a word alone on its line makes no paddock if it's about the cattle, and no animal if it's a paddock" {
  known: List<Text> = ["P1", "7 Bull Run", "12 Mile", "Y 2", "Heifers"]
  last = known.map(name => "{name}:\nno tag\n").join("") + "Bore: 101"
  for line in known + ["Cows", "steers", "BULLS", "Calves"] {
    report = pasted(last, "Bore:\n{line}\n101")
    expect (line, paddocks(report), report.tally.seen) == (line, paddocks(pasted(last, "")), 1)
    expect reported(report, :this_muster) == if line == "Heifers" { [] } else { [2] }
  }
}

test "below a header row, a word alone is a heading unless it's a note or a marking" {
  (row, wanted) = each(
    (",,Creek,", "101@Creek"),
    (",Tag\n,Dam\n,102\nTag", "102@Dam 101@Dam"),
    ("Creek,,,", "101@Creek"),
    (",Creek,,", "101@Creek"),
    (",,red,", "@Bore 101@Bore"),
    (",,,rain", "101@Bore"),
  )

  report = pasted("", "Tag,Paddock,Colour,Note\nBore:\n{row}\n101")
  expect report.animals.map(it => "{it.tag()}@{it.paddock()}").join(" ") == wanted
}

test "a numbered paddock with no colon is reported, and isn't an animal" {
  report = pasted("Bore\n101 102\n{each("12 Mile", "No 3")}\n103 104", "")
  expect reported(report, :last_muster) == [3] and report.tally.opening == 4
}

test "a numbered paddock with a colon is a paddock" {
  report = pasted("Bore\n101 102\n12 Mile:\n103 104", "Bore: 101 102\n12 Mile: 103 104")
  expect books(report) == "4 + 0 - 0 = 4 + 0" and report.problem_count() == 0
  expect not report.animals.any(strays.is_stray)
}

test "a numbered paddock is told how to mend its line, where it could be an animal" {
  expect sheet_of("Bore:\n12 Mile").problems.map(problem => problem.message) == [
    "“12 Mile” could be a paddock or an animal. A paddock's name needs a colon, and an animal a comma. It was left out.",
  ]
  expect places("Bore:\n105 cow red\n106, red\nY 107\nNo 3,\n108 red\t").size == 5
  expect places("101, Smith\nNo 3", source: :sales) == ["101@", "NO 3@"]
  expect places("Tag\nBore:\nNo 3") == ["NO 3@Bore"]
}

test "“Paddock: 3” is a paddock called 3, and not an animal" {
  report = pasted("Paddock: 3\n101 102\nPaddock: Bore\n103", "3: 101 102\nBore: 103")
  expect books(report) == "3 + 0 - 0 = 3 + 0" and report.problem_count() == 0
  expect not report.animals.any(strays.is_stray)
    and paddocks(report) == ["3", "Bore", "Creek", "Ridge"]
}

test "in any list, “Paddock:” and a name is the same as that name and a colon" (source: TagList) {
  start = each("Home:\n1", "Tag, Paddock\n1, Home", "Sex\tTag\nHome:\ncow\t1")
  others: List<Text> = [
    "3", "P1", "Cows", "Tag", "Total", "Missing", "Bore to Creek", "'Roo paddock",
  ]
  for name in titles + others {
    wanted = sheet_of("{start}\n{name}:\n2", source: source)
    for pattern in ["Paddock: #", "PADDOCK:#", " pdk : #,,", "Paddock:\t#", ",\"Paddock:\",#"] {
      line = pattern.replace("#", name)
      expect (line, sheet_of("{start}\n{line}\n2", source: source)) == (line, wanted)
    }
  }
}

test "“Paddock:” with several tags after it, or none, is a paddock of that name" {
  expect places("Paddock: 1 2\nPaddock: 3, 4\nPaddock:\n5")
    == ["1@Paddock", "2@Paddock", "3@Paddock", "4@Paddock", "5@Paddock"]
  expect refused_lines("Paddock: Bore 1 2\nPaddock: Bore: 3\nPaddock: Bore, 4") == [1, 2, 3]
}

test "no list makes more than 500 paddocks, and every animal that's left out for it is reported" {
  source = each(Source.last_muster, Source.this_muster, Source.purchases, Source.transfers)
  pattern = each("Y#, Run #", "Run #: Y#", "Tag, Paddock\nY#, Run #", "To Run #:\nY#")
  text = List.filled_by(520, n => pattern.replace("#", "{n}")).join("\n")
  report = pasted("", "", others: [(source, "{text}\nTag, Paddock\nY999, Bore")])
  expect report.paddocks.size == 500

  // The map has three of them.
  sheet = report.sheets[source]
  expect sheet.rows.size == 497 + 1
  expect sheet.problems.count(it => it.message.contains("500 paddocks")) == 23
}
