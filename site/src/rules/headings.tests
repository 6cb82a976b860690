// An untagged animal or a note isn't a paddock, and takes no cattle from the heading above it.
import ./fixtures { TagList, books, fences, paddocks, pasted, read_among, reported }
import ./herd { Origin }
import ./paste { Source }
import ./records { Entry, Traits }
import ./report { Report }

fn with_third_line(line: Str) -> Report {
  pasted("Bore: 101 102 103", "Bore: 103\nCreek:\n{line}\n101 102")
}

test "an untagged animal with no commas is that animal, and hides no broken fence" {
  (line, origin, traits) = each(
    ("no tag calf", Origin.calf, Traits { born: 2026 }),
    (
      "untagged steer 3y black",
      Origin.unidentified,
      Traits { sex: :steer, born: 2023, markings: "black" },
    ),
  )

  report = with_third_line(line)
  expect books(report) == "3 + 1 - 0 = 4 + 0" and report.problem_count() == 0
  added = report.animals[3]
  expect (added.origin, added.traits()) == (origin, traits) and added.paddock() == "Creek"
  expect fences(report) == ["Bore – Creek: 2"]
}

test "a note makes no paddock, and a line that does start one says so" {
  (line, paddock, message) = each(
    ("Note: gate was open", "Creek", "“gate” isn't a tag. It was left out."),
    (
      "Ridge: gate was open",
      "Ridge",
      "“gate” isn't a tag. This line starts Ridge, but adds no cattle.",
    ),
    (
      "Swamp",
      "Swamp",
      "“Swamp” is taken as a new paddock. If it is one, put a colon after it. If it's a note, take it out.",
    ),
    ("Swamp:", "Swamp", ""),
    ("Ridge", "Ridge", ""),
  )

  report = with_third_line(line)
  expect books(report) == "3 + 0 - 0 = 3 + 0"
  expect report.animals.map(it => "{it.paddock()}") == [paddock, paddock, "Bore"]
  expect report.problems_in(:this_muster).map(it => (it.line, it.message))
    == if message.is_empty() { [] } else { [(3, "{message}")] }
  expect fences(report) == if paddock == "Creek" { ["Bore – Creek: 2"] } else { [] }
  expect not paddocks(report).has("Note")
}

const four_paddocks: List<Str> = ["Bore", "Creek", "Ten Mile", "P1"]

table Piece | text: Str {
  known     | "Creek"
  unknown   | "Swamp"
  heading   | "Swamp: "
  moved     | "Bore to Swamp: "
  only_from | "From Bore:"
  colon     | ":"
  comma     | ","
  tab       | "\t"
  space     | " "
  tag       | " 101 "
  total     | " Total-1 "
  no_tag    | "no tag "
  remark    | " gate open "
  sex       | " cow "
  status    | " missing"
}

// Each is two lines long, and leaves the cattle below it in Bore.
const starts: List<Text> = ["Bore:\n7", "Tag, Sex\nBore:", "Bore:\nTag, Paddock"]

test "a line that's reported as left out makes no paddock, and no animal or move" (
  pieces: List<Piece>,
  source: TagList,
) {
  for start in starts {
    for size in 1..=pieces.size {
      line = pieces[..size].map(it => "{it.text}").join("")
      (sheet, names) = read_among(four_paddocks, "{start}\n{line}\n900", source)
      if not sheet.problems.any(it => it.line == 3 and it.message.contains("left out")) { continue }
      (without, names_without) = read_among(four_paddocks, "{start}\n\n900", source)
      expect (line, names) == (line, names_without)

      // The cattle below a heading that isn't one move are left out as well.
      if sheet.problems.any(it => it.message.contains("isn't one move")) {
        expect sheet.rows.all(row => row.line < 3)
      } else {
        expect (line, sheet.rows) == (line, without.rows)
      }
    }
  }
}

test "a name, a colon and words start only a paddock that's known, and the report says which" {
  source = each(Source.last_muster, :this_muster, :purchases, :transfers)
  for start in starts {
    for (name, starts_it) in [
      ("Note", none), ("Swamp", none), ("creek pdk", "Creek"), ("P1", "P1"),
    ] {
      for words in ["gate was open", "2 gates open", "101 102 and a calf", "cows,,"] {
        text = "{start}\n{name}: {words}\n900"
        (sheet, names) = read_among(four_paddocks, text, source)
        expect (
          text,
          sheet.rows.filter(row => row.line >= 3).map(row => (row.id, row.entry.paddock)),
        ) == (text, [("900", "{starts_it else "Bore"}")])
        expect names.size == 4 and sheet.problems.map(it => it.line) == [3]
        expect sheet.problems[0].message.contains(
          if starts_it is some(paddock) { "starts {paddock}" } else { "left out" }
        )
      }
    }
  }
}

table Look | text: Str {
  cow      | "cow"
  steer    | "steer"
  calf     | "bull calf"
  age      | "3y"
  year     | "2019"
  colour   | "red"
  weight   | "450kg"
  marking  | "NLIS"
}

test "an untagged animal is read as it would be with commas, and never as a heading" (
  looks: List<Look>,
  source: TagList,
) {
  start = each("Bore:\n7", "\n")
  paddock = each("", "Creek", "Ten Mile")
  status = if source == :this_muster { each("", "not seen") } else { "" }
  parts = (["{paddock}"] + looks.map(it => "{it.text}") + ["{status}"]).filter(
    part => not part.is_empty()
  )
  for opening in ["no tag", "No Tag", "untagged"] {
    (wanted, wanted_names) =
      read_among(four_paddocks, "{start}\n{opening}, {parts.join(", ")}\n900", source)
    for line in ["{opening} {parts.join(" ")}", "{opening}: {parts.join(" ")},"] {
      (sheet, names) = read_among(four_paddocks, "{start}\n{line}\n900", source)
      expect (line, names.size) == (line, 4)

      // It takes commas to make a new paddock of a word.
      if wanted_names.size > 4 {
        expect sheet.problems.any(it => it.line == 3)
      } else {
        expect (line, sheet.rows) == (line, wanted.rows)
        expect sheet.problems.map(it => it.line) == wanted.problems.map(it => it.line)
      }
    }
  }
}

test "an untagged animal is read below a header row, and with a colon or only some of its commas" {
  (line, traits) = each(
    ("no tag calf", Traits { born: 2026 }),
    ("no tag: red", Traits { markings: "red" }),
    ("Untagged - calf", Traits { born: 2026 }),
    ("untagged:", Traits {}),
    ("no tag cow in calf", Traits { sex: :cow, markings: "in calf" }),
  )

  for start in starts {
    (sheet, _) = read_among(four_paddocks, "{start}\n{line}\n900", :this_muster)
    expect sheet.problems == []
      and sheet.rows.filter(row => row.line >= 3).map(row => row.entry)
        == [Entry { tag: "", paddock: "Bore", traits }, Entry { tag: "900", paddock: "Bore" }]
  }

  expect read_among(four_paddocks, "Bore:\nno tag cow, red, white face", :this_muster)
    == read_among(four_paddocks, "Bore:\nno tag, cow, red, white face", :this_muster)
  expect read_among(four_paddocks, "No Tagged Hill\n900", :last_muster).0.rows
      .map(row => row.entry.paddock)
    == ["No Tagged Hill"]
}

test "a name with no colon is reported just if it's new in this season's list" {
  report = pasted(
    "Old\n101\nEmpty:",
    "{each("", "Tag")}\nRidge\nold paddock\nEmpty\nBought\nSwamp\n101\nSwamp\nDam:\nDam\nPaddock: Hill\nLater\nLater:",
    others: [(:purchases, "Bought\n102"), (:transfers, "Old\n102")],
  )

  expect report.problems_in(:this_muster).map(it => it.line) == [6, 12]
  expect report.problem_count() == 2 and report.animals[0].paddock() == "Swamp"
}

test "“Untagged: 3” is one animal aged 3, and “201-205” is one tag" {
  (line, added) = each(
    ("Untagged: 3", Entry { tag: "", paddock: "Bore", traits: Traits { born: 2023 } }),
    ("201-205", Entry { tag: "201-205", paddock: "Bore" }),
  )

  report = pasted("Bore: 101", "Bore:\n{line}\n101")
  expect books(report) == "1 + 1 - 0 = 2 + 0" and report.problem_count() == 0
  expect report.animals[1].entry == added
}

test "“Steers:” and “cleanskin” are paddocks, and the one with no colon is reported" {
  (line, paddock, is_reported) =
    each(("Steers:", "Steers", false), ("cleanskin", "cleanskin", true))
  report = pasted("Bore: 101", "Bore:\n{line}\n101")
  expect books(report) == "1 + 0 - 0 = 1 + 0" and report.animals[0].paddock() == paddock
  expect reported(report, :this_muster) == if is_reported { [2] } else { [] }
  expect report.problem_count() == reported(report, :this_muster).size
}
