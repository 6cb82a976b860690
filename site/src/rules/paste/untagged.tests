// Which lines are untagged cattle. One that is can never be a heading or a header row.
import ../fixtures { TagList, books, fences, pasted, read_among, reported }
import ../herd { Origin }
import ./samples { four_paddocks, places, starts, with_ridge_unseen, with_third_line }

test "an untagged animal with no commas is that animal, and hides no broken fence" {
  (line, origin, traits) = each(
    ("no tag calf", Origin.calf, Traits { born: 2026 }),
    (
      "untagged steer 3y black",
      Origin.unidentified,
      Traits { sex: :steer, born: 2023, markings: "black" },
    ),
  )

  report = with_third_line(line)
  expect books(report) == "3 + 1 - 0 = 4 + 0" and report.problem_count() == 0
  added = report.animals[3]
  expect (added.origin, added.traits()) == (origin, traits) and added.paddock() == "Creek"
  expect fences(report) == ["Bore – Creek: 2"]
}

test "“Untagged: 3” is one animal aged 3, and “201-205” is one tag" {
  (line, added) = each(
    ("Untagged: 3", Entry { tag: "", paddock: "Bore", traits: Traits { born: 2023 } }),
    ("201-205", Entry { tag: "201-205", paddock: "Bore" }),
  )

  report = pasted("Bore: 101", "Bore:\n{line}\n101")
  expect books(report) == "1 + 1 - 0 = 2 + 0" and report.problem_count() == 0
  expect report.animals[1].entry == added
}

test "“none” below a paddock isn't an animal that was mustered in it" {
  report = with_ridge_unseen("Ridge:\nnone")
  expect books(report) == "3 + 0 - 0 = 1 + 0, and 2 not mustered"
  expect reported(report, :this_muster) == [3]
}

test "a line is only an untagged animal if it says so, or describes one" {
  pattern = each("Ridge:\n#", "#, Ridge", "Tag, Paddock, Note\n#, Ridge, too wet")
  for blank in ["", "none", "-", "?", "lost"] {
    text = pattern.replace("#", blank)
    expect (text, with_ridge_unseen(text).tally.seen) == (text, 1)
  }

  for stated in ["no tag", "NT", "untagged", "lost tag"] {
    expect with_ridge_unseen(pattern.replace("#", stated)).tally.seen == 2
  }

  expect with_ridge_unseen("Ridge:\n-, cow\n?, red\nnone, 3y").tally.seen == 4
}

test "an untagged animal isn't taken for a header row that has a Seen column" {
  expect places("Bore:\nno tag, NLIS, Seen\n2") == ["@Bore", "2@Bore"]
}

table Look | text: Str {
  cow      | "cow"
  steer    | "steer"
  calf     | "bull calf"
  age      | "3y"
  year     | "2019"
  colour   | "red"
  weight   | "450kg"
  marking  | "NLIS"
}

test "an untagged animal is read as it would be with commas, and never as a heading" (
  looks: List<Look>,
  source: TagList,
) {
  start = each("Bore:\n7", "\n")
  paddock = each("", "Creek", "Ten Mile")
  status = if source == :this_muster { each("", "not seen") } else { "" }
  parts = (["{paddock}"] + looks.map(it => "{it.text}") + ["{status}"]).filter(
    part => not part.is_empty()
  )
  for opening in ["no tag", "No Tag", "untagged"] {
    (wanted, wanted_names) =
      read_among(four_paddocks, "{start}\n{opening}, {parts.join(", ")}\n900", source)
    for line in ["{opening} {parts.join(" ")}", "{opening}: {parts.join(" ")},"] {
      (sheet, names) = read_among(four_paddocks, "{start}\n{line}\n900", source)
      expect (line, names.size) == (line, 4)

      // It takes commas to make a new paddock of a word.
      if wanted_names.size > 4 {
        expect sheet.problems.any(it => it.line == 3)
      } else {
        expect (line, sheet.rows) == (line, wanted.rows)
        expect sheet.problems.map(it => it.line) == wanted.problems.map(it => it.line)
      }
    }
  }
}

test "an untagged animal is read below a header row, and with a colon or only some of its commas" {
  (line, traits) = each(
    ("no tag calf", Traits { born: 2026 }),
    ("no tag: red", Traits { markings: "red" }),
    ("Untagged - calf", Traits { born: 2026 }),
    ("untagged:", Traits {}),
    ("no tag cow in calf", Traits { sex: :cow, markings: "in calf" }),
  )

  for start in starts {
    (sheet, _) = read_among(four_paddocks, "{start}\n{line}\n900", :this_muster)
    expect sheet.problems == []
      and sheet.rows.filter(row => row.line >= 3).map(row => row.entry)
        == [Entry { tag: "", paddock: "Bore", traits }, Entry { tag: "900", paddock: "Bore" }]
  }

  expect read_among(four_paddocks, "Bore:\nno tag cow, red, white face", :this_muster)
    == read_among(four_paddocks, "Bore:\nno tag, cow, red, white face", :this_muster)
  expect read_among(four_paddocks, "No Tagged Hill\n900", :last_muster).0.rows
      .map(row => row.entry.paddock)
    == ["No Tagged Hill"]
}
