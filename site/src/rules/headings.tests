// An untagged animal or a note isn't a paddock, and takes no cattle from the heading above it.
import ./fixtures { books, fences, paddocks, pasted }
import ./herd { Origin }
import ./records { Traits }
import ./report { Report }

fn with_third_line(line: Str) -> Report {
  pasted("Bore: 101 102 103", "Bore: 103\nCreek:\n{line}\n101 102")
}

test "an untagged animal with no commas is that animal, and hides no broken fence" {
  (line, origin, traits) = each(
    ("no tag calf", Origin.calf, Traits { born: 2026 }),
    (
      "untagged steer 3y black",
      Origin.unidentified,
      Traits { sex: :steer, born: 2023, markings: "black" },
    ),
  )

  report = with_third_line(line)
  expect books(report) == "3 + 1 - 0 = 4 + 0" and report.problem_count() == 0
  added = report.animals[3]
  expect (added.origin, added.traits()) == (origin, traits) and added.paddock() == "Creek"
  expect fences(report) == ["Bore – Creek: 2"]
}

test "a note makes no paddock, and a line that does start one says so" {
  (line, paddock, message) = each(
    ("Note: gate was open", "Creek", "“gate” isn't a tag. It was left out."),
    (
      "Ridge: gate was open",
      "Ridge",
      "“gate” isn't a tag. This line starts Ridge, but adds no cattle.",
    ),
    (
      "Swamp",
      "Swamp",
      "“Swamp” is taken as a new paddock. If it is one, put a colon after it. If it's a note, take it out.",
    ),
    ("Swamp:", "Swamp", ""),
    ("Ridge", "Ridge", ""),
  )

  report = with_third_line(line)
  expect books(report) == "3 + 0 - 0 = 3 + 0"
  expect report.animals.map(it => "{it.paddock()}") == [paddock, paddock, "Bore"]
  expect report.problems_in(:this_muster).map(it => (it.line, it.message))
    == if message.is_empty() { [] } else { [(3, "{message}")] }
  expect fences(report) == if paddock == "Creek" { ["Bore – Creek: 2"] } else { [] }
  expect not paddocks(report).has("Note")
}
