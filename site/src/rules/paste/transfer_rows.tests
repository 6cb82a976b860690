// Where a line of the transfers says that an animal went, and where it came from. Their order is
// tested in transfers.tests.
import ../fixtures { books, fences, paddocks, pasted, reported, sheet_of }
import ../herd_list
import ../report { Report }
import ../strays
import ./samples { Place, muster_with_101_in, places, refused_lines }

fn two_in_creek(transfers: Str) -> Report {
  pasted("Bore: 101 102 103", "Bore: 103\nCreek: 101 102", others: [(:transfers, transfers)])
}

test "a transfer is understood under any of its headers and headings" {
  report = two_in_creek(
    each(
      "Tag, Paddock, Destination\n101, Bore, Creek\n102, Bore, Creek",
      "Tag, Paddock, New paddock\n101, Bore, Creek\n102, Bore, Creek",
      "Bore to Creek:\n101 102",
      "To Creek:\n101 102",
      "Tag, Paddock, Date\n101, Creek, 3/4/2026\n102, Creek, 3/4/2026",
    )
  )

  expect books(report) == "3 + 0 - 0 = 3 + 0" and report.problem_count() == 0
  expect report.animals.map(it => "{it.expected_in()}") == ["Creek", "Creek", "Bore"]
  expect not report.animals.any(strays.is_stray) and fences(report) == []
  expect paddocks(report) == ["Bore", "Creek", "Ridge"]
}

test "a transfer that names another paddock in an unknown column is left out" {
  report = two_in_creek("Tag, Paddock, Shifted\n101, Bore, Creek\n102, Bore, Creek")
  expect reported(report, :transfers) == [2, 3] and report.sheets[:transfers].rows == []
}

test "a transfer goes to its destination, or is refused if that's unclear" {
  expect places("tag,paddock,to\n1,Bore,Creek", source: :transfers) == ["1@Creek"]
  expect refused_lines("1,Creek\n2,Bore,Creek", source: :transfers) == [2]
}

test "only the transfers have moves for headings, or know Destination" {
  expect places("Tag, Paddock, Destination\n1, Bore, Creek") == ["1@Bore"]
  expect places("Creek: 1\nTag, Paddock, Was in\n2, Bore, Creek") == ["1@Creek", "2@Bore"]
  expect places("Bore to Creek: 1") == ["1@Bore to Creek"]
}

test "cattle under a heading that isn't one move don't follow the heading before it" {
  expect refused_lines("Dam: 1\nBore to Creek to Ridge:\n2", source: :transfers) == [2, 3]
}

test "a row's own paddock beats a move's heading, with a warning" {
  sheet = sheet_of("Ridge: 1\nTo Creek:\n2, Ridge\n3, Creek", source: :transfers)
  expect sheet.rows.map(row => row.entry.paddock) == ["Ridge", "Ridge", "Creek"]
  expect sheet.problems.map(problem => problem.line) == [3]
  expect places("To Creek:\nTag, To\n1, Ridge", source: :transfers) == ["1@Ridge"]
}

test "“From Bore:” isn't a paddock that an unseen animal was moved to" {
  report = pasted("Bore: 101 102", "Bore: 102", others: [(:transfers, "From Bore:\n101")])
  expect books(report) == "2 + 0 - 0 = 1 + 1" and reported(report, :transfers) == [1, 2]
}

test "a transfer to the Heifer paddock isn't taken for a heifer that stayed where she was" {
  report =
    pasted("Bore: 101\nHeifer: 102", "Heifer: 101 102", others: [(:transfers, "101, Bore, Heifer")])

  expect reported(report, :transfers) == [1]
}

fn one_in_creek(transfers: Str) -> Report {
  pasted("Bore: 101 102", "Bore: 102\nCreek: 101", others: [(:transfers, transfers)])
}

test "an animal that's found where its transfer began blames no fence" {
  report = one_in_creek(
    each(
      "Tag, From, To\n101, Creek, Ridge",
      "Tag, From paddock, To\n101, creek paddock, Ridge",
      "Tag, Paddock, Destination\n101, Creek, Ridge",
      "Creek to Ridge:\n101",
      "From Creek to Ridge: 101",
    )
  )

  expect fences(report) == [] and report.problem_count() == 0
  expect report.animals.map(strays.movement_of) == [:back_again, :as_recorded]
  line = herd_list.line_for(report.animals[0])
  expect (line.paddock, line.note) == ("Creek", "Transferred from Bore")
}

test "a transfer's From makes no paddock, and clears no fence for an animal found elsewhere" {
  report = one_in_creek(
    each(
      "Tag, From, To\n101, Bore, Ridge",
      "Tag, From, To\n101, Yards, Ridge",
      "Tag, From, Paddock, To\n101, Bore, Creek, Ridge",
      "Yards to Ridge: 101",
      "Creek to Bore: 102\nRidge: 101",
      "Creek to Bore: 102\nTag, To\n101, Ridge",
    )
  )

  expect fences(report) == ["Creek – Ridge: 1"] and report.problem_count() == 0
  expect books(report) == "2 + 0 - 0 = 2 + 0" and paddocks(report) == ["Bore", "Creek", "Ridge"]
}

// How a move is written, with @ for where it began and # for where it ended. One that isn't
// `is_clear` may be reported instead of understood.
table Wording  | pattern: Str                           | is_clear: Bool {
  to           | "Tag, From, To\n101, @, #"             | true
  to_first     | "Tag, To, From paddock\n101, #, @"     | true
  destination  | "Tag, Paddock, Destination\n101, @, #" | true
  new_paddock  | "New paddock\tPdk\tTag\n#\t@\t101"     | true
  other_column | "Tag, Old paddock, To\n101, @, #"      | true
  paddock      | "Tag, From, Paddock\n101, @, #"        | true
  repeated     | "Tag, Paddock, Note\n101, #, #"        | true
  heading      | "#:\n101"                              | true
  to_heading   | "To #:\n101"                           | true
  both_heading | "@ to #: 101"                          | true
  from_heading | "From @ paddock to # paddock:\n101"    | true
  no_colon     | "@ to #\n101"                          | false
  two_steps    | "@ to Ridge to #:\n101"                | false
  only_from    | "From @:\n101"                         | false
  into         | "Into #:\n101"                         | false
  dash         | "@ - #:\n101"                          | false
  arrow        | "@ -> #:\n101"                         | false
  drawn_arrow  | "@ → #:\n101"                          | false
  copied_row   | "To #:\n101, @"                        | false
  copied_sheet | "@ to #:\nTag, Paddock\n101, @"        | false
  unknown      | "Tag, Paddock, Shifted\n101, @, #"     | false
  untitled     | "Tag, Paddock\n101, @, #"              | false
  below        | "@:\nTag, Shifted\n101, #"             | false
  no_header    | "101, @, #"                            | false
}

fn written(wording: Wording, from: Place, to: Place) -> Text {
  wording.pattern.replace("@", from.title).replace("#", to.title)
}

test "however a move is written, the animal is expected where it went, or a line is reported" {
  for wording in Wording.all {
    for from in Place.all {
      for to in Place.all.filter(it => it != from) {
        typed = written(wording, from, to)
        for text in [typed, typed.upper_ascii()] {
          report =
            pasted(muster_with_101_in(from), muster_with_101_in(to), others: [(:transfers, text)])
          expect (text, report.paddocks.size) == (text, Place.all.size + 1)
          if not wording.is_clear and report.problem_count() > 0 { continue }
          expect (text, report.problem_count()) == (text, 0)
          expect (text, report.animals.filter(it => it.expected_in() != it.paddock())) == (text, [])
        }
      }
    }
  }
}
