// Which rows of a muster are sightings, and where cattle go from the yards.
import ../fixtures {
  Paddock, Tag, TagList, books, fences, muster_of, outcomes, pasted, reported, sheet_of,
}
import ../herd_list
import ../report { Report }
import ./samples { with_ridge_unseen }

test "a Status of “Not seen” is no sighting" {
  report = with_ridge_unseen("Tag, Paddock, Status\nY2, Ridge, Not seen")
  expect books(report) == "3 + 0 - 0 = 1 + 0, and 2 not mustered" and report.problem_count() == 0
}

test "only a whole cell marks an animal as unseen, and only this season does that leave it out" {
  report = pasted(
    "1, Bore, Missing\nTag, Paddock, Status\n2, Bore, Missing\n3, Bore\n4, Bore",
    "1, Bore, missing ear\nTag, Paddock, Marks, Status\n2, Bore, missing\n3, Ridge,, MISSING\n3, Bore",
  )

  expect books(report) == "4 + 0 - 0 = 3 + 1" and report.problem_count() == 0
  expect report.paddocks.map(it => it.is_mustered) == [true, false, false]
}

test "an animal that's said to be missing or dead isn't counted as seen without a word" {
  report = with_ridge_unseen(
    each(
      "Missing: Y2",
      "Ridge:\nY2 missing",
      "Ridge:\nY2, dead",
      "Tag, Paddock, Status\nY2, Ridge, Dead",
    )
  )

  expect report.problem_count() == 1
}

test "however a list says that an animal wasn't there, it's no sighting or it's reported" {
  pattern = each(
    "Tag, Paddock, Status\nY2, Ridge, #",
    "Tag, Paddock\nY2, #",
    "#: Y2",
    "#\nY2",
    "Y2, Ridge, #",
    "Ridge:\nY2, cow, #",
    "Ridge:\nY2 #",
    "Ridge:\nY2 cow red #",
  )

  for word in "Missing|Not mustered|Not seen|UNSEEN|not found|Absent|Missed|Sold|Dead|Died".split(
    '|'
  ) {
    text = pattern.replace("#", word)
    report = with_ridge_unseen(text)
    expect (text, report.tally.seen == 1 or report.problem_count() > 0) == (text, true)
  }
}

test "an animal that last season's list calls sold is on the books, and is reported" {
  report = pasted("Tag, Paddock, Status\n1, Bore, Sold\n2, Bore, Wet", "Bore: 2")
  expect books(report) == "2 + 0 - 0 = 1 + 1" and reported(report, :last_muster) == [2]
}

fn with_102_seen(answer: Str) -> Report {
  pasted(
    "Bore: 101 102 103\nCreek: 104",
    "Tag, Paddock, Status, Seen\n101, Bore, Missing, y\n102, Bore, Seen, {answer}\n103, Bore, Seen,\n104, Creek, Seen, No",
  )
}

test "a row with N or nothing under Seen is no sighting" {
  report = with_102_seen("N")
  expect books(report) == "4 + 0 - 0 = 1 + 2, and 1 not mustered" and report.problem_count() == 0
  expect report.animals.map(it => it.fate) == [:seen, :missing, :missing, :not_mustered]
}

test "a Seen cell that's neither a yes nor a no is reported, and the Status decides" {
  report = with_102_seen("maybe")
  expect reported(report, :this_muster) == [3] and report.animals[1].fate == :seen
}

// What a row comes to, by its Status, when Seen says yes, says no, or can't be read.
const statuses: List<(Text, Status, Status, Status)> = [
  ("", :seen, :missing, :seen),
  ("Seen", :seen, :missing, :seen),
  ("Sold", :seen, :missing, :seen),
  ("Absent", :seen, :missing, :missing),
  ("Not mustered", :seen, :not_mustered, :not_mustered),
]

test "wherever a Seen column is, it and the Status together say whether an animal was seen" {
  source = each(Source.last_muster, Source.this_muster)
  pattern = each(
    "Tag, Paddock, Status, Seen\n1, Bore, @, #",
    "PRESENT\tStatus\tTag\tPaddock\n#\t@\t1\tBore",
    "Bore:\ntag;seen;status\n1;#;@",
  )

  for (status, if_yes, if_no, if_unread) in statuses {
    for (answers, wanted, doubts) in [
      ("Y|y|Yes|1|TRUE", if_yes, 0),
      ("N|n|NO|0|False|", if_no, 0),
      ("maybe|?|2|Seen", if_unread, 1),
    ] {
      for answer in answers.split('|') {
        text = pattern.replace("@", status).replace("#", answer)
        sheet = sheet_of(text, source: source)
        expect (text, sheet.rows.map(row => row.entry.status)) == (text, [wanted])
        expect (text, sheet.problems.size) == (text, doubts + if status == "Sold" { 1 } else { 0 })
        expect wanted == :seen
          or not sheet.problems.any(it => it.message.contains("counts as seen"))
      }
    }
  }
}

test "a row that stops short of its Seen column is unseen, but only in a muster" (source: TagList) {
  sheet = sheet_of("Tag, Paddock, Seen\n1, Bore\n2, Bore, maybe", source: source)
  is_muster = source is :last_muster | :this_muster
  expect sheet.rows.map(row => row.entry.was_seen()) == [not is_muster, true]
  expect sheet.problems.map(it => it.line) == if is_muster { [3] } else { [] }
}

test "an animal that was moved on from the yards isn't a stray in the paddock that it went to" {
  report = pasted("Bore: 101\nCreek: 102", "Tag, Paddock, Moved to\n101, Bore, Creek")
  expect fences(report) == [] and books(report) == "2 + 0 - 0 = 1 + 0, and 1 not mustered"
  expect report.problem_count() == 0
}

test "a move from the yards needs an animal that was seen, and a paddock on the map or in a muster" {
  (row, left_in, is_reported) = each(
    ("Seen, RIDGE paddock", "Ridge", false),
    ("Seen, bore", "Bore", false),
    ("Seen, Last", "Last", false),
    ("Seen, Later", "Later", false),
    ("Seen, Bought", "Bore", true),
    ("Seen, Empty", "Bore", true),
    ("Missing, Ridge", "Bore", true),
  )

  report = pasted(
    "Bore: 101\nLast: 102\nEmpty:",
    "Tag, Paddock, Status, To\n101, Bore, {row}\n103, Later",
    others: [(:purchases, "Bought: 104")],
  )

  expect herd_list.line_for(report.animals[0]).paddock == left_in
  expect reported(report, :this_muster) == if is_reported { [2] } else { [] }
}

test "where cattle went after this muster changes neither the books nor the fences" (
  last: Map<Tag, Paddock>,
  this: Map<Tag, (Paddock, Paddock?)>,
) {
  header = each("To", "Moved to")
  rows = this.map((tag, places) => "{tag.name}1, {places.0.name}, {places.1?.name else ""}")
  with_moves = pasted(muster_of(last), "Tag, Paddock, {header}\n{rows.join("\n")}")
  without = pasted(muster_of(last), "Tag, Paddock, Note\n{rows.join("\n")}")
  expect outcomes(with_moves) == outcomes(without) and fences(with_moves) == fences(without)
  expect with_moves.problem_count() == 0
}
