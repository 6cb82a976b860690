// Follows pasted text all the way to the books and the fences.
import ./fixtures {
  Paddock, Tag, TagList, books, fences, muster_of, outcomes, paddocks, pasted, reported,
}
import ./herd_list
import ./paste { Source }
import ./report { Report }
import ./strays

fn two_in_creek(transfers: Str) -> Report {
  pasted("Bore: 101 102 103", "Bore: 103\nCreek: 101 102", others: [(:transfers, transfers)])
}

test "a transfer is understood under any of its headers and headings" {
  report = two_in_creek(
    each(
      "Tag, Paddock, Destination\n101, Bore, Creek\n102, Bore, Creek",
      "Tag, Paddock, New paddock\n101, Bore, Creek\n102, Bore, Creek",
      "Bore to Creek:\n101 102",
      "To Creek:\n101 102",
      "Tag, Paddock, Date\n101, Creek, 3/4/2026\n102, Creek, 3/4/2026",
    )
  )

  expect books(report) == "3 + 0 - 0 = 3 + 0" and report.problem_count() == 0
  expect report.animals.map(it => "{it.expected_in()}") == ["Creek", "Creek", "Bore"]
  expect not report.animals.any(strays.is_stray) and fences(report) == []
  expect paddocks(report) == ["Bore", "Creek", "Ridge"]
}

test "a transfer that names another paddock in an unknown column is left out" {
  report = two_in_creek("Tag, Paddock, Shifted\n101, Bore, Creek\n102, Bore, Creek")
  expect reported(report, :transfers) == [2, 3] and report.sheets[:transfers].rows == []
}

test "a buyer's name isn't one of the paddocks" {
  report = pasted("Bore: 101 102", "Creek: 101", others: [
    (:sales, "Smith: 102"),
    (:transfers, "Tag, Paddock, Carrier\n101, Creek, Smith"),
  ])

  expect report.problem_count() == 0 and fences(report) == []
}

fn one_in_creek(transfers: Str) -> Report {
  pasted("Bore: 101 102", "Bore: 102\nCreek: 101", others: [(:transfers, transfers)])
}

test "an animal that's found where its transfer began blames no fence" {
  report = one_in_creek(
    each(
      "Tag, From, To\n101, Creek, Ridge",
      "Tag, From paddock, To\n101, creek paddock, Ridge",
      "Tag, Paddock, Destination\n101, Creek, Ridge",
      "Creek to Ridge:\n101",
      "From Creek to Ridge: 101",
    )
  )

  expect fences(report) == [] and report.problem_count() == 0
  expect report.animals.map(strays.movement_of) == [:back_again, :as_recorded]
  line = herd_list.line_for(report.animals[0])
  expect (line.paddock, line.note) == ("Creek", "Transferred from Bore")
}

test "a transfer's From makes no paddock, and clears no fence for an animal found elsewhere" {
  report = one_in_creek(
    each(
      "Tag, From, To\n101, Bore, Ridge",
      "Tag, From, To\n101, Yards, Ridge",
      "Tag, From, Paddock, To\n101, Bore, Creek, Ridge",
      "Yards to Ridge: 101",
      "Creek to Bore: 102\nRidge: 101",
      "Creek to Bore: 102\nTag, To\n101, Ridge",
    )
  )

  expect fences(report) == ["Creek – Ridge: 1"] and report.problem_count() == 0
  expect books(report) == "2 + 0 - 0 = 2 + 0" and paddocks(report) == ["Bore", "Creek", "Ridge"]
}

table Place | title: Str {
  bore      | "Bore"
  creek     | "Creek"
  numbered  | "12 Mile"
  with_to   | "Road to Nowhere"
  a_sex     | "Heifer"
  a_letter  | "B"
  an_age    | "7"
}

// How a move is written, with @ for where it began and # for where it ended. One that isn't
// `is_clear` may be reported instead of understood.
table Wording  | pattern: Str                           | is_clear: Bool {
  to           | "Tag, From, To\n101, @, #"             | true
  to_first     | "Tag, To, From paddock\n101, #, @"     | true
  destination  | "Tag, Paddock, Destination\n101, @, #" | true
  new_paddock  | "New paddock\tPdk\tTag\n#\t@\t101"     | true
  other_column | "Tag, Old paddock, To\n101, @, #"      | true
  paddock      | "Tag, From, Paddock\n101, @, #"        | true
  repeated     | "Tag, Paddock, Note\n101, #, #"        | true
  heading      | "#:\n101"                              | true
  to_heading   | "To #:\n101"                           | true
  both_heading | "@ to #: 101"                          | true
  from_heading | "From @ paddock to # paddock:\n101"    | true
  no_colon     | "@ to #\n101"                          | false
  two_steps    | "@ to Ridge to #:\n101"                | false
  only_from    | "From @:\n101"                         | false
  into         | "Into #:\n101"                         | false
  dash         | "@ - #:\n101"                          | false
  arrow        | "@ -> #:\n101"                         | false
  drawn_arrow  | "@ → #:\n101"                          | false
  copied_row   | "To #:\n101, @"                        | false
  copied_sheet | "@ to #:\nTag, Paddock\n101, @"        | false
  unknown      | "Tag, Paddock, Shifted\n101, @, #"     | false
  untitled     | "Tag, Paddock\n101, @, #"              | false
  below        | "@:\nTag, Shifted\n101, #"             | false
  no_header    | "101, @, #"                            | false
}

fn written(wording: Wording, from: Place, to: Place) -> Text {
  wording.pattern.replace("@", from.title).replace("#", to.title)
}

// Each place has an animal of its own that stays put, and 101 is in the one that's given.
fn muster_with_101_in(place: Place) -> Text {
  Place.all.map(it => "{it.title}: {Int(it) + 1}\n").join("") + "{place.title}: 101"
}

test "however a move is written, the animal is expected where it went, or a line is reported" {
  for wording in Wording.all {
    for from in Place.all {
      for to in Place.all.filter(it => it != from) {
        typed = written(wording, from, to)
        for text in [typed, typed.upper_ascii()] {
          report =
            pasted(muster_with_101_in(from), muster_with_101_in(to), others: [(:transfers, text)])
          expect (text, report.paddocks.size) == (text, Place.all.size + 1)
          if not wording.is_clear and report.problem_count() > 0 { continue }
          expect (text, report.problem_count()) == (text, 0)
          expect (text, report.animals.filter(it => it.expected_in() != it.paddock())) == (text, [])
        }
      }
    }
  }
}

test "whatever the paddocks are called, an animal that's typed under a heading is in that one" {
  source = each(Source.this_muster, Source.purchases)
  for place in Place.all {
    for (looks, is_clear) in [("heifer", true), ("7y", true), ("B", false), ("7", false)] {
      text = "{place.title}:\nY9, {looks}, red"
      report = pasted(muster_with_101_in(place), "", others: [(source, text)])
      if not is_clear and reported(report, source) == [2] { continue }
      found = report.sheets[source].rows.map(it => (it.entry.paddock, it.entry.traits.markings))
      expect (text, found, report.problem_count()) == (text, [("{place.title}", "red")], 0)
    }
  }
}

test "a weight and a price don't leave the books with the animal" {
  source = each(Source.sales, Source.deaths)
  (text, is_reported, sum) = each(
    ("101, 450, 980", true, "4 + 0 - 0 = 1 + 3"),
    ("Tag, Weight, Price\n101, 450, 980", false, "4 + 0 - 1 = 1 + 2"),
    ("101 450 980", false, "4 + 0 - 3 = 1 + 0"),
  )

  report = pasted("Bore: 101 102 450 980", "Bore: 102", others: [(source, text)])
  expect books(report) == sum
  expect reported(report, source) == if is_reported { [1] } else { [] }
}

test "the herd list, pasted as this season's muster, tells the same story" (
  last: Map<Tag, Paddock>,
  this: Map<Tag, Paddock>,
  has_header: Bool,
) {
  first = pasted(muster_of(last), muster_of(this))
  lines = herd_list.to_csv(first.animals).lines()
  again = pasted(muster_of(last), lines[if has_header { 0 } else { 1 }..].join("\n"))
  expect outcomes(again) == outcomes(first)
  expect again.paddocks.map(it => it.is_mustered) == first.paddocks.map(it => it.is_mustered)
  if has_header { expect again.problem_count() == 0 }
}

test "only a whole cell marks an animal as unseen, and only this season does that leave it out" {
  report = pasted(
    "1, Bore, Missing\nTag, Paddock, Status\n2, Bore, Missing\n3, Bore\n4, Bore",
    "1, Bore, missing ear\nTag, Paddock, Marks, Status\n2, Bore, missing\n3, Ridge,, MISSING\n3, Bore",
  )

  expect books(report) == "4 + 0 - 0 = 3 + 1" and report.problem_count() == 0
  expect report.paddocks.map(it => it.is_mustered) == [true, false, false]
}

test "a numbered paddock with no colon is reported, and isn't an animal" {
  report = pasted("Bore\n101 102\n{each("12 Mile", "No 3")}\n103 104", "")
  expect reported(report, :last_muster) == [3] and report.tally.opening == 4
}

test "a numbered paddock with a colon is a paddock" {
  report = pasted("Bore\n101 102\n12 Mile:\n103 104", "Bore: 101 102\n12 Mile: 103 104")
  expect books(report) == "4 + 0 - 0 = 4 + 0" and report.problem_count() == 0
  expect not report.animals.any(strays.is_stray)
}

test "a total is reported, and is neither a paddock nor an animal" {
  report = pasted("Bore:\n101\n102\nTotal: 2\n103", "")
  expect reported(report, :last_muster) == [4] and report.tally.opening == 3
  expect report.animals.all(it => it.entry.paddock == "Bore")
  expect paddocks(report) == ["Bore", "Creek", "Ridge"]
}

test "a heifer stays under her heading, though there's a Heifer paddock" {
  report = pasted("Heifer paddock: 201 202\nBore: 101", "Bore:\n101, heifer, 2023")
  expect books(report) == "3 + 0 - 0 = 1 + 0, and 2 not mustered" and report.problem_count() == 0
  expect report.animals[2].paddock() == "Bore" and report.animals[2].traits().sex == some(:heifer)
}

test "a transfer to the Heifer paddock isn't taken for a heifer that stayed where she was" {
  report =
    pasted("Bore: 101\nHeifer: 102", "Heifer: 101 102", others: [(:transfers, "101, Bore, Heifer")])

  expect reported(report, :transfers) == [1]
}

test "a bull that's bought with no paddock doesn't make one called bull" {
  report = pasted("Bore: 101", "Bore: 101", others: [(:purchases, "B17, bull, 2022, grey")])
  expect reported(report, :purchases) == [1] and paddocks(report) == ["Bore", "Creek", "Ridge"]
}

test "a cow that's in calf and has lost her tag is offered her old one" {
  report =
    pasted("101, Bore, cow, 2019, roan, bob tail", "Bore:\nno tag, cow, in calf, roan, bob tail")
  expect report.suggestions.map(it => it.candidates.map(candidate => candidate.former.id))
    == [["101"]]
}

fn with_ridge_unseen(this: Str) -> Report { pasted("Bore: Y1\nRidge: Y2 Y3", "Bore: Y1\n{this}") }

test "“none” below a paddock isn't an animal that was mustered in it" {
  report = with_ridge_unseen("Ridge:\nnone")
  expect books(report) == "3 + 0 - 0 = 1 + 0, and 2 not mustered"
  expect reported(report, :this_muster) == [3]
}

test "a Status of “Not seen” is no sighting" {
  report = with_ridge_unseen("Tag, Paddock, Status\nY2, Ridge, Not seen")
  expect books(report) == "3 + 0 - 0 = 1 + 0, and 2 not mustered" and report.problem_count() == 0
}

test "an animal that's said to be missing or dead isn't counted as seen without a word" {
  report = with_ridge_unseen(
    each(
      "Missing: Y2",
      "Ridge:\nY2 missing",
      "Ridge:\nY2, dead",
      "Tag, Paddock, Status\nY2, Ridge, Dead",
    )
  )

  expect report.problem_count() == 1
}

test "however a list says that an animal wasn't there, it's no sighting or it's reported" {
  pattern = each(
    "Tag, Paddock, Status\nY2, Ridge, #",
    "Tag, Paddock\nY2, #",
    "#: Y2",
    "#\nY2",
    "Y2, Ridge, #",
    "Ridge:\nY2, cow, #",
    "Ridge:\nY2 #",
    "Ridge:\nY2 cow red #",
  )

  for word in "Missing|Not mustered|Not seen|UNSEEN|not found|Absent|Missed|Sold|Dead|Died".split(
    '|'
  ) {
    text = pattern.replace("#", word)
    report = with_ridge_unseen(text)
    expect (text, report.tally.seen == 1 or report.problem_count() > 0) == (text, true)
  }
}

test "a line is only an untagged animal if it says so, or describes one" {
  pattern = each("Ridge:\n#", "#, Ridge", "Tag, Paddock, Note\n#, Ridge, too wet")
  for blank in ["", "none", "-", "?", "lost"] {
    text = pattern.replace("#", blank)
    expect (text, with_ridge_unseen(text).tally.seen) == (text, 1)
  }

  for stated in ["no tag", "NT", "untagged", "lost tag"] {
    expect with_ridge_unseen(pattern.replace("#", stated)).tally.seen == 2
  }

  expect with_ridge_unseen("Ridge:\n-, cow\n?, red\nnone, 3y").tally.seen == 4
}

test "an animal that last season's list calls sold is on the books, and is reported" {
  report = pasted("Tag, Paddock, Status\n1, Bore, Sold\n2, Bore, Wet", "Bore: 2")
  expect books(report) == "2 + 0 - 0 = 1 + 1" and reported(report, :last_muster) == [2]
}

test "a grand total in the sales sells nothing" {
  report = pasted("Bore: 1 2 3 4", "Bore: 1", others: [(:sales, "3 4\nGrand total: 2")])
  expect books(report) == "4 + 0 - 2 = 1 + 1" and reported(report, :sales) == [2]
}

test "“From Bore:” isn't a paddock that an unseen animal was moved to" {
  report = pasted("Bore: 101 102", "Bore: 102", others: [(:transfers, "From Bore:\n101")])
  expect books(report) == "2 + 0 - 0 = 1 + 1" and reported(report, :transfers) == [1, 2]
}

test "“Cows”, or a note in a column of its own, isn't a paddock that cattle strayed to" {
  this = each("Bore:\nCows\n101", "Tag, Note\nBore:\n, rain delay\n101")
  report = pasted("Bore: 101", this)
  expect paddocks(report) == ["Bore", "Creek", "Ridge"] and report.problem_count() == 1
}

test "a known paddock with no colon isn't taken for an animal" {
  name = each("P1", "7 Bull Run")
  report = pasted("Bore: 101\n{name}: 102", "Bore\n101\n{name}\n102")
  expect report.tally.additions == 0 and reported(report, :this_muster) == [3]
}

test "a word alone on its line makes no paddock if it's about the cattle, and no animal if it's a paddock" {
  known: List<Text> = ["P1", "7 Bull Run", "12 Mile", "Y 2", "Heifers"]
  last = known.map(name => "{name}:\nno tag\n").join("") + "Bore: 101"
  for line in known + ["Cows", "steers", "BULLS", "Calves"] {
    report = pasted(last, "Bore:\n{line}\n101")
    expect (line, paddocks(report), report.tally.seen) == (line, paddocks(pasted(last, "")), 1)
    expect reported(report, :this_muster) == if line == "Heifers" { [] } else { [2] }
  }
}

test "below a header row, a word alone is a heading unless it's a note or a marking" {
  (row, wanted) = each(
    (",,Creek,", "101@Creek"),
    (",Tag\n,Dam\n,102\nTag", "102@Dam 101@Dam"),
    ("Creek,,,", "101@Creek"),
    (",Creek,,", "101@Creek"),
    (",,red,", "@Bore 101@Bore"),
    (",,,rain", "101@Bore"),
  )

  report = pasted("", "Tag,Paddock,Colour,Note\nBore:\n{row}\n101")
  expect report.animals.map(it => "{it.tag()}@{it.paddock()}").join(" ") == wanted
}

test "a row number in an ID column isn't sold in place of the animal" {
  report = pasted("Bore: 1 2 101", "Bore: 2", others: [(:sales, "ID, Tag, Price\n1, 101, 980")])
  expect report.animals.map(it => it.fate) == [:missing, :seen, :sold]
}

test "an animal that was moved on from the yards isn't a stray in the paddock that it went to" {
  report = pasted("Bore: 101\nCreek: 102", "Tag, Paddock, Moved to\n101, Bore, Creek")
  expect fences(report) == [] and books(report) == "2 + 0 - 0 = 1 + 0, and 1 not mustered"
  expect report.problem_count() == 0
}

test "a move from the yards needs an animal that was seen, and a paddock on the map or in a muster" {
  (row, left_in, is_reported) = each(
    ("Seen, RIDGE paddock", "Ridge", false),
    ("Seen, bore", "Bore", false),
    ("Seen, Last", "Last", false),
    ("Seen, Later", "Later", false),
    ("Seen, Bought", "Bore", true),
    ("Seen, Empty", "Bore", true),
    ("Missing, Ridge", "Bore", true),
  )

  report = pasted(
    "Bore: 101\nLast: 102\nEmpty:",
    "Tag, Paddock, Status, To\n101, Bore, {row}\n103, Later",
    others: [(:purchases, "Bought: 104")],
  )

  expect herd_list.line_for(report.animals[0]).paddock == left_in
  expect reported(report, :this_muster) == if is_reported { [2] } else { [] }
}

test "where cattle went after this muster changes neither the books nor the fences" (
  last: Map<Tag, Paddock>,
  this: Map<Tag, (Paddock, Paddock?)>,
) {
  header = each("To", "Moved to")
  rows = this.map((tag, places) => "{tag.name}1, {places.0.name}, {places.1?.name else ""}")
  with_moves = pasted(muster_of(last), "Tag, Paddock, {header}\n{rows.join("\n")}")
  without = pasted(muster_of(last), "Tag, Paddock, Note\n{rows.join("\n")}")
  expect outcomes(with_moves) == outcomes(without) and fences(with_moves) == fences(without)
  expect with_moves.problem_count() == 0
}

test "last season's cattle start where they were moved to, or else where they were found" {
  report = pasted("Tag, Paddock, Moved to\n1, Bore, Creek\n2, Bore,", "")
  expect report.animals.map(it => it.entry.paddock) == ["Creek", "Bore"]
}

test "no list makes more than 500 paddocks, and every animal that's left out for it is reported" {
  source = each(Source.last_muster, Source.this_muster, Source.purchases, Source.transfers)
  pattern = each("Y#, Run #", "Run #: Y#", "Tag, Paddock\nY#, Run #", "To Run #:\nY#")
  text = List.filled_by(520, n => pattern.replace("#", "{n}")).join("\n")
  report = pasted("", "", others: [(source, "{text}\nTag, Paddock\nY999, Bore")])
  expect report.paddocks.size == 500

  // The map has three of them.
  sheet = report.sheets[source]
  expect sheet.rows.size == 497 + 1
  expect sheet.problems.count(it => it.message.contains("500 paddocks")) == 23
}

fn with_102_seen(answer: Str) -> Report {
  pasted(
    "Bore: 101 102 103\nCreek: 104",
    "Tag, Paddock, Status, Seen\n101, Bore, Missing, y\n102, Bore, Seen, {answer}\n103, Bore, Seen,\n104, Creek, Seen, No",
  )
}

test "a row with N or nothing under Seen is no sighting" {
  report = with_102_seen("N")
  expect books(report) == "4 + 0 - 0 = 1 + 2, and 1 not mustered" and report.problem_count() == 0
  expect report.animals.map(it => it.fate) == [:seen, :missing, :missing, :not_mustered]
}

test "a Seen cell that's neither a yes nor a no is reported, and the Status decides" {
  report = with_102_seen("maybe")
  expect reported(report, :this_muster) == [3] and report.animals[1].fate == :seen
}

const two_cows = "Bore:\n101, cow, 2019\n102, cow, 2019"

test "a Year column with the muster's year in it doesn't make a retagged cow a calf" {
  report = pasted(two_cows, "Tag, Paddock, Sex, Year\n101, Bore, cow, 2026\n900, Bore, cow, 2026")
  expect report.suggestions.map(it => it.newcomer.id) == ["900"]
  expect herd_list.line_for(report.animals[0]).born == "2019"
  expect reported(report, :this_muster) == [2] and report.problem_count() == 1
  expect report.sheets[:this_muster].problems[0].message.contains("head the column “Born”")
}

test "a Born column with this year in it makes a calf" {
  report = pasted(two_cows, "Tag, Paddock, Sex, Born\n900, Bore, heifer, 2026")
  expect report.animals[2].origin == :calf and report.suggestions == []
  expect report.problem_count() == 0
}

// How a Year cell is written. In a pattern, # is the year and @ is its last two digits.
table YearCell | pattern: Str | years_ago: Int | is_own_year: Bool {
  own          | "#"          | 0              | true
  own_short    | "@"          | 0              | true
  own_date     | "5/3/#"      | 0              | true
  earlier      | "#"          | 1              | false
  short        | "@"          | 7              | false
  calf         | "calf"       | 0              | false
}

test "in any list, only the list's own year under Year gives no birth year, and it's reported once" (
  source: TagList,
  written: List<YearCell>,
  has_age: Bool,
) {
  own_year = if source == :last_muster { 2025 } else { 2026 }
  var text = "Age, Tag, Paddock, YEAR", wanted = List<Int?>()
  for at, cell in written {
    year = own_year - cell.years_ago
    typed = cell.pattern.replace("#", "{year}").replace("@", "{year % 100}")
    text.add("\n{if has_age { "4" } else { "" }}, {at + 1}, Bore, {typed}")
    wanted.push(if not cell.is_own_year { year } else if has_age { own_year - 4 } else { none })
  }

  sheet = pasted("", "", others: [(source, text)]).sheets[source]
  expect sheet.rows.map(row => row.entry.traits.born.map(born => Int(born))) == wanted
  expect sheet.problems.filter(it => it.message.contains("“Born”")).map(it => it.line)
    == if written.find_where(cell => cell.is_own_year) is some(at) { [at + 2] } else { [] }
}

test "“Paddock: 3” is a paddock called 3, and not an animal" {
  report = pasted("Paddock: 3\n101 102\nPaddock: Bore\n103", "3: 101 102\nBore: 103")
  expect books(report) == "3 + 0 - 0 = 3 + 0" and report.problem_count() == 0
  expect not report.animals.any(strays.is_stray)
    and paddocks(report) == ["3", "Bore", "Creek", "Ridge"]
}
