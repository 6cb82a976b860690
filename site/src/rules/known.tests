import ./fixtures { books, mapped, pasted, reported }
import ./herd_list
import ./paste { Source }
import ./report

const eid_first = "EID, VID, Paddock\n982000123456781, Y1, Bore\n982000123456783, Y3, Bore"

test "musters match though their two tag columns are in different orders" {
  report = pasted(
    "VID, EID, Paddock\nY1, 982000123456781, Bore\nY2, 982000123456782, Bore",
    eid_first,
    others: [(:sales, "EID, VID\n982000123456782, Y2")],
  )

  expect books(report) == "2 + 1 - 1 = 2 + 0" and report.problem_count() == 0
  expect herd_list.lines_for(herd_list.on_books(report.animals)).map(it => it.tag)
    == ["Y1", "982000123456783"]
}

test "a row whose tags are two known animals is reported, and counts as the first" {
  report = pasted("Bore: Y1 982000123456781", eid_first)
  expect books(report) == "2 + 1 - 0 = 2 + 1" and report.absences.map(it => it.animal.id) == ["Y1"]
  expect reported(report, :this_muster) == [2] and report.problem_count() == 1
}

// Each tag is first met in one list. It's known to the lists whose turn is `known_from` or later.
table Cell  | text: Str | id: Str | known_from: Int {
  blank     | ""        | ""      | 9
  opening   | "Y1"      | "Y1"    | 1
  respelled | "y 1"     | "Y1"    | 1
  another   | "007"     | "7"     | 1
  bought    | "B1"      | "B1"    | 2
  newcomer  | "N1"      | "N1"    | 3
  unseen    | "U1"      | "U1"    | 9
  sold      | "S1"      | "S1"    | 9
  unknown   | "X1"      | "X1"    | 9
}

table turn_of(source: Source) -> Int {
  :last_muster => 0
  :purchases   => 1
  :this_muster => 2
  else         => 3
}

test "in any list, a row with several tags is the first known animal, or else its first tag" (
  row: [Cell; 3],
) {
  filled = row.filter(cell => cell != :blank)
  if filled.is_empty() { return }
  for source in Source.all.filter(it => it != :mob_moves) {
    var saved = mapped("Bore: Y1 7", "Tag, Paddock, Status\nN1, Bore\nU1, Bore, Missing", others: [
      (:purchases, "Bore: B1"),
      (:sales, "S1"),
    ])

    saved.lists[source] = "{saved.list(source)}\nEID, Paddock, VID, NLIS\n{row[0].text}, Bore, {row[1].text}, {row[2].text}"
    sheet = saved.read().sheets[source]
    known = filled.filter(cell => cell.known_from <= turn_of(source))
    expect sheet.rows.last()?.id == (known.first() else filled[0]).id
    expect sheet.problems.any(it => it.message.contains("different animals"))
      == known.any(cell => cell.id != known[0].id)
  }
}

test "a retagged animal's two tags are one animal, for as long as that decision applies" {
  (this, lines) = each(("Bore: 900", 0), ("Bore: 900 101", 1))
  var saved =
    mapped("Bore: 101", this, others: [(:sales, "EID, VID\n{each("900, 101", "101, 900")}")])
  expect report.of(saved).problem_count() == 1
  saved.decisions.identities["900"] = :same_as("101")
  expect report.of(saved).problem_count() == lines
}
