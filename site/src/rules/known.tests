import ./fixtures { books, pasted, reported }
import ./herd_list

const eid_first = "EID, VID, Paddock\n982000123456781, Y1, Bore\n982000123456783, Y3, Bore"

test "musters match though their two tag columns are in different orders" {
  report = pasted(
    "VID, EID, Paddock\nY1, 982000123456781, Bore\nY2, 982000123456782, Bore",
    eid_first,
    others: [(:sales, "EID, VID\n982000123456782, Y2")],
  )

  expect books(report) == "2 + 1 - 1 = 2 + 0" and report.problem_count() == 0
  expect herd_list.lines_for(herd_list.on_books(report.animals)).map(it => it.tag)
    == ["Y1", "982000123456783"]
}

test "a row whose tags are two known animals is reported, and counts as the first" {
  report = pasted("Bore: Y1 982000123456781", eid_first)
  expect books(report) == "2 + 1 - 0 = 2 + 1" and report.absences.map(it => it.animal.id) == ["Y1"]
  expect reported(report, :this_muster) == [2] and report.problem_count() == 1
}
