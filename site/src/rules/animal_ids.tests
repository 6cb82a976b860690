import ./fixtures { sheet_of }

test "spellings of one tag share an id, and different tags don't" {
  expect ["y104", "Y 104", "Y-104"].map(of_tag) == ["Y104", "Y104", "Y104"]
  expect of_tag("0042") == of_tag("42")
  expect of_tag("1-23") != of_tag("12-3")
  expect of_tag("99999999999999999999999") == "99999999999999999999999"
}

test "no tag's id is taken for an untagged animal's, whatever its text" (cell: Text) {
  for tag in [cell, "Y {cell}", "2026 {cell}"] { expect year_and_id_of(of_tag(tag), 2026) is none }
}

test "untagged animals are told apart, and keep their ids when the list grows" {
  ids = sheet_of("Bore:\nno tag, cow, red\nNT, cow, red").rows.map(row => row.id)
  later = sheet_of("Bore:\n7\n-, bull\nno tag, cow, red\nNT, cow, red").rows.map(row => row.id)
  expect ids[0] != ids[1] and later[2..] == ids
}

test "an untagged animal's id has just the text that stations have saved" {
  rows = sheet_of("Ten Mile:\nno tag, cow, 7y, red, bob tail\nno tag\nno tag").rows
  expect rows.map(row => row.id) == [
    "this_muster Ten Mile cow 2019 red, bob tail #1",
    "this_muster Ten Mile  0  #1",
    "this_muster Ten Mile  0  #2",
  ]

  id = rows[0].id
  expect waiting(2025, id) == "2025 this_muster Ten Mile cow 2019 red, bob tail #1"
  expect year_and_id_of(id, 2026) == some((2026, id))
  expect year_and_id_of(waiting(2025, id), 2026) == some((2025, id))
}
