test "a tag is one word with a digit in it, which may follow a prefix, and isn't a date or a price" {
  for cell in ["1042", "Y104", "y 104", "21/104", "982 000123456789"] { expect is_tag(cell) }
  for cell in ["", "Bore", "Bore 2", "1042 1043", "2026-03-04", "$1200", "1.5"] {
    expect not is_tag(cell)
  }
}

test "a birth year is read from a year, a date or an age" {
  for cell in ["2019", "4/3/2019", "2019-03-04", "7", "7y", "7 Yrs"] {
    expect born_of(cell, 2026) == 2019
  }

  expect born_of("Heifer calf", 2026) == 2026 and sex_of("Heifer calf") == some(:heifer)
  expect birth_year_of("19", 2026) == 2019
  for cell in ["", "red", "2027", "1042", "450", "2 notches"] { expect born_of(cell, 2026) is none }
}

test "a paddock keeps its first spelling" {
  var names = PaddockNames()
  for typed in ["NW Bore paddock", "nw bore", " NW BORE Pdk"] {
    expect names.spell(typed) == "NW Bore"
  }

  expect names.spell("Paddock") == "Paddock"
  expect names.all() == ["NW Bore", "Paddock"]
}

test "any text can be tried as a cell" (cell: Text) {
  _ = (is_tag(cell), sex_of(cell), birth_year_of(cell, 2026), day_of(cell))
}

test "a transfer's date has its day first, unless it starts with the year" {
  fifth_of_march = Int((time.Date.of(2026, 3, 5) else panic("it's a date")).day_number())
  for cell in ["5/3/2026", "5/3/26", "05/03/26", "2026-03-05", "2026-3-5"] {
    expect day_of(cell) == fifth_of_march
  }

  for cell in [
    "", "winter", "31/6/2026", "29/2/26", "3/13/2026", "5/3", "5/3/202", "26-03-05", "2026/03/05",
    "+5/3/26",
  ] {
    expect (cell, day_of(cell)) == (cell, none)
  }
}
