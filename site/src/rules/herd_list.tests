import ./example { mulga_downs }
import ./report

test "the list has each animal's latest tag, place and story" {
  var saved = Station { name: "Test", year: 2026 }
  saved.lists[:last_muster] = "1, Bore, heifer, 2023, red\n2, Bore\n3, Ridge\n4, Bore"
  saved.lists[:this_muster] = "009, Creek, cow, 2022\nno tag, Bore, calf, =red, horned"
  saved.lists[:sales] = "4"
  saved.decisions.identities["9"] = :same_as("1")
  rows = csv.rows(to_csv(on_books(report.of(saved).animals)), ',')
  expect rows.map(cells => cells.join("|")) == [
    "Tag|Paddock|Sex|Born|Markings|Status|Note",
    "no tag|Bore||2026|'=red, horned|Seen|Calf",
    "2|Bore||||Missing|",
    "'009|Creek|Cow|2023|red|Seen|Was 1. Strayed from Bore",
    "3|Ridge||||Not mustered|",
  ]
}

test "next season opens with exactly the cattle that this one closed with" {
  closing = on_books(report.of(mulga_downs).animals)
  next = report.of(next_season(mulga_downs, closing) else panic("2027 is a year"))
  expect next.problem_count() == 0 and next.tally.opening == 386
  expect next.animals.count(it => not it.entry.was_seen) == 33 + 34
  expect described(next.animals) == described(closing)
}

fn described(animals: [Animal]) -> List<Text> {
  lines_for(animals).map(it => "{it.tag} {it.paddock} {it.sex} {it.born} {it.markings}")
}

test "next season keeps the map, and none of this season's decisions" {
  var saved = mulga_downs
  saved.decisions.verdicts["Y159"] = :write_off
  saved.mustered["Bore"] = false
  next = next_season(saved, []) else panic("2027 is a year")
  expect next == Station {
    name: "Mulga Downs",
    year: 2027,
    lists: next.lists,
    layout: saved.layout,
    width: 30,
  }
}
