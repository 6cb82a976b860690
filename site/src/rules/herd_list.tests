import ./example { mulga_downs }
import ./fixtures { Paddock, Tag, mapped, muster_of, season_after }
import ./report

test "the list has each animal's latest tag, place and story" {
  var saved = Station { name: "Test", year: 2026 }
  saved.lists[:last_muster] = "1, Bore, heifer, 2023, red\n2, Bore\n3, Ridge\n4, Bore"
  saved.lists[:this_muster] = "009, Creek, cow, 2022\nno tag, Bore, calf, =red, horned"
  saved.lists[:sales] = "4"
  saved.decisions.identities["9"] = :same_as("1")
  rows = csv.rows(to_csv(on_books(report.of(saved).animals)), ',')
  expect rows.map(cells => cells.join("|")) == [
    "Tag|Paddock|Sex|Born|Markings|Status|Note|Times missed",
    "no tag|Bore||2026|'=red, horned|Seen|Calf|0",
    "2|Bore||||Missing||1",
    "'009|Creek|Cow|2023|red|Seen|Was 1. Strayed from Bore|0",
    "3|Ridge||||Not mustered||0",
  ]
}

test "next season opens with exactly the cattle that this one closed with" {
  closing = on_books(report.of(mulga_downs).animals)
  next = report.of(next_season(mulga_downs, closing) else panic("2027 is a year"))
  expect next.problem_count() == 0 and next.tally.opening == 386
  expect next.animals.count(it => not it.entry.was_seen()) == 33 + 34
  expect described(next.animals) == described(closing)
}

fn described(animals: [Animal]) -> List<Text> {
  lines_for(animals).map(it => "{it.tag} {it.paddock} {it.sex} {it.born} {it.markings}")
}

test "next season keeps the map, and none of this season's decisions" {
  var saved = mulga_downs
  saved.decisions.verdicts["Y159"] = :write_off
  saved.mustered["Bore"] = false
  next = next_season(saved, []) else panic("2027 is a year")
  expect next == Station {
    name: "Mulga Downs",
    year: 2027,
    lists: next.lists,
    layout: saved.layout,
    width: 30,
  }
}

const odd_tags: List<Text> = [
  "no tag", "007", "Y 104", "1E5", "3-4", "-5", "982 000123456789", "5y", "No 3",
]

const odd_words: List<Text> = "Bore|12 Mile|Horse Paddock paddock| 'Roo Flat|''Roo|Dam, north|Dam; south|Dam\tWest|The \"Gums\"|=Yards|-|red, -horned|red;@yards|NLIS|Total Creek|Missing|Lot: 7|Ñandú".split(
  '|'
)
  .list()
  .map(word => "{word}")

fn quoted(text: Str) -> Text { "\"{text.replace("\"", "\"\"")}\"" }

// The herd of one season, and what the next one opens with.
fn carried_over(muster: Str) -> (List<Text>, List<Text>) {
  var saved = Station { name: "Test", year: 2026 }
  saved.lists[:this_muster] = muster
  closing = report.of(saved).animals
  next = report.of(next_season(saved, closing) else panic("2027 is a year"))
  expect next.problem_count() == 0
  (described(closing), described(next.animals))
}

test "an animal reaches next season as it was, however odd its tag, paddock or markings" {
  for tag in odd_tags {
    for word in odd_words {
      for place in ["{quoted(word)}\tred", "Bore\t{quoted(word)}"] {
        (closing, opening) =
          carried_over("Born\tTag\tPaddock\tMarks\n2020\t{tag}\t{place}\n2021\t2\tRidge")
        expect closing.size == 2 and opening == closing
      }
    }
  }
}

type Scrap =
  | word
  | suffix
  | space
  | tab
  | comma
  | semicolon
  | colon
  | quote
  | apostrophe
  | dash
  | equals

fn text_of(scraps: [Scrap]) -> Text {
  scraps
    .map(it => ["Roo", " paddock", " ", "\t", ",", ";", ":", "\"", "'", "-", "="][Int(it)])
    .join("")
}

test "whatever a paddock and markings are made of, they reach next season unchanged" (
  paddock: List<Scrap>,
  markings: List<Scrap>,
) {
  (closing, opening) = carried_over(
    "Tag\tPaddock\tMarks\nBore:\n1\t{quoted(text_of(paddock))}\t{quoted(text_of(markings))}"
  )
  expect closing.size == 1 and opening == closing
}

test "a tag that next season would take for a total is left out of this one" {
  expect carried_over("Paddock, Tag\nBore, Total-1\nBore, 2") == (["2 Bore   "], ["2 Bore   "])
}

test "next season isn't started from a list that would lose an animal" {
  herd = report.of(mulga_downs).animals
  expect next_season(mulga_downs, herd + [herd[0]]) is none
}

test "a paddock that wasn't mustered isn't held against that muster, or its cattle, next season" {
  var saved = mapped("Bore: 20\nRidge: 1 2 3 4 5 6 7", "Bore: 20\nRidge: 1")
  saved.set_mustered("Ridge", false)
  later = report.of(season_after(saved, muster: "Bore: 20\nRidge: 1 2 3 4 5 6"))
  expect later.last_muster.percent() == 100
  expect later.absences.map(it => it.reason) == [:missed]
}

test "next season only judges this muster where it was held, and only doubts the cattle it missed" (
  last: Map<Tag, Paddock>,
  this: Map<Tag, Paddock>,
  following: Map<Tag, Paddock>,
  unticked: Paddock,
) {
  var saved = mapped(muster_of(last), muster_of(this))
  saved.set_mustered(unticked.name, false)
  first = report.of(saved)
  later = report.of(season_after(saved, muster: muster_of(following)))
  for at, paddock in first.paddocks {
    if paddock.tally.not_mustered > 0 { expect later.paddocks[at].last_muster.sample == 0 }
  }

  for absence in later.absences {
    was_missing = first.absences.any(it => it.animal.id == absence.animal.id)
    expect (absence.reason == :unseen_twice) == was_missing
  }
}

// The dam isn't on the map, so it's only a paddock if a muster has cattle in it.
type Place = bore | creek | dam

test "next season opens with each animal where it was left, and finding it there blames no fence" (
  last: Map<Tag, Place>,
  this: Map<Tag, (Place, Place?)>,
) {
  rows = this.map((tag, places) => "{tag.name}1, {places.0.name}, {places.1?.name else ""}")
  saved = mapped(
    last.map((tag, place) => "{place.name}: {tag.name}1").join("\n"),
    "Tag, Paddock, Moved to\n{rows.join("\n")}",
  )

  has_dam = last.values().has(:dam) or this.any((_, places) => places.0 == :dam)
  var left_in = copy last, refused = 0
  for tag, places in this {
    to = places.1 else places.0
    is_refused = to == :dam and not has_dam
    left_in[tag] = if is_refused { places.0 } else { to }
    if is_refused { refused += 1 }
  }

  first = report.of(saved)
  wanted = left_in.map((tag, place) => "{place.name}: {tag.name}1").sorted()
  later = report.of(season_after(saved, muster: wanted.join("\n")))
  expect later.animals.map(it => "{it.entry.paddock}: {it.id}".lower_ascii()).sorted() == wanted
  expect later.inspections == [] and later.far_strays == []
  expect first.problem_count() == refused
  for line in lines_for(first.animals) {
    tag = Tag.from_name(line.tag[..1].lower_ascii()) else panic("it's one of the tags")
    (found, _) = this.get(tag) else continue
    expect line.note.lower_ascii().ends_with("mustered in {found.name}") == (left_in[tag] != found)
  }
}
