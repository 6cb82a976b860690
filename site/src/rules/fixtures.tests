// Shorthand for the rules' tests.
import ./cells { PaddockNames }
import ./herd_list
import ./known { Known }
import ./layout { Fence, Layout, Square }
import ./paste { Sheet, Source }
import ./records { Decisions, Entry, Records, Roll, Transfer }
import ./report { Report }
import ./station { Station }

// Makes a list from text such as "1@Bore 2@Creek".
pub fn roll(text: Str) -> Roll {
  var entries = Roll()
  for word in text.words() {
    (tag, paddock) = word.cut('@')
    entries[tag] = Entry { tag, paddock: paddock else panic("write tag@paddock") }
  }

  entries
}

pub type TagList = Source where it != :mob_moves

// Reads a list with no list before it, on a station that has just these paddocks. It also gives the
// station's paddocks afterwards.
pub fn read_among(names: [Str], text: Str, source: Source) -> (Sheet, List<Text>) {
  var spellings = PaddockNames()
  for name in names { _ = spellings.spell(name) }
  known = Known { map: Layout {}, records: Records { year: 2026 }, decisions: Decisions {} }
  sheet = paste.read(text, source, 2026, known, edit spellings)
  (sheet, spellings.all())
}

pub fn sheet_of(text: Str, source: Source = :this_muster) -> Sheet {
  read_among([], text, source).0
}

pub fn moves_to(paddocks: [Str]) -> List<Transfer> { paddocks.map(to => Transfer { to }) }

// Two musters, of which the second covered Bore and Creek.
pub fn musters(last: Str, this: Str) -> Records {
  Records {
    year: 2026,
    opening: roll(last),
    sightings: roll(this),
    mustered: Set.of(["Bore", "Creek"]),
  }
}

// Bore, Creek and Ridge from west to east. Ridge's fence is the shorter.
fn map_of_three() -> Layout {
  var map = Layout {}
  map.paint(Square { column: 0, row: 0 }, Square { column: 0, row: 3 }, "Bore")
  map.paint(Square { column: 1, row: 0 }, Square { column: 1, row: 3 }, "Creek")
  map.paint(Square { column: 2, row: 0 }, Square { column: 2, row: 1 }, "Ridge")
  map
}

pub fn three_in_a_row() -> List<Fence> { map_of_three().fences() }

// A station with two musters and any other lists, on that map.
pub fn mapped(last: Str, this: Str, others: [(Source, Str)] = []) -> Station {
  var saved = Station { name: "Test", year: 2026, layout: map_of_three() }
  saved.lists[:last_muster] = last
  saved.lists[:this_muster] = this
  for (source, text) in others { saved.lists[source] = text }
  saved
}

// What the page makes of them.
pub fn pasted(last: Str, this: Str, others: [(Source, Str)] = []) -> Report {
  report.of(mapped(last, this, others: others))
}

pub fn download(report: Report) -> Text { herd_list.to_csv(herd_list.on_books(report.animals)) }

// Next season is either started on the page, or given the download as last season's list.
pub fn season_after(saved: Station, muster: Str = "", is_pasted: Bool = false) -> Station {
  found = report.of(saved)
  var next = herd_list.next_season(saved, found.animals) else panic("the herd list reads back")
  if is_pasted { next.lists[:last_muster] = "\u{feff}{download(found)}" }
  next.lists[:this_muster] = muster
  next
}

pub fn books(report: Report) -> Text {
  it = report.tally
  sum = "{it.opening} + {it.additions} - {it.removals} = {it.seen} + {it.missing}"
  if it.not_mustered == 0 { sum } else { "{sum}, and {it.not_mustered} not mustered" }
}

pub fn reported(report: Report, source: Source) -> List<Int> {
  report.problems_in(source).map(problem => problem.line)
}

pub fn fences(report: Report) -> List<Text> {
  report.inspections.map(it => "{it.fence.sides.title()}: {it.strays.size}")
}

pub fn paddocks(report: Report) -> List<Text> { report.paddocks.map(it => it.name) }

pub fn outcomes(report: Report) -> List<Text> {
  report.animals.map(it => "{it.id} {it.fate.name} {it.paddock()}").sorted()
}

// With so few tags and paddocks, generated lists often name the same ones.
pub type Tag = a | b | c | d | e
pub type Paddock = bore | creek | ridge

// As in "A1", since a tag needs a digit. That's its id too.
pub fn tag_of(tag: Tag) -> Text { "{tag.name.upper_ascii()}1" }

pub fn muster_of(cattle: Map<Tag, Paddock>) -> Text {
  cattle.map((tag, paddock) => "{paddock.name}: {tag.name}1").join("\n")
}

pub type Fact =
  | listed(Tag, Paddock)
  | bought(Tag, Paddock)
  | sighted(Tag, Paddock)
  | moved(Tag, Paddock)
  | sold(Tag)
  | died(Tag)
  | mustered(Paddock)
  | matched(Tag, Tag)
  | sent_home(Tag)
  | ruled(Tag, records.Verdict)

pub fn world_of(facts: [Fact]) -> (Records, Decisions) {
  var lists = Records { year: 2026 }, decisions = Decisions {}
  for fact in facts {
    match fact {
      :listed(tag, at) => lists.opening[tag.name] = Entry { tag: tag.name, paddock: at.name }
      :bought(tag, at) => lists.purchases[tag.name] = Entry { tag: tag.name, paddock: at.name }
      :sighted(tag, at) => lists.sightings[tag.name] = Entry { tag: tag.name, paddock: at.name }
      :moved(tag, to) => lists.transfers.get_or_insert(tag.name, []).push(Transfer { to: to.name })
      :sold(tag) => lists.sold.add(tag.name)
      :died(tag) => lists.dead.add(tag.name)
      :mustered(paddock) => lists.mustered.add(paddock.name)
      :matched(tag, former) => decisions.identities[tag.name] = :same_as(former.name)
      :sent_home(tag) => decisions.identities[tag.name] = :neighbours
      :ruled(tag, verdict) => decisions.verdicts[tag.name] = verdict
    }
  }

  (lists, decisions)
}
