// The updated herd list, which is also where next season starts.
import csv
import fields
import ./cells
import ./herd { Animal }
import ./may_be_in
import ./records { Entry, Status, TimesMissed, Year }
import ./station { Station }
import ./strays

pub data Line {
  id: Text,
  tag: Text,
  paddock: Text,
  sex: Text,
  born: Text,
  markings: Text,
  status: Text,
  note: Text,
  times_missed: TimesMissed?,
}

pub Line is fields.Fields

pub fn on_books(animals: [Animal]) -> List<Animal> {
  // The list has just the cattle that the books count, so no unseen animal is left off it.
  claim result == animals.filter(it => it.fate is :seen | :missing | :not_mustered)

  animals.filter(animal => not animal.fate.is_removal)
}

pub fn lines_for(animals: [Animal]) -> List<Line> {
  claim is_permutation(result, animals.map(line_for))

  animals.map(line_for).sorted_by(line => (line.paddock.lower_ascii(), line.tag.size, line.tag[..]))
}

pub fn line_for(animal: Animal) -> Line {
  claim result.id == animal.id and result.times_missed == animal.times_missed()

  traits = animal.traits()
  Line {
    id: animal.id,
    tag: animal.tag(),
    paddock: animal.left_in(),
    sex: traits.sex?.label else "",
    born: traits.born_text(),
    markings: traits.markings,
    status: animal.fate.label,
    note: may_be_in.added_to(notes_on(animal).join(". "), animal.other_paddocks()),
    times_missed: animal.times_missed(),
  }
}

fn notes_on(animal: Animal) -> List<Text> {
  var notes = List<Text>()
  if animal.origin != :opening { notes.push(animal.origin.label) }
  if animal.is_retagged() and not animal.entry.tag.is_empty() {
    notes.push("Was {animal.entry.tag}")
  }

  if animal.expected_in() != animal.entry.paddock {
    notes.push("Transferred from {animal.entry.paddock}")
  }

  if strays.is_stray(animal) { notes.push("Strayed from {animal.expected_in()}") }
  if animal.left_in() != animal.paddock() { notes.push("Mustered in {animal.paddock()}") }
  notes
}

pub fn to_csv(animals: [Animal]) -> Text {
  var sheet = csv.Writer.for_people(',', [:words], line_ending: :lf)
  sheet.write_row(["Tag", "Paddock", "Sex", "Born", "Markings", "Status", "Note", "Times missed"])
  for line in lines_for(animals) {
    tag: Text = if line.tag.is_empty() { "no tag" } else { line.tag }
    count = line.times_missed.map(times => "{times}") else ""
    sheet.write_row([
      tag,
      line.paddock,
      line.sex,
      line.born,
      line.markings,
      line.status,
      line.note,
      count,
    ])
  }

  sheet.take_text()
}

// The map stays, and the herd list becomes last season's. Its Status column says who wasn't seen.
// Returns none if the list wouldn't read back as the same cattle.
pub fn next_season(saved: Station, animals: [Animal]) -> Station? {
  claim if result is some(next) {
    is_permutation(
      next.read().records.opening.values().map(as_listed),
      animals.filter(it => it.fate is :seen | :missing | :not_mustered).map(as_closed),
    )
  }

  // Nothing else comes along that could take an animal off the books, or make it missing.
  claim if result is some(next) {
    next.year == saved.year + 1
      and next.layout == saved.layout
      and every source, _ in next.lists { source == :last_muster }
      and next.decisions.verdicts.is_empty()
      and next.decisions.identities.is_empty()
      and next.mustered.is_empty()
      and next.late_transfers.is_empty()
  }

  var next = Station {
    name: saved.name,
    year: try Year.of(saved.year + 1),
    layout: saved.layout,
    width: saved.width,
  }

  closing = on_books(animals)
  next.lists[:last_muster] = to_csv(closing)
  opening = next.read().records.opening.values()
  if opening.map(as_listed).sorted() == closing.map(as_closed).sorted() { next } else { none }
}

// A tag, its paddock in any spelling, its status as a number, where else it may be and its times
// missed, so that these can be sorted.
type Standing = (Text, Text, Int, List<Text>, Int)

const no_count = -1

fn as_listed(entry: Entry) -> Standing {
  (
    entry.tag,
    cells.key_of(entry.paddock),
    Int(entry.status),
    entry.may_be_in.map(name => cells.key_of(name)),
    entry.times_missed else no_count,
  )
}

fn as_closed(animal: Animal) -> Standing {
  status: Status = match animal.fate {
    :seen => :seen
    :not_mustered => :not_mustered
    else => :missing
  }

  (
    animal.tag(),
    cells.key_of(animal.left_in()),
    Int(status),
    animal.other_paddocks().map(name => cells.key_of(name)),
    animal.times_missed() else no_count,
  )
}
