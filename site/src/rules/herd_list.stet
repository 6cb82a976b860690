// The updated herd list, which is also where next season starts.
import csv
import fields
import ./herd { Animal }
import ./records { Year }
import ./station { Station }
import ./strays

pub data Line {
  id: Text,
  tag: Text,
  paddock: Text,
  sex: Text,
  born: Text,
  markings: Text,
  status: Text,
  note: Text,
}

pub Line is fields.Fields

pub fn on_books(animals: [Animal]) -> List<Animal> {
  // The list is as long as the books say, and no unseen animal is left off it.
  claim result.size
    == animals.count(it => it.fate == :seen)
      + animals.count(it => it.fate == :missing)
      + animals.count(it => it.fate == :carried)
  claim every animal in animals {
    if animal.is_unseen() { result.has(animal) }
  }

  animals.filter(animal => not animal.fate.is_removal)
}

pub fn lines_for(animals: [Animal]) -> List<Line> {
  animals.map(line_for).sorted_by(line => (line.paddock.lower_ascii(), line.tag.size, line.tag[..]))
}

pub fn line_for(animal: Animal) -> Line {
  traits = animal.traits()
  Line {
    id: animal.id,
    tag: animal.tag(),
    paddock: animal.paddock(),
    sex: traits.sex?.label else "",
    born: traits.born_text(),
    markings: traits.markings,
    status: animal.fate.label,
    note: notes_on(animal).join(". "),
  }
}

fn notes_on(animal: Animal) -> List<Text> {
  var notes = List<Text>()
  if animal.origin != :opening { notes.push(animal.origin.label) }
  if animal.is_retagged() and not animal.entry.tag.is_empty() {
    notes.push("Was {animal.entry.tag}")
  }

  if animal.expected_in() != animal.entry.paddock {
    notes.push("Transferred from {animal.entry.paddock}")
  }

  if strays.is_stray(animal) { notes.push("Strayed from {animal.expected_in()}") }
  notes
}

pub fn to_csv(animals: [Animal]) -> Text {
  var sheet = csv.Writer.for_people(',', [:words], line_ending: :lf)
  sheet.write_row(["Tag", "Paddock", "Sex", "Born", "Markings", "Status", "Note"])
  for line in lines_for(animals) {
    tag: Text = if line.tag.is_empty() { "no tag" } else { line.tag }
    sheet.write_row([tag, line.paddock, line.sex, line.born, line.markings, line.status, line.note])
  }

  sheet.take_text()
}

// The map stays, and the herd list becomes last season's. Its Status column says who wasn't seen.
pub fn next_season(saved: Station, animals: [Animal]) -> Station? {
  var next = Station {
    name: saved.name,
    year: try Year.of(saved.year + 1),
    layout: saved.layout,
    width: saved.width,
  }

  next.lists[:last_muster] = to_csv(on_books(animals))
  next
}
