// The ids by which the lists and the manager's decisions name an animal. They have three forms:
//
//     Y104                                     a tag
//     last_muster Bore cow 2011 red #1         an untagged animal
//     2026 last_muster Bore cow 2011 red #1    the same, in a decision that's waiting for its line
//
// Stations and backups save each decision under its id, so the exact text of all three is a saved
// format, down to the spaces and the names of the lists and the sexes. If any of it changed, those
// decisions would lapse without a word.
//
// The first word tells the forms apart. So a tag's id must never have a space, and an untagged
// animal's must never start with a number.
import ./cells
import ./paste { Source }
import ./records { Entry, Traits, Year }

// The spellings of a tag share an id, even after a spreadsheet has dropped its leading zeros. Its
// spaces have to come out, or `year_and_id_of` would take it for an untagged animal's.
pub fn of_tag(tag: Str) -> Text {
  id = tag.upper_ascii().replace(" ", "")
  if cells.is_number(id) { return "{id.to_int() else return id}" }
  if id.bytes.first() is some('A'..='Z') { id.replace("-", "") } else { id }
}

// How many untagged cattle of each description a list has had so far.
pub type Lookalikes = Map<Text, Int>

// The id comes from the description and not the line, so that a decision about the animal stays
// with it when other lines are added or removed. new_year.stet follows it to another year.
pub fn of_untagged(entry: Entry, source: Source, edit so_far: Lookalikes) -> Text {
  Traits { sex, born, markings } = entry.traits
  looks = "{source.name} {entry.paddock} {sex?.name else ""} {born else 0} {markings}"
  edit count = so_far.get_or_insert(looks, 0)
  count += 1
  "{looks} #{count}"
}

// `id` is the untagged animal's in `year`. No animal has the result for its id, so a decision
// that's kept under it applies to none.
pub fn waiting(year: Year, id: Str) -> Text { "{year} {id}" }

// The year that an untagged animal's id belongs to, and what it was then. It's none for a tag's.
pub fn year_and_id_of(id: Str, this_year: Year) -> (Year, Text)? {
  (first, some(rest)) = id.cut(' ') else return none
  if first.to_int() is some(number) and Year.of(number) is some(year) {
    (year, rest)
  } else {
    (this_year, id)
  }
}
