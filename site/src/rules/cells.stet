// Reads one cell of a pasted list, however the person in the yards happened to write it.
import csv
import time
import unicode
import ./records { Sex, Status, TimesMissed, Year }

const no_tag_words: List<Text> = ["no tag", "notag", "nt", "untagged", "lost tag"]

// These may stand for a tag, or may mean that there was no animal.
const blanks: List<Text> = ["lost", "none", "-", "?"]

const age_units: List<Text> = ["", "y", "yo", "yr", "yrs", "year", "years", "years old"]
pub const oldest_age = 30
const digits = ascii_set("0123456789")
const tag_characters = ascii_set_where(c => c is '0'..='9' | 'A'..='Z' | 'a'..='z' | '-' | '/')

// Takes out the apostrophes that keep a spreadsheet from changing a cell, and any tab, which would
// split the cell once it's in the herd list.
pub fn tidy(cell: Str) -> Text {
  if not cell.has('\t') and not cell.has('\'') { return unicode.trim(cell) }
  without_apostrophes(csv.unescape_formula(cell.replace("\t", " ")))
}

fn without_apostrophes(text: Str) -> Str {
  var rest = unicode.trim(text)
  while rest.strip_prefix("'") is some(shorter) { rest = unicode.trim(shorter) }
  rest
}

pub fn says_no_tag(cell: Str) -> Bool { no_tag_words.has(cell.lower_ascii()) }

pub fn means_no_tag(cell: Str) -> Bool { says_no_tag(cell) or blanks.has(cell.lower_ascii()) }

const punctuation = ascii_set(" :;,.-")

// The "calf" in "no tag calf" or "Untagged: calf". It's none for those words by themselves.
pub fn after_no_tag(cell: Str) -> Text? {
  if is_tag(cell) or says_no_tag(cell) { return none }
  text = cell.words().list().join(" ")
  start = try ["no tag", "untagged"].first_where(words => text.lower_ascii().starts_with(words))
  rest = try text.strip_prefix(text.first_bytes(start.size))
  if rest.chars.first() is some(c) and (unicode.is_letter(c) or c.is_digit()) { return none }
  description = rest[rest.bytes.skip(0, punctuation)..]
  description.strip_suffix(":") else description
}

pub fn status_of(cell: Str) -> Status {
  match cell.lower_ascii() {
    "missing" | "missed" | "not seen" | "unseen" | "not found" | "absent" => :missing
    "not mustered" => :not_mustered
    else => :seen
  }
}

// Reads a Seen column, in which a blank is a no.
pub fn yes_or_no(cell: Str) -> Bool? {
  match cell.lower_ascii() {
    "y" | "yes" | "1" | "true" => true
    "n" | "no" | "0" | "false" | "" => false
    else => none
  }
}

pub fn times_missed_of(cell: Str) -> TimesMissed? { TimesMissed.of(try cell.parse_digits(10)) }

// Such an animal may have left before the muster, or after it.
pub fn means_gone(cell: Str) -> Bool { cell.lower_ascii() is "sold" | "dead" | "died" }

pub fn casts_doubt_on_sighting(cell: Str) -> Bool { status_of(cell) != :seen or means_gone(cell) }

pub fn has_digit(cell: Str) -> Bool { cell.bytes.any(c => digits.has(c)) }

// A tag is one word with a digit in it. It may follow a short prefix, as in "Y 104", and an
// electronic one may have a space after its maker's code. Two dashes or slashes make it a date.
pub fn is_tag(cell: Str) -> Bool {
  if cell.cut(' ') is (prefix, some(rest)) {
    is_lettered = prefix.size <= 2 and prefix.bytes.all(c => c is 'A'..='Z' | 'a'..='z')
    return is_electronic(cell) or (is_lettered and is_number(rest))
  }

  has_digit(cell)
    and cell.bytes.all(c => tag_characters.has(c))
    and cell.bytes.count(c => c is '-' | '/') <= 1
}

pub fn is_electronic(cell: Str) -> Bool {
  (code, some(rest)) = cell.cut(' ') else return false
  code.size == 3 and rest.size == 12 and is_number(code) and is_number(rest)
}

// "12Y" and "7/2021" have the looks of an age, but are tags beside others of their kind.
pub fn is_series(tags: [Text]) -> Bool {
  tags.size > 1
    and (tags.all(tag => tag.lower_ascii().ends_with("y")) or tags.all(has_a_year))
    and tags.all(is_tag)
}

// A plain number such as 2005 is only a number.
fn has_a_year(tag: Text) -> Bool { not is_number(tag) and parts_of(tag).any(is_any_year) }

// "2019-002" isn't a date, as "2019-02" and "2019/2020" are.
pub fn is_serial(cell: Str) -> Bool {
  parts = parts_of(cell)
  parts.size > 1 and parts.any(part => part.size > 2 and not is_any_year(part))
}

fn parts_of(cell: Str) -> List<Text> {
  cell.replace("/", "-").split('-').list().map(part => "{part}")
}

fn is_any_year(part: Text) -> Bool {
  part.size == 4 and Year.of(part.parse_digits(10) else 0) is not none
}

// Whether two tags could be from one batch, as Y101 and Y102 could.
pub fn are_alike(one: Str, other: Str) -> Bool {
  is_series([one, other]) or (is_tag(one) and is_tag(other) and lettering(one) == lettering(other))
}

fn lettering(tag: Str) -> List<u8> { tag.upper_ascii().bytes.filter(c => not digits.has(c)) }

pub fn is_number(cell: Str) -> Bool { not cell.is_empty() and cell.bytes.all(c => digits.has(c)) }

pub fn sex_of(cell: Str) -> Sex? {
  word = cell.lower_ascii()
  match word.strip_suffix(" calf") else word {
    "cow" | "c" => :cow
    "heifer" | "h" | "hfr" => :heifer
    "female" | "f" => :female
    "bull" | "b" | "mickey" => :bull
    "steer" | "s" | "str" | "bullock" => :steer
    "male" | "m" => :male
    else => none
  }
}

pub fn is_class_of_cattle(cell: Str) -> Bool {
  cell.lower_ascii() is "cows" | "heifers" | "bulls" | "steers" | "bullocks" | "calves"
}

// "Bull calf" is a calf, and "in calf" is not.
pub fn means_calf(cell: Str) -> Bool {
  word = cell.lower_ascii()
  word == "calf" or (word.ends_with(" calf") and sex_of(word) is not none)
}

// Reads a year, a date or an age, for a list that was made in `year`.
pub fn born_of(cell: Str, year: Int) -> Year? {
  word = cell.lower_ascii()
  if means_calf(word) { return Year.of(year) }
  if age_of(word) is some(age) { return Year.of(year - age) }

  parts = parts_of(word)
  if not parts.all(part => is_number(part)) { return none }
  born = try (try parts.first_where(part => part.size == 4)).to_int()
  if year - oldest_age <= born <= year { Year.of(born) } else { none }
}

// In a column of birth years, 19 means 2019 and not nineteen years old.
pub fn birth_year_of(cell: Str, year: Int) -> Year? {
  born_of(if cell.size == 2 and is_number(cell) { "20{cell}" } else { cell }, year)
}

// Whether a cell gives this year, or a date in it. "Calf" and an age of 0 don't.
pub fn is_year(cell: Str, year: Int) -> Bool {
  is_an_age = means_calf(cell) or age_of(cell.lower_ascii()) == 0
  birth_year_of(cell, year) is some(born) and born == year and not is_an_age
}

// Reads 5/3/2026, 5/3/26 or 2026-03-05, which are all in March, as a count of days.
pub fn day_of(cell: Str) -> Int? {
  parts = if cell.has('/') { cell.split('/').list() } else { cell.split('-').list().reversed() }
  [day, month, year] = parts else return none
  is_short = year.size == 2 and cell.has('/')
  if year.size != 4 and not is_short { return none }
  date = try time.Date.of(
    (try year.parse_digits(10)) + if is_short { 2000 } else { 0 },
    try month.parse_digits(10),
    try day.parse_digits(10),
  )

  Int(date.day_number())
}

fn age_of(word: Str) -> Int? {
  end = word.bytes.skip(0, digits)
  age = try word[..end].to_int()
  if age <= oldest_age and age_units.has(word[end..].trim()) { age } else { none }
}

// Gives every spelling of a paddock's name the form in which it was first met, so that "Bore",
// "bore" and "Bore paddock" are one place.
pub type PaddockNames { spellings: Map<Text, Text> = Map() }

pub fn PaddockNames.new() -> PaddockNames { PaddockNames {} }

pub fn PaddockNames.spell(edit self, typed: Str) -> Text {
  @spellings.get_or_insert(key_of(typed), without_suffix(typed))
}

pub fn PaddockNames.has(self, typed: Str) -> Bool { @find(typed) is not none }

pub fn PaddockNames.find(self, typed: Str) -> Text? { @spellings.get(key_of(typed)) }

// The longest name counts, and it may have "paddock" after it. It's 0 if they start with none.
pub fn PaddockNames.words_in_name_at_start(self, words: [Text]) -> Int {
  claim 0 <= result <= words.size

  longest = @all().map(name => name.words().list().size).max() else return 0
  for count in reverse 1..=min(longest + 1, words.size) {
    if @has(words[..count].join(" ")) { return count }
  }

  0
}

pub fn PaddockNames.count(self) -> Int { @spellings.size }

pub fn PaddockNames.all(self) -> List<Text> { @spellings.values() }

pub fn is_same_paddock(one: Str, other: Str) -> Bool { key_of(one) == key_of(other) }

pub fn key_of(typed: Str) -> Text { unicode.name_key(without_suffix(without_apostrophes(typed))) }

fn without_suffix(typed: Str) -> Str {
  var name = unicode.trim(typed)
  while name.cut_last(' ') is (start, some(last)) and last.lower_ascii() is "paddock" | "pdk" {
    name = unicode.trim(start)
  }

  name
}
