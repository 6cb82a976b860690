// What the manager tells the page: the lists that he pastes, and the decisions that he makes.

pub table Sex | label: Str | is_female: Bool {
  cow         | "Cow"      | true
  heifer      | "Heifer"   | true
  female      | "Female"   | true
  bull        | "Bull"     | false
  steer       | "Steer"    | false
  male        | "Male"     | false
}

pub type Year = Int where 1900 <= it <= 2200

// What can be told about an animal without its tag.
pub data Traits { sex: Sex? = none, born: Year? = none, markings: Text = "" }

pub fn Traits.born_text(self) -> Text { "{@born else return ""}" }

// As in "Cow, born 2019", which is empty if neither is known.
pub fn Traits.sex_and_age(self) -> Text {
  sex = @sex?.label else ""
  year = @born else return sex
  if sex.is_empty() { "Born {year}" } else { "{sex}, born {year}" }
}

// A herd list keeps an animal on the books though it was missed, or wasn't looked for.
pub type Status = seen | missing | not_mustered

pub const most_times_missed = 99

// How many musters running have missed an animal.
pub type TimesMissed = Int where 0 <= it <= most_times_missed

// One line of a list. The tag is empty if the animal had none. Only a sighting has `moved_to`,
// which is another paddock that it was taken to from the yards. Only a purchase has `bought_on`,
// which is its date as a count of days. Only last season's has `may_be_in`, which is other paddocks
// that a part move may have left it in, or `times_missed`.
pub data Entry {
  tag: Text,
  paddock: Text,
  traits: Traits = Traits {},
  status: Status = :seen,
  moved_to: Text? = none,
  bought_on: Int? = none,
  may_be_in: List<Text> = [],
  times_missed: TimesMissed? = none,
}

pub fn Entry.was_seen(self) -> Bool { @status == :seen }

// A list's entries by id. An id is the tag, or one that's made up for an animal that had none.
pub type Roll = Map<Text, Entry>

// `from` is where the record says that the move began, which needn't be where the books had the
// animal. `day` is its date as a count of days. One that `is_late` is a "We moved", and has no
// date.
pub data Transfer { from: Text? = none, to: Text, day: Int? = none, is_late: Bool = false }

pub type Head = Int where it >= 1

// Cattle that were walked between paddocks without their tags being read. One with no `head` took
// the whole mob. `line` is where it's listed.
pub data MobMove { line: Int, day: Int, from: Text, to: Text, head: Head? }

pub fn MobMove.is_whole(self) -> Bool { @head is none }

pub data Records {
  year: Year,
  opening: Roll = Map(),
  purchases: Roll = Map(),
  sightings: Roll = Map(),
  sold: Set<Text> = Set(),
  dead: Set<Text> = Set(),
  // Each tag's moves, as they're listed.
  transfers: Map<Text, List<Transfer>> = Map(),
  // The paddocks that were mustered this season.
  mustered: Set<Text> = Set(),
}

// Who an animal is, when it turns up with a tag that the books don't know.
pub type Identity = same_as(id: Text) | calf | missed_before | neighbours

// The first is for an animal that wasn't seen. The others are for one that was seen, though
// it's recorded as sold or dead.
pub type Verdict = write_off | left_after_muster | still_here

// A decision only applies while the lists still raise its question.
pub data Decisions { identities: Map<Text, Identity> = Map(), verdicts: Map<Text, Verdict> = Map() }
