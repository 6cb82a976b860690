// Reconciles the two musters: who each animal is, how it came onto the books and what became of it.
import ./records { Decisions, Entry, Records, TimesMissed, Traits, Transfer, most_times_missed }
import ./transfers

// An `unidentified` animal stands as an addition until the manager says who it is. One that
// `was_on_books` before this muster was expected somewhere, so it can be transferred, stray or be
// missed. Any other is a newcomer, which enters the books where it was found.
pub table Origin | label: Str              | was_on_books: Bool {
  opening        | "On last season's list" | true
  bought         | "Bought"                | true
  calf           | "Calf"                  | false
  missed_before  | "Missed last season"    | false
  neighbours     | "A neighbour's"         | false
  unidentified   | "Not yet identified"    | false
}

// The claims use this in place of `was_on_books`, so that a slip in the table can't change them
// too.
pub spec fn is_listed_or_bought(origin: Origin) -> Bool { origin is :opening | :bought }

// A `not_mustered` animal belongs in a paddock that wasn't mustered, so nobody has looked for it.
pub table Fate | label: Str     | is_removal: Bool {
  seen         | "Seen"         | false
  missing      | "Missing"      | false
  not_mustered | "Not mustered" | false
  sold         | "Sold"         | true
  died         | "Died"         | true
  written_off  | "Written off"  | true
  returned     | "Sent home"    | true
}

// An animal's first entry in the lists, and its sighting at this muster. `latest_id` is the id that
// it was sighted under, which differs from its own if it was retagged.
data Account { origin: Origin, entry: Entry, latest_id: Text, sighting: Entry? = none }

// What the mob moves mean for one animal, which droving.stet fills in.
pub data Droving {
  // Where they leave it, if they move it after its own last transfer.
  to: Text? = none,
  // Whether it was found at either end of a whole mob's move that took it.
  is_found_on_trail: Bool = false,
  // Whether it's a stray only because more turned up than the part moves took.
  is_guess: Bool = false,
  // Everywhere that it may be if it's unseen, in alphabetical order.
  may_be_in: List<Text> = [],
}

pub data Animal {
  key id: Text,
  origin: Origin,
  entry: Entry,
  latest_id: Text,
  sighting: Entry?,
  transfers: List<Transfer>,
  fate: Fate,
  droving: Droving = Droving {},
}

// Where the books put the animal, once its recorded transfers and the mob moves are followed.
pub fn Animal.expected_in(self) -> Str {
  claim if @droving.to is some(to) { result == to }
  claim if @droving.to is none {
    result
      == if @transfers.is_empty() { @entry.paddock } else { @transfers[@transfers.size - 1].to }
  }

  @droving.to else @transfers.last()?.to else @entry.paddock
}

// Where it was found, or else where it should be.
pub fn Animal.paddock(self) -> Str {
  claim if @sighting is some(found) { result == found.paddock }
  claim if @sighting is none { result == @expected_in() }

  if @sighting is some(found) { found.paddock } else { @expected_in() }
}

// Where this season leaves it. The books and the fences don't follow a move from the yards.
pub fn Animal.left_in(self) -> Str {
  if @sighting is some(found) and found.moved_to is some(to) { to } else { @paddock() }
}

pub fn Animal.tag(self) -> Str {
  if @sighting is some(found) { found.tag } else { @entry.tag }
}

pub fn Animal.is_retagged(self) -> Bool { @latest_id != @id }

pub fn Animal.is_unseen(self) -> Bool { @fate is :missing | :not_mustered }

// Where else an unseen animal may be.
pub fn Animal.other_paddocks(self) -> List<Text> {
  @droving.may_be_in.filter(paddock => paddock != @expected_in())
}

// The count that it started the season with.
fn Animal.times_missed_before(self) -> TimesMissed {
  if @origin != :opening { return 0 }
  @entry.times_missed else if @entry.status == :missing { 1 } else { 0 }
}

// Nobody looked for an animal in a paddock that wasn't mustered, so it wasn't missed.
pub fn Animal.times_missed(self) -> TimesMissed? {
  claim (result is none) == @fate.is_removal
  claim if @fate == :seen { result == 0 }
  claim if @is_unseen() and result is some(count) {
    count == min(starting_count(self) + (if @fate == :missing { 1 } else { 0 }), 99)
  }

  match @fate {
    :seen => 0
    :missing => min(@times_missed_before() + 1, most_times_missed)
    :not_mustered => @times_missed_before()
    :sold | :died | :written_off | :returned => none
  }
}

// Only last season's list gives a count, which beats its Status.
pub spec fn starting_count(animal: Animal) -> Int {
  match (animal.origin, animal.entry.times_missed, animal.entry.status) {
    (:opening, some(given), _) => given
    (:opening, none, :missing) => 1
    else => 0
  }
}

// The latest description, except that a birth year on the books beats one guessed in the yards.
pub fn Animal.traits(self) -> Traits {
  before = @entry.traits
  now = @sighting?.traits else return before
  Traits {
    sex: if now.sex is none { before.sex } else { now.sex },
    born: if before.born is none { now.born } else { before.born },
    markings: if now.markings.is_empty() { before.markings } else { now.markings },
  }
}

pub fn reconcile(records: Records, decisions: Decisions) -> List<Animal> {
  // Every animal on last season's list is counted once, and so is every one that was yarded.
  claim result.count(animal => animal.origin == :opening) == records.opening.size
  claim result.count(animal => animal.sighting is not none) == records.sightings.size
  claim every id, _ in records.opening {
    any animal in result { animal.id == id }
  }

  claim every id, _ in records.purchases {
    any animal in result { animal.id == id }
  }

  // No animal is there twice, or is made up.
  claim every later in 0..result.size {
    every earlier in 0..later { result[earlier].id != result[later].id }
  }

  claim every animal in result {
    is_as_listed(animal.id, animal.origin, animal.entry, records)
  }

  claim every animal in result { animal.sighting == records.sightings.get(animal.latest_id) }

  // An animal whose tag was read at this muster is never taken to be unseen, or to be another.
  claim every animal in result {
    if records.sightings.has(animal.id) { animal.sighting == records.sightings.get(animal.id) }
  }

  claim every animal in result {
    if animal.is_retagged() {
      decisions.identities.get(animal.latest_id) == some(:same_as(animal.id))
    }
  }

  claim every animal in result { animal.droving == Droving {} }
  claim every animal in result { has_a_fair_fate(animal, records, decisions) }
  claim every animal in result {
    if animal.is_unseen() {
      not records.sold.has(animal.id) and not records.dead.has(animal.id)
    }
  }

  claim every animal in result { has_its_transfers(animal, records) }
  claim every animal in result { has_only_its_transfers(animal, records) }
  claim every animal in result { leaves_when_it_should(animal, records, decisions) }

  var accounts = open_accounts(records)
  enter_sightings(edit accounts, records, decisions)
  accounts.map((id, account) => close_account(id, account, records, decisions))
}

// An animal's entry is its line in the first list that has it.
spec fn is_as_listed(id: Str, origin: Origin, entry: Entry, records: Records) -> Bool {
  if records.opening.has(id) {
    return origin == :opening and records.opening.get(id) == entry
  }

  if records.purchases.has(id) {
    return origin == :bought and records.purchases.get(id) == entry
  }

  not is_listed_or_bought(origin) and records.sightings.get(id) == entry
}

// Nothing leaves the books without a record or the manager's word, and nothing is missing from a
// paddock that wasn't mustered.
spec fn has_a_fair_fate(animal: Animal, records: Records, decisions: Decisions) -> Bool {
  is_unseen = animal.sighting is none
  match animal.fate {
    :seen => not is_unseen
    :missing => is_unseen and records.mustered.has(animal.paddock())
    :not_mustered => is_unseen and not records.mustered.has(animal.paddock())
    :sold => records.sold.has(animal.id) or records.sold.has(animal.latest_id)
    :died => records.dead.has(animal.id) or records.dead.has(animal.latest_id)
    :written_off => is_unseen and decisions.verdicts.get(animal.id) == some(:write_off)
    :returned => not is_unseen and decisions.identities.get(animal.id) == some(:neighbours)
  }
}

// A record or a write-off takes an unseen animal off the books. One that was seen stays on them
// until the manager says otherwise.
spec fn leaves_when_it_should(animal: Animal, records: Records, decisions: Decisions) -> Bool {
  is_sold = records.sold.has(animal.id) or records.sold.has(animal.latest_id)
  is_dead = records.dead.has(animal.id) or records.dead.has(animal.latest_id)
  verdict = decisions.verdicts.get(animal.id)
  is_seen = animal.sighting is not none
  if animal.origin == :neighbours { return animal.fate == :returned }
  if is_seen and verdict != some(:left_after_muster) { return animal.fate == :seen }
  if is_sold { return animal.fate == :sold }
  if is_dead { return animal.fate == :died }
  if is_seen { return animal.fate == :seen }
  (animal.fate == :written_off) == (verdict == some(:write_off))
}

// Where dates don't decide, they're in the order listed, with those under its old tag first.
pub spec fn has_only_its_transfers(animal: Animal, records: Records) -> Bool {
  if not is_listed_or_bought(animal.origin) { return animal.transfers.is_empty() }
  under_old_tag = records.transfers.get(animal.id) else []
  under_new_tag = records.transfers.get(animal.latest_id) else []
  if animal.latest_id == animal.id {
    transfers.is_in_order(animal.transfers, under_old_tag)
  } else {
    transfers.is_in_order(animal.transfers, under_old_tag + under_new_tag)
  }
}

// No transfer of an animal on the books is overlooked, whichever of its tags it's recorded under.
pub spec fn has_its_transfers(animal: Animal, records: Records) -> Bool {
  not is_listed_or_bought(animal.origin) or every id in [animal.id, animal.latest_id] {
    if records.transfers.get(id) is some(moves) {
      every move in moves { animal.transfers.has(move) }
    }
  }
}

// Opens an account for each animal that was on the books before this muster.
fn open_accounts(records: Records) -> Map<Text, Account> {
  claim result.values().count(is_opening) == records.opening.size
  claim every id, _ in records.opening { result.has(id) }
  claim every id, _ in records.purchases { result.has(id) }
  claim every id, account in result { is_as_listed(id, account.origin, account.entry, records) }
  claim every id, account in result { is_fresh(id, account) }

  var accounts = Map<Text, Account>()
  for id, entry in records.opening {
    invariant accounts.values().count(is_opening) == records.opening.size - _rest.size()
    invariant every done, _ in accounts { not _rest.has(done) }

    accounts[id] = Account { origin: :opening, entry, latest_id: id }
  }

  for id, entry in records.purchases {
    if not accounts.has(id) {
      accounts[id] = Account { origin: :bought, entry, latest_id: id }
    }
  }

  accounts
}

spec fn is_opening(account: Account) -> Bool { account.origin == :opening }
spec fn is_sighted(account: Account) -> Bool { account.sighting is not none }

spec fn is_fresh(id: Str, account: Account) -> Bool {
  account.latest_id == id and account.sighting is none and is_listed_or_bought(account.origin)
}

// An account is only retagged, or taken for a neighbour's, on the manager's word.
spec fn follows_decisions(id: Str, account: Account, decisions: Decisions) -> Bool {
  identity = decisions.identities.get(account.latest_id)
  (account.latest_id == id or identity == some(:same_as(id)))
    and (account.origin != :neighbours
      or (account.latest_id == id and is_sighted(account) and identity == some(:neighbours)))
}

fn enter_sightings(edit accounts: Map<Text, Account>, records: Records, decisions: Decisions) {
  proved require every id, account in accounts { is_fresh(id, account) }
  proved require every id, _ in records.opening { accounts.has(id) }
  proved require every id, _ in records.purchases { accounts.has(id) }
  proved require every id, account in accounts {
    is_as_listed(id, account.origin, account.entry, records)
  }

  claim every id, account in accounts { is_as_listed(id, account.origin, account.entry, records) }
  claim every _, account in accounts {
    account.sighting == records.sightings.get(account.latest_id)
  }

  claim accounts.values().count(is_opening) == (old accounts).values().count(is_opening)
  claim accounts.values().count(is_sighted) == records.sightings.size
  claim every id, _ in old accounts { accounts.has(id) }
  claim every id, account in accounts { follows_decisions(id, account, decisions) }
  claim every id, account in accounts {
    if records.sightings.has(id) { account.sighting == records.sightings.get(id) }
  }

  for id, entry in records.sightings {
    invariant every other, _ in old accounts { accounts.has(other) }
    invariant every other, account in accounts {
      is_as_listed(other, account.origin, account.entry, records)
    }

    invariant every other, account in accounts {
      if account.latest_id != other {
        account.sighting is not none
          and account.sighting == records.sightings.get(account.latest_id)
      }
    }

    invariant every other, account in accounts {
      if account.latest_id == other and not records.sightings.has(other) {
        account.sighting is none
      }
    }

    invariant accounts.values().count(is_opening) == (old accounts).values().count(is_opening)
    invariant accounts.values().count(is_sighted) + _rest.size() == records.sightings.size
    invariant every other, account in accounts {
      if records.sightings.has(other) {
        account.sighting == if _rest.has(other) { none } else { records.sightings.get(other) }
      }
    }

    owner = if accounts.has(id) { id } else { former_id(id, accounts, records, decisions) else id }
    if edit accounts.get(owner) is some(account) {
      (account.latest_id, account.sighting) = (id, entry)
    } else {
      origin = origin_of_newcomer(id, entry, records, decisions)
      accounts[id] = Account { origin, entry, latest_id: id, sighting: entry }
    }
  }
}

// The animal that the manager says this one is, unless that one has been sighted in its own right.
fn former_id(
  id: Str,
  accounts: Map<Text, Account>,
  records: Records,
  decisions: Decisions,
) -> Text? {
  :same_as(former) = try decisions.identities.get(id) else return none
  account = try accounts.get(former)
  if account.sighting is not none or records.sightings.has(former) { return none }
  former
}

// An animal that was born this year can't have been at the last muster, so it needs no decision.
fn origin_of_newcomer(id: Str, entry: Entry, records: Records, decisions: Decisions) -> Origin {
  match decisions.identities.get(id) {
    some(:calf) => :calf
    some(:missed_before) => :missed_before
    some(:neighbours) => :neighbours
    else => if entry.traits.born == records.year { :calf } else { :unidentified }
  }
}

fn close_account(id: Str, account: Account, records: Records, decisions: Decisions) -> Animal {
  var animal = Animal {
    id,
    origin: account.origin,
    entry: account.entry,
    latest_id: account.latest_id,
    sighting: account.sighting,
    transfers: transfers_of(id, account, records),
    fate: :seen,
  }

  animal.fate = fate_of(animal, records, decisions)
  animal
}

// A newcomer enters the books where it was found, so earlier moves don't concern it.
fn transfers_of(id: Str, account: Account, records: Records) -> List<Transfer> {
  if not account.origin.was_on_books { return [] }
  earlier = records.transfers.get(id) else []
  if account.latest_id == id { return transfers.in_order(earlier) }
  transfers.in_order(earlier + (records.transfers.get(account.latest_id) else []))
}

// The sale or death that's recorded under either of the animal's tags.
pub fn recorded_removal(animal: Animal, records: Records) -> Fate? {
  if records.sold.has(animal.id) or records.sold.has(animal.latest_id) { return :sold }
  if records.dead.has(animal.id) or records.dead.has(animal.latest_id) { return :died }
  none
}

fn fate_of(animal: Animal, records: Records, decisions: Decisions) -> Fate {
  verdict = decisions.verdicts.get(animal.id)
  removal = recorded_removal(animal, records)
  if animal.sighting is not none {
    if animal.origin == :neighbours { return :returned }

    // A sighting outweighs a record, until the manager says that the animal left afterwards.
    return if verdict == some(:left_after_muster) { removal else :seen } else { :seen }
  }

  if removal is some(recorded) { return recorded }
  if verdict == some(:write_off) { return :written_off }
  if records.mustered.has(animal.expected_in()) { :missing } else { :not_mustered }
}
