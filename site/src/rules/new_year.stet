// Keeps each decision with its animal when the year changes. An untagged animal's id has its birth
// year in it, so where its line gives an age, it has another id in each year.
//
// A decision whose line can't be found is given a waiting id, which no animal has. It stays there
// until the line is back.
import ./animal_ids
import ./paste { Source }
import ./records { Identity, Year }
import ./station { Station }

pub fn carry_to(edit saved: Station, year: Year) {
  claim keeps_each_decision(old saved, saved, year)

  ids = new_ids(saved, year)
  saved.year = year
  rename_decisions(edit saved, ids)
}

// A list that's been changed may have a line again that it lacked when the year was changed. The
// year stays, so only the decisions that were waiting can get new ids.
pub fn bring_back_waiting(edit saved: Station) {
  claim keeps_each_decision(old saved, saved, (old saved).year)

  ids = new_ids(saved, saved.year)
  rename_decisions(edit saved, ids)
}

fn rename_decisions(edit saved: Station, ids: Map<Text, Text>) {
  saved.late_transfers = renamed(saved.late_transfers, ids)
  saved.decisions.verdicts = renamed(saved.decisions.verdicts, ids)
  saved.decisions.identities = renamed(saved.decisions.identities, ids)
  for _, edit identity in saved.decisions.identities { identity = identity_with(ids, identity) }
}

// Each decision is now under its animal's new id, there's no other, and nothing else has changed.
pub spec fn keeps_each_decision(was: Station, now: Station, year: Year) -> Bool {
  ids = new_ids(was, year)
  (identities, verdicts) = (was.decisions.identities, was.decisions.verdicts)
  identical(now, Station {
    ..was,
    year,
    decisions: now.decisions,
    late_transfers: now.late_transfers,
  })
    and is_renamed(was.late_transfers, now.late_transfers, ids)
    and is_renamed(verdicts, now.decisions.verdicts, ids)
    and every id, _ in identities { now.decisions.identities.has(ids.get(id) else id) }
    and every id, identity in now.decisions.identities {
      any former, given in identities {
        (ids.get(former) else former) == id and identity_with(ids, given) == identity
      }
    }
}

spec fn is_renamed<T: Equal>(was: Map<Text, T>, now: Map<Text, T>, ids: Map<Text, Text>) -> Bool {
  every id, _ in was { now.has(ids.get(id) else id) } and every id, value in now {
    any former, given in was { (ids.get(former) else former) == id and given == value }
  }
}

fn renamed<T: Copy + Equal>(by_id: Map<Text, T>, ids: Map<Text, Text>) -> Map<Text, T> {
  claim is_renamed(by_id, result, ids)

  var found = Map<Text, T>()
  for id, value in by_id { found[ids.get(id) else id] = value }

  found
}

fn identity_with(ids: Map<Text, Text>, identity: Identity) -> Identity {
  if identity is :same_as(former) { :same_as(ids.get(former) else former) } else { identity }
}

// The id in `year` of each untagged animal that something was decided about.
fn new_ids(saved: Station, year: Year) -> Map<Text, Text> {
  // A decision about a tag stays under that tag, and one that's in force stays as it is unless the
  // year changes.
  claim every id, new_id in result { may_become(id, new_id, saved.year, year) }

  var ids = Map<Text, Text>(), ids_since = Map<Year, Map<Text, Text>>()
  for id in decided_ids(saved) {
    invariant every done, new_id in ids { may_become(done, new_id, saved.year, year) }

    (made_in, made_as) = animal_ids.year_and_id_of(id, saved.year) else continue
    if made_in == year {
      ids[id] = made_as
      continue
    }

    if not ids_since.has(made_in) { ids_since[made_in] = ids_between(saved, made_in, year) }
    ids[id] = ids_since[made_in].get(made_as) else animal_ids.waiting(made_in, made_as)
  }

  ids
}

// This tells the forms of an id apart for itself, so that a slip in animal_ids.stet can't change
// it.
spec fn may_become(id: Str, new_id: Str, from: Year, to: Year) -> Bool {
  (first, some(_)) = id.cut(' ') else return false
  is_waiting = first.to_int() is not none
  new_id == id or is_waiting or from != to
}

fn decided_ids(saved: Station) -> List<Text> {
  var ids = saved.decisions.verdicts.keys() + saved.late_transfers.keys()
  for id, identity in saved.decisions.identities {
    ids.push(id)
    if identity is :same_as(former) { ids.push(former) }
  }

  ids
}

// Pairs the ids that each untagged animal's line has in the two years.
fn ids_between(saved: Station, from: Year, to: Year) -> Map<Text, Text> {
  claim every id, later_id in result {
    any line, listed in untagged_by_line(saved, from) {
      listed == id and untagged_by_line(saved, to).get(line) == later_id
    }
  }

  later = untagged_by_line(saved, to)
  var ids = Map<Text, Text>()
  for line, id in untagged_by_line(saved, from) {
    if later.get(line) is some(later_id) { ids[id] = later_id }
  }

  ids
}

fn untagged_by_line(saved: Station, year: Year) -> Map<(Source, Int), Text> {
  var ids = Map<(Source, Int), Text>()
  for source, sheet in Station { ..saved, year }.read().sheets {
    for row in sheet.rows {
      if row.entry.tag.is_empty() { ids[(source, row.line)] = row.id }
    }
  }

  ids
}
