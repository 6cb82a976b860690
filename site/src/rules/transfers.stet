// Puts an animal's transfers in the order that they were made, and finds any that don't add up.
import ./cells { PaddockNames }
import ./mob_moves
import ./paste { Problem, Row }
import ./records { MobMove, Transfer }

pub fn in_order(listed: [Transfer]) -> List<Transfer> {
  claim is_in_order(result, listed)

  is_dated = are_all_dated(listed)
  listed.sorted_by(move => (move.is_late, if is_dated { move.day else 0 } else { 0 }))
}

// An animal's dates only count if none of its transfers lacks one. "We moved" needs none, since it
// always comes last.
pub fn are_all_dated(own: [Transfer]) -> Bool {
  own.all(move => move.is_late or move.day is not none)
}

// These are the transfers that were listed, and only a date or "We moved" changes their order.
pub spec fn is_in_order(moves: [Transfer], listed: [Transfer]) -> Bool {
  is_dated = every move in listed { move.is_late or move.day is not none }
  moves.sorted((one, other) => comes_before(one, other, is_dated))
    and keeps_ties(moves, listed, (one, other) => comes_before(one, other, is_dated))
}

spec fn comes_before(one: Transfer, other: Transfer, is_dated: Bool) -> Bool {
  if one.is_late != other.is_late { return other.is_late }
  is_dated and (one.day else 0) < (other.day else 0)
}

// A misspelling would otherwise make a new paddock without a word. `known` has the paddocks of the
// map and the other lists.
pub fn to_unknown_paddocks(rows: [Row], known: PaddockNames) -> List<Problem> {
  var lines = Map<Text, Set<Int>>(), problems = List<Problem>()
  for row in rows { lines.get_or_insert(row.entry.paddock, Set()).add(row.line) }
  for to, naming_it in lines {
    if known.has(to) { continue }
    message = "{paste.about_unknown_paddock(to)} The transfer still counts."
    for line in naming_it { problems.push(Problem { line, message }) }
  }

  problems
}

// Each tag's rows are checked by themselves. Those that are reported still count.
pub fn problems_in(rows: [Row], mobs: [MobMove]) -> List<Problem> {
  var by_tag = Map<Text, List<Row>>(), problems = List<Problem>()
  for row in rows { by_tag.get_or_insert(row.id, []).push(row) }
  for _, own in by_tag {
    if own.size > 1 {
      problems.append(unread_dates(own) + gaps_in_trail(own, mobs))
    }
  }

  problems
}

fn unread_dates(rows: [Row]) -> List<Problem> {
  if not rows.any(row => row.has_date_column) { return [] }
  rows.filter(row => row.day is none).map(row => Problem {
    line: row.line,
    message: "This needs a date such as 5/3/2026. Until it has one, {row.entry.tag}'s transfers are followed in the order listed.",
  })
}

fn gaps_in_trail(rows: [Row], mobs: [MobMove]) -> List<Problem> {
  is_dated = rows.all(row => row.day is not none)
  trail = rows.sorted_by(row => if is_dated { row.day else 0 } else { 0 })
  var problems = List<Problem>()
  for at in 1..trail.size {
    (previous, row) = (trail[at - 1], trail[at])
    between = if is_dated and previous.day is some(first) and row.day is some(end) {
      mob_moves.between(first, end, mobs)
    } else {
      mobs[..0]
    }

    if gap_between(previous, between, row) is some(message) {
      problems.push(Problem { line: row.line, message })
    }
  }

  problems
}

// `mobs` has the mob moves that were made after the one transfer and before the other.
fn gap_between(previous: Row, mobs: [MobMove], row: Row) -> Text? {
  from = try row.from
  start = previous.entry.paddock
  left_in = mob_moves.trail_from(start, mobs).end
  if cells.is_same_paddock(from, left_in) { return none }
  spread = mob_moves.spread_from([start], mobs)
  if mobs.any(move => move.to == from and spread.lines.has(move.line)) { return none }
  cause: Text = if left_in == start { "line {previous.line}" } else { "a mob move" }
  "This moves {row.entry.tag} from {from}, but {cause} left it in {left_in}. Both still count."
}
