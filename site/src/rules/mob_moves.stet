// Works out where a run of mob moves takes cattle, from the paddocks alone.
import ./records { MobMove }

// The other functions here take their moves in this order.
pub fn in_order(listed: [MobMove]) -> List<MobMove> { listed.sorted_by(move => move.day) }

pub fn count_before(day: Int, moves: [MobMove]) -> Int {
  moves.partition_point(move => move.day < day)
}

// How the books move an animal, which is with each whole mob that leaves its paddock. `lines` has
// those moves, and `paddocks` has both ends of each.
pub data Trail { end: Text, lines: List<Int> = [], paddocks: Set<Text> = Set() }

pub fn trail_from(start: Str, moves: [MobMove]) -> Trail {
  var trail = Trail { end: start }
  for move in moves {
    if move.is_whole() and move.from == trail.end {
      trail.end = move.to
      trail.lines.push(move.line)
      trail.paddocks.add(move.from)
      trail.paddocks.add(move.to)
    }
  }

  trail
}
