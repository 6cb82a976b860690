// The checks that wait for the end of a list, since a paddock may be named further down. Those
// that compare one list with another are in reading.stet and transfers.stet.
part of paste

fn Reader.finish(edit self, edit names: PaddockNames) {
  match @source {
    :last_muster => @spell_other_paddocks(edit names)
    :this_muster => @check_moves_from_yards(names)
    else => {}
  }
}

// An unseen animal's note may be all that's left of a paddock that isn't on the map. For one that
// was seen, an unknown name is likelier to be "May be in calf".
fn Reader.spell_other_paddocks(edit self, edit names: PaddockNames) {
  for edit row in @sheet.rows {
    for typed in replace(edit row.entry.may_be_in, []) {
      // A full stop may be part of the name, or may have been added after it.
      if (names.find(typed) else names.find(typed.cut('.').0)) is some(paddock) {
        row.entry.may_be_in.push(paddock)
      } else if not row.entry.was_seen() and names.count() < most_paddocks {
        row.entry.may_be_in.push(names.spell(typed))
      }
    }
  }
}

// A destination may be a truck or a saleyard, or a paddock that's only further down the list.
fn Reader.check_moves_from_yards(edit self, names: PaddockNames) {
  var paddocks = @known.paddocks()
  for row in @sheet.rows { paddocks.add(row.entry.paddock) }
  for edit row in @sheet.rows {
    typed = row.entry.moved_to.take() else continue
    if not row.entry.was_seen() {
      @sheet.problems.push(Problem {
        line: row.line,
        message: "This one wasn't seen, so its move to {typed} is ignored.",
      })
    } else if names.find(typed) is some(to) and paddocks.has(to) {
      row.entry.moved_to = to
    } else {
      @sheet.problems.push(Problem {
        line: row.line,
        message: "“{typed}” isn't on the map and has no cattle in either muster, so this one stays in {row.entry.paddock}.",
      })
    }
  }
}
