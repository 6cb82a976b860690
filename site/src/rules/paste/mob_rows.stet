// Reads the mob moves, in which each line is a header row or one move.
part of paste

const mob_columns: List<Column> = [:date, :from, :destination, :head]

fn Reader.read_mob_row(edit self, values: [Text], names: PaddockNames) {
  first = values.first_where(value => not value.is_empty()) else return
  as_header = @columns_named_by(values)

  // A header that lacks a column still counts, or the rows below it could be read back to front.
  if mob_columns.count(it => as_header.has(it)) >= 2
      and values.all(value => cells.day_of(value) is none) {
    @columns = as_header
    return
  }

  refuse_count(first.cut(':').0)
  columns = @columns else mob_columns
  if values[min(columns.size, values.size)..].any(value => not value.is_empty()) {
    fail Unreadable {
      message: "This has more cells than there are columns. Put no comma in a number, and quotes round a name that has one.",
    }
  }

  date = mob_cell(:date, "Date", values, columns)
  move = MobMove {
    line: @line,
    day: cells.day_of(date)
      else fail Unreadable { message: "“{date}” isn't a date such as 5/3/2026." },
    from: known_paddock(mob_cell(:from, "From", values, columns), names),
    to: known_paddock(mob_cell(:destination, "To", values, columns), names),
    head: head_of(mob_cell(:head, "Head", values, columns)),
  }

  if move.from == move.to {
    fail Unreadable { message: "This starts and ends in {move.to}." }
  }

  @sheet.moves.push(move)
}

fn mob_cell(column: Column, title: Str, values: [Text], columns: [Column]) -> Text {
  cell = cell_under(column, values, columns)
  if cell.is_empty() {
    fail Unreadable { message: "This has no {title}. A mob move needs Date, From, To and Head." }
  }

  cell
}

// A misspelt paddock would take a whole mob to somewhere that's never mustered.
fn known_paddock(typed: Str, names: PaddockNames) -> Text {
  names.find(typed) else fail Unreadable { message: about_unknown_paddock(typed) }
}

pub fn about_unknown_paddock(typed: Str) -> Text {
  "“{typed}” isn't on the map, in a muster or in the purchases."
}

fn head_of(cell: Str) -> Head? {
  if cell.lower_ascii() == "all" { return none }
  Head.of(cell.parse_digits(10) else 0)
    else fail Unreadable { message: "“{cell}” isn't “all”, or a whole number from 1." }
}
