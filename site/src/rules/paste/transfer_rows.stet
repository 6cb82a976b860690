// What's special about the transfers, in which a line may name both ends of a move.
part of paste

const signs_of_a_move: List<Text> = [" to ", " from ", " into ", " - ", ">", "→"]

// "Bore to Creek" is a move and not a place, unless there's a paddock of that name.
fn is_one_place(name: Str, names: PaddockNames) -> Bool {
  spaced = " {name.trim().lower_ascii()}"
  not signs_of_a_move.any(sign => spaced.contains(sign)) or names.has(name)
}

// With no From column, a Paddock column beside a To column says where the move began.
fn Reader.from_cell(self, values: [Text], columns: [Column]) -> Str {
  if @source != :transfers { return "" }
  column: Column = if columns.has(:destination) and not columns.has(:from) {
    :paddock
  } else {
    :from
  }

  cell_under(column, values, columns)
}

// From makes no new paddock, so a name that isn't known yet stays as it was typed.
fn Reader.start_of_move(self, from: Str, to: Str, names: PaddockNames) -> Text? {
  if not from.is_empty() { return names.find(from) else from }
  heading = try @heading
  if heading.paddock != to or heading.from.is_empty() { return none }
  names.find(heading.from) else heading.from
}
