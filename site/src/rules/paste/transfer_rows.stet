// What's special about the transfers, in which a line may name both ends of a move.
part of paste

fn Reader.is_worded_as_a_move(self, title: Str, names: PaddockNames) -> Bool {
  @source == :transfers and not is_one_place(title, names)
}

// Reads "To Creek", "Bore to Creek" or "From Bore to Creek". Any other wording is none.
fn move_titled(title: Str, names: PaddockNames) -> Heading? {
  words = words_of(title)
  start = if words[0].lower_ascii() == "from" { 1 } else { 0 }
  if names.has(words[start..].join(" ")) { return none }
  for at in start..words.size - 1 {
    if words[at].lower_ascii() != "to" { continue }
    (from, to) = (words[start..at].join(" "), words[at + 1..].join(" "))
    if is_one_place(from, names) and is_one_place(to, names) {
      return Heading { paddock: to, from, is_move: true }
    }
  }

  none
}

const signs_of_a_move: List<Text> = [" to ", " from ", " into ", " - ", ">", "→"]

// "Bore to Creek" is a move and not a place, unless there's a paddock of that name.
fn is_one_place(name: Str, names: PaddockNames) -> Bool {
  spaced = " {name.trim().lower_ascii()}"
  not signs_of_a_move.any(sign => spaced.contains(sign)) or names.has(name)
}

// With no To column, the Paddock column says where it went, unless an `unknown` one might.
fn Reader.end_of_move(self, paddock: Str, to: Str, unknown: [Text], names: PaddockNames) -> Text {
  if @has_column(:destination) { return to }
  end = names.find(if paddock.is_empty() { @heading?.paddock else "" } else { paddock })
  if unknown.first_where(cell => names.has(cell) and names.find(cell) != end) is some(other) {
    fail Unreadable {
      message: "It isn't clear whether this one went to {other}. Head the columns “From” and “To”.",
    }
  }

  paddock
}

// With no From column, a Paddock column beside a To column says where the move began.
fn Reader.from_cell(self, values: [Text], columns: [Column]) -> Str {
  if @source != :transfers { return "" }
  column: Column = if columns.has(:destination) and not columns.has(:from) {
    :paddock
  } else {
    :from
  }

  cell_under(column, values, columns)
}

// From makes no new paddock, so a name that isn't known yet stays as it was typed.
fn Reader.start_of_move(self, from: Str, to: Str, names: PaddockNames) -> Text? {
  if not from.is_empty() { return names.find(from) else from }
  heading = try @heading
  if heading.paddock != to or heading.from.is_empty() { return none }
  names.find(heading.from) else heading.from
}

// With no header row, the Heifer in "101, Bore, Heifer" is never taken for a sex.
fn Reader.may_be_an_end_of_its_move(self, cell: Str, names: PaddockNames) -> Bool {
  @source == :transfers and names.has(cell)
}

// What would be a marking in another list may be the paddock that it went to.
fn Reader.refuse_markings_in_a_transfer(self, markings: [Text]) {
  if @source == :transfers and not markings.is_empty() {
    fail Unreadable {
      message: "It isn't clear where this one went. Add a header row such as “tag, from, to”.",
    }
  }
}

// Below "To Creek:", the Bore in "101, Bore" could as well be where it came from.
fn Reader.doubt_move(edit self, to: Str) {
  heading = @heading else return
  if heading.is_move and heading.paddock != to and not @has_column(:destination) {
    @report("This is taken as a move to {to}, though its heading says {heading.paddock}.")
  }
}
