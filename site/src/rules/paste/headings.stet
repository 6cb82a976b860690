// Reads the headings, which say what paddock the cattle below them are in.
part of paste

// A heading in the transfers `is_move` if it's written as one, such as "To Creek".
type Heading { paddock: Text, from: Text = "", is_move: Bool = false }

// Whether a line has to give its own paddock.
fn Reader.lacks_a_heading(self) -> Bool { @source.needs_paddock and @heading is none }

// The name in a line such as "Paddock: 3", which a spreadsheet may have in two cells.
fn paddock_labelled(filled: [Text]) -> Text? {
  (label, some(rest)) = (try filled.first()).cut(':') else return none
  if label.trim().lower_ascii() is not ("paddock" | "pdk") { return none }
  [name] = ([cells.tidy(rest)] + filled[1..]).filter(cell => not cell.is_empty()) else return none

  // Taking "Bore 101 102" or "Bore: 101" for a name would lose its cattle.
  ends_in_tags = words_of(name) is [.., one, other] and cells.is_tag(one) and cells.is_tag(other)
  if ends_in_tags or name.has(':') { none } else { name }
}

// A heading ends in a colon, after which its tags or a note may follow. A colon after a tag doesn't
// make one.
fn Reader.is_heading(self, line: Line, name: Str, rest: Str, names: PaddockNames) -> Bool {
  if name.is_blank() { return false }
  is_only_cell = line.filled.size == 1
  if rest.is_blank() and is_only_cell { return true }
  has_tags = not rest.is_blank() and words_of(rest).all(cells.is_tag)
  if not has_tags and cells.is_tag(name) and not names.has(name) { return false }
  columns = @columns else return true

  // Below a header row only a note may follow, and a paddock's name may have a colon in it.
  if has_tags or rest.is_blank() or names.has("{name}:{rest}") { return false }
  if is_only_cell {
    @is_in_a_headings_column(line)
  } else {
    columns is [:tag, ..] and line.values is [first, ..] and not first.is_empty()
  }
}

// A cell that's alone in another column is a note, or the markings of an animal with no tag.
fn Reader.is_in_a_headings_column(self, line: Line) -> Bool {
  columns = @columns else return true
  at = line.values.find_where(value => not value.is_empty()) else return false
  at == 0 or columns.get(at) is some(:tag | :paddock | :destination)
}

// The colon can be left off a name that has letters, and couldn't be anything else.
fn Reader.is_bare_heading(self, line: Line, cell: Str, names: PaddockNames) -> Bool {
  if not @source.needs_paddock or cells.has_digit(cell) or cells.means_no_tag(cell) { return false }
  if not @is_in_a_headings_column(line) and not names.has(cell) { return false }
  if unicode.lower(cell) == unicode.upper(cell) { return false }
  if cells.is_class_of_cattle(cell) { return names.has(cell) }
  describes_an_animal = words_of(cell).any(word => word.size > 1 and cells.sex_of(word) is not none)
  not describes_an_animal or cell.lower_ascii().ends_with(" paddock")
}

// "No 3" has the shape of a tag, and "12 Mile" that of a tag and a marking.
fn Reader.may_be_a_numbered_paddock(self, line: Line, cell: Str, names: PaddockNames) -> Bool {
  if not @source.adds_cattle { return false }
  if line.text.has(',') or line.has_tabs() or line.text.has(':') { return false }
  if names.has(cell) and not cells.is_number(cell) { return true }
  words = words_of(cell)
  if words is [no, number] and no.lower_ascii() == "no" { return cells.is_number(number) }
  words.size > 1
    and cells.is_number(words[0])
    and words[1..].all(
      word => not cells.has_digit(word) and cells.sex_of(word) is none and not @is_an_age(word)
    )
}

// A name that's followed by anything but tags may be a note's, so it makes no new paddock.
fn Reader.read_heading(edit self, line: Line, title: Str, rest: Str, edit names: PaddockNames) {
  if not line.has_tabs() { @refuse_figures(line.filled[1..]) }
  tags = joined(words_of(rest), cells.is_electronic) + line.filled[1..]
  refuse_unless_tags(tags) catch Unreadable(e) {
    if not @source.needs_paddock { fail e }
    heading = @heading_titled(title, names) else fail e
    paddock = names.find(heading.paddock) else fail e
    @heading = Heading { ..heading, paddock }
    return @report("{e.message} This line starts {paddock}, but adds no cattle.")
  }

  @start_heading(title, edit names)
  @add_run(tags, edit names)
}

fn Reader.read_bare_heading(edit self, name: Str, edit names: PaddockNames) {
  is_doubtful = @may_be_a_note(name, names)
  @start_heading(name, edit names)
  if is_doubtful {
    @report(
      "“{name}” is taken as a new paddock. If it is one, put a colon after it. If it's a note, take it out."
    )
  }
}

fn Reader.start_heading(edit self, title: Str, edit names: PaddockNames) {
  // A heading in the sales may be a buyer, who mustn't be taken for one of the paddocks.
  if not @source.needs_paddock { return }

  // If this one can't be read, the cattle below it mustn't go where the last heading said.
  @heading = none
  heading = @heading_titled(title, names)
    else fail Unreadable { message: "“{title}” isn't one move. Write it like “Bore to Creek:”." }
  @heading = Heading { ..heading, paddock: paddock_named(heading.paddock, edit names) }
}

// Its paddock is as it was typed. It's none for a heading in the transfers that isn't one move.
fn Reader.heading_titled(self, title: Str, names: PaddockNames) -> Heading? {
  if @is_worded_as_a_move(title, names) {
    move_titled(title, names)
  } else {
    Heading { paddock: title }
  }
}

// This is more than the map has squares. Thousands would freeze the page, and only come of taking
// some other column for the paddock.
const most_paddocks = 500

fn paddock_named(typed: Str, edit names: PaddockNames) -> Text {
  if names.count() >= most_paddocks and not names.has(typed) {
    fail Unreadable {
      message: "“{typed}” would make more than {most_paddocks} paddocks. If it isn't one, add a header row.",
    }
  }

  names.spell(typed)
}
