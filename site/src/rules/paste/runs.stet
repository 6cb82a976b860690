// Tells a run of tags from one animal, where there's no header row. It's hard because an age, a
// birth year and a paddock can each have the looks of a tag.
part of paste

type Shape =
  | run(tags: List<Text>)
  // It could be a run, so reading it as one animal might lose the others.
  | unclear(message: Text)
  // "101 cow 3y"
  | animal_in_words(tag: Text, rest: List<Text>)
  // "101, cow, 3y"
  | animal_in_cells

// A line is only a run if it can be nothing else, and only one animal if it can't be a run.
fn Reader.shape_of(self, line: Line, filled: [Text], names: PaddockNames) -> Shape {
  if filled is [only] and not cells.is_tag(only) and not cells.means_no_tag(only) {
    @shape_of_words(only)
  } else {
    @shape_of_cells(line, filled, names)
  }
}

// For a line that has only spaces between its parts.
fn Reader.shape_of_words(self, text: Str) -> Shape {
  words = words_of(text)

  // "101 102", or "12Y 13Y"
  if cells.is_series(words) or words.all(word => @is_only_a_tag(word)) {
    return :run(joined(words, cells.is_electronic))
  }

  // "101 12Y 13Y", but not "101 3y"
  is_tag_and_age = words is [tag, age] and @is_age_after(tag, age)
  if words.all(word => cells.is_tag(word)) and not is_tag_and_age {
    return :unclear(
      "This could be several tags, or one animal and its age. If they're all tags, give each a line of its own."
    )
  }

  // "12Y 13Y cow", or "101 102 to Smith"
  if cells.is_series(words[..min(2, words.size)])
      or words[1..].any(word => cells.has_digit(word) and not @is_an_age(word)) {
    return :unclear(about_commas(text))
  }

  :animal_in_words(words[0], words[1..])
}

fn Reader.shape_of_cells(self, line: Line, filled: [Text], names: PaddockNames) -> Shape {
  // "101, 102, 103". It takes three of a kind, since "1042, 1200" could be a tag and a price.
  if filled.size > 2 and not line.has_tabs() and @are_tags_of_a_kind(filled) { return :run(filled) }

  // "101, 102, red", "101, 102 103" or "7, 8"
  if filled is [first, second, ..]
      and (@is_second_cell_a_tag(first, second, names) or @could_its_age_be_a_tag(filled)) {
    return :unclear(
      "This could be several tags or one animal. Put spaces between tags, or add a header row."
    )
  }

  :animal_in_cells
}

fn Reader.are_tags_of_a_kind(self, filled: [Text]) -> Bool {
  cells.is_series(filled)
    or filled.all(cell => @is_only_a_tag(cell) and cell.size == filled[0].size)
}

// Whether it looks like one or more tags, and can't be taken for the animal's paddock or its age.
fn Reader.is_second_cell_a_tag(self, first: Str, second: Str, names: PaddockNames) -> Bool {
  if not cells.has_digit(second) or (@source.needs_paddock and names.has(second)) { return false }
  if pieces_of(second) is [one, other, ..] and cells.is_tag(one) and cells.is_tag(other) {
    return true
  }

  cells.is_tag(second) and not @lacks_a_heading() and not @is_age_after(first, second)
}

// The second cell would pass for an age, but the line has nothing but tags on it. Two are
// only doubted if their numbers are close, as in "7, 8" or "2001, 2002".
fn Reader.could_its_age_be_a_tag(self, filled: [Text]) -> Bool {
  [first, second, ..] = filled else return false
  if @heading is none or not @is_age_after(first, second) { return false }
  if not filled.all(cell => pieces_of(cell).all(piece => cells.is_tag(piece))) { return false }
  tag = first.to_int() else return filled.size > 2
  filled.size > 2
    or (second.to_int() is some(next) and next - cells.oldest_age <= tag <= next + cells.oldest_age)
}

// With no heading the second cell is the paddock, so "Y101, Y102" is read as one animal, with this
// warning. A paddock is often called 7, and an unknown one in the transfers is reported already.
fn Reader.warning_if_paddock_is_a_tag(self, entry: Entry, names: PaddockNames) -> Text? {
  is_like_its_tag = @source.adds_cattle and cells.are_alike(entry.tag, entry.paddock)
  if not is_like_its_tag or is_short_name(entry.paddock) or names.has(entry.paddock) { return none }
  "This is taken as {entry.tag} in a new paddock, {entry.paddock}. If they're both tags, put a heading such as “Bore:” before them."
}

// Whether the cell straight after a tag is that animal's age, and not another tag.
fn Reader.is_age_after(self, tag: Str, cell: Str) -> Bool {
  @is_an_age(cell)
    and not cells.is_series([tag, cell])
    and not (cells.is_tag(cell) and cells.is_serial(cell))
}

// "5y" has the shape of a tag, but is an age.
fn Reader.is_only_a_tag(self, cell: Str) -> Bool {
  cells.is_tag(cell) and (cell.to_int() is not none or cells.born_of(cell, @year) is none)
}

// A line is only split at one kind of separator, so a cell may still hold several tags.
fn pieces_of(cell: Str) -> List<Text> {
  joined(words_of(cell.replace(",", " ").replace(";", " ")), cells.is_tag)
}

// Puts together each two words that are one tag.
fn joined(words: [Text], is_one_tag: fn(Str) -> Bool) -> List<Text> {
  var found = List<Text>()
  for word in words {
    if found.last() is some(last) and is_one_tag("{last} {word}") {
      found[found.size - 1].add(" {word}")
    } else {
      found.push(word)
    }
  }

  found
}

// A line is left out whole or not at all, so every tag is checked before any is added.
fn Reader.add_run(edit self, tags: [Text], edit names: PaddockNames) {
  refuse_unless_tags(tags)
  for tag in tags { @add(Entry { tag, paddock: "" }, edit names) }
}

fn refuse_unless_tags(tags: [Text]) {
  for tag in tags {
    if not cells.is_tag(tag) { fail Unreadable { message: "“{tag}” isn't a tag." } }
    refuse_count(tag)
  }
}
