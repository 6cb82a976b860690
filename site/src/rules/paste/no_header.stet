// Reads cattle that have no header row above them, so that each cell is told by its looks.
part of paste

fn Reader.read_without_header(edit self, line: Line, edit names: PaddockNames) {
  if line.values[0].is_empty() and not line.has_tabs() { @refuse_figures(line.filled[..1]) }
  kept = if ends_in_times_missed(line.values) { line.filled.size - 1 } else { line.filled.size }
  @read_by_looks(line, line.filled[..kept], edit names)
}

// A row of the downloaded herd list ends in its Times missed, which has the looks of an age.
fn ends_in_times_missed(values: [Text]) -> Bool {
  [_, _, _, _, _, status, _, count, ..] = values else return false
  status is "Seen" | "Missing" | "Not mustered"
    and cells.times_missed_of(count) is not none
    and values[8..].all(value => value.is_empty())
}

fn Reader.read_by_looks(edit self, line: Line, filled: [Text], edit names: PaddockNames) {
  proved require not filled.is_empty()

  if filled is [only] and @may_be_a_numbered_paddock(line, only, names) {
    fail Unreadable {
      message: "“{only}” could be a paddock or an animal. A paddock's name needs a colon, and an animal a comma.",
    }
  }

  shape = @shape_of(line, filled, names)
  if shape is :run(_) | :unclear(_) { @refuse_figures(filled[1..]) }
  match shape {
    :run(tags) => @add_run(tags, edit names)
    :unclear(message) => fail Unreadable { message }
    :animal_in_words(tag, rest) => @read_animal_in_words(filled[0], tag, rest, edit names)
    :animal_in_cells => @read_animal_in_cells(filled, edit names)
  }
}

fn Reader.read_animal_in_cells(edit self, filled: [Text], edit names: PaddockNames) {
  proved require not filled.is_empty()

  for cell in filled[1..] { @refuse_status(cell) }
  entry = @entry_by_looks(filled, names)
  warning = @warning_if_paddock_is_a_tag(entry, names)
  @add(entry, edit names)
  if warning is some(message) { @report(message) }
}

fn Reader.read_animal_in_words(
  edit self,
  text: Str,
  tag: Text,
  rest: [Text],
  edit names: PaddockNames,
) {
  // Only a comma can say where a paddock's name ends.
  if @lacks_a_heading() { fail Unreadable { message: about_commas(text) } }
  @refuse_number_and_words(text, tag)
  @refuse_final_status(rest)
  @add(@entry_by_looks([tag] + phrases_of(rest), names), edit names)
}

fn about_commas(text: Str) -> Text {
  "“{text}” needs commas between its parts, or a colon if it's a paddock."
}

// "calf" goes with the word before it, as in "bull calf" or "in calf".
fn phrases_of(words: [Text]) -> List<Text> {
  var phrases = List<Text>()
  for word in words {
    if not phrases.is_empty() and cells.means_calf(word) {
      phrases[phrases.size - 1].add(" {word}")
    } else {
      phrases.push(word)
    }
  }

  phrases
}

// With no header, the tag comes first and then any paddock. The rest are told by their looks.
fn Reader.entry_by_looks(self, values: [Text], names: PaddockNames) -> Entry {
  var entry = Entry { tag: values[0], paddock: "" }, markings = List<Text>()
  if not @source.has_traits { return entry }
  for index, value in values[1..] {
    sex = cells.sex_of(value)
    born = if cells.is_series(values[..index + 2]) { none } else { cells.born_of(value, @year) }
    if index == 0 and @is_its_paddock(value, sex is none and born is none, names) {
      entry.paddock = value
    } else if is_calf_at_foot(value, entry.traits) {
      markings.push(value)
    } else if (sex is none and born is none) or @may_be_an_end_of_its_move(value, names) {
      markings.push(value)
    } else {
      if sex is not none { entry.traits.sex = sex }
      if entry.traits.born is none { entry.traits.born = born }
    }
  }

  @refuse_markings_in_a_transfer(markings)
  entry.may_be_in = @other_paddocks_among(markings)
  entry.traits.markings = markings.join(", ")
  entry
}

fn Reader.is_an_age(self, cell: Str) -> Bool {
  @source.has_traits and cells.born_of(cell, @year) is not none
}

// In "cow, calf" or "heifer, bull calf", the calf is another animal.
fn is_calf_at_foot(cell: Str, so_far: Traits) -> Bool {
  sex = so_far.sex else return false
  cells.means_calf(cell) and (sex == :cow or cells.sex_of(cell) is not none)
}

// Whether the cell after a tag is a paddock, which may be called Heifer, B or 7.
fn Reader.is_its_paddock(self, cell: Str, is_nothing_else: Bool, names: PaddockNames) -> Bool {
  if is_nothing_else { return @heading is none or names.has(cell) }
  is_short = is_short_name(cell)
  if @heading is none { return is_short or names.has(cell) }
  if (is_short and names.has(cell)) or @may_be_an_end_of_its_move(cell, names) {
    fail Unreadable {
      message: "“{cell}” could be a paddock, or this one's sex or age. Add a header row.",
    }
  }

  false
}

fn is_short_name(cell: Str) -> Bool { cell.size == 1 or (cell.size == 2 and cells.is_number(cell)) }
