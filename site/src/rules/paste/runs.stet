// Tells a run of tags from one animal, where there is no header row.
part of paste

fn Reader.may_be_another_tag(self, first: Str, cell: Str, names: PaddockNames) -> Bool {
  if not cells.has_digit(cell) or (@source.needs_paddock and names.has(cell)) { return false }
  if pieces_of(cell) is [one, other, ..] and cells.is_tag(one) and cells.is_tag(other) {
    return true
  }

  is_paddock = @source.needs_paddock and @heading is none
  cells.is_tag(cell) and not is_paddock and not @is_age_after(first, cell)
}

// The 8 in "7, 8" has the shape of an age, and so has the 2002 in "2001, 2002".
fn Reader.may_be_low_tags(self, filled: [Text]) -> Bool {
  [first, second, ..] = filled else return false
  if @heading is none or not @is_age_after(first, second) { return false }
  if not filled.all(cell => pieces_of(cell).all(piece => cells.is_tag(piece))) { return false }
  tag = first.to_int() else return filled.size > 2
  filled.size > 2
    or (second.to_int() is some(next) and next - cells.oldest_age <= tag <= next + cells.oldest_age)
}

// Whether the cell straight after a tag is that animal's age, and not another tag.
fn Reader.is_age_after(self, tag: Str, cell: Str) -> Bool {
  @is_an_age(cell)
    and not cells.is_series([tag, cell])
    and not (cells.is_tag(cell) and cells.is_serial(cell))
}

// "5y" has the shape of a tag, but is an age.
fn Reader.is_only_a_tag(self, cell: Str) -> Bool {
  cells.is_tag(cell) and (cell.to_int() is not none or cells.born_of(cell, @year) is none)
}

// With no heading, the Y102 in "Y101, Y102" is read as a paddock. One is often called 7, and an
// unknown one in the transfers is reported already.
fn Reader.may_be_the_next_tag(self, entry: Entry, names: PaddockNames) -> Bool {
  @source != :transfers
    and cells.are_alike(entry.tag, entry.paddock)
    and not is_short_name(entry.paddock)
    and not names.has(entry.paddock)
}

// A line is only split at one kind of separator, so a cell may still hold several tags.
fn pieces_of(cell: Str) -> List<Text> {
  joined(words_of(cell.replace(",", " ").replace(";", " ")), cells.is_tag)
}

// Puts together each two words that are one tag.
fn joined(words: [Text], is_one_tag: fn(Str) -> Bool) -> List<Text> {
  var found = List<Text>()
  for word in words {
    if found.last() is some(last) and is_one_tag("{last} {word}") {
      found[found.size - 1].add(" {word}")
    } else {
      found.push(word)
    }
  }

  found
}

// A line is left out whole or not at all, so every tag is checked before any is added.
fn Reader.add_run(edit self, tags: [Text], edit names: PaddockNames) {
  refuse_unless_tags(tags)
  for tag in tags { @add(Entry { tag, paddock: "" }, edit names) }
}

fn refuse_unless_tags(tags: [Text]) {
  for tag in tags {
    if not cells.is_tag(tag) { fail Unreadable { message: "“{tag}” isn't a tag." } }
    refuse_count(tag)
  }
}
