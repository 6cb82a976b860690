// Reads the cattle that have no tag. animal_ids.stet makes their ids.
part of paste

// The rest of a first cell that starts with "no tag". Below a header row, the columns say what each
// cell is, unless this one is alone where a heading could be.
fn Reader.untagged_description(self, line: Line) -> Text? {
  description = try cells.after_no_tag(line.filled[0])
  is_alone = line.filled.size == 1 and @is_in_a_headings_column(line)
  if @columns is none or is_alone { description } else { none }
}

// Reads a line such as "no tag steer 3y, black" as if it had all its commas. Only a paddock that's
// known can be told from the other `words`.
fn Reader.read_untagged(edit self, line: Line, words: [Text], edit names: PaddockNames) {
  paddock_ends = names.words_in_name_at_start(words)
  if @source.allows_untagged and @heading is none and paddock_ends == 0 and not words.is_empty() {
    fail Unreadable { message: about_no_paddock }
  }

  @refuse_final_status(words)
  var parts: List<Text> = ["no tag"]
  if paddock_ends > 0 { parts.push(words[..paddock_ends].join(" ")) }
  @read_by_looks(line, parts + phrases_of(words[paddock_ends..]) + line.filled[1..], edit names)
}

// A blank, "none" or "-" may stand for a tag, or may mean that there was no animal.
fn Reader.refuse_unless_an_untagged_animal(self, entry: Entry) {
  if not @source.allows_untagged {
    fail Unreadable { message: "Without a tag, there's no telling which animal this is." }
  }

  if not cells.says_no_tag(entry.tag) and entry.traits == Traits {} {
    fail Unreadable { message: "This may not be an animal. If it is one, write “no tag”." }
  }
}
