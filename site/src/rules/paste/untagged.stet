// Reads the cattle that have no tag. animal_ids.stet makes their ids.
part of paste

// Reads a line such as "no tag steer 3y, black" as if it had all its commas. Only a paddock that's
// known can be told from the other `words`.
fn Reader.read_untagged(
  edit self,
  line: Str,
  words: [Text],
  later: [Text],
  edit names: PaddockNames,
) {
  paddock_ends = names.words_in_name_at_start(words)
  if @source.allows_untagged and @heading is none and paddock_ends == 0 and not words.is_empty() {
    fail Unreadable { message: about_no_paddock }
  }

  @refuse_final_status(words)
  var parts: List<Text> = ["no tag"]
  if paddock_ends > 0 { parts.push(words[..paddock_ends].join(" ")) }
  @read_without_header(line, parts + phrases_of(words[paddock_ends..]) + later, edit names)
}
