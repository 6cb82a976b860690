// What's special about the two musters, in which a row may be for an animal that wasn't seen.
part of paste

// A Seen column beats the Status, except that it can't say whether the paddock was mustered.
fn Reader.read_status(edit self, marked: Str, seen: Str) -> Status {
  var status = cells.status_of(marked)
  if @has_column(:seen) {
    match cells.yes_or_no(seen) {
      some(true) => status = :seen
      some(false) => if status == :seen { status = :missing }
      none => @report("“{seen}” isn't a yes or a no. This one counts as {seen_or_not(status)}.")
    }
  }

  if @source is :last_muster | :this_muster and cells.means_gone(marked) {
    @report(
      "This one is marked “{marked}”, but counts as {seen_or_not(status)}. Only the sales and deaths remove an animal."
    )
  }

  status
}

fn seen_or_not(status: Status) -> Str {
  if status == :seen { "seen" } else { "unseen" }
}

// Last season's list may be a download, whose Note is among the markings if it has no header row.
fn Reader.other_paddocks_among(self, markings: [Text]) -> List<Text> {
  if @source == :last_muster { markings.flat_map(may_be_in.named_in) } else { [] }
}

// The rest is about this season's list, where a misread line counts an animal as seen, or as a
// stray.

// With no Status column, "missing" could also be said of an ear or a tag.
fn Reader.refuse_status(self, text: Str) {
  if @source == :this_muster and cells.casts_doubt_on_sighting(text) {
    fail Unreadable {
      message: "“{text}” may mean that this one wasn't seen. Add a header row with a Status column.",
    }
  }
}

// A status is one word or two.
fn Reader.refuse_final_status(self, words: [Text]) {
  for start in max(0, words.size - 2)..words.size { @refuse_status(words[start..].join(" ")) }
}

// "Missing:" has the looks of any other heading.
fn Reader.doubt_sighting(edit self, entry: Entry) {
  if @source == :this_muster and entry.was_seen() and cells.casts_doubt_on_sighting(entry.paddock) {
    @report(
      "This counts as seen, in a paddock called {entry.paddock}. If it wasn't seen, take it out."
    )
  }
}

// By now most paddocks have been named, so a new one with no colon is suspect.
fn Reader.may_be_a_note(self, name: Str, names: PaddockNames) -> Bool {
  @source == :this_muster and not names.has(name)
}

// The animal counts where it was found, so its To is kept apart. Either may be blank.
fn Reader.move_from_yards(self, edit entry: Entry, to: Str) {
  if to.is_empty() { return }
  if entry.paddock.is_empty() { entry.paddock = @heading?.paddock else to }
  if not cells.is_same_paddock(entry.paddock, to) { entry.moved_to = to }
}
