// What's special about the two musters, in which a row may be for an animal that wasn't seen.
part of paste

// A Seen column beats the Status, except that it can't say whether the paddock was mustered.
fn Reader.read_status(edit self, marked: Str, seen: Str) -> Status {
  var status = cells.status_of(marked)
  if @source is not (:last_muster | :this_muster) { return status }
  if @has_column(:seen) {
    match cells.yes_or_no(seen) {
      some(true) => status = :seen
      some(false) => if status == :seen { status = :missing }
      none => @report("“{seen}” isn't a yes or a no. This one counts as {seen_or_not(status)}.")
    }
  }

  if cells.means_gone(marked) {
    @report(
      "This one is marked “{marked}”, but counts as {seen_or_not(status)}. Only the sales and deaths remove an animal."
    )
  }

  status
}

fn seen_or_not(status: Status) -> Str {
  if status == :seen { "seen" } else { "unseen" }
}

// With no Status column, "missing" could also be said of an ear or a tag.
fn Reader.refuse_status(self, text: Str) {
  if @source == :this_muster and cells.casts_doubt_on_sighting(text) {
    fail Unreadable {
      message: "“{text}” may mean that this one wasn't seen. Add a header row with a Status column.",
    }
  }
}

// A status is one word or two.
fn Reader.refuse_final_status(self, words: [Text]) {
  for start in max(0, words.size - 2)..words.size { @refuse_status(words[start..].join(" ")) }
}
