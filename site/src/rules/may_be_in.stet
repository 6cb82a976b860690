// The herd list's note of where else an unseen animal may be, which next season reads back. A
// paddock is the same whatever its capitals, so they keep its name apart from the note's own words.
const opening_words = "May be in "

// Ends `note` with these paddocks, if there are any.
pub fn added_to(note: Str, paddocks: [Text]) -> Text {
  start = note.replace(opening_words, opening_words.lower_ascii())
  if paddocks.is_empty() { return start }
  ending = "{opening_words}{paddocks.map(with_capital_or).join(" or ")}"
  if start.is_empty() { ending } else { "{start}. {ending}" }
}

fn with_capital_or(name: Text) -> Text {
  name.split(' ').list().map(word => if word == "or" { "Or" } else { word }).join(" ")
}

// The paddocks as they're typed.
pub fn named_in(note: Str) -> List<Text> {
  names = note.cut_text(opening_words).1 else return []
  names.split_text(" or ").list().map(name => "{name.trim()}").filter(name => not name.is_empty())
}
