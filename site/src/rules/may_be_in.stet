// The herd list's note of where else an unseen animal may be.
const opening_words = "May be in "

// An "or" in a name gets a capital, which leaves it the same paddock and tells it from the others.
pub fn note_for(paddocks: [Text]) -> Text {
  names = paddocks.map(
    name => name.split(' ').list().map(word => if word == "or" { "Or" } else { word }).join(" ")
  )
  "{opening_words}{names.join(" or ")}"
}
