// Reads an animal's markings for matching.stet, which has two uses for them. The two readings look
// alike, but are meant to give different answers.
//
// - The score decides which matches are offered. Taking points off can hide the right animal from
//   the manager, so it only counts a plain contradiction: two coats, or two sides, with nothing in
//   common.
// - The check decides whether the best match may be called likely. Those are accepted with one
//   press, so any doubt stops it. It knows more colours, finds them inside "red-brown", and minds
//   which ear or horn a side goes with.
//
// So against "black", "red" and "red/brown" lose points. "White" and "red-brown" lose none for
// their colour, and may be offered, but they fail the check and are never likely.
import unicode
import ./records { Traits }

// What both readings share.

const filler_words: List<Text> = ["a", "an", "and", "in", "of", "on", "the", "with"]
const sides: List<Text> = ["left", "right"]

// Makes "Horned," and "horns" the same word as "horn".
pub fn stem(typed: Str) -> Text {
  word =
    unicode.lower(typed).replace(",", "").replace(".", "").replace(";", "").replace("gray", "grey")
  if word == "brindled" { return "brindle" }
  if word.size <= 3 { return word }
  word.strip_suffix("ed") else word.strip_suffix("s") else word
}

// The reading for the score.

// White isn't here, since it's more often a face or a patch than a coat.
const coats: List<Text> = [
  "black", "brindle", "brown", "cream", "dun", "grey", "red", "roan", "tan",
]

// Each word is there once. A dash doesn't end one, so "red-brown" is one word, and isn't a coat.
pub fn words_to_score(markings: Str) -> List<Text> {
  var found = List<Text>()
  for typed in markings.replace(",", " ").replace(";", " ").replace("/", " ").words() {
    word = stem(typed)
    if not word.is_empty() and not filler_words.has(word) and not found.has(word) {
      found.push(word)
    }
  }

  found
}

pub fn have_other_coats(before: [Text], now: [Text]) -> Bool { name_none_alike(before, now, coats) }

pub fn have_other_sides(before: [Text], now: [Text]) -> Bool { name_none_alike(before, now, sides) }

// Whether each description names one of the choices, and they have none in common.
fn name_none_alike(before: [Text], now: [Text], choices: [Text]) -> Bool {
  before.any(word => choices.has(word))
    and now.any(word => choices.has(word))
    and not before.any(word => choices.has(word) and now.has(word))
}

// The reading for the check on a likely match.

// Unlike a coat, one of these may be anywhere on the animal.
const colours: List<Text> = coats + [
  "white", "blue", "chestnut", "chocolate", "fawn", "ginger", "gold", "green", "honey", "orange",
  "pink", "purple", "silver", "yellow",
]

// Whether each names a colour that the other doesn't, or a side that the other doesn't.
pub fn clash(one: Traits, other: Traits) -> Bool {
  (before, now) = (words_to_check(one.markings), words_to_check(other.markings))
  each_has_its_own(before.filter(word => colours.has(word)), now.filter(word => colours.has(word)))
    or each_has_its_own(sides_in(before), sides_in(now))
}

// Every word stays in its place. Any punctuation ends one, so "red-brown" names two colours.
fn words_to_check(markings: Str) -> List<Text> {
  var spaced = ""
  for c in markings.chars {
    spaced.push_char(if unicode.is_letter(c) or c.is_digit() { c } else { ' ' })
  }

  spaced.words().list().map(stem).filter(word => not filler_words.has(word))
}

// A side goes with the next word, as in "left ear". A line that was typed with no commas has one
// after every word, so a comma doesn't part them.
fn sides_in(words: [Text]) -> List<Text> {
  var found = List<Text>()
  for at, word in words {
    if sides.has(word) { found.push("{word} {words.get(at + 1) else ""}") }
  }

  found
}

// Having something in common is no excuse here, as it is in the score.
fn each_has_its_own(before: [Text], now: [Text]) -> Bool {
  before.any(it => not now.has(it)) and now.any(it => not before.has(it))
}
