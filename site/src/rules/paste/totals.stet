// Leaves out the totals, whose figures would be taken for tags.
part of paste

const about_totals = "A total isn't an animal or a paddock."

fn refuse_total(text: Str) {
  if first_word(text).lower_ascii() == "total" { fail Unreadable { message: about_totals } }
}

// `label` starts a line that isn't a header row, such as "Grand total: 45" or "Head, 45".
fn names_a_count(label: Str) -> Bool {
  name = label.trim().lower_ascii()
  if name is "head" | "count" | "tally" { return true }

  // Every line and every tag comes here, so most are let go before they're split into words.
  if not name.contains("total") { return false }
  words_of(name.replace("-", " ")).map(first_word).any(it => it is "total" | "totals" | "subtotal")
}

fn refuse_count(label: Str) {
  if names_a_count(label) { fail Unreadable { message: about_totals } }
}

fn first_word(line: Str) -> Text {
  var word = ""
  for c in line.chars {
    if unicode.is_letter(c) or c.is_digit() {
      word.push_char(c)
    } else if not word.is_empty() {
      break
    }
  }

  word
}
