// An animal's tag and description, as every screen shows them.
import ../rules/markings
import ../rules/records { Traits }

pub fn tag_text(tag: Str) -> Str {
  if tag.is_empty() { "no tag" } else { tag }
}

pub view EarTag(tag: Str, is_large: Bool = false) {
  <span
    class="ear-tag"
    class.large={is_large}
    class.long={tag.size > 8}
    class.absent={tag.is_empty()}
  >
    {tag_text(tag)}
  </span>
}

// Any of `shared_words` that are in the markings stand out.
pub view Looks(traits: Traits, place: Str, shared_words: [Text] = []) {
  who = traits.sex_and_age()

  <div class="looks">
    <div>
      for index, word in traits.markings.words().list() key index {
        if shared_words.has(markings.stem(word)) { <mark>{word}</mark> } else { {word} }
        " "
      }
      if traits.markings.is_empty() { <span class="muted">"No markings noted"</span> }
    </div>
    <small class="muted">
      if who.is_empty() { {place} } else { "{who} · {place}" }
    </small>
  </div>
}
