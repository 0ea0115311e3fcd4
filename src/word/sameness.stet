// When two words are the same word.
part of word

// Each way of writing this word that the judge accepts, and so that the class is shown. Two words
// that share one are the same word.
pub fn Word.forms(self) -> List<Text> {
  // `are_unlike` would say nothing of a word for which this didn't return.
  claim never panics
  claim terminates

  // A comma may be inside a phrase or between two forms, so this reads it both ways.
  (characters, variants) = (unicode.nfkc(@characters), unicode.nfkc(@variants))
  typed = [characters[..]]
    + unicode.split_where(variants, mark => mark == '/')
    + unicode.split_where(variants, mark => mark is '/' | ',' | ';' | '、')

  // The editor keeps a list number, and a word from an earlier release may have brackets.
  unnumbered = typed.map(without_list_number)
  parts = unnumbered.flat_map(form => unicode.split_where(form, is_quote_or_bracket))
  [as_written(characters)] + (typed + unnumbered + parts).filter(has_chinese).map(as_written)
}

pub fn Word.is_like(self, other: Word) -> Bool {
  claim result or (are_unlike(self, other) and are_unlike(other, self))

  forms = other.forms()
  @forms().any(form => forms.has(form))
}

// Whether knowing one word's answer gives no answer to the other.
pub spec fn are_unlike(one: Word, other: Word) -> Bool {
  opaque

  if one.forms() returns ours and other.forms() returns theirs {
    every form in ours { not theirs.has(form) }
  }
}

// Whatever `forms` makes of the rest, a word's main characters count.
pub proof fn same_characters_are_alike(one: Word, other: Word) {
  claim if one.forms() returns _ and other.forms() returns _ and are_unlike(one, other) {
    one.characters != other.characters
  }
}
