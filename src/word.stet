// A word that the teacher reads out.
import json { Json }
import unicode

pub type Characters = Text
  where not it.is_blank() and it.char_count() <= 8, "Write the word in 1 to 8 characters."

pub type Pinyin = Text
  where not it.is_blank() and it.char_count() <= 60, "Give the pinyin, in up to 60 letters."

pub type Meaning = Text where it.char_count() <= 100, "Keep the meaning to 100 letters."
pub type Variants = Text where it.char_count() <= 40, "Keep the other forms to 40 characters."

// `variants` has any other forms that the judge should accept.
pub data Word {
  characters: Characters,
  pinyin: Pinyin,
  meaning: Meaning = "",
  variants: Variants = "",
}

// Whoever may see a word may see all of it.
pub Word is Json

// Each way of writing this word that the judge accepts, and so that the class is shown. Two words
// that share one are the same word.
pub fn Word.forms(self) -> List<Text> {
  // `are_unlike` would say nothing of a word for which this didn't return.
  claim never panics
  claim terminates

  others = unicode.split_where(unicode.nfkc(@variants), mark => mark is '/' | ',' | ';' | '、')
  [as_written(@characters)] + others.filter(has_chinese).map(as_written)
}

pub fn Word.is_like(self, other: Word) -> Bool {
  claim result or (are_unlike(self, other) and are_unlike(other, self))

  forms = other.forms()
  @forms().any(form => forms.has(form))
}

// Whether knowing one word's answer gives no answer to the other.
pub spec fn are_unlike(one: Word, other: Word) -> Bool {
  opaque

  if one.forms() returns ours and other.forms() returns theirs {
    every form in ours { not theirs.has(form) }
  }
}

// Whatever `forms` makes of the rest, a word's main characters count.
pub proof fn same_characters_are_alike(one: Word, other: Word) {
  claim if one.forms() returns _ and other.forms() returns _ and are_unlike(one, other) {
    one.characters != other.characters
  }
}

// Text that's copied from a web page or a PDF often has spaces or invisible characters in it.
fn as_written(form: Str) -> Text {
  unicode.split_where(form, it => it.is_space() or unicode.is_default_ignorable(it)).join("")
}

pub fn has_chinese(text: Str) -> Bool {
  for letter in text.chars {
    if unicode.script(letter) is :han { return true }
  }

  false
}
