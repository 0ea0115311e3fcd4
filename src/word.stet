// A word that the teacher reads out.
import json { Json }
import unicode

pub type Characters = Text
  where not it.is_blank() and it.char_count() <= 8, "Write the word in 1 to 8 characters."

pub type Pinyin = Text
  where not it.is_blank() and it.char_count() <= 60, "Give the pinyin, in up to 60 letters."

pub type Meaning = Text where it.char_count() <= 100, "Keep the meaning to 100 letters."
pub type Variants = Text where it.char_count() <= 40, "Keep the other forms to 40 characters."

// `variants` has any other forms that the judge should accept.
pub data Word {
  characters: Characters,
  pinyin: Pinyin,
  meaning: Meaning = "",
  variants: Variants = "",
}

// Whoever may see a word may see all of it.
pub Word is Json

// Each way of writing this word that the judge accepts, and so that the class is shown. Two words
// that share one are the same word.
pub fn Word.forms(self) -> List<Text> {
  // `are_unlike` would say nothing of a word for which this didn't return.
  claim never panics
  claim terminates

  // A comma may be inside a phrase or between two forms, so this reads it both ways.
  (characters, variants) = (unicode.nfkc(@characters), unicode.nfkc(@variants))
  typed = [characters[..]]
    + unicode.split_where(variants, mark => mark == '/')
    + unicode.split_where(variants, mark => mark is '/' | ',' | ';' | '、')

  // The editor keeps a list number, and a word from an earlier release may have brackets.
  unnumbered = typed.map(without_list_number)
  parts = unnumbered.flat_map(form => unicode.split_where(form, is_quote_or_bracket))
  [as_written(characters)] + (typed + unnumbered + parts).filter(has_chinese).map(as_written)
}

pub fn Word.is_like(self, other: Word) -> Bool {
  claim result or (are_unlike(self, other) and are_unlike(other, self))

  forms = other.forms()
  @forms().any(form => forms.has(form))
}

// Whether knowing one word's answer gives no answer to the other.
pub spec fn are_unlike(one: Word, other: Word) -> Bool {
  opaque

  if one.forms() returns ours and other.forms() returns theirs {
    every form in ours { not theirs.has(form) }
  }
}

// Whatever `forms` makes of the rest, a word's main characters count.
pub proof fn same_characters_are_alike(one: Word, other: Word) {
  claim if one.forms() returns _ and other.forms() returns _ and are_unlike(one, other) {
    one.characters != other.characters
  }
}

fn as_written(form: Str) -> Text {
  unicode.split_where(form, it => is_unseen(it) or is_punctuation(it)).join("")
}

// Text that's copied from a web page or a PDF often has spaces or invisible characters in it.
fn is_unseen(letter: Char) -> Bool { letter.is_space() or unicode.is_default_ignorable(letter) }

// Unicode counts ～ as a symbol, and `nfkc` turns ‾ into an accent. Some radicals are symbols too,
// but a student may be asked to write those.
fn is_punctuation(letter: Char) -> Bool {
  (unicode.is_punctuation_or_symbol(letter) or unicode.category(letter) is :nonspacing_mark)
    and unicode.script(letter) is not :han
}

pub fn is_quote_or_bracket(mark: Char) -> Bool {
  mark is '"' | '\'' | '`' | '<' | '>'
    or unicode.category(mark) is :open_punctuation | :close_punctuation | :initial_punctuation
      | :final_punctuation
}

// Drops the "1.", "2、" or "3)" that begins a line of a numbered list.
pub fn without_list_number(line: Str) -> Str {
  (_, seen) = unicode.split_prefix_where(line, is_unseen)
  (digits, rest) = unicode.split_prefix_where(seen, unicode.is_digit)
  (marks, item) = unicode.split_prefix_where(rest, ends_list_number)
  if digits.is_empty() or marks.is_empty() { line } else { unicode.trim(item) }
}

fn ends_list_number(mark: Char) -> Bool {
  mark is '.' | '．' | '。' | '｡' | '、' | '､' or unicode.category(mark) is :close_punctuation
}

pub fn has_chinese(text: Str) -> Bool {
  for letter in text.chars {
    if unicode.script(letter) is :han { return true }
  }

  false
}
