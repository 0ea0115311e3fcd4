// A word that the teacher reads out, as it's saved.
part word/sameness

import json { Json }
import unicode
import ./word_text { as_written, has_chinese, is_quote_or_bracket, without_list_number }

pub type Characters = Text
  where not it.is_blank() and it.char_count() <= 8, "Write the word in 1 to 8 characters."

pub type Pinyin = Text
  where not it.is_blank() and it.char_count() <= 60, "Give the pinyin, in up to 60 letters."

pub type Meaning = Text where it.char_count() <= 100, "Keep the meaning to 100 letters."
pub type Variants = Text where it.char_count() <= 40, "Keep the other forms to 40 characters."

// `variants` has any other forms that the judge should accept.
pub data Word {
  characters: Characters,
  pinyin: Pinyin,
  meaning: Meaning = "",
  variants: Variants = "",
}

// Whoever may see a word may see all of it.
pub Word is Json
