// Makes a word of what the teacher typed, in the editor or on one line of a list.
import unicode
import ./pinyin
import ./word { Characters, Meaning, Pinyin, Variants, Word }
import ./word_text { has_chinese, has_quote_or_bracket, in_usual_form }

// They're looked for in this order, and the teacher is told only of the first.
pub table Mistake   | message: Literal {
  no_chinese        | "Begin with the word in Chinese characters."
  quote_or_bracket  | "Leave out quotation marks and brackets, and put any other form of the word after a slash."
  chinese_in_pinyin | "Give the pinyin in letters, and put any other form of the word after a slash."
  long_word         | "A word can have up to 8 characters."
  no_pinyin_or_long | "Give the pinyin after a comma, in up to 60 letters."
  long_meaning      | "The meaning is too long."
  long_variants     | "There are too many other forms."
}

// `forms` has the word, and then any other forms after slashes. The editor has a field for more.
pub fn to_word(forms: Str, sound: Str, meaning: Str, more_forms: Str = "") -> Word {
  all_forms = "{forms}/{more_forms}".replace("\u{ff0f}", "/")  // That's the wide slash.
  (characters, variants) = all_forms.cut('/')
  if not has_chinese(characters) { fail Mistake.no_chinese }
  if has_quote_or_bracket(all_forms) { fail Mistake.quote_or_bracket }
  if has_chinese(sound) { fail Mistake.chinese_in_pinyin }

  Word {
    characters: clean_characters(characters) else fail Mistake.long_word,
    pinyin: clean_pinyin(sound) else fail Mistake.no_pinyin_or_long,
    meaning: Meaning.of(unicode.trim(meaning)) else fail Mistake.long_meaning,
    variants: clean_variants(variants else "") else fail Mistake.long_variants,
  }
}

fn clean_characters(typed: Str) -> Characters? { Characters.of(in_usual_form(unicode.trim(typed))) }

fn clean_pinyin(typed: Str) -> Pinyin? {
  // Tone numbers alone aren't pinyin.
  if unicode.trim_where(typed, it => it.is_space() or it is '1'..='5').is_empty() { return none }
  Pinyin.of(pinyin.with_tone_marks(unicode.trim(typed)))
}

fn clean_variants(typed: Str) -> Variants? {
  Variants.of(unicode.trim_where(typed, it => it.is_space() or it == '/'))
}
