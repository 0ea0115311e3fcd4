// Reads a list of words that a teacher has typed, or pasted from a spreadsheet. Each line has the
// characters, any other accepted forms after slashes, the pinyin, and perhaps a meaning:
//
//     学校/學校, xue2xiao4, school
import calls
import unicode
import ./pinyin
import ./word { Characters, Meaning, Pinyin, Variants, Word }
import ./word_text { has_chinese, in_usual_form, is_quote_or_bracket, without_list_number }

pub fn parse(pasted: Str) -> List<Word> {
  var found = List<Word>()
  for index, line in pasted.lines() {
    if unicode.trim(line).is_empty() { continue }
    parsed = parse_line(without_list_number(unicode.trim(line))) catch mistake {
      fail calls.invalid("Line {index + 1}: {mistake.message}", field: "pasted")
    }

    found.push(parsed)
  }

  found
}

fn parse_line(line: Str) -> Word {
  is_row = is_spreadsheet_row(line)
  (forms, rest) = first_column(line, is_row)
  (sound, meaning) = first_column(rest, is_row)
  has_columns = unicode.split_where(line, it => it == '\t' or is_comma(it)).size > 1
  tidy(forms, sound, without_commas_at_ends(meaning), "", lacks_comma: not has_columns)
}

// Whether the line has a tab, and nothing but the word before it.
fn is_spreadsheet_row(line: Str) -> Bool {
  (first, rest) = line.cut('\t')
  rest is not none
    and unicode.split_where(first, is_comma).all(part => part.is_blank() or has_chinese(part))
}

// In a spreadsheet's row only a tab ends a column, since a phrase and its pinyin may have commas.
// A column may be empty, so just one mark comes off the rest.
fn first_column(line: Str, is_row: Bool) -> (Str, Str) {
  (column, rest) =
    unicode.split_prefix_where(line, it => it != '\t' and (is_row or not is_comma(it)))
  (without_commas_at_ends(column), rest[unicode.first_graphemes(rest, 1).size..])
}

fn without_commas_at_ends(column: Str) -> Str {
  unicode.trim_where(column, it => it.is_space() or is_comma(it))
}

// A Chinese keyboard types a wide comma.
fn is_comma(letter: Char) -> Bool { letter is ',' | '，' }

// Makes a word of what was typed, or says what's wrong with it.
pub fn tidy(
  forms: Str,
  sound: Str,
  meaning: Str,
  more_forms: Str,
  lacks_comma: Bool = false,
) -> Word {
  typed = "{forms}/{more_forms}".replace("\u{ff0f}", "/")  // That's the wide slash.
  (characters, variants) = typed.cut('/')
  if not has_chinese(characters) {
    fail calls.invalid("Begin with the word in Chinese characters.")
  }

  for mark in unicode.nfkc(typed).chars {
    if is_quote_or_bracket(mark) {
      fail calls.invalid(
        "Leave out quotation marks and brackets, and put any other form of the word after a slash."
      )
    }
  }

  if has_chinese(sound) {
    fail calls.invalid(
      "Give the pinyin in letters, and put any other form of the word after a slash."
    )
  }

  too_long = if lacks_comma {
    "Put a comma after the word, which can have up to 8 characters."
  } else {
    "A word can have up to 8 characters."
  }

  // Tone numbers alone aren't pinyin.
  is_pinyin_missing = unicode.trim_where(sound, it => it.is_space() or it is '1'..='5').is_empty()
  Word {
    characters: Characters.of(in_usual_form(unicode.trim(characters)))
      else fail calls.invalid(too_long),
    pinyin: Pinyin.of(
      if is_pinyin_missing { "" } else { pinyin.with_tone_marks(unicode.trim(sound)) }
    ) else fail calls.invalid("Give the pinyin after a comma, in up to 60 letters."),
    meaning: Meaning.of(unicode.trim(meaning)) else fail calls.invalid("The meaning is too long."),
    variants: Variants.of(unicode.trim_where(variants else "", it => it.is_space() or it == '/'))
      else fail calls.invalid("There are too many other forms."),
  }
}
