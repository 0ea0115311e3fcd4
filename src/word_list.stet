// Reads a list of words that a teacher has typed, or pasted from a spreadsheet. Each line has the
// characters, any other accepted forms after slashes, the pinyin, and perhaps a meaning:
//
//     学校/學校, xue2xiao4, school
import calls
import unicode
import ./pinyin
import ./word { Characters, Meaning, Pinyin, Variants, Word, has_chinese }

pub fn parse(pasted: Str) -> List<Word> {
  var found = List<Word>()
  for index, line in pasted.lines() {
    if unicode.trim(line).is_empty() { continue }
    parsed = parse_line(line) catch mistake {
      fail calls.invalid("Line {index + 1}: {mistake.message}", field: "pasted")
    }

    found.push(parsed)
  }

  found
}

fn parse_line(line: Str) -> Word {
  (forms, rest) = first_column(line)
  (sound, meaning) = first_column(rest)
  (characters, variants) = forms.cut('/')
  tidy(characters, sound, meaning, variants else "")
}

// A Chinese keyboard types a wide comma.
fn first_column(line: Str) -> (Str, Str) {
  (column, rest) = unicode.split_prefix_where(line, letter => letter is not '\t' | ',' | '，')
  (column, unicode.split_prefix_where(rest, letter => letter is '\t' | ',' | '，').1)
}

// Makes a word of what was typed, or says what's wrong with it.
pub fn tidy(characters: Str, sound: Str, meaning: Str, variants: Str) -> Word {
  if not has_chinese(characters) {
    fail calls.invalid("Begin with the word in Chinese characters.")
  }

  Word {
    characters: Characters.of(unicode.nfkc(unicode.trim(characters)))
      else fail calls.invalid("Put a comma after the word, which can have up to 8 characters."),
    pinyin: Pinyin.of(pinyin.with_tone_marks(unicode.trim(sound)))
      else fail calls.invalid("Give the pinyin after a comma, in up to 60 letters."),
    meaning: Meaning.of(unicode.trim(meaning)) else fail calls.invalid("The meaning is too long."),
    variants: Variants.of(unicode.trim(variants))
      else fail calls.invalid("There are too many other forms."),
  }
}
