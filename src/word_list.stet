// Reads a list of words that a teacher has typed, or pasted from a spreadsheet. Each line has the
// characters, any other accepted forms after slashes, the pinyin, and perhaps a meaning:
//
//     学校/學校, xue2xiao4, school
import calls
import unicode
import ./typed_word { Mistake }
import ./word { Word }
import ./word_text { has_chinese, without_list_number }

pub fn parse(pasted: Str) -> List<Word> {
  var found = List<Word>()
  for index, line in pasted.lines() {
    if unicode.trim(line).is_empty() { continue }
    item = without_list_number(unicode.trim(line))
    parsed = parse_line(item) catch mistake {
      fail calls.invalid("Line {index + 1}: {advice(item, mistake)}", field: "pasted")
    }

    found.push(parsed)
  }

  found
}

fn parse_line(line: Str) -> Word {
  is_row = is_spreadsheet_row(line)
  (forms, rest) = first_column(line, is_row)
  (sound, meaning) = first_column(rest, is_row)
  typed_word.to_word(forms, sound, without_commas_at_ends(meaning))
}

// A line with no comma or tab is all taken for the word, so it's likelier to lack one than to be a
// word that's too long.
fn advice(line: Str, mistake: Mistake) -> Literal {
  has_columns = unicode.split_where(line, it => it == '\t' or is_comma(it)).size > 1
  if mistake is :long_word and not has_columns {
    return "Put a comma after the word, which can have up to 8 characters."
  }

  mistake.message
}

// Whether the line has a tab, and nothing but the word before it.
fn is_spreadsheet_row(line: Str) -> Bool {
  (first, rest) = line.cut('\t')
  rest is not none
    and unicode.split_where(first, is_comma).all(part => part.is_blank() or has_chinese(part))
}

// In a spreadsheet's row only a tab ends a column, since a phrase and its pinyin may have commas.
// A column may be empty, so just one mark comes off the rest.
fn first_column(line: Str, is_row: Bool) -> (Str, Str) {
  (column, rest) =
    unicode.split_prefix_where(line, it => it != '\t' and (is_row or not is_comma(it)))
  (without_commas_at_ends(column), rest[unicode.first_graphemes(rest, 1).size..])
}

fn without_commas_at_ends(column: Str) -> Str {
  unicode.trim_where(column, it => it.is_space() or is_comma(it))
}

// A Chinese keyboard types a wide comma.
fn is_comma(letter: Char) -> Bool { letter is ',' | '，' }
