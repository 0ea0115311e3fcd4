// Cleans the text of a word, which may have been copied from a web page, a PDF or a numbered list.
import unicode

pub fn has_chinese(text: Str) -> Bool {
  for letter in text.chars {
    if unicode.script(letter) is :han { return true }
  }

  false
}

pub fn has_quote_or_bracket(text: Str) -> Bool {
  for mark in unicode.nfkc(text).chars {
    if is_quote_or_bracket(mark) { return true }
  }

  false
}

pub fn is_quote_or_bracket(mark: Char) -> Bool {
  mark is '"' | '\'' | '`' | '<' | '>'
    or unicode.category(mark) is :open_punctuation | :close_punctuation | :initial_punctuation
      | :final_punctuation
}

// This is NFKC, which mends the look-alikes that come from a PDF, except that it keeps a character
// that would become several, as … would become three full stops.
pub fn in_usual_form(typed: Str) -> Text {
  var usual = "", run = ""
  for letter in typed.chars {
    if unicode.nfkc("{letter}").char_count() == 1 {
      run.push_char(letter)
    } else {
      usual.add("{unicode.nfkc(run)}{letter}")
      run = ""
    }
  }

  usual + unicode.nfkc(run)
}

// Drops the "1.", "2、" or "3)" that begins a line of a numbered list.
pub fn without_list_number(line: Str) -> Str {
  (_, seen) = unicode.split_prefix_where(line, is_space_or_invisible)
  (digits, rest) = unicode.split_prefix_where(seen, unicode.is_digit)
  (marks, item) = unicode.split_prefix_where(rest, ends_list_number)
  if digits.is_empty() or marks.is_empty() { line } else { unicode.trim(item) }
}

fn ends_list_number(mark: Char) -> Bool {
  mark is '.' | '．' | '。' | '｡' | '、' | '､' or unicode.category(mark) is :close_punctuation
}

// A form with nothing but what a student would have to write.
pub fn as_written(form: Str) -> Text {
  unicode.split_where(form, it => is_space_or_invisible(it) or is_punctuation(it)).join("")
}

// Text that's copied from a web page or a PDF often has spaces or invisible characters in it.
fn is_space_or_invisible(letter: Char) -> Bool {
  letter.is_space() or unicode.is_default_ignorable(letter)
}

// Unicode counts ～ as a symbol, and `nfkc` turns ‾ into an accent. Some radicals are symbols too,
// but a student may be asked to write those.
fn is_punctuation(letter: Char) -> Bool {
  (unicode.is_punctuation_or_symbol(letter) or unicode.category(letter) is :nonspacing_mark)
    and unicode.script(letter) is not :han
}
