// Tone marks are hard to type on most keyboards, so a teacher may type tone numbers.
import unicode

// The combining accents for tones 1 to 4.
const accents: [Str] = ["\u{304}", "\u{301}", "\u{30C}", "\u{300}"]

// Turns "xue2xiao4" into "xuéxiào". It leaves pinyin that has its marks as it is, and any number
// that isn't a tone.
pub fn with_tone_marks(typed: Str) -> Text {
  text = with_umlauts(unicode.nfc(typed), is_before_tone: false)
  var marked = "", rest = text[..]
  while not rest.is_empty() {
    (before, from_number) = unicode.split_prefix_where(rest, it => not it.is_digit())
    (number, after) = unicode.split_prefix_where(from_number, it => it.is_digit())
    (start, run) = unicode.split_suffix_where(before, it => it == ':' or unicode.is_word_char(it))
    if with_tone(run, number) is some(spelled) {
      marked.add("{start}{spelled}")

      // Without its apostrophe, xī'ān would read as one syllable.
      if bare_letter(after) is 'a' | 'e' | 'o' { marked.add("'") }
    } else {
      marked.add("{before}{number}")
    }

    rest = after
  }

  unicode.nfc(marked)
}

// Gives that tone to the last syllable in a run of letters, in place of any that it has. This is
// none if the number isn't a tone, or the letters don't end in a syllable.
fn with_tone(run: Str, number: Str) -> Text? {
  if number == "5" and run is "r" | "R" { return run }  // Some dictionaries write nǎr as na3r5.
  spelled = with_umlauts(run, is_before_tone: true)
  var letters = unicode.graphemes(spelled).list().map(letter => Text(letter))
  at = try accented_place(letters.map(letter => bare_letter(letter)))
  if number != "5" {
    accent = try accents.get(try ["1", "2", "3", "4"].find(number))
    toneless = unicode.split_where(unicode.nfd(letters[at]), it => accents.has("{it}")).join("")
    letters[at] = toneless + accent
  }

  letters.join("")
}

// A keyboard has no ü, so it's typed as v or u:. Those always stand for it. Their capitals are
// often meant as they are, as in KTV, so they only count in letters that lead up to a tone number,
// and V only after an initial that ü can follow.
fn with_umlauts(typed: Str, is_before_tone: Bool) -> Text {
  var spelled = typed.replace("v", "ü").replace("u:", "ü")
  if not is_before_tone { return spelled }
  if spelled.has('V') {
    for initial in "LNJQXYlnjqxy".chars { spelled = spelled.replace("{initial}V", "{initial}Ü") }
  }

  spelled.replace("U:", "Ü")
}

// The accent goes on an a or an e, or on the o of "ou", or else on the last vowel. A syllable with
// no vowel has it on its m or n.
fn accented_place(letters: [u8]) -> Int? {
  if letters is "m" | "n" | "ng" { return 0 }
  if letters is "hm" | "hng" { return 1 }
  last = try letters.find_last_where(is_vowel)
  if letters[last + 1..] is not "" | "n" | "ng" | "r" | "nr" | "ngr" { return none }

  // A neutral syllable often has no number, so there may be earlier vowels.
  first = (letters[..last].find_last_where(letter => not is_vowel(letter)) else -1) + 1
  vowels = letters[first..=last]
  if vowels.ends_with("ou") { return last - 1 }
  first + (vowels.find_last_where(letter => letter is 'a' | 'e') else vowels.size - 1)
}

// The text's first letter, in lower case and with no accent.
fn bare_letter(text: Str) -> u8 {
  unicode.nfd(unicode.lower(unicode.first_graphemes(text, 1))).bytes.first() else ' '
}

fn is_vowel(letter: u8) -> Bool { letter is 'a' | 'e' | 'i' | 'o' | 'u' }

expect with_tone_marks("xue2xiao4") == "xuéxiào"
expect with_tone_marks("gou3 liu4 shui3 guo2") == "gǒu liù shuǐ guó"
expect with_tone_marks("nv3'er2 lu:4") == "nǚ'ér lǜ"
expect with_tone_marks("ma1ma5 Ou1zhou1") == "māma Ōuzhōu"
expect with_tone_marks("dui4buqi3 ba4ba hao3") == "duìbuqǐ bàba hǎo"
expect with_tone_marks("péngyou") == "péngyou"
expect with_tone_marks("nv3er2 xi1an1 ke3ai4") == "nǚ'ér xī'ān kě'ài"
expect with_tone_marks("xi1 an1 xian1 ai4") == "xī ān xiān ài"
expect with_tone_marks("na3r5 yi1 dian3 r5 huāer2 xuéxiao4") == "nǎr yī diǎn r huāér xuéxiào"
expect with_tone_marks("LV bao1 KTVfang2 3yue4") == "LV bāo KTVfáng 3yuè"
