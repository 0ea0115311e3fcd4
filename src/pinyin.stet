// Tone marks are hard to type on most keyboards, so a teacher may type tone numbers.
import unicode

// The combining accents for tones 1 to 4. The neutral tone, 5, has none.
const accents: [Str] = ["\u{304}", "\u{301}", "\u{30C}", "\u{300}", ""]

// Turns "xue2xiao4" into "xuéxiào", and leaves pinyin that has its marks as it is.
pub fn with_tone_marks(typed: Str) -> Text {
  var marked = "", syllable = List<Char>(), follows_number = false
  for letter in unicode.nfc(typed).replace("v", "ü").replace("u:", "ü").chars {
    if letter.to_digit(10) is some(tone) and 1 <= tone <= 5 {
      marked.add(spell(syllable, accents[tone - 1]))
      syllable.clear()
      follows_number = true
      continue
    }

    // Without its apostrophe, xī'ān would read as one syllable.
    if follows_number and is_a_e_or_o(letter) { marked.add("'") }
    follows_number = false

    // A neutral syllable often has no number, so it ends where the next one's vowels begin.
    if is_vowel(letter) and syllable.last() is some(previous) and not is_vowel(previous) {
      marked.add(spell(syllable, ""))
      syllable.clear()
    }

    syllable.push(letter)
  }

  unicode.nfc(marked + spell(syllable, ""))
}

// The accent goes on an a or an e, or on the o of "ou", or else on the last vowel.
fn spell(syllable: [Char], accent: Str) -> Text {
  accented = syllable.find_where(letter => letter is 'a' | 'e' | 'o' | 'A' | 'E' | 'O')
    else syllable.find_last_where(is_vowel)
    else -1

  var spelled = ""
  for at, letter in syllable {
    spelled.push_char(letter)
    if at == accented { spelled.add(accent) }
  }

  spelled
}

// It may have its tone mark already.
fn is_a_e_or_o(letter: Char) -> Bool {
  unicode.nfd(unicode.lower("{letter}")).bytes.first() is some('a' | 'e' | 'o')
}

fn is_vowel(letter: Char) -> Bool {
  unicode.lower_char(letter) is 'a' | 'e' | 'i' | 'o' | 'u' | 'ü'
}

expect with_tone_marks("xue2xiao4") == "xuéxiào"
expect with_tone_marks("gou3 liu4 shui3 guo2") == "gǒu liù shuǐ guó"
expect with_tone_marks("nv3'er2 lu:4") == "nǚ'ér lǜ"
expect with_tone_marks("ma1ma5 Ou1zhou1") == "māma Ōuzhōu"
expect with_tone_marks("dui4buqi3 ba4ba hao3") == "duìbuqǐ bàba hǎo"
expect with_tone_marks("péngyou") == "péngyou"
expect with_tone_marks("nv3er2 xi1an1 ke3ai4") == "nǚ'ér xī'ān kě'ài"
expect with_tone_marks("xi1 an1 xian1 ai4") == "xī ān xiān ài"
