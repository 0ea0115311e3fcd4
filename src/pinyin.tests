import random
import ./chance { pick }

// Each row has a syllable as it's typed, and as a dictionary prints it in tones 1 to 5.
const syllables: [[Str]] = [
  ["a", "ā", "á", "ǎ", "à", "a"],
  ["ai", "āi", "ái", "ǎi", "ài", "ai"],
  ["An", "Ān", "Án", "Ǎn", "Àn", "An"],
  ["er", "ēr", "ér", "ěr", "èr", "er"],
  ["E", "Ē", "É", "Ě", "È", "E"],
  ["ou", "ōu", "óu", "ǒu", "òu", "ou"],
  ["O", "Ō", "Ó", "Ǒ", "Ò", "O"],
  ["ê", "ê̄", "ế", "ê̌", "ề", "ê"],
  ["xi", "xī", "xí", "xǐ", "xì", "xi"],
  ["xian", "xiān", "xián", "xiǎn", "xiàn", "xian"],
  ["fang", "fāng", "fáng", "fǎng", "fàng", "fang"],
  ["guo", "guō", "guó", "guǒ", "guò", "guo"],
  ["liu", "liū", "liú", "liǔ", "liù", "liu"],
  ["nv", "nǖ", "nǘ", "nǚ", "nǜ", "nü"],
  ["lu:e", "lüē", "lüé", "lüě", "lüè", "lüe"],
  ["lu:", "lǖ", "lǘ", "lǚ", "lǜ", "lü"],
  ["yi", "yī", "yí", "yǐ", "yì", "yi"],
  ["huar", "huār", "huár", "huǎr", "huàr", "huar"],
  ["m", "m̄", "ḿ", "m̌", "m̀", "m"],
  ["n", "n̄", "ń", "ň", "ǹ", "n"],
  ["ng", "n̄g", "ńg", "ňg", "ǹg", "ng"],
  ["hng", "hn̄g", "hńg", "hňg", "hǹg", "hng"],
]

// The rows before this one begin with a vowel.
const first_consonant_row = 8

test "any run of syllables is spelled as a dictionary has it" (seed: u32) {
  var rng = random.new(seed), typed = "", printed = ""
  count = 1 + rng.below(5)
  for at in 0..count {
    (row, tone) = (rng.below(syllables.size), 1 + rng.below(5))
    gap = if at == 0 { "" } else { ["", "", " ", "'", "’", "-"][rng.below(6)] }
    runs_on = at > 0 and gap.is_empty() and row < first_consonant_row
    printed.add("{if runs_on { "'" } else { gap }}{syllables[row][tone]}")

    // The last syllable may have its mark already.
    is_marked = at == count - 1 and rng.chance(0.3)
    typed.add(gap + if is_marked { syllables[row][tone] } else { "{syllables[row][0]}{tone}" })
  }

  expect with_tone_marks(typed) == printed
  expect with_tone_marks(printed) == printed  // The editor sends it through again.
}

test "every syllable takes every tone, in capitals too, and in place of one that it has" {
  for row in syllables {
    for tone in 1..=5 {
      for typed in if tone == 5 { row[..1] } else { row } {
        expect with_tone_marks("{typed}{tone}") == row[tone]
        expect with_tone_marks(unicode.upper("{typed}{tone}"))
          == unicode.nfc(unicode.upper(row[tone]))
      }
    }
  }
}

test "any number that isn't a tone straight after a syllable stays as it's typed" (seed: u32) {
  var rng = random.new(seed), typed = "", printed = ""
  for _ in 0..1 + rng.below(5) {
    (row, tone) = (syllables[rng.below(syllables.size)], 1 + rng.below(5))
    kept = match rng.below(4) {
      0 => pick(edit rng, [
        "{rng.below(10)}",
        "{rng.below(2028)}",
        "1.5",
        "3D",
        "MP3",
        "B2",
        "V2",
        "KTV",
      ])
      1 => "{row[tone]}{pick(edit rng, [" ", "-", "…", "'"])}{rng.below(10)}"
      2 => "{row[tone]}{pick(edit rng, ["0", "6", "9", "12", "55", "03"])}"
      else => ""
    }

    gap = pick(edit rng, [" ", ", ", "…"])
    typed.add("{kept}{gap}{row[0]}{tone}{gap}")
    printed.add("{kept}{gap}{row[tone]}{gap}")
  }

  expect with_tone_marks(typed) == printed
  expect with_tone_marks(printed) == printed
}
