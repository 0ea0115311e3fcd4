import random

// Each row has a syllable as it's typed, and as a dictionary prints it in tones 1 to 5.
const syllables: [[Str]] = [
  ["a", "ā", "á", "ǎ", "à", "a"],
  ["ai", "āi", "ái", "ǎi", "ài", "ai"],
  ["An", "Ān", "Án", "Ǎn", "Àn", "An"],
  ["er", "ēr", "ér", "ěr", "èr", "er"],
  ["E", "Ē", "É", "Ě", "È", "E"],
  ["ou", "ōu", "óu", "ǒu", "òu", "ou"],
  ["O", "Ō", "Ó", "Ǒ", "Ò", "O"],
  ["xi", "xī", "xí", "xǐ", "xì", "xi"],
  ["xian", "xiān", "xián", "xiǎn", "xiàn", "xian"],
  ["fang", "fāng", "fáng", "fǎng", "fàng", "fang"],
  ["guo", "guō", "guó", "guǒ", "guò", "guo"],
  ["liu", "liū", "liú", "liǔ", "liù", "liu"],
  ["nv", "nǖ", "nǘ", "nǚ", "nǜ", "nü"],
  ["yi", "yī", "yí", "yǐ", "yì", "yi"],
]

// The rows before this one begin with a vowel.
const first_consonant_row = 7

test "any run of syllables is spelled as a dictionary has it" (seed: u32) {
  var rng = random.new(seed), typed = "", printed = ""
  count = 1 + rng.below(5)
  for at in 0..count {
    (row, tone) = (rng.below(syllables.size), 1 + rng.below(5))
    gap = if at == 0 { "" } else { ["", "", " ", "'", "’", "-"][rng.below(6)] }
    runs_on = at > 0 and gap.is_empty() and row < first_consonant_row
    printed.add("{if runs_on { "'" } else { gap }}{syllables[row][tone]}")

    // The last syllable may have its mark already.
    is_marked = at == count - 1 and rng.chance(0.3)
    typed.add(gap + if is_marked { syllables[row][tone] } else { "{syllables[row][0]}{tone}" })
  }

  expect with_tone_marks(typed) == printed
  expect with_tone_marks(printed) == printed  // The editor sends it through again.
}
