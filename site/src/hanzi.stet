// Drawing Chinese characters. Without `lang`, a browser may pick their Japanese shapes.
import ../../src/word { Word }

pub view WordLine(entry: Word) {
  <span class="word-line">
    <span class="hanzi" lang="zh-Hans">{entry.characters}</span>
    <span class="gloss">
      <span class="pinyin">{entry.pinyin}</span><small>{entry.meaning}</small>
    </span>
  </span>
}

// Each character has a ruled square of its own, as in a copybook.
pub view Squares(characters: Str) {
  <div class="squares" class.long={characters.char_count() > 2} lang="zh-Hans">
    for at, character in one_by_one(characters) key at { <span class="square">{character}</span> }
  </div>
}

// There's always just one, so that it doesn't give away the word's length.
pub view EmptySquare() {
  <div class="squares" aria-hidden="true"><span class="square"></span></div>
}

fn one_by_one(characters: Str) -> List<Text> {
  var parts = List<Text>()
  for character in characters.chars { parts.push("{character}") }
  parts
}
