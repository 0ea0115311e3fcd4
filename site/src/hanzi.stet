// Drawing Chinese characters. Without `lang`, a browser may pick their Japanese shapes.
import ../../src/word { Word }

pub view WordLine(entry: Word) {
  <span class="word-line">
    <span class="hanzi" lang="zh-Hans">{entry.characters}</span>
    <span class="gloss">
      <span class="pinyin">{entry.pinyin}</span><small>{entry.meaning}</small>
    </span>
  </span>
}
