// The blackboard, which shows who is writing, or how the last word was judged.
import icons { Icon }
import ../../src/board { AtBoard, Attempt, Board }
import ../../src/word { Word }
import ./hanzi { EmptySquare, Squares }
import ./wording { name_group, round_label, verdict_label }

// `answer` is the word that's being written, for the teacher and the judge.
pub view Stage(scene: Board, answer: Word? = none) {
  <section class="stage" aria-label="The board" aria-live="polite">
    if scene.champion is some(champion) {
      <Icon name={icons.trophy} class="trophy"/>
      <p class="eyebrow">"Champion · " <span lang="zh-Hans">"冠军"</span></p>
      <h2>{champion}</h2>
      <p>"The last one standing, after {scene.round.with_noun("round", "rounds")}."</p>
    } else if scene.at_board is some(group) {
      <Writing group={group} answer={answer}/>
    } else if scene.latest is [latest] {
      <Judged attempt={latest}/>
    } else {
      <EmptySquare/>
      <h2>
        if scene.round == 0 { "Chalk at the ready" } else { "Round {scene.round}" }
      </h2>
      <p>
        if scene.round == 0 { "The bee hasn't begun yet." } else { "Listen for the next name." }
      </p>
    }
    if scene.announcement is some(news) { <p class="announcement">{news}</p> }
  </section>
}

view Writing(group: AtBoard, answer: Word?) {
  <p class="eyebrow">"{round_label(group.round, group.is_makeup)} · At the board"</p>
  <h2>{name_group(group.writers)}</h2>
  if answer is some(shown) {
    <Spelling entry={shown}/>
  } else {
    <EmptySquare/>
    <p>"The word appears here once it's judged."</p>
  }
}

view Judged(attempt: Attempt) {
  <p class="eyebrow">{round_label(attempt.round, attempt.is_makeup)}</p>
  <h2>{attempt.name}</h2>
  <Spelling entry={attempt.word}/>
  <p class="verdict" class.right={attempt.is_right}>
    <Icon name={if attempt.is_right { icons.check } else { icons.x }}/>
    {verdict_label(attempt)}
  </p>
}

view Spelling(entry: Word) {
  <Squares characters={entry.characters}/>
  <p class="reading">
    <strong>{entry.pinyin}</strong>
    if not entry.meaning.is_empty() { " · {entry.meaning}" }
  </p>
  if not entry.variants.is_empty() {
    <p class="variants">"Also accepted: " <span lang="zh">{entry.variants}</span></p>
  }
}
