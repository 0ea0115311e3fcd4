// The blackboard, which shows who is writing, or how the last word was judged.
import icons { Icon }
import ../../src/board { AtBoard, Attempt, Board }
import ../../src/word { Word }
import ./ending { ending_of }
import ./hanzi { EmptySquare, Squares }
import ./wording { name_group, round_label, verdict_label }

// `answer` is the word that's being written, for the teacher and the judge.
pub view Stage(scene: Board, answer: Word? = none) {
  live ended = ending_of(scene.champions)

  <section class="stage" aria-label="The board" aria-live="polite">
    if @ended is :won(champion) {
      <Champion name={champion} round={scene.round}/>
    } else if @ended is :shared(champions) {
      <JointChampions names={champions} round={scene.round}/>
    } else if scene.at_board is some(group) {
      <Writing group={group} answer={answer}/>
    } else if scene.latest is [latest] {
      <Judged attempt={latest}/>
    } else if scene.latest is [first, ..] {
      <JudgedGroup first={first} attempts={scene.latest}/>
    } else {
      <EmptySquare/>
      <h2>
        if scene.round == 0 { "Chalk at the ready" } else { "Round {scene.round}" }
      </h2>
      <p>
        if scene.round == 0 { "The bee hasn't begun yet." } else { "Listen for the next name." }
      </p>
    }
    if scene.announcement is some(news) { <p class="announcement">{news}</p> }
  </section>
}

view Champion(name: Text, round: Int) {
  <Icon name={icons.trophy} class="trophy"/>
  <p class="eyebrow">"Champion · " <span lang="zh-Hans">"冠军"</span></p>
  <h2>{name}</h2>
  <p>"The last one standing, after {round.with_noun("round", "rounds")}."</p>
}

// Every name is drawn alike, since none ranks above another.
view JointChampions(names: List<Text>, round: Int) {
  <Icon name={icons.trophy} class="trophy"/>
  <p class="eyebrow">"Joint champions · " <span lang="zh-Hans">"并列冠军"</span></p>
  <ul class="writers champions" class.many={names.size > 8}>
    for place, name in names key place { <li>{name}</li> }
  </ul>
  <p>"Still standing after {round.with_noun("round", "rounds")}."</p>
}

// The teacher and the judge have a list of the writers below, so theirs doesn't repeat it.
view Writing(group: AtBoard, answer: Word?) {
  <p class="eyebrow">"{round_label(group.round, group.is_makeup)} · At the board"</p>
  if answer is not none or group.writers.size == 1 {
    <h2>{name_group(group.writers)}</h2>
  } else {
    <ul class="writers" class.many={group.writers.size > 8}>
      for writer in group.writers { <li>{writer.name}</li> }
    </ul>
  }
  if answer is some(shown) {
    <Spelling entry={shown}/>
  } else {
    if group.writers.size <= 8 { <EmptySquare/> }
    <p>"The word appears here once it's judged."</p>
  }
}

view Judged(attempt: Attempt) {
  <p class="eyebrow">{round_label(attempt.round, attempt.is_makeup)}</p>
  <h2>{attempt.name}</h2>
  <Spelling entry={attempt.word}/>
  <p class="verdict" class.right={attempt.is_right}>
    <Icon name={if attempt.is_right { icons.check } else { icons.x }}/>
    {verdict_label(attempt)}
  </p>
}

view JudgedGroup(first: Attempt, attempts: List<Attempt>) {
  <p class="eyebrow">{round_label(first.round, first.is_makeup)}</p>
  <div class="shared-word" class.many={attempts.size > 8}><Spelling entry={first.word}/></div>
  <ul class="writers" class.many={attempts.size > 8}>
    for attempt in attempts {
      <li class="verdict" class.right={attempt.is_right}>
        <Icon name={if attempt.is_right { icons.check } else { icons.x }} class="sign"/>
        <span>
          "{attempt.name} "
          <small class.sr-only={attempt.appeal is none}>{verdict_label(attempt)}</small>
        </span>
      </li>
    }
  </ul>
}

view Spelling(entry: Word) {
  <Squares characters={entry.characters}/>
  <p class="pronunciation">
    <strong>{entry.pinyin}</strong>
    if not entry.meaning.is_empty() { " · {entry.meaning}" }
  </p>
  if not entry.variants.is_empty() {
    <p class="variants">"Also accepted: " <span lang="zh">{entry.variants}</span></p>
  }
}
