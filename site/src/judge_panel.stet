// The judge compares what's on the board with the answer, and records a verdict.
import icons { Icon }
import ../../src/board { Attempt, Board }
import ../../src/contest { Mark, Verdict }
import ../../src/judging
import ./stage { Stage }

pub view JudgePanel(id: Text, scene: Board) {
  live loaded = Server.judging.answer(id)
  live answer = @loaded else none

  <Stage scene={scene} answer={@answer?.word}/>
  if @answer is some(answer) {
    if answer.writers is [only] {
      <Verdicts key={answer.word_id} id={id} word_id={answer.word_id} student_id={only.student_id}/>
    }
  } else {
    <p class="alert">"You're the judge. The answer appears here when a student is called."</p>
    if scene.latest is [latest] and latest.appeal is none {
      <Correction id={id} attempt={latest}/>
    }
  }
}

view Verdicts(id: Text, word_id: Text, student_id: Text) {
  fn record(verdict: Verdict) {
    await Server.judging.record(id, word_id, [Mark { student_id, verdict }])
  }

  <div class="verdicts">
    <button class="right" on.click={await record(:right)}>
      <Icon name={icons.check}/>"Right"
    </button>
    <button class="wrong" on.click={await record(:wrong)}>
      <Icon name={icons.x}/>"Wrong"
    </button>
  </div>
}

view Correction(id: Text, attempt: Attempt) {
  live other: Verdict = if attempt.is_right { :wrong } else { :right }

  <div class="row">
    <span class="muted">"Pressed the wrong button?"</span>
    <button on.click={await Server.judging.correct(id, attempt.index, @other)}>
      <Icon name={icons.undo_2}/>"Change it to {@other.name}"
    </button>
  </div>
}
