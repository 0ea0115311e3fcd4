// The judge compares what's on the board with the answer, and records a verdict for each writer.
import browser
import calls { CallError }
import icons { Icon }
import ../../src/board { Attempt, Board, Writer }
import ../../src/contest { Mark, Verdict }
import ../../src/judging { Answer }
import ./stage { Stage }

// The marks that haven't been handed in, by the word's id and the student's. So a swap clears them,
// and neither a withdrawal nor a look at another screen does.
var pencilled = Map<(Text, Text), Verdict>()

fn is_marked(answer: Answer, writer: Writer) -> Bool {
  @pencilled.has((answer.word_id, writer.student_id))
}

pub view JudgePanel(id: Text, scene: Board) {
  live loaded = Server.judging.answer(id)
  live answer = @loaded else none

  <div class.pinned={(@answer?.writers.size else 0) > 1}>
    <Stage scene={scene} answer={@answer?.word}/>
  </div>
  if @answer is some(answer) {
    // A lone writer takes one press. But if withdrawals have left one who is already marked, the
    // sheet stays, or the judge would lose that mark.
    if answer.writers is [only] and not is_marked(answer, only) {
      <Verdicts key={answer.word_id} id={id} word_id={answer.word_id} student_id={only.student_id}/>
    } else {
      <MarkSheet key={answer.word_id} id={id} answer={answer}/>
    }
  } else {
    <p class="alert">"You're the judge. The answer appears here when a student is called."</p>
    <Corrections id={id} latest={scene.latest}/>
  }
}

view Verdicts(id: Text, word_id: Text, student_id: Text) {
  fn record(verdict: Verdict) {
    await Server.judging.record(id, word_id, [Mark { student_id, verdict }])
  }

  <div class="verdicts">
    <button class="right" on.click={await record(:right)}>
      <Icon name={icons.check}/>"Right"
    </button>
    <button class="wrong" on.click={await record(:wrong)}>
      <Icon name={icons.x}/>"Wrong"
    </button>
  </div>
}

view MarkSheet(id: Text, answer: Answer) {
  live marks = answer.writers.filter_map(writer => {
    verdict = try @pencilled.get((answer.word_id, writer.student_id))
    Mark { student_id: writer.student_id, verdict }
  })

  live right = @marks.count(mark => mark.verdict is :right)
  live is_on_its_way = Server.judging.record.pending_for(id) is not none

  <ul class="list sheet">
    for writer in answer.writers {
      place = (answer.word_id, writer.student_id)
      <li>
        <strong>{writer.name}</strong>
        for verdict in Verdict.all {
          <button
            class.right={verdict is :right and @pencilled.get(place) == verdict}
            class.wrong={verdict is :wrong and @pencilled.get(place) == verdict}
            aria-label="Mark {writer.name} {verdict.name}"
            aria-pressed={@pencilled.get(place) == verdict}
            disabled={@is_on_its_way}
            on.click={@pencilled[place] = verdict}
          >
            if verdict is :right {
              <Icon name={icons.check}/>"Right"
            } else {
              <Icon name={icons.x}/>"Wrong"
            }
          </button>
        }
      </li>
    }
  </ul>
  <p class="muted tally" role="status">
    "{@right} right, {@marks.size - @right} wrong"
    if @is_on_its_way {
      ". The marks are on their way."
    } else {
      ", {answer.writers.size - @marks.size} still to mark"
    }
  </p>
  <button
    class="primary hand-in"
    disabled={@marks.size < answer.writers.size or @is_on_its_way}
    on.click={await hand_in(id, answer.word_id, @marks)}
  >
    "Hand in the marks"
  </button>
}

fn hand_in(id: Text, word_id: Text, marks: List<Mark>) {
  await Server.judging.record(id, word_id, marks) catch error {
    if error.kind is :uncertain { fail error }  // They may have been saved, and it says so.
    fail CallError { ..error, message: "The marks weren't taken. {error.message}" }
  }

  window.scroll_to(0.0, 0.0)  // The verdicts are shown up there, and so is the next word.
}

view Corrections(id: Text, latest: List<Attempt>) {
  live open = latest.filter(attempt => attempt.appeal is none)

  if @open.is_empty() { return }
  if latest is [only] {
    <div class="row">
      <span class="muted">"Pressed the wrong button?"</span>
      <Correction id={id} attempt={only} whose="it"/>
    </div>
  } else {
    // These are folded away, or a second tap on "Hand in the marks" could land on one.
    <details>
      <summary>"Correct a mark"</summary>
      <div class="corrections">
        for attempt in @open {
          <Correction id={id} attempt={attempt} whose={attempt.name}/>
        }
      </div>
    </details>
  }
}

view Correction(id: Text, attempt: Attempt, whose: Str) {
  live other: Verdict = if attempt.is_right { :wrong } else { :right }

  <button on.click={await Server.judging.correct(id, attempt.index, @other)}>
    <Icon name={icons.undo_2}/>"Change {whose} to {@other.name}"
  </button>
}
