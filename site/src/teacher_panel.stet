// The teacher runs the bee from here. One large button always does the next thing.
import icons { Icon }
import widgets/dialog
import ../../src/bees { Summary }
import ../../src/board { Board }
import ../../src/desk { Plan }
import ../../src/judging { Answer }
import ./queue { Queue, WithdrawButton }
import ./stage { Stage }
import ./wording { name_group }

pub view TeacherPanel(bee: Summary, scene: Board) {
  live plan = Server.desk.plan(bee.id)
  live loaded = Server.judging.answer(bee.id)
  live answer = @loaded else none

  if bee.appeals_waiting > 0 {
    <a class="alert warning" href="/bees/{bee.id}/appeals">
      <Icon name={icons.scale}/>"Decide {bee.appeals_waiting.with_noun("appeal", "appeals")}"
    </a>
  }
  if scene.round > 0 { <Stage scene={scene} answer={@answer?.word}/> }
  if @plan is some(plan) {
    if scene.round == 0 { <Checklist bee={bee} word_count={plan.words_left}/> }
    if scene.at_board is not none {
      if @answer is some(answer) {
        <WhileWriting bee={bee} scene={scene} answer={answer}/>
      }
    } else {
      <NextButton id={bee.id} plan={plan}/>
    }
    if scene.round > 0 {
      <Queue id={bee.id} plan={plan} scene={scene}/>
    }
  }
}

view Checklist(bee: Summary, word_count: Int) {
  <section class="card stack">
    <h2>"Before round 1"</h2>
    <ul class="list checklist">
      <Chore to="/bees/{bee.id}/students" title="Enter the students" is_done={bee.entered >= 2}>
        "{bee.entered} entered"
      </Chore>
      <Chore to="/bees/{bee.id}/students" title="Choose a judge" is_done={bee.judge is not none}>
        {bee.judge else "Nobody yet"}
      </Chore>
      <Chore
        to="/bees/{bee.id}/words"
        title="Add the words"
        is_done={word_count >= max(1, bee.entered)}
      >
        "{word_count} so far. Each round takes one for each student who is in."
      </Chore>
    </ul>
    <p class="muted">
      "Once you begin, this screen shows the answers. To show the class, open Projector."
    </p>
  </section>
}

view Chore(to: Href, title: Str, is_done: Bool, children: view()) {
  <li class.done={is_done}>
    <Icon name={if is_done { icons.circle_check } else { icons.circle_dashed }} class="tick"/>
    <div><a href={to}>{title}</a><small>children()</small></div>
  </li>
}

view WhileWriting(bee: Summary, scene: Board, answer: Answer) {
  <div class="row waiting">
    <p>"Read it out. {bee.judge else "The judge"} records the verdict."</p>
    <button class="end" on.click={await Server.desk.swap_word(bee.id, answer.word_id)}>
      <Icon name={icons.refresh_cw}/>"Swap word"
    </button>
    for writer in answer.writers {
      <WithdrawButton id={bee.id} scene={scene} writer={writer}/>
    }
  </div>
}

view NextButton(id: Text, plan: Plan) {
  if plan.queue.first_where(it => it.refusal is none) is some(due) {
    <button class="primary next" on.click={await queue.call(id, due)}>
      if due.is_makeup {
        "Call {name_group(due.writers)} for a makeup word"
      } else {
        "Call {name_group(due.writers)} to the board"
      }
    </button>
    if plan.next_step is :begin_round(round) {
      <div class="row waiting">
        <p class="muted">"If you go on first, anyone who owes a word makes up that round too."</p>
        <button class="end" on.click={await begin_round(id, plan, round)}>
          "Begin round {round}"
        </button>
      </div>
    }
    return
  }

  match plan.next_step {
    :begin_round(round) => {
      <button class="primary next" on.click={await begin_round(id, plan, round)}>
        "Begin round {round}"
      </button>
    }
    :name_champion(student_id, name) => <CrownButton
      key={student_id}
      id={id}
      student_id={student_id}
      name={name}
    />
    :wait(reason) => <p class="alert warning" role="status">{reason}</p>
  }
}

fn begin_round(id: Text, plan: Plan, round: Int) {
  detail = "Everyone was marked wrong, so those misses will be forgiven. Nobody can appeal round {round - 1} afterward. Ask for any appeals first."
  if not plan.everyone_missed
      or await dialog.confirm("Begin round {round}?", detail: detail, accept: "Forgive and begin") {
    await Server.desk.begin_round(id, round)
  }
}

view CrownButton(id: Text, student_id: Text, name: Text) {
  <button
    class="primary next"
    on.click={
      detail = "This ends the bee, and nobody can appeal afterward. Ask for any last appeals first."
      if await dialog.confirm("Name {name} the champion?", detail: detail, accept: "End the bee") {
        await Server.desk.name_champion(id, student_id)
      }
    }
  >
    <Icon name={icons.trophy}/>"Name {name} the champion"
  </button>
}
