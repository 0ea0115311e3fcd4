// The teacher runs the bee from here. One large button always does the next thing.
import editing { Draft }
import icons { Icon }
import widgets/dialog
import ../../src/bees { Summary }
import ../../src/board { Board }
import ../../src/contest { GroupSize }
import ../../src/desk { Contender, Plan, Sharing }
import ../../src/judging { Answer }
import ./layout { Field }
import ./queue { GroupNames, Queue, WithdrawButton }
import ./stage { Stage }
import ./wording { name_all, name_group }

pub view TeacherPanel(bee: Summary, scene: Board) {
  live plan = Server.desk.plan(bee.id)
  live loaded = Server.judging.answer(bee.id)
  live answer = @loaded else none

  if bee.appeals_waiting > 0 {
    <a class="alert warning" href="/bees/{bee.id}/appeals">
      <Icon name={icons.scale}/>"Decide {bee.appeals_waiting.with_noun("appeal", "appeals")}"
    </a>
  }
  if scene.round > 0 { <Stage scene={scene} answer={@answer?.word}/> }
  if @plan is some(plan) {
    if scene.round == 0 { <Checklist bee={bee} plan={plan}/> }
    if scene.at_board is not none {
      if @answer is some(answer) {
        <WhileWriting bee={bee} scene={scene} answer={answer}/>
      }
    } else {
      <NextButton id={bee.id} plan={plan}/>
    }
    <ShareTitle id={bee.id} sharing={plan.sharing}/>
    <GroupSizeForm id={bee.id} size={plan.group_size}/>
    if scene.round > 0 {
      <Queue id={bee.id} plan={plan} scene={scene}/>
    }
  }
}

view Checklist(bee: Summary, plan: Plan) {
  <section class="card stack">
    <h2>"Before round 1"</h2>
    <ul class="list checklist">
      <Chore to="/bees/{bee.id}/students" title="Enter the students" is_done={bee.entered >= 2}>
        "{bee.entered} entered"
      </Chore>
      <Chore to="/bees/{bee.id}/students" title="Choose a judge" is_done={bee.judge is not none}>
        {bee.judge else "Nobody yet"}
      </Chore>
      <Chore
        to="/bees/{bee.id}/words"
        title="Add the words"
        is_done={plan.words_left >= max(1, bee.entered.ceil_div(plan.group_size))}
      >
        "{plan.words_left} so far. Each round takes one for each "
        if plan.group_size == 1 { "student who is in." } else { "group." }
      </Chore>
    </ul>
    <p class="muted">
      "Once you begin, this screen shows the answers. To show the class, open Projector."
    </p>
  </section>
}

view Chore(to: Href, title: Str, is_done: Bool, children: view()) {
  <li class.done={is_done}>
    <Icon name={if is_done { icons.circle_check } else { icons.circle_dashed }} class="tick"/>
    <div><a href={to}>{title}</a><small>children()</small></div>
  </li>
}

view WhileWriting(bee: Summary, scene: Board, answer: Answer) {
  <div class="row waiting">
    <p>
      "Read it out. {bee.judge else "The judge"} records the {if answer.writers.size == 1 { "verdict" } else { "verdicts" }}."
    </p>
    <button class="end" on.click={await Server.desk.swap_word(bee.id, answer.word_id)}>
      <Icon name={icons.refresh_cw}/>"Swap word"
    </button>
    if answer.writers is [only] {
      <WithdrawButton id={bee.id} scene={scene} writer={only}/>
    }
  </div>
  if answer.writers.size > 1 {
    <GroupNames id={bee.id} scene={scene} writers={answer.writers}/>
  }
}

view GroupSizeForm(id: Text, size: GroupSize) {
  var draft = Draft.of(size)

  <form
    class="one-line group-size"
    edits={edit @draft}
    key={id}
    on.submit={await Server.desk.set_group_size(id, form)}
  >
    <Field label="Writers at a time" inputmode="numeric" value={edit @draft} required/>
    <button disabled={@draft.value() == size}>"Set"</button>
  </form>
}

view NextButton(id: Text, plan: Plan) {
  if plan.queue.first_where(it => it.refusal is none) is some(due) {
    <button class="primary next" on.click={await queue.call(id, due)}>
      if due.is_makeup {
        "Call {name_group(due.writers)} for a makeup word"
      } else {
        "Call {name_group(due.writers)} to the board"
      }
    </button>
    if plan.next_step is :begin_round(round) {
      <div class="row waiting">
        <p class="muted">"If you go on first, anyone who owes a word makes up that round too."</p>
        <button class="end" on.click={await begin_round(id, plan, round)}>
          "Begin round {round}"
        </button>
      </div>
    }
    return
  }

  match plan.next_step {
    :begin_round(round) => {
      <button class="primary next" on.click={await begin_round(id, plan, round)}>
        "Begin round {round}"
      </button>
    }
    :name_champion(student_id, name) => <CrownButton
      key={student_id}
      id={id}
      student_id={student_id}
      name={name}
    />
    :wait(reason) => <p class="alert warning" role="status">{reason}</p>
  }
}

fn begin_round(id: Text, plan: Plan, round: Int) {
  detail = "Everyone was marked wrong, so those misses will be forgiven. Nobody can appeal round {round - 1} afterward. Ask for any appeals first."
  if not plan.everyone_missed
      or await dialog.confirm("Begin round {round}?", detail: detail, accept: "Forgive and begin") {
    await Server.desk.begin_round(id, round)
  }
}

view CrownButton(id: Text, student_id: Text, name: Text) {
  <button
    class="primary next"
    on.click={
      if await confirm_ending("Name {name} the champion?") {
        await Server.desk.name_champion(id, student_id)
      }
    }
  >
    <Icon name={icons.trophy}/>"Name {name} the champion"
  </button>
}

// The button is hidden, and never removed, since that would close a question that it has opened.
view ShareTitle(id: Text, sharing: Sharing) {
  <div class="row sharing" hidden={sharing.students.size < 2}>
    <button
      class="small"
      hidden={not sharing.is_between_rounds}
      disabled={sharing.refusal is not none}
      on.click={await share_title(id, sharing.students)}
    >
      <Icon name={icons.trophy}/>"End and share the title"
    </button>
    if sharing.refusal is some(reason) { <small class="muted">{reason}</small> }
  </div>
}

// This sends the students whom the question named, even if the page has moved on behind it.
fn share_title(id: Text, students: List<Contender>) {
  names = name_all(students.map(it => it.name))
  if await confirm_ending("Share the title?", outcome: "{names} will be joint champions. ") {
    await Server.desk.share_title(id, students.map(it => it.student_id))
  }
}

fn confirm_ending(question: Text, outcome: Text = "") -> Bool {
  warning = "This ends the bee, and nobody can appeal afterward. Ask for any last appeals first."
  await dialog.confirm(question, detail: outcome + warning, accept: "End the bee")
}
