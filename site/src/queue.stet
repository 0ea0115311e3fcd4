// The words that are waiting to be read, with the makeup words first.
import icons { Icon }
import widgets/dialog
import ../../src/board { Board, Writer }
import ../../src/desk { Plan, Waiting }
import ./hanzi { WordLine }
import ./wording { name_group, round_label }

pub view Queue(id: Text, plan: Plan, scene: Board) {
  live makeups = plan.queue.filter(it => it.is_makeup)
  live this_round = plan.queue.filter(it => not it.is_makeup)
  live is_short = plan.words_left < plan.queue.size

  <p class={if @is_short { "alert warning" } else { "muted" }}>
    <span>
      "{plan.words_left.with_noun("unused word", "unused words")} left. "
      <a href="/bees/{id}/words">"Add more"</a>
    </span>
  </p>
  if not @makeups.is_empty() {
    <section class="card stack makeups">
      <h2>"Makeup words owed"</h2>
      <Rows id={id} rows={@makeups} scene={scene}/>
    </section>
  }
  if not @this_round.is_empty() {
    <section class="card stack this-round">
      <h2>"Still to write"</h2>
      <Rows id={id} rows={@this_round} scene={scene}/>
    </section>
  }
}

view Rows(id: Text, rows: List<Waiting>, scene: Board) {
  <ul class="list">
    for due in rows key (ids_of(due), due.round) {
      <li class.group={due.writers.size > 1}>
        <div class="who">
          if due.writers is [only] {
            <strong>{only.name}</strong>
          } else {
            <GroupNames id={id} scene={scene} writers={due.writers}/>
          }
          if due.is_makeup { <small>{round_label(due.round, true)}</small> }
          if due.refusal is some(reason) { <small>{reason}</small> }
        </div>
        <span class="what">
          if due.word is some(entry) { <WordLine entry={entry}/> }
        </span>
        <span class="buttons">
          <button
            class="small"
            aria-label="Call {name_group(due.writers)} for round {due.round}"
            disabled={scene.at_board is not none or due.refusal is not none}
            on.click={await call(id, due)}
          >
            "Call"
          </button>
          if due.writers is [only] { <WithdrawButton id={id} scene={scene} writer={only}/> }
        </span>
      </li>
    }
  </ul>
}

// Each name has its own button, since writers are withdrawn one at a time.
pub view GroupNames(id: Text, scene: Board, writers: List<Writer>) {
  <div class="group-names">
    for writer in writers {
      <span>
        <strong>{writer.name}</strong>
        <WithdrawButton id={id} scene={scene} writer={writer}/>
      </span>
    }
  </div>
}

fn ids_of(due: Waiting) -> List<Text> { due.writers.map(it => it.student_id) }

pub fn call(id: Text, due: Waiting) { await Server.desk.call_to_board(id, ids_of(due), due.round) }

pub view WithdrawButton(id: Text, scene: Board, writer: Writer) {
  <button
    key={writer.student_id}
    class="ghost icon small"
    aria-label="Withdraw {writer.name}"
    title="Withdraw {writer.name}"
    on.click={await withdraw(id, scene, writer.student_id, writer.name)}
  >
    <Icon name={icons.user_x}/>
  </button>
}

fn withdraw(id: Text, scene: Board, student_id: Text, name: Text) {
  var detail = "Do this if they're absent or have had to leave. They can't come back into this bee."

  // Unlike the queue, their standing counts a makeup word that's at the board.
  if scene.entrants.first_where(it => it.id == student_id)?.standing is some(:making_up(rounds)) {
    detail.add(" {rounds.size.with_noun("makeup word", "makeup words")} will be cancelled.")
  }

  if await dialog.confirm(
    "Withdraw {name}?",
    detail: detail,
    accept: "Withdraw",
    is_destructive: true,
  ) {
    await Server.desk.withdraw(id, student_id)
  }
}
