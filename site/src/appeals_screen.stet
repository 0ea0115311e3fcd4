// Every appeal in a bee. The teacher decides them here.
import icons { Icon }
import widgets/dialog
import ../../src/appeals { Case, Exchange }
import ../../src/bees
import ../../src/contest { Note }
import ../../src/desk
import ./appeal_form { AppealOffer, ground_label }
import ./bee_layout { BeeLayout }
import ./hanzi { WordLine }
import ./layout { Field }
import ./wording { list_rounds, round_label }

view AppealsScreen(id: Text) at "/bees/{id}/appeals" in BeeLayout {
  live bee = await Server.bees.summary(id)
  live docket = await Server.appeals.docket(id)

  <title>"Appeals · {@bee.title}"</title>
  for attempt in @docket.appealable { <AppealOffer id={id} attempt={attempt}/> }
  if @docket.cases.is_empty() {
    <p class="empty">
      <Icon name={icons.scale}/>
      "Nobody has appealed. A student who is marked wrong can, until the champion is named."
    </p>
  }
  <div class="halves">
    for filed in @docket.cases key filed.attempt.index {
      <CaseCard id={id} filed={filed} is_teacher={@bee.my_seat is :teacher}/>
    }
  </div>
}

view CaseCard(id: Text, filed: Case, is_teacher: Bool) {
  live attempt = filed.attempt

  <article class="card stack case">
    <div class="row">
      <hgroup>
        <h2>{@attempt.name}</h2><p>{round_label(@attempt.round, @attempt.is_makeup)}</p>
      </hgroup>
      match @attempt.appeal {
        some(:upheld) => <span class="badge success end">"Upheld"</span>
        some(:denied) => <span class="badge end">"Denied"</span>
        else => <span class="badge warning end">"Waiting"</span>
      }
    </div>
    <WordLine entry={@attempt.word}/>
    if not @attempt.word.variants.is_empty() {
      <p class="muted">"Also accepted: " <span lang="zh">{@attempt.word.variants}</span></p>
    }
    if filed.exchange is some(exchange) { <Reasons exchange={exchange}/> }
    if not filed.also_wrong.is_empty() {
      <p class="also-wrong">"Also marked wrong on this word: {filed.also_wrong.join(", ")}"</p>
    }
    if @attempt.appeal == :pending {
      <p class="muted stakes">{stakes(filed)}</p>
      if is_teacher { <Decision id={id} filed={filed}/> }
    } else if not filed.makeup_rounds.is_empty() {
      <p class="alert warning">"Still to make up: {list_rounds(filed.makeup_rounds)}."</p>
      if is_teacher { <MakeupWords id={id} student_id={@attempt.student_id}/> }
    }
  </article>
}

view Reasons(exchange: Exchange) {
  <blockquote>
    <strong>{ground_label(exchange.ground)}</strong>
    if not exchange.note.is_blank() { <p>{exchange.note}</p> }
  </blockquote>
  if not exchange.reply.is_blank() {
    <blockquote><strong>"The teacher's reply"</strong><p>{exchange.reply}</p></blockquote>
  }
}

fn stakes(filed: Case) -> Text {
  name = filed.attempt.name
  if filed.is_round_at_stake {
    "Nobody else is right in this round. If this is upheld, the others who missed are out."
  } else if filed.makeup_rounds.is_empty() {
    "If this is upheld now, {name} rejoins with nothing to make up."
  } else {
    "If this is upheld now, {name} makes up {list_rounds(filed.makeup_rounds)}."
  }
}

view Decision(id: Text, filed: Case) {
  var reply: Note = ""
  live name = filed.attempt.name
  live is_on_its_way =
    Server.appeals.decide.pending.any(call => call.args.turn_index == filed.attempt.index)

  fn decide(is_upheld: Bool) {
    verb = if is_upheld { "Uphold" } else { "Deny" }
    if await dialog.confirm(
      "{verb} {@name}'s appeal?",
      detail: "Your decision is final.",
      accept: "{verb} it",
    ) {
      await Server.appeals.decide(id, filed.attempt.index, is_upheld, @reply)
    }
  }

  <Field
    label="Reply to {@name} (optional)"
    maxlength="300"
    readonly={@is_on_its_way}
    value={edit @reply}
  />
  <div class="row">
    <button class="primary" aria-label="Uphold {@name}'s appeal" on.click={await decide(true)}>
      "Uphold"
    </button>
    <button aria-label="Deny {@name}'s appeal" on.click={await decide(false)}>"Deny"</button>
  </div>
}

view MakeupWords(id: Text, student_id: Text) {
  live plan = Server.desk.plan(id)

  <ul class="list owed">
    for due in @plan?.queue else []
        if due.writers is [only] and only.student_id == student_id
        key due.round {
      <li>
        <div>"Round {due.round}"</div>
        if due.word is some(entry) {
          <WordLine entry={entry}/>
        } else {
          <a href="/bees/{id}/words">"Add more words"</a>
        }
      </li>
    }
  </ul>
  <a class="button" href="/bees/{id}">"Read them out"</a>
}
