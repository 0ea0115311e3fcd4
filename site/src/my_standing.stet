// Tells a contestant where they stand, and offers an appeal if they've missed.
import ../../src/appeals
import ../../src/board { Board, Entrant }
import ./appeal_form { AppealOffer }
import ./wording { list_rounds }

pub view MyStanding(id: Text, scene: Board) {
  live docket = Server.appeals.docket(id)

  me = scene.entrants.first_where(it => it.is_me) else return

  <p
    role="status"
    class="alert my-standing"
    class.success={me.standing is :still_in}
    class.warning={me.standing is :at_risk | :making_up(_)}
  >
    {news_for(me, scene)}
  </p>
  for attempt in @docket?.appealable else [] { <AppealOffer id={id} attempt={attempt}/> }
}

fn news_for(me: Entrant, scene: Board) -> Text {
  if me.is_writing { return "It's your turn. Go to the board, and listen." }
  if me.is_appealing { return "Your appeal is with your teacher." }
  match me.standing {
    :still_in => if scene.round == 0 { "You're entered. Good luck!" } else { "You're still in." }
    :at_risk => "You missed. You stay in only if everyone misses this round."
    :making_up(rounds) => {
      owed = rounds.size.with_noun("makeup word", "makeup words")
      "Before you rejoin, you owe {owed}, for {list_rounds(rounds)}."
    }
    :out(round) => "You went out in round {round}."
    :withdrawn => "Your teacher has withdrawn you from this bee."
  }
}
