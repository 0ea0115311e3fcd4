// Tells a contestant where they stand.
import ../../src/board { Board, Entrant }

pub view MyStanding(scene: Board) {
  me = scene.entrants.first_where(it => it.is_me) else return

  <p
    role="status"
    class="alert my-standing"
    class.success={me.standing is :still_in}
    class.warning={me.standing is :at_risk | :making_up(_)}
  >
    {news_for(me, scene)}
  </p>
}

fn news_for(me: Entrant, scene: Board) -> Text {
  if scene.writer?.student_id == me.id { return "It's your turn. Go to the board, and listen." }
  match me.standing {
    :still_in => if scene.round == 0 { "You're entered. Good luck!" } else { "You're still in." }
    :at_risk => "You missed. You stay in only if everyone misses this round."
    :making_up(rounds) => {
      owed = rounds.size.with_noun("makeup word", "makeup words")
      "Before you rejoin, you owe {owed}: {rounds.map(round => "round {round}").join(", ")}."
    }
    :out(round) => "You went out in round {round}."
    :withdrawn => "Your teacher has withdrawn you from this bee."
  }
}
