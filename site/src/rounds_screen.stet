// Every word that has been judged, by student and by round.
import fields
import icons { Icon }
import extra/data_table
import ../../src/board { Attempt, Board, Entrant, History }
import ./bee_layout { BeeLayout }
import ./ending { Ending, ending_of }
import ./wording { standing_label, verdict_label }

data Score { id: Text, name: Text, right: Int, standing: Text }

Score is fields.Fields

view RoundsScreen(id: Text) at "/bees/{id}/rounds" in BeeLayout {
  live scene = await Server.board.now(id)
  live history = await Server.board.history(id)

  if @scene.round == 0 {
    <p class="empty"><Icon name={icons.table}/>"Each word appears here once it has been judged."</p>
  } else {
    <Scoresheet scene={@scene} history={@history}/>
  }
}

view Scoresheet(scene: Board, history: History) {
  live ended = ending_of(scene.champions)
  live scores = scene.entrants.map(entrant => score_of(entrant, @ended, history))
  live columns = columns_for(scene.round, history)
  var query = data_table.Query { page_size: 100 }  // The whole class fits on one page.
  live table = data_table.table(
    @scores,
    score => score.id,
    @columns,
    @query,
    default_sort: "-right",
    on.query: @query = value,
  )
  live attempts = Map.of(history.attempts, it => ((it.student_id, it.round), it))

  <data_table.Table table={@table} label="Scoresheet" cards={false} class="pin-first">
    view cell(score, field) {
      round = field.to_int() else 0
      if field == "name" {
        <div>{score.name}</div><small class="standing">{score.standing}</small>
      } else if field == "right" {
        "{score.right}"
      } else if @attempts.get((score.id, round)) is some(attempt) {
        <Mark attempt={attempt}/>
      } else if is_owed(scene, score.id, round) {
        <span class="badge warning">"Owed"</span>
      }
    }
  </data_table.Table>
}

fn score_of(entrant: Entrant, ended: Ending, history: History) -> Score {
  Score {
    id: entrant.id,
    name: entrant.name,
    right: history.attempts.count(it => it.student_id == entrant.id and it.is_right),
    standing: ended.title_of(entrant.name) else standing_label(entrant),
  }
}

// A round's column has its number for a field.
fn columns_for(round_count: Int, history: History) -> List<data_table.Column> {
  var columns: List<data_table.Column> = [
    data_table.column("name", "Student"),
    data_table.column("right", "Right"),
  ]

  for round in 1..=round_count {
    note = if history.missed_by_everyone.has(round) { " (all missed)" } else { "" }
    columns.push(data_table.column("{round}", "Round {round}{note}", has_data: false))
  }

  columns
}

fn is_owed(scene: Board, student_id: Str, round: Int) -> Bool {
  scene.entrants.any(
    it => it.id == student_id and it.standing is :making_up(rounds) and rounds.has(round)
  )
}

view Mark(attempt: Attempt) {
  <div class="mark" class.right={attempt.is_right} title={attempt.word.meaning}>
    <Icon name={if attempt.is_right { icons.check } else { icons.x }} class="sign"/>
    <div>
      <span><span lang="zh-Hans">{attempt.word.characters}</span>" {attempt.word.pinyin}"</span>
      <small class.sr-only={attempt.appeal is none}>{verdict_label(attempt)}</small>
      if attempt.is_makeup { <small>"Makeup"</small> }
    </div>
  </div>
}
