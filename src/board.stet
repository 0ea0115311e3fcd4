// What the whole class sees. None of it comes from the table of words, so it's safe to project
// even from the teacher's account.
import server/backend { User }
import ./access
import ./account { name_of }
import ./contest { Contest, Outcome, Standing }
import ./state { State }
import ./word { Word }

pub data Entrant { key id: Text, name: Text, standing: Standing, is_appealing: Bool, is_me: Bool }

pub data Writer { student_id: Text, name: Text, round: Int, is_makeup: Bool }

// A word that has been judged. `is_right` is also true of a miss whose appeal was upheld.
pub data Attempt {
  key index: Int,
  student_id: Text,
  name: Text,
  round: Int,
  is_makeup: Bool,
  word: Word,
  is_right: Bool,
  appeal: Outcome?,
}

pub data Board {
  round: Int,
  entrants: List<Entrant>,
  writer: Writer?,
  latest: Attempt?,  // This is none once the bee has moved on from it.
  did_everyone_miss: Bool,
  champion: Text?,
}

export query now(user: User, db: State, id: Text) -> Board {
  bee = access.bee(db, user, id, :follow).contest
  Board {
    round: bee.round(),
    entrants: bee.contestants.map(student_id => entrant(db, user, bee, student_id)),
    writer: bee.at_board.map(reading => Writer {
      student_id: reading.slot.student_id,
      name: name_of(db, reading.slot.student_id),
      round: reading.slot.round,
      is_makeup: bee.is_makeup(reading.slot),
    }),
    latest: if bee.is_verdict_fresh { attempt(db, bee, bee.turns.size - 1) } else { none },
    did_everyone_miss: bee.round() > 0 and bee.everyone_missed(bee.round()),
    champion: bee.champion_id.map(champion_id => name_of(db, champion_id)),
  }
}

fn entrant(db: State, user: User, bee: Contest, id: Str) -> Entrant {
  Entrant {
    id,
    name: name_of(db, id),
    standing: bee.standing(id),
    is_appealing: bee.turns.any(turn => turn.slot.student_id == id and turn.outcome() == :pending),
    is_me: id == user.id,
  }
}

pub fn attempt(db: State, bee: Contest, index: Int) -> Attempt {
  turn = bee.turns[index]
  Attempt {
    index,
    student_id: turn.slot.student_id,
    name: name_of(db, turn.slot.student_id),
    round: turn.slot.round,
    is_makeup: bee.is_makeup(turn.slot),
    word: turn.word,
    is_right: turn.is_right(),
    appeal: turn.outcome(),
  }
}
