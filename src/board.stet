// What the whole class sees. None of it comes from the table of words, so it's safe to project
// even from the teacher's account.
import server/backend { User }
import ./access
import ./contest { Contest, Outcome, Standing }
import ./names { Names }
import ./state { State }
import ./word { Word }

pub data Entrant {
  key id: Text,
  name: Text,
  standing: Standing,
  is_writing: Bool,
  is_appealing: Bool,
  is_me: Bool,
}

pub data Writer { key student_id: Text, name: Text }
pub data AtBoard { writers: List<Writer>, round: Int, is_makeup: Bool }

// A word that has been judged. `is_right` is also true of a miss whose appeal was upheld.
pub data Attempt {
  key index: Int,
  student_id: Text,
  name: Text,
  round: Int,
  is_makeup: Bool,
  word: Word,
  is_right: Bool,
  appeal: Outcome?,
}

pub data Board {
  round: Int,
  entrants: List<Entrant>,
  at_board: AtBoard?,
  latest: List<Attempt>,  // The last group's. This is empty once the bee has moved on from them.
  announcement: Text?,
  champions: List<Text>,  // This is empty until the bee is over.
}

export query now(user: User, db: State, id: Text) -> Board {
  saved = access.bee(db, user, id, :follow)
  (bee, called) = (saved.contest, names.in_bee(db, saved))
  fresh = bee.fresh_turn_count()
  Board {
    round: bee.round(),
    entrants: bee.contestants.map(student_id => entrant(called, user, bee, student_id)),
    at_board: bee.at_board.map(reading => AtBoard {
      writers: writers(called, reading.group.student_ids),
      round: reading.group.round,
      is_makeup: bee.is_for_makeup(reading.group),
    }),
    latest: List.filled_by(fresh, place => attempt(called, bee, bee.turns.size - fresh + place)),
    announcement: if saved.is_over() { none } else { announcement(called, bee) },
    champions: bee.champion_ids.map(champion_id => called.of(champion_id)),
  }
}

pub fn writers(called: Names, student_ids: [Text]) -> List<Writer> {
  student_ids.map(student_id => Writer { student_id, name: called.of(student_id) })
}

// Says where a running bee stands, if that isn't plain from who remains.
fn announcement(called: Names, bee: Contest) -> Text? {
  if bee.round() == 0 { return none }
  if bee.next_lineup() is [last_id] {
    return bee.champion_refusal() else "{called.of(last_id)} is the last one in. Any appeals?"
  }

  if not bee.everyone_missed(bee.round()) { return none }
  "Everyone missed in round {bee.round()}, so it puts nobody out."
}

fn entrant(called: Names, user: User, bee: Contest, id: Str) -> Entrant {
  Entrant {
    id,
    name: called.of(id),
    standing: bee.standing(id),
    is_writing: bee.is_writing(id),
    is_appealing: bee.is_appealing(id),
    is_me: id == user.id,
  }
}

pub data History { attempts: List<Attempt>, missed_by_everyone: List<Int> }

export query history(user: User, db: State, id: Text) -> History {
  saved = access.bee(db, user, id, :follow)
  (bee, called) = (saved.contest, names.in_bee(db, saved))
  History {
    attempts: List.filled_by(bee.turns.size, index => attempt(called, bee, index)),
    missed_by_everyone: bee.rounds().filter(round => bee.everyone_missed(round)),
  }
}

pub fn attempt(called: Names, bee: Contest, index: Int) -> Attempt {
  turn = bee.turns[index]
  Attempt {
    index,
    student_id: turn.slot.student_id,
    name: called.of(turn.slot.student_id),
    round: turn.slot.round,
    is_makeup: bee.is_makeup(turn.slot),
    word: turn.word,
    is_right: turn.is_right(),
    appeal: turn.outcome(),
  }
}
