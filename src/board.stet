// What the whole class sees. None of it comes from the table of words, so it's safe to project
// even from the teacher's account.
import server/backend { User }
import ./access
import ./contest { Contest, Outcome, Standing }
import ./names { Names }
import ./state { State }
import ./word { Word }

pub data Entrant {
  key id: Text,
  name: Text,
  standing: Standing,
  is_writing: Bool,
  is_appealing: Bool,
  is_me: Bool,
}

pub data Writer { key student_id: Text, name: Text }
pub data AtBoard { writers: List<Writer>, round: Int, is_makeup: Bool }

// A word that has been judged. `is_right` is also true of a miss whose appeal was upheld.
pub data Attempt {
  key index: Int,
  student_id: Text,
  name: Text,
  round: Int,
  is_makeup: Bool,
  word: Word,
  is_right: Bool,
  appeal: Outcome?,
}

pub data Board {
  round: Int,
  entrants: List<Entrant>,
  at_board: AtBoard?,
  latest: List<Attempt>,  // The last group's. This is empty once the bee has moved on from them.
  announcement: Text?,
  champions: List<Text>,  // This is empty until the bee is over.
}

export query now(user: User, db: State, id: Text) -> Board {
  bee = access.bee(db, user, id, :follow)
  (contest, names) = (bee.contest, Names.in_bee(db, bee))
  fresh = contest.fresh_turn_count()
  Board {
    round: contest.round(),
    entrants: contest.contestants.map(student_id => entrant(names, user, contest, student_id)),
    at_board: contest.at_board.map(reading => AtBoard {
      writers: writers(names, reading.group.student_ids),
      round: reading.group.round,
      is_makeup: contest.is_for_makeup(reading.group),
    }),
    latest: List.filled_by(
      fresh,
      place => attempt(names, contest, contest.turns.size - fresh + place),
    ),
    announcement: if bee.is_over() { none } else { announcement(names, contest) },
    champions: contest.champion_ids.map(champion_id => names.of(champion_id)),
  }
}

pub fn writers(names: Names, student_ids: [Text]) -> List<Writer> {
  student_ids.map(student_id => Writer { student_id, name: names.of(student_id) })
}

// Says where a running bee stands, if that isn't plain from who remains.
fn announcement(names: Names, contest: Contest) -> Text? {
  if contest.round() == 0 { return none }
  if contest.next_lineup() is [last_id] {
    return contest.champion_refusal() else "{names.of(last_id)} is the last one in. Any appeals?"
  }

  if not contest.everyone_missed(contest.round()) { return none }
  "Everyone missed in round {contest.round()}, so it puts nobody out."
}

fn entrant(names: Names, user: User, contest: Contest, id: Str) -> Entrant {
  Entrant {
    id,
    name: names.of(id),
    standing: contest.standing(id),
    is_writing: contest.is_writing(id),
    is_appealing: contest.is_appealing(id),
    is_me: id == user.id,
  }
}

pub data History { attempts: List<Attempt>, missed_by_everyone: List<Int> }

export query history(user: User, db: State, id: Text) -> History {
  bee = access.bee(db, user, id, :follow)
  (contest, names) = (bee.contest, Names.in_bee(db, bee))
  History {
    attempts: List.filled_by(contest.turns.size, index => attempt(names, contest, index)),
    missed_by_everyone: contest.rounds().filter(round => contest.everyone_missed(round)),
  }
}

pub fn attempt(names: Names, contest: Contest, index: Int) -> Attempt {
  turn = contest.turns[index]
  Attempt {
    index,
    student_id: turn.slot.student_id,
    name: names.of(turn.slot.student_id),
    round: turn.slot.round,
    is_makeup: contest.is_makeup(turn.slot),
    word: turn.word,
    is_right: turn.is_right(),
    appeal: turn.outcome(),
  }
}
