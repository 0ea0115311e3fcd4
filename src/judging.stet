// The word that's being written, and the judge's verdict on it.
import calls
import server/backend { User }
import server/private_rows { Private }
import ./access
import ./as_given { edits_one_turn, is_judging, turn_at }
import ./contest { Turn, Verdict }
import ./state { State }
import ./word { Word }

pub data Answer { word_id: Text, word: Word }

// This is none if nobody is at the board.
export query answer(user: User, db: State, id: Text) -> Answer? {
  reading = try access.bee(db, user, id, :see_answer).contest.at_board
  Answer { word_id: reading.word_id, word: try access.word_at_board(db, user, id) }
}

export mutation record(user: User, edit db: State, id: Text, word_id: Text, verdict: Verdict) {
  // The judge can give a verdict on the word at the board, and on no other.
  claim succeeds
    == ((old db).bees.row(id) is some(was)
      and is_judging(user, was)
      and not was.is_over()
      and was.contest.at_board?.word_id == word_id
      and db.words.row((id, word_id))?.owner == id)

  // It's saved as they gave it, with that word, for the student at the board.
  claim if succeeds {
    (old db).bees.row(id)?.contest is some(was)
      and db.bees.row(id)?.contest is some(now)
      and now.turns.last() is some(turn)
      and now.turns == was.turns + [turn]
      and turn.verdict == verdict
      and turn.appeal is none
      and was.at_board?.slot == turn.slot
      and db.words.row((id, word_id)) == Private(id, turn.word)
  }

  var bee = access.bee(db, user, id, :record)
  written = access.word_at_board(db, user, id)
    else fail calls.invalid("That word is no longer at the board.")
  bee.contest.record(word_id, written, verdict)
  db.bees.put(id, bee)
}

export mutation correct(user: User, edit db: State, id: Text, turn_index: Int, verdict: Verdict) {
  claim succeeds
    == ((old db).bees.row(id) is some(was)
      and is_judging(user, was)
      and not was.is_over()
      and was.contest.is_verdict_fresh
      and turn_index == was.contest.turns.size - 1
      and turn_at(old db, id, turn_index) is some(turn)
      and turn.appeal is none)

  claim if succeeds {
    edits_one_turn(old db, db, id, turn_index)
      and turn_at(old db, id, turn_index) is some(turn)
      and turn_at(db, id, turn_index) == Turn { ..turn, verdict }
  }

  var bee = access.bee(db, user, id, :record)
  bee.contest.correct(turn_index, verdict)
  db.bees.put(id, bee)
}
