// The word that's being written, and the judge's verdict on it.
import calls
import server/backend { User }
import ./access
import ./contest { Verdict }
import ./state { State }
import ./word { Word }

pub data Answer { word_id: Text, word: Word }

// This is none if nobody is at the board.
export query answer(user: User, db: State, id: Text) -> Answer? {
  reading = try access.bee(db, user, id, :see_answer).contest.at_board
  Answer { word_id: reading.word_id, word: try access.word_at_board(db, user, id) }
}

export mutation record(user: User, edit db: State, id: Text, word_id: Text, verdict: Verdict) {
  var bee = access.bee(db, user, id, :record)
  written = access.word_at_board(db, user, id)
    else fail calls.invalid("That word is no longer at the board.")
  bee.contest.record(word_id, written, verdict)
  db.bees.put(id, bee)
}

export mutation correct(user: User, edit db: State, id: Text, turn_index: Int, verdict: Verdict) {
  var bee = access.bee(db, user, id, :record)
  bee.contest.correct(turn_index, verdict)
  db.bees.put(id, bee)
}
