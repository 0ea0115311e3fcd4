// The word that's being written, and the judge's verdicts on it.
import calls
import server/backend { User }
import server/private_rows { Private }
import ./access
import ./as_given { edits_one_turn, is_judging, turn_at }
import ./board { Writer }
import ./contest { Group, Mark, Slot, Turn, Verdict }
import ./fair_play
import ./names { Names }
import ./state { State }
import ./word { Word }

// The writers come with the word, so that the judge's page never pairs it with another group.
pub data Answer { word_id: Text, word: Word, writers: List<Writer> }

// This is none if nobody is at the board.
export query answer(user: User, db: State, id: Text) -> Answer? {
  bee = access.bee(db, user, id, :see_answer)
  reading = try bee.contest.at_board
  Answer {
    word_id: reading.word_id,
    word: try access.word_at_board(db, user, id),
    writers: board.writers(Names.in_bee(db, bee), reading.group.student_ids),
  }
}

export mutation record(user: User, edit db: State, id: Text, word_id: Text, marks: List<Mark>) {
  // The judge can mark the word at the board, and no other, with one mark for each of its writers.
  claim succeeds
    == ((old db).bees.row(id) is some(was)
      and is_judging(user, was)
      and not was.is_over()
      and was.contest.at_board is some(reading)
      and reading.word_id == word_id
      and has_one_mark_each(marks, reading.group)
      and db.words.row((id, word_id))?.owner == id)

  // Each writer gets one new turn, with that word and the verdict that the judge gave them.
  claim if succeeds {
    (old db).bees.row(id)?.contest is some(was)
      and db.bees.row(id)?.contest is some(now)
      and was.at_board?.group is some(group)
      and now.turns.size == was.turns.size + group.student_ids.size
      and now.turns[..was.turns.size] == was.turns
      and every place, student_id in group.student_ids {
        turn = now.turns[was.turns.size + place]
        turn.slot == Slot { student_id, round: group.round }
          and marks.has(Mark { student_id, verdict: turn.verdict })
          and turn.appeal is none
          and db.words.row((id, word_id)) == Private(id, turn.word)
      }
  }

  var bee = access.bee(db, user, id, :record)
  written = access.word_at_board(db, user, id)
    else fail calls.invalid("That word is no longer at the board.")
  bee.contest.record(word_id, written, marks)
  db.bees.put(id, bee)
}

spec fn has_one_mark_each(marks: [Mark], group: Group) -> Bool {
  every id: Text {
    marks.count(mark => mark.student_id == id) == if group.student_ids.has(id) { 1 } else { 0 }
  }
}

export mutation correct(user: User, edit db: State, id: Text, turn_index: Int, verdict: Verdict) {
  claim succeeds
    == ((old db).bees.row(id) is some(was)
      and is_judging(user, was)
      and not was.is_over()
      and fair_play.is_fresh(was.contest, turn_index)
      and turn_at(old db, id, turn_index) is some(turn)
      and turn.appeal is none)

  claim if succeeds {
    edits_one_turn(old db, db, id, turn_index)
      and turn_at(old db, id, turn_index) is some(turn)
      and turn_at(db, id, turn_index) == Turn { ..turn, verdict }
  }

  var bee = access.bee(db, user, id, :record)
  bee.contest.correct(turn_index, verdict)
  db.bees.put(id, bee)
}
