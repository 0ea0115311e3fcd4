// Making appeals, and deciding them.
import server/backend { User }
import ./access
import ./as_given { edits_one_turn, is_competing, is_teaching, turn_at }
import ./board { Attempt }
import ./contest { Appeal, Contest, Ground, Note, Ruling, Turn }
import ./fair_play
import ./names { Names }
import ./state { Bee, State }

// What the student and the teacher said to each other.
pub data Exchange { ground: Ground, note: Text, reply: Text }

pub data Case {
  attempt: Attempt,
  exchange: Exchange?,       // This is none for the rest of the class.
  makeup_rounds: List<Int>,  // What the student owes, or would if it were upheld now.
  is_round_at_stake: Bool,   // Whether upholding it would make the others' misses count.
  also_wrong: List<Text>,    // For the teacher, the names of the others who missed that word.
}

// `appealable` has the user's own misses that they can still appeal. `cases` has those that
// are waiting first.
pub data Docket { appealable: List<Attempt> = [], cases: List<Case> = [] }

export query docket(user: User, db: State, id: Text) -> Docket {
  claim if succeeds { result.cases.all(filed => is_discreet(user, db, id, filed)) }

  bee = access.bee(db, user, id, :follow)
  is_teacher = access.seat(user, bee) == :teacher
  names = Names.in_bee(db, bee)
  var found = Docket {}
  for index, turn in reverse bee.contest.turns {
    invariant found.cases.all(filed => is_discreet(user, db, id, filed))

    if turn.appeal is some(appeal) {
      found.cases.push(Case {
        attempt: board.attempt(names, bee.contest, index),
        exchange: if access.may_read_appeal(user, bee, turn) { exchange(appeal) } else { none },
        makeup_rounds: makeup_rounds(bee.contest, turn),
        is_round_at_stake: not bee.contest.has_right_answer(turn.slot.round),
        also_wrong: if is_teacher { also_wrong(names, bee.contest, turn) } else { [] },
      })
    } else if not bee.is_over() and bee.contest.appeal_refusal(user.id, turn) is none {
      found.appealable.push(board.attempt(names, bee.contest, index))
    }
  }

  found.cases.sort_by(filed => filed.attempt.appeal != :pending)
  found
}

// Only the student who appealed, and the teacher, are sent the reason and the reply.
spec fn is_discreet(user: User, db: State, id: Str, filed: Case) -> Bool {
  filed.exchange is none
    or turn_at(db, id, filed.attempt.index)?.slot.student_id == user.id
    or (db.bees.row(id) is some(saved) and is_teaching(user, saved))
}

fn exchange(appeal: Appeal) -> Exchange {
  Exchange { ground: appeal.ground, note: appeal.note, reply: appeal.ruling?.reply else "" }
}

// A word is read to only one group, so these students wrote it at the same time.
fn also_wrong(names: Names, contest: Contest, appealed: Turn) -> List<Text> {
  contest.turns
    .filter(
      turn => turn.word == appealed.word and turn.slot != appealed.slot and not turn.is_right()
    )
    .map(turn => names.of(turn.slot.student_id))
}

// If a student has appealed more than once, what they owe goes with their latest appeal.
fn makeup_rounds(contest: Contest, appealed: Turn) -> List<Int> {
  (student_id, round) = (appealed.slot.student_id, appealed.slot.round)
  has_later_appeal = contest.turns.any(turn => {
    turn.slot.student_id == student_id and turn.slot.round > round and turn.appeal is not none
  })

  match appealed.outcome() {
    some(:pending) => contest.rounds_missed(student_id)
    some(:upheld) if not has_later_appeal => contest.rounds_owed(student_id)
    else => []
  }
}

export mutation file(
  user: User,
  edit db: State,
  id: Text,
  turn_index: Int,
  ground: Ground,
  note: Note,
) {
  // Until the bee is over, a contestant can appeal each miss of theirs once, unless it's forgiven
  // or they've judged.
  claim succeeds
    == ((old db).bees.row(id) is some(was)
      and is_competing(user, was)
      and not was.contest.stand_ins.has(user.id)
      and not was.is_over()
      and was.contest.turns.get(turn_index) is some(turn)
      and turn.slot.student_id == user.id
      and turn.verdict is :wrong
      and turn.appeal is none
      and (turn.slot.round >= was.contest.lineups.size
        or fair_play.anyone_was_right(was.contest, turn.slot.round)))

  claim if succeeds {
    edits_one_turn(old db, db, id, turn_index)
      and turn_at(old db, id, turn_index) is some(turn)
      and turn_at(db, id, turn_index) == Turn { ..turn, appeal: Appeal { ground, note } }
  }

  var bee = access.bee(db, user, id, :appeal)
  bee.contest.appeal(user.id, turn_index, ground, note)
  db.bees.put(id, bee)
}

// An appeal can't be edited and is decided once, so its index says just what the teacher read.
export mutation decide(
  user: User,
  edit db: State,
  id: Text,
  turn_index: Int,
  is_upheld: Bool,
  reply: Note,
) {
  // The teacher can decide any appeal that's waiting.
  claim succeeds
    == ((old db).bees.row(id) is some(was)
      and is_teaching(user, was)
      and not was.is_over()
      and turn_at(old db, id, turn_index)?.appeal is some(appeal)
      and appeal.ruling is none)

  claim if succeeds {
    edits_one_turn(old db, db, id, turn_index)
      and turn_at(old db, id, turn_index) is some(turn)
      and turn.appeal is some(appeal)
      and turn_at(db, id, turn_index)
        == Turn { ..turn, appeal: Appeal { ..appeal, ruling: Ruling { is_upheld, reply } } }
  }

  var bee = access.bee(db, user, id, :decide)
  bee.contest.decide(turn_index, Ruling { is_upheld, reply })
  db.bees.put(id, bee)
}
