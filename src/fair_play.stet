// What `State.rules` asks of every change to a bee. These read the record for themselves, and use
// none of the contest's own functions, so that a mistake there can't hide in a rule too.
import ./contest { Contest, Ruling, Turn }
import ./state { Bee }

// Whether everything that only the teacher may change is as it was.
pub fn has_same_plan(was: Bee, now: Bee) -> Bool {
  is_judged = now.contest.at_board is none and now.contest.turns.size > was.contest.turns.size
  was.title == now.title
    and was.judge_id == now.judge_id
    and was.contest.contestants == now.contest.contestants
    and was.contest.withdrawn == now.contest.withdrawn
    and was.contest.deck == now.contest.deck
    and was.contest.lineups == now.contest.lineups
    and was.contest.champion_id == now.contest.champion_id
    and (was.contest.at_board == now.contest.at_board or is_judged)
}

pub fn keeps_turns(was: Contest, now: Contest) -> Bool {
  every i, turn in was.turns {
    now.turns.get(i) is some(kept) and kept.slot == turn.slot and kept.word == turn.word
  }
}

pub fn has_same_verdicts(was: Contest, now: Contest) -> Bool {
  every i, turn in now.turns { was.turns.get(i)?.verdict == turn.verdict }
}

// Whether no appeal has gone, and any new one is this student's.
pub fn only_appeals_by(student_id: Str, was: Contest, now: Contest) -> Bool {
  every i, turn in now.turns {
    if was.turns.get(i)?.appeal is none {
      turn.appeal is none or turn.slot.student_id == student_id
    } else {
      turn.appeal is not none
    }
  }
}

// Whether every decision stands, and none is added unless `may_decide`.
pub fn keeps_rulings(was: Contest, now: Contest, may_decide: Bool) -> Bool {
  every i in 0..now.turns.size {
    ruling_at(now, i) == ruling_at(was, i) or (may_decide and ruling_at(was, i) is none)
  }
}

fn ruling_at(bee: Contest, index: Int) -> Ruling? { bee.turns.get(index)?.appeal?.ruling }

// Whether this student alone is left, with no appeal or makeup word outstanding.
pub fn has_won(bee: Contest, champion_id: Str) -> Bool {
  is_alone = bee.contestants.all(id => is_left(bee, id) == (id == champion_id))
  no_appeal_waits = bee.turns.all(turn => turn.appeal is none or turn.appeal?.ruling is not none)
  bee.contestants.has(champion_id)
    and is_alone
    and no_appeal_waits
    and owes_nothing(bee, champion_id)
}

// A student is out just if they've missed in a round that somebody got right.
pub fn is_left(bee: Contest, student_id: Str) -> Bool {
  is_out = bee.turns.any(turn => {
    turn.slot.student_id == student_id
      and not counts_as_right(turn)
      and anyone_was_right(bee, turn.slot.round)
  })

  not is_out and not bee.withdrawn.has(student_id)
}

// Whether they've made up each round that began without them, and that somebody got right.
pub fn owes_nothing(bee: Contest, student_id: Str) -> Bool {
  every i, lineup in bee.lineups {
    lineup.has(student_id)
      or not anyone_was_right(bee, i + 1)
      or has_written(bee, student_id, i + 1)
  }
}

pub fn has_written(bee: Contest, student_id: Str, round: Int) -> Bool {
  bee.turns.any(turn => turn.slot.student_id == student_id and turn.slot.round == round)
}

pub fn anyone_was_right(bee: Contest, round: Int) -> Bool {
  bee.turns.any(turn => turn.slot.round == round and counts_as_right(turn))
}

fn counts_as_right(turn: Turn) -> Bool {
  turn.verdict is :right or turn.appeal?.ruling?.is_upheld == true
}
