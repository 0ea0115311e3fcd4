// What `State.rules` asks of every change to a bee. These read the record for themselves, and use
// none of the contest's own functions, so that a mistake there can't hide in a rule too.
import ./contest { Contest, Ruling, Slot, Turn }
import ./state { Bee }

// Whether everything that only the teacher may change is as it was.
pub fn has_same_plan(was: Bee, now: Bee) -> Bool {
  is_judged = now.contest.at_board is none and now.contest.turns.size > was.contest.turns.size
  was.title == now.title
    and was.judge_id == now.judge_id
    and was.contest.contestants == now.contest.contestants
    and was.contest.withdrawn == now.contest.withdrawn
    and was.contest.stand_ins == now.contest.stand_ins
    and was.contest.group_size == now.contest.group_size
    and was.contest.deck == now.contest.deck
    and was.contest.lineups == now.contest.lineups
    and was.contest.champion_ids == now.contest.champion_ids
    and (was.contest.at_board == now.contest.at_board or is_judged)
}

pub fn keeps_turns(was: Contest, now: Contest) -> Bool {
  every i, turn in was.turns {
    now.turns.get(i) is some(kept)
      and kept.slot == turn.slot
      and kept.word == turn.word
      and kept.place_in_group == turn.place_in_group
  }
}

// Whether every past lineup and withdrawal stands, and once the bee has begun, every entry.
pub fn keeps_rounds(was: Contest, now: Contest) -> Bool {
  keeps_lineups = every i, lineup in was.lineups { now.lineups.get(i) == lineup }
  keeps_lineups
    and was.withdrawn.all(id => now.withdrawn.has(id))
    and (was.lineups.is_empty() or was.contestants.all(id => now.contestants.has(id)))
}

// Whether any new turns are just one for each student who was at the board, and end their time
// there.
pub fn judges_the_board(was: Contest, now: Contest) -> Bool {
  if now.turns.size <= was.turns.size { return true }
  group = was.at_board?.group else return false
  now.at_board is none
    and now.turns.size == was.turns.size + group.student_ids.size
    and every place, student_id in group.student_ids {
      added = now.turns[was.turns.size + place]
      added.slot == Slot { student_id, round: group.round } and added.place_in_group == place
    }
}

// Whether every verdict stands, apart from those that are fresh and haven't been appealed.
pub fn keeps_verdicts(was: Contest, now: Contest) -> Bool {
  every i, turn in was.turns {
    now.turns.get(i)?.verdict == turn.verdict or (is_fresh(was, i) and turn.appeal is none)
  }
}

// Whether this turn is one of the latest group's, and the bee has yet to move on from them.
pub fn is_fresh(bee: Contest, index: Int) -> Bool {
  last = bee.turns.last() else return false
  bee.is_verdict_fresh and index >= bee.turns.size - 1 - last.place_in_group
}

// Whether a verdict is fresh only from when it's given until the next call or round.
pub fn lets_verdict_settle(was: Contest, now: Contest) -> Bool {
  is_called = was.at_board is none and now.at_board is not none
  has_moved_on = is_called or now.lineups.size > was.lineups.size
  is_judged = now.turns.size > was.turns.size
  not now.is_verdict_fresh or (not has_moved_on and (is_judged or was.is_verdict_fresh))
}

pub fn has_same_verdicts(was: Contest, now: Contest) -> Bool {
  every i, turn in now.turns { was.turns.get(i)?.verdict == turn.verdict }
}

// Whether any new appeal is against a miss of this student's.
pub fn only_appeals_by(student_id: Str, was: Contest, now: Contest) -> Bool {
  every i, turn in now.turns {
    is_new = was.turns.get(i)?.appeal is none and turn.appeal is not none
    not is_new or (turn.slot.student_id == student_id and turn.verdict is :wrong)
  }
}

// Whether every appeal is still there, with the ground and the note that it was made with.
pub fn keeps_appeals(was: Contest, now: Contest) -> Bool {
  every i, turn in was.turns {
    kept = now.turns.get(i)?.appeal
    turn.appeal is none or (kept?.ground == turn.appeal?.ground and kept?.note == turn.appeal?.note)
  }
}

// Whether every decision stands, and none is added unless `may_decide`.
pub fn keeps_rulings(was: Contest, now: Contest, may_decide: Bool) -> Bool {
  every i in 0..now.turns.size {
    ruling_at(now, i) == ruling_at(was, i) or (may_decide and ruling_at(was, i) is none)
  }
}

fn ruling_at(bee: Contest, index: Int) -> Ruling? { bee.turns.get(index)?.appeal?.ruling }

// Whether every stand-in judge stays one, and makes no new appeal.
pub fn keeps_stand_ins(was: Contest, now: Contest) -> Bool {
  was.stand_ins.all(id => now.stand_ins.has(id)) and every i, turn in now.turns {
    is_new = was.turns.get(i)?.appeal is none and turn.appeal is not none
    not is_new or not now.stand_ins.has(turn.slot.student_id)
  }
}

// Whether any new stand-in judge had finished, and the latest verdict can no longer be corrected.
pub fn seats_stand_ins_fairly(was: Contest, now: Contest) -> Bool {
  now.stand_ins.all(id => {
    was.stand_ins.has(id) or (has_finished(was, id) and not now.is_verdict_fresh)
  })
}

// Whether a student is out or withdrawn, with no appeal waiting.
pub fn has_finished(bee: Contest, student_id: Str) -> Bool {
  not is_left(bee, student_id)
    and not bee.turns.any(turn => turn.slot.student_id == student_id and is_waiting(turn))
}

// Whether no stand-in judge is back in or at the board.
pub fn are_stand_ins_out(bee: Contest) -> Bool {
  bee.stand_ins.all(id => has_finished(bee, id) and not is_writing(bee, id))
}

pub fn is_writing(bee: Contest, student_id: Str) -> Bool {
  bee.at_board is some(reading) and reading.group.student_ids.has(student_id)
}

// Whether any new round follows one that's over, and has just the students who are in and owe
// nothing.
pub fn begins_rounds_fairly(was: Contest, now: Contest) -> Bool {
  lineup = now.lineups.get(was.lineups.size) else return true
  now.lineups.size == was.lineups.size + 1
    and is_round_over(was)
    and not could_appeal_change_round(was)
    and lineup.all(id => was.contestants.has(id))
    and was.contestants.all(id => lineup.has(id) == (is_left(was, id) and owes_nothing(was, id)))
}

// Whether everyone in the latest round has written, or been withdrawn.
pub fn is_round_over(bee: Contest) -> Bool {
  lineup = bee.lineups.last() else return true
  lineup.all(id => bee.withdrawn.has(id) or has_written(bee, id, bee.lineups.size))
}

// Whether nobody is right in the latest round, unless an appeal that's waiting is upheld.
fn could_appeal_change_round(bee: Contest) -> Bool {
  bee.turns.any(turn => turn.slot.round == bee.lineups.size and is_waiting(turn))
    and not anyone_was_right(bee, bee.lineups.size)
}

pub fn is_waiting(turn: Turn) -> Bool { turn.appeal is not none and turn.appeal?.ruling is none }

// Whether the last round is over, and just these students are left, in their listed order, with no
// appeal or makeup word outstanding.
pub fn have_won(bee: Contest, champion_ids: [Text]) -> Bool {
  is_played_out = not bee.lineups.is_empty() and is_round_over(bee) and bee.at_board is none
  not champion_ids.is_empty()
    and champion_ids == bee.contestants.filter(id => is_left(bee, id))
    and is_played_out
    and not bee.turns.any(is_waiting)
    and champion_ids.all(id => owes_nothing(bee, id))
}

pub fn has_anyone_left(bee: Contest) -> Bool {
  bee.lineups.is_empty() or bee.contestants.any(id => is_left(bee, id))
}

// A student is out just if they've missed in a round that somebody got right.
pub fn is_left(bee: Contest, student_id: Str) -> Bool {
  is_out = bee.turns.any(turn => {
    turn.slot.student_id == student_id
      and not counts_as_right(turn)
      and anyone_was_right(bee, turn.slot.round)
  })

  not is_out and not bee.withdrawn.has(student_id)
}

// Whether they've made up each round that began without them, and that somebody got right.
pub fn owes_nothing(bee: Contest, student_id: Str) -> Bool {
  every i, lineup in bee.lineups {
    lineup.has(student_id)
      or not anyone_was_right(bee, i + 1)
      or has_written(bee, student_id, i + 1)
  }
}

pub fn has_written(bee: Contest, student_id: Str, round: Int) -> Bool {
  bee.turns.any(turn => turn.slot.student_id == student_id and turn.slot.round == round)
}

pub fn anyone_was_right(bee: Contest, round: Int) -> Bool {
  bee.turns.any(turn => turn.slot.round == round and counts_as_right(turn))
}

pub fn counts_as_right(turn: Turn) -> Bool {
  turn.verdict is :right or turn.appeal?.ruling?.is_upheld == true
}
