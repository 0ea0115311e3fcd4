// What is true of every bee's record, however it was played. Each of the contest's methods is
// proved to keep it true, and it's why somebody is always left in, and a stand-in judge stays out.
// None of this is ever run.
import ./contest { Contest, Slot, Turn }
import ./fair_play {
  anyone_was_right, counts_as_right, has_written, is_fresh, is_left, is_waiting, owes_nothing,
}

pub spec fn is_sound(bee: Contest) -> Bool {
  opaque

  has_no_repeats(bee.contestants)
    and has_fair_turns(bee)
    and has_fair_board(bee)
    and has_fair_fresh_turns(bee)
    and has_settled_rounds(bee)
    and has_fit_lineup(bee)
    and has_settled_stand_ins(bee)
}

pub spec fn has_no_repeats(ids: [Text]) -> Bool {
  every id: Text { ids.count(it => it == id) <= 1 }
}

pub spec fn is_lined_up(bee: Contest, slot: Slot) -> Bool {
  1 <= slot.round <= bee.lineups.size and bee.lineups[slot.round - 1].has(slot.student_id)
}

// Whether this turn is a right answer from someone who began that round.
pub spec fn wins_round(bee: Contest, turn: Turn, round: Int) -> Bool {
  turn.slot.round == round and is_lined_up(bee, turn.slot) and counts_as_right(turn)
}

// Nobody writes twice for one round, and a round is only made up once someone has got it right.
pub spec fn has_fair_turns(bee: Contest) -> Bool {
  every i, turn in bee.turns {
    (every j in 0..i { bee.turns[j].slot != turn.slot })
      and (is_lined_up(bee, turn.slot)
        or any j in 0..i { wins_round(bee, bee.turns[j], turn.slot.round) })
  }
}

// Whoever is at the board is due to write, and is there once. A makeup word is written alone.
pub spec fn has_fair_board(bee: Contest) -> Bool {
  group = bee.at_board?.group else return true
  not bee.is_verdict_fresh
    and has_no_repeats(group.student_ids)
    and every student_id in group.student_ids {
      slot = Slot { student_id, round: group.round }
      is_current(bee, slot)
        and (is_lined_up(bee, slot)
          or (anyone_was_right(bee, slot.round) and group.student_ids.size == 1))
        and not has_written(bee, student_id, slot.round)
        and is_left(bee, student_id)
    }
}

// A group's verdicts are only fresh until the next call or round, and a makeup word's is alone.
pub spec fn has_fair_fresh_turns(bee: Contest) -> Bool {
  every i, turn in bee.turns {
    if is_fresh(bee, i) {
      is_current(bee, turn.slot) and (is_lined_up(bee, turn.slot) or not is_fresh(bee, i - 1))
    }
  }
}

// Those who began this round write for it, and anyone else writes only makeup words.
pub spec fn is_current(bee: Contest, slot: Slot) -> Bool {
  if is_lined_up(bee, Slot { ..slot, round: bee.lineups.size }) {
    slot.round == bee.lineups.size
  } else {
    not is_lined_up(bee, slot)
  }
}

// No appeal can change whether anyone was right in a round that's past.
pub spec fn has_settled_rounds(bee: Contest) -> Bool {
  every turn in bee.turns {
    not is_waiting(turn)
      or turn.slot.round == bee.lineups.size
      or anyone_was_right(bee, turn.slot.round)
  }
}

// Only this round can put out someone who began it, and they haven't all been withdrawn.
pub spec fn has_fit_lineup(bee: Contest) -> Bool {
  lineup = bee.lineups.last() else return true
  round = bee.lineups.size
  has_no_repeats(lineup)
    and (any id in lineup { not bee.withdrawn.has(id) })
    and (every id in lineup { bee.contestants.has(id) and owes_nothing(bee, id) })
    and every turn in bee.turns {
      if lineup.has(turn.slot.student_id) {
        if turn.slot.round == round {
          not bee.withdrawn.has(turn.slot.student_id)
        } else {
          counts_as_right(turn) or not anyone_was_right(bee, turn.slot.round)
        }
      }
    }
}

// No appeal or correction can bring a stand-in judge back, whether it's of their own word or of the
// right answer that put them out.
pub spec fn has_settled_stand_ins(bee: Contest) -> Bool {
  every id in bee.stand_ins {
    (every i, turn in bee.turns {
      if turn.slot.student_id == id { not is_fresh(bee, i) and not is_waiting(turn) }
    })
      and (bee.withdrawn.has(id) or any miss in bee.turns {
        miss.slot.student_id == id and not counts_as_right(miss) and any i, answer in bee.turns {
          answer.slot.round == miss.slot.round and counts_as_right(answer) and not is_fresh(bee, i)
        }
      })
  }
}

// Across any change that follows the rules on editing a bee, a stand-in judge writes nothing, wins
// nothing, and keeps each verdict that they had.
pub proof fn stand_in_is_done(was: Contest, now: Contest, id: Text) {
  require is_sound(was) and is_sound(now) and was.stand_ins.has(id)
  require fair_play.keeps_stand_ins(was, now) and fair_play.keeps_turns(was, now)
  require fair_play.judges_the_board(was, now) and fair_play.keeps_verdicts(was, now)

  claim fair_play.are_stand_ins_out(now)
  claim every ids: List<Text> {
    if fair_play.have_won(now, ids) { not ids.has(id) }
  }

  claim every i, turn in now.turns {
    if turn.slot.student_id == id { was.turns.get(i)?.verdict == turn.verdict }
  }
}

pub proof fn somebody_is_left(bee: Contest) {
  require is_sound(bee)
  claim fair_play.has_anyone_left(bee)
}

// The harms that a title mustn't do, however many share it.
pub proof fn title_wrongs_nobody(bee: Contest, champion_ids: [Text]) {
  require fair_play.have_won(bee, champion_ids)

  // Nobody is left out unless they were withdrawn, or have a miss that no appeal has overturned.
  claim every id in bee.contestants {
    champion_ids.has(id) or bee.withdrawn.has(id) or any turn in bee.turns {
      turn.slot.student_id == id
        and turn.verdict is :wrong
        and turn.outcome() is none | some(:denied)
    }
  }

  // No champion has missed in a round that somebody got right.
  claim every miss in bee.turns {
    if champion_ids.has(miss.slot.student_id) and not miss.is_right() {
      every turn in bee.turns { turn.slot.round != miss.slot.round or not turn.is_right() }
    }
  }
}
