// The rules of the contest, as plain functions that know nothing of accounts or the store.
//
// A Contest records only what has happened. Who is in and who is out is worked out from that
// record each time, so a verdict that changes can't leave a student's standing out of date.
part contest/appeals
part contest/champion
part contest/entries
part contest/lemmas
part contest/rounds
part contest/standing

import calls
import ./fair_play
import ./soundness { has_no_repeats, is_sound }
import ./word { Word }
import ./word_soundness { draws_word }

pub type Verdict = right | wrong

// One student's word for one round. Rounds are numbered from 1.
pub data Slot { student_id: Text, round: Int }

// A word that has been read out, and not yet judged.
pub data Reading { slot: Slot, word_id: Text }

// A word that has been judged. It's no longer a secret, so the turn has its own copy.
pub data Turn { slot: Slot, word: Word, verdict: Verdict, appeal: Appeal? = none }

pub data Contest {
  contestants: List<Text> = [],
  withdrawn: List<Text> = [],
  deck: List<Text> = [],  // The ids of the unused words, in the order that they'll be read.
  lineups: List<List<Text>> = [],  // For each round, the students who were in when it began.
  at_board: Reading? = none,
  turns: List<Turn> = [],
  is_verdict_fresh: Bool = false,  // Whether the bee has yet to move on from the last turn.
  champion_id: Text? = none,
  stand_ins: List<Text> = [],  // The contestants who have taken the judge's seat, now or earlier.
}

// This is 0 until the bee begins.
pub fn Contest.round(self) -> Int { @lineups.size }

pub fn Contest.rounds(self) -> List<Int> { List.filled_by(@lineups.size, i => i + 1) }

fn Contest.was_lined_up(self, slot: Slot) -> Bool {
  1 <= slot.round <= @lineups.size and @lineups[slot.round - 1].has(slot.student_id)
}

fn Contest.is_written(self, slot: Slot) -> Bool { @turns.any(turn => turn.slot == slot) }

pub fn Turn.is_right(self) -> Bool { @verdict is :right or @outcome() == :upheld }
