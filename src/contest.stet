// The rules of the contest, as plain functions that know nothing of accounts or the store.
//
// A Contest records only what has happened. Who is in and who is out is worked out from that
// record each time, so a verdict that changes can't leave a student's standing out of date.
part contest/appeals
part contest/champion
part contest/entries
part contest/groups
part contest/lemmas
part contest/rounds
part contest/standing
part contest/upgrades

import calls
import server/store
import ./fair_play
import ./soundness { has_no_repeats, is_sound }
import ./word { Word }
import ./word_soundness { draws_word }

pub type Verdict = right | wrong

// One student's word for one round. Rounds are numbered from 1.
pub data Slot { student_id: Text, round: Int }

// The students who write one word at the same time. There may be just one.
pub data Group { student_ids: List<Text>, round: Int }

fn alone(slot: Slot) -> Group { Group { student_ids: [slot.student_id], round: slot.round } }

pub type GroupSize = Int where 1 <= it <= 60, "Choose from 1 to 60 writers."

// A word that has been read out, and not yet judged.
pub data Reading { group: Group, word_id: Text } where not group.student_ids.is_empty()

// What the judge hands in for one writer.
pub data Mark { student_id: Text, verdict: Verdict }

// One student's word, once it has been judged. It's no longer a secret, so the turn has its own
// copy.
pub data Turn {
  slot: Slot,
  word: Word,
  verdict: Verdict,
  appeal: Appeal? = none,
  place_in_group: Size = 0,  // A group's turns are saved one after another, and numbered from 0.
}

pub data Contest {
  contestants: List<Text> = [],
  withdrawn: List<Text> = [],
  deck: List<Text> = [],  // The ids of the unused words, in the order that they'll be read.
  lineups: List<List<Text>> = [],  // For each round, the students who were in when it began.
  at_board: Reading? = none,
  turns: List<Turn> = [],
  is_verdict_fresh: Bool = false,  // Whether the bee has yet to move on from the last group.
  champion_ids: List<Text> = [],  // In their listed order. This is empty until the bee is over.
  stand_ins: List<Text> = [],  // The contestants who have taken the judge's seat, now or earlier.
  group_size: GroupSize = 1,
}

// This is 0 until the bee begins.
pub fn Contest.round(self) -> Int { @lineups.size }

pub fn Contest.rounds(self) -> List<Int> { List.filled_by(@lineups.size, i => i + 1) }

fn Contest.was_lined_up(self, slot: Slot) -> Bool {
  1 <= slot.round <= @lineups.size and @lineups[slot.round - 1].has(slot.student_id)
}

fn Contest.is_written(self, slot: Slot) -> Bool { @turns.any(turn => turn.slot == slot) }

pub fn Contest.is_writing(self, student_id: Str) -> Bool {
  @at_board is some(reading) and reading.group.student_ids.has(student_id)
}

fn Contest.is_at_board(self, slot: Slot) -> Bool {
  @is_writing(slot.student_id) and @at_board?.group.round == slot.round
}

pub fn Turn.is_right(self) -> Bool { @verdict is :right or @outcome() == :upheld }
