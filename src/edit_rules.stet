// The rules on how a bee may be edited. The store copies a bee for each pass over a change, so
// `State.rules` tests all of these in one.
import server/saved_state { Tx }
import ./fair_play
import ./fair_words
import ./state { Bee, State, is_run_by, is_staff }

pub table EditRule | wording: Literal {
  teacher_runs     | "only its teacher runs a bee"
  judge_records    | "only the judge records a verdict"
  own_appeals      | "a student appeals only their own misses"
  decided_once     | "only the teacher decides an appeal, and that's final"
  turns_stand      | "no turn is erased, and a finished bee never changes"
  rounds_stand     | "no lineup, withdrawal or entry is undone"
  fair_rounds      | "a round begins after the last, with those who are in"
  for_the_writers  | "each student at the board gets one verdict, all at once"
  verdicts_stand   | "a verdict stands once it's appealed or the bee moves on"
  appeals_stand    | "no appeal is erased or rewritten"
  fair_stand_ins   | "only a finished contestant judges, and they never appeal again"
  reads_unused     | "only an unused word is read, and none is unused again"
  shows_the_board  | "the class is shown the word that was at the board"
}

pub fn EditRule.allows(self, before: State, tx: Tx, id: Str, old_bee: Bee, new_bee: Bee) -> Bool {
  was = old_bee.contest
  now = new_bee.contest
  match self {
    :teacher_runs => is_run_by(old_bee, tx) or fair_play.has_same_plan(old_bee, new_bee)
    :judge_records =>
      (old_bee.judge_id == tx.user_id and not is_staff(tx)) or fair_play.has_same_verdicts(was, now)
    :own_appeals => fair_play.only_appeals_by(tx.user_id, was, now)
    :decided_once => fair_play.keeps_rulings(was, now, may_decide: is_run_by(old_bee, tx))

    // Who is out and what is owed are worked out from the record, so these keep it honest.
    :turns_stand =>
      fair_play.keeps_turns(was, now) and (not old_bee.is_over() or old_bee == new_bee)
    :rounds_stand => fair_play.keeps_rounds(was, now)
    :fair_rounds => fair_play.begins_rounds_fairly(was, now)
    :for_the_writers => fair_play.judges_the_board(was, now)
    :verdicts_stand =>
      fair_play.keeps_verdicts(was, now) and fair_play.lets_verdict_settle(was, now)
    :appeals_stand => fair_play.keeps_appeals(was, now)
    :fair_stand_ins =>
      fair_play.seats_stand_ins_fairly(was, now) and fair_play.keeps_stand_ins(was, now)

    // A word goes from the unused list to the board, and from there to the class, and never back.
    :reads_unused => fair_words.reads_unused_word(was, now)
      and fair_words.adds_only_new_words(before, id, was, now)
    :shows_the_board => fair_words.shows_word_at_board(before, id, was, now)
  }
}
