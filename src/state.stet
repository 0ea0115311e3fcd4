// What the server saves, and the rules that it follows. Rows are held in memory, and each change is
// synced to a log on disk before the reply is sent.
import server/members
import server/private_rows { Private }
import server/saved_state
import server/store
import ./contest { Contest }
import ./fair_play
import ./fair_words
import ./roles { Role }
import ./soundness
import ./word { Word }
import ./word_soundness

// A form shows the message that follows each `where`.
pub type UserName = Text
  where not it.is_blank() and it.char_count() <= 100, "Enter a name of up to 100 characters."

pub type Title = Text
  where not it.is_blank() and it.char_count() <= 60, "Name the bee, in up to 60 characters."

pub data Bee {
  title: Title,
  teacher_id: Text,
  judge_id: Text? = none,
  contest: Contest = Contest {},
}

pub fn Bee.is_over(self) -> Bool { @contest.champion_id is not none }

pub fn Bee.is_judge_competing(self) -> Bool {
  @judge_id is some(judge_id) and @contest.contestants.has(judge_id)
}

pub fn Bee.set_judge(edit self, student_id: Str) {
  @contest.take_off(student_id)
  @judge_id = student_id
}

// The ids of everyone who has a seat in this bee.
pub fn Bee.people(self) -> Set<Text> {
  var ids = Set.of(@contest.contestants)
  ids.add(@teacher_id)
  if @judge_id is some(judge_id) { ids.add(judge_id) }
  ids
}

pub data BeeIndexes { person: store.Index<Text> }

pub BeeIndexes is store.Indexes<Text, Bee> {
  fn add_keys(edit self, _id: Text, bee: Bee) {
    for id in bee.people() { @person.add(id) }
  }
}

pub type State {
  // By user id. Show these to others, and not email addresses.
  pub names: store.Table<Text, UserName> = store.Table(),
  pub bees: store.Table<Text, Bee, store.InMemory, BeeIndexes> = store.Table(),  // by id

  // By the bee's id and the word's. A Bee has only the ids of its unused words, so it's safe to
  // show.
  pub words: store.Table<(Text, Text), Private<Word>> = store.Table(),
}

pub State is store.Tables

// These two are true of a new server, and `rules` proves that every change keeps them true.
pub spec fn State.has_sound_bees(self) -> Bool {
  every id: Text {
    if @bees.row(id) is some(bee) { soundness.is_sound(bee.contest) }
  }
}

pub spec fn State.has_sound_words(self) -> Bool {
  word_soundness.all_differ(@words) and every id: Text {
    if @bees.row(id) is some(bee) { word_soundness.are_in_place(@words, id, bee.contest) }
  }
}

pub proof fn new_state_is_sound() {
  claim State {}.has_sound_bees() and State {}.has_sound_words()
}

pub const database = saved_state.Database<State>.new()

// Users sign in with an email address that they've shown is theirs. Their session is in a cookie.
pub const store_options: saved_state.Options = saved_state.Options {
  members: members.Options {
    token_transport: :cookie,
    names: :confirmed_emails,
    // So that an admin who leaves can be removed by another. Any admin can then demote or disable
    // the rest, so say that in your README.
    top_role: Role.admin.rank(),
  },
}

pub State is saved_state.Stored {
  keeps_members = true
  keeps_jobs = true
  staff_role = Role.teacher.rank()  // The lowest rank for an export that takes `Staff`.

  // This runs after every change, whichever mutation, job or sign-up made it. If a rule is broken,
  // nothing is saved. state.tests breaks each of them on purpose.
  fn rules(before: State, after: State, edit tx: saved_state.Tx) {
    State { names, bees, words } = after

    is_staff = tx.role >= Role.teacher.rank()

    is_joining = names.all_changes(before.names, (member_id, old_name, _) => {
      member_id == tx.user_id and old_name is none
    })

    kept_names =
      tx.keeps_rule("a student sets no name but their own, as they join", is_joining or is_staff)
    proved require kept_names

    has_owner = bees.all_changes(before.bees, (_, old_bee, new_bee) => match (old_bee, new_bee) {
      (none, some(added)) => is_run_by(added, tx)
      (some(removed), none) => is_run_by(removed, tx)
      else => old_bee?.teacher_id == new_bee?.teacher_id
    })

    kept_has_owner = tx.keeps_rule("a bee belongs to the teacher who set it up", has_owner)
    proved require kept_has_owner

    is_own_list = words.all_changes(before.words, ((bee_id, _), _, _) => {
      before.bees.get(bee_id) is some(bee) and is_run_by(bee, tx)
    })

    kept_is_own_list = tx.keeps_rule("only its teacher changes a bee's words", is_own_list)
    proved require kept_is_own_list

    run_by_teacher = all_edits(before, after, (was, now) => {
      is_run_by(was, tx) or fair_play.has_same_plan(was, now)
    })

    kept_run_by_teacher = tx.keeps_rule("only its teacher runs a bee", run_by_teacher)
    proved require kept_run_by_teacher

    seats_students = bees.all_changes(before.bees, (_, old_bee, new_bee) => {
      bee = new_bee else return true
      has_fair_judge =
        bee.judge_id == old_bee?.judge_id or (bee.judge_id is some(id) and is_student(id, tx))
      has_fair_judge and bee.contest.contestants.all(id => {
        old_bee?.contest.contestants.has(id) == true or is_student(id, tx)
      })
    })

    kept_seats_students =
      tx.keeps_rule("only a student is entered, or made the judge", seats_students)
    proved require kept_seats_students

    judged_by_judge = all_edits(before, after, (was, now) => {
      (was.judge_id == tx.user_id and not is_staff)
        or fair_play.has_same_verdicts(was.contest, now.contest)
    })

    kept_judged_by_judge = tx.keeps_rule("only the judge records a verdict", judged_by_judge)
    proved require kept_judged_by_judge

    own_appeals = all_edits(before, after, (was, now) => {
      fair_play.only_appeals_by(tx.user_id, was.contest, now.contest)
    })

    kept_own_appeals = tx.keeps_rule("a student appeals only their own misses", own_appeals)
    proved require kept_own_appeals

    decided_once = all_edits(before, after, (was, now) => {
      fair_play.keeps_rulings(was.contest, now.contest, may_decide: is_run_by(was, tx))
    })

    kept_decided_once =
      tx.keeps_rule("only the teacher decides an appeal, and that's final", decided_once)
    proved require kept_decided_once

    history = all_edits(before, after, (was, now) => {
      fair_play.keeps_turns(was.contest, now.contest) and (not was.is_over() or was == now)
    })

    kept_history = tx.keeps_rule("no turn is erased, and a finished bee never changes", history)
    proved require kept_history

    // Who is out and what is owed are worked out from the record, so the rest keep it honest.
    starts_blank = bees.all_changes(before.bees, (_, old_bee, new_bee) => {
      (none, some(added)) = (old_bee, new_bee) else return true
      added.contest == Contest { contestants: added.contest.contestants }
    })

    kept_starts_blank = tx.keeps_rule("a new bee has nothing but its students", starts_blank)
    proved require kept_starts_blank

    rounds_stand =
      all_edits(before, after, (was, now) => { fair_play.keeps_rounds(was.contest, now.contest) })

    kept_rounds_stand = tx.keeps_rule("no lineup, withdrawal or entry is undone", rounds_stand)
    proved require kept_rounds_stand

    fair_rounds = all_edits(before, after, (was, now) => {
      fair_play.begins_rounds_fairly(was.contest, now.contest)
    })

    kept_fair_rounds =
      tx.keeps_rule("a round begins after the last, with those who are in", fair_rounds)
    proved require kept_fair_rounds

    for_the_writer = all_edits(before, after, (was, now) => {
      fair_play.judges_the_board(was.contest, now.contest)
    })

    kept_for_the_writer = tx.keeps_rule("a verdict is for the student at the board", for_the_writer)
    proved require kept_for_the_writer

    verdicts_stand = all_edits(before, after, (was, now) => {
      fair_play.keeps_verdicts(was.contest, now.contest)
        and fair_play.lets_verdict_settle(was.contest, now.contest)
    })

    kept_verdicts_stand =
      tx.keeps_rule("a verdict stands once it's appealed or the bee moves on", verdicts_stand)
    proved require kept_verdicts_stand

    appeals_stand =
      all_edits(before, after, (was, now) => { fair_play.keeps_appeals(was.contest, now.contest) })

    kept_appeals_stand = tx.keeps_rule("no appeal is erased or rewritten", appeals_stand)
    proved require kept_appeals_stand

    // A word goes from the unused list to the board, and from there to the class, and never back.
    in_order = after.bees.all_changes(before.bees, (id, old_bee, new_bee) => {
      (some(was), some(now)) = (old_bee, new_bee) else return true
      fair_words.reads_unused_word(was.contest, now.contest)
        and fair_words.adds_only_new_words(before, id, was.contest, now.contest)
    })

    kept_in_order = tx.keeps_rule("only an unused word is read, and none is unused again", in_order)
    proved require kept_in_order

    shows_the_board = after.bees.all_changes(before.bees, (id, old_bee, new_bee) => {
      (some(was), some(now)) = (old_bee, new_bee) else return true
      fair_words.shows_word_at_board(before, id, was.contest, now.contest)
    })

    kept_shows_the_board =
      tx.keeps_rule("the class is shown the word that was at the board", shows_the_board)
    proved require kept_shows_the_board

    used_words_stand = words.all_changes(before.words, ((bee_id, word_id), old_word, _) => {
      (some(was), true) = (before.bees.get(bee_id), bees.has(bee_id)) else return true
      not was.is_over() and (old_word is none or was.contest.deck.has(word_id))
    })

    kept_used_words_stand =
      tx.keeps_rule("no used word changes, nor any of a finished bee's", used_words_stand)
    proved require kept_used_words_stand

    // The tests that break a rule on purpose skip its proof. package.stet lets nothing else do so.
    if not tx.skips_proof {
      proved require if before.has_sound_bees() { after.has_sound_bees() }
      proved require if before.has_sound_words() { after.has_sound_words() }
    }
  }

  fn invariants(before: State, after: State, edit checks: saved_state.Checks) {
    fair_champion = after.bees.all_changes(before.bees, (_, _, new_bee) => {
      bee = new_bee else return true
      champion_id = bee.contest.champion_id else return true
      fair_play.has_won(bee.contest, champion_id)
    })

    kept_fair_champion =
      checks.keeps_rule("the champion is the last one in, with nothing outstanding", fair_champion)
    proved require kept_fair_champion

    fair_judge = after.bees.all_changes(before.bees, (_, old_bee, new_bee) => {
      new_bee?.is_judge_competing() != true or old_bee?.is_judge_competing() == true
    })

    kept_fair_judge = checks.keeps_rule("the judge isn't competing", fair_judge)
    proved require kept_fair_judge

    // These follow from what `rules` proves. They're checked too, for rows from another release.
    checks.guard_rule(
      "somebody is always left in",
      all_bees(before, after, fair_play.has_anyone_left),
    )
    checks.guard_rule(
      "no word is read twice",
      all_bees(before, after, fair_words.has_no_word_twice),
    )
  }
}

fn is_run_by(bee: Bee, tx: saved_state.Tx) -> Bool {
  bee.teacher_id == tx.user_id and tx.role >= Role.teacher.rank()
}

fn is_student(member_id: Str, tx: saved_state.Tx) -> Bool {
  tx.members.get(member_id)?.role == Role.student.rank()
}

// Tests each bee that a change has edited, as it was and as it is now.
fn all_edits(before: State, after: State, is_fair: fn(Bee, Bee) -> Bool) -> Bool {
  after.bees.all_changes(before.bees, (_, old_bee, new_bee) => {
    (some(was), some(now)) = (old_bee, new_bee) else return true
    is_fair(was, now)
  })
}

// Tests the contest of each bee that a change has added or edited.
fn all_bees(before: State, after: State, is_fair: fn(Contest) -> Bool) -> Bool {
  after.bees.all_changes(
    before.bees,
    (_, _, new_bee) => is_fair((new_bee else return true).contest),
  )
}
