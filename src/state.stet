// What the server saves, and the rules that it follows. Rows are held in memory, and each change is
// synced to a log on disk before the reply is sent.
import server/members
import server/private_rows { Private }
import server/saved_state
import server/store
import ./contest { Contest }
import ./edit_rules { EditRule }
import ./fair_play
import ./fair_words
import ./roles { Role }
import ./soundness
import ./word { Word }
import ./word_soundness

// A form shows the message that follows each `where`.
pub type UserName = Text
  where not it.is_blank() and it.char_count() <= 100, "Enter a name of up to 100 characters."

pub type Title = Text
  where not it.is_blank() and it.char_count() <= 60, "Name the bee, in up to 60 characters."

pub data Bee {
  title: Title,
  teacher_id: Text,
  judge_id: Text? = none,
  contest: Contest = Contest {},
}

pub fn Bee.is_over(self) -> Bool { not @contest.champion_ids.is_empty() }

pub fn Bee.is_judge_competing(self) -> Bool {
  @judge_id is some(judge_id)
    and @contest.contestants.has(judge_id)
    and not @contest.stand_ins.has(judge_id)
}

pub fn Bee.set_judge(edit self, student_id: Str) {
  // Once the bee has begun, a contestant is given the seat just if they've finished.
  spec is_from_within =
    not (old @contest).lineups.is_empty() and (old @contest).contestants.has(student_id)
  claim succeeds == (not is_from_within or fair_play.has_finished(old @contest, student_id))

  // That settles the latest verdict, and changes nobody's results.
  claim if succeeds and is_from_within {
    @contest.stand_ins.has(student_id)
      and @contest
        == Contest { ..old @contest, stand_ins: @contest.stand_ins, is_verdict_fresh: false }
  }

  if @contest.round() > 0 and @contest.contestants.has(student_id) {
    @contest.stand_in(student_id)
  } else {
    @contest.take_off(student_id)
  }

  @judge_id = student_id
}

// The ids of everyone who has a seat in this bee.
pub fn Bee.people(self) -> Set<Text> {
  var ids = Set.of(@contest.contestants)
  ids.add(@teacher_id)
  if @judge_id is some(judge_id) { ids.add(judge_id) }
  ids
}

pub data BeeIndexes { person: store.Index<Text> }

pub BeeIndexes is store.Indexes<Text, Bee> {
  fn add_keys(edit self, _id: Text, bee: Bee) {
    for id in bee.people() { @person.add(id) }
  }
}

pub type State {
  // By user id. Show these to others, and not email addresses.
  pub names: store.Table<Text, UserName> = store.Table(),
  pub bees: store.Table<Text, Bee, store.InMemory, BeeIndexes> = store.Table(),  // by id

  // By the bee's id and the word's. A Bee has only the ids of its unused words, so it's safe to
  // show.
  pub words: store.Table<(Text, Text), Private<Word>> = store.Table(),
}

pub State is store.Tables

// These two are true of a new server, and `rules` proves that every change keeps them true.
pub spec fn State.has_sound_bees(self) -> Bool {
  every id: Text {
    if @bees.row(id) is some(bee) { soundness.is_sound(bee.contest) }
  }
}

pub spec fn State.has_sound_words(self) -> Bool {
  word_soundness.all_differ(@words) and every id: Text {
    if @bees.row(id) is some(bee) { word_soundness.are_in_place(@words, id, bee.contest) }
  }
}

pub proof fn new_state_is_sound() {
  claim State {}.has_sound_bees() and State {}.has_sound_words()
}

pub const database = saved_state.Database<State>.new()

// Users sign in with an email address that they've shown is theirs. Their session is in a cookie.
pub const store_options: saved_state.Options = saved_state.Options {
  members: members.Options {
    token_transport: :cookie,
    names: :confirmed_emails,
    // So that an admin who leaves can be removed by another. Any admin can then demote or disable
    // the rest, so say that in your README.
    top_role: Role.admin.rank(),
  },
}

pub State is saved_state.Stored {
  keeps_members = true
  keeps_jobs = true
  staff_role = Role.teacher.rank()  // The lowest rank for an export that takes `Staff`.

  // This runs after every change, whichever mutation, job or sign-up made it. If a rule is broken,
  // nothing is saved. state.tests breaks each of them on purpose.
  fn rules(before: State, after: State, edit tx: saved_state.Tx) {
    State { names: _, bees: _, words: _ } = after  // A new table won't compile until it's listed.

    kept_names = tx.keeps_rule(
      "a student sets no name but their own, as they join",
      is_only_joining(before, after, tx) or is_staff(tx),
    )
    proved require kept_names

    kept_has_owner =
      tx.keeps_rule("a bee belongs to the teacher who set it up", keeps_owners(before, after, tx))
    proved require kept_has_owner

    kept_is_own_list =
      tx.keeps_rule("only its teacher changes a bee's words", edits_own_words(before, after, tx))
    proved require kept_is_own_list

    kept_seats_students = tx.keeps_rule(
      "only a student is entered, or made the judge",
      seats_only_students(before, after, tx),
    )
    proved require kept_seats_students

    kept_starts_blank = tx.keeps_rule(
      "a new bee has nothing but its students and its group size",
      adds_blank_bees(before, after),
    )
    proved require kept_starts_blank

    fair_edits = follows_edit_rules(before, after, tx)
    if not fair_edits { name_broken_rule(before, after, edit tx) }
    kept_fair_edits = tx.keeps_rule("each edit of a bee follows edit_rules.stet", fair_edits)
    proved require kept_fair_edits

    kept_used_words_stand = tx.keeps_rule(
      "no used word changes, nor any of a finished bee's",
      keeps_used_words(before, after),
    )
    proved require kept_used_words_stand

    // The tests that break a rule on purpose skip its proof. package.stet lets nothing else do so.
    if not tx.skips_proof {
      proved require if before.has_sound_bees() { after.has_sound_bees() }
      proved require if before.has_sound_words() { after.has_sound_words() }
    }
  }

  fn invariants(before: State, after: State, edit checks: saved_state.Checks) {
    fair_champion = after.bees.all_changes(before.bees, (_, _, new_bee) => {
      bee = new_bee else return true
      not bee.is_over() or fair_play.have_won(bee.contest, bee.contest.champion_ids)
    })

    kept_fair_champion = checks.keeps_rule(
      "the champions are those who are in, with nothing outstanding",
      fair_champion,
    )
    proved require kept_fair_champion

    fair_judge = after.bees.all_changes(before.bees, (_, old_bee, new_bee) => {
      new_bee?.is_judge_competing() != true or old_bee?.is_judge_competing() == true
    })

    kept_fair_judge = checks.keeps_rule("the judge isn't competing", fair_judge)
    proved require kept_fair_judge

    // These follow from what `rules` proves. They're checked too, for rows from another release.
    checks.guard_rule(
      "somebody is always left in",
      all_bees(before, after, fair_play.has_anyone_left),
    )
    checks.guard_rule(
      "a stand-in judge stays out",
      all_bees(before, after, fair_play.are_stand_ins_out),
    )
    checks.guard_rule(
      "no word is read twice",
      all_bees(before, after, fair_words.has_no_word_twice),
    )
  }
}

// ## What each rule asks of a change

fn is_only_joining(before: State, after: State, tx: saved_state.Tx) -> Bool {
  after.names.all_changes(before.names, (member_id, old_name, _) => {
    member_id == tx.user_id and old_name is none
  })
}

fn keeps_owners(before: State, after: State, tx: saved_state.Tx) -> Bool {
  after.bees.all_changes(before.bees, (_, old_bee, new_bee) => match (old_bee, new_bee) {
    (none, some(added)) => is_run_by(added, tx)
    (some(removed), none) => is_run_by(removed, tx)
    else => old_bee?.teacher_id == new_bee?.teacher_id
  })
}

fn edits_own_words(before: State, after: State, tx: saved_state.Tx) -> Bool {
  after.words.all_changes(before.words, ((bee_id, _), _, _) => {
    before.bees.get(bee_id) is some(bee) and is_run_by(bee, tx)
  })
}

fn seats_only_students(before: State, after: State, tx: saved_state.Tx) -> Bool {
  after.bees.all_changes(before.bees, (_, old_bee, new_bee) => {
    bee = new_bee else return true
    has_fair_judge =
      bee.judge_id == old_bee?.judge_id or (bee.judge_id is some(id) and has_student_role(id, tx))
    has_fair_judge and bee.contest.contestants.all(id => {
      old_bee?.contest.contestants.has(id) == true or has_student_role(id, tx)
    })
  })
}

fn adds_blank_bees(before: State, after: State) -> Bool {
  after.bees.all_changes(before.bees, (_, old_bee, new_bee) => {
    added = new_bee?.contest else return true
    old_bee is not none
      or added == Contest { contestants: added.contestants, group_size: added.group_size }
  })
}

fn follows_edit_rules(before: State, after: State, tx: saved_state.Tx) -> Bool {
  all_edits(before, after, (id, was, now) => {
    EditRule.all.all(rule => rule.allows(before, tx, id, was, now))
  })
}

fn keeps_used_words(before: State, after: State) -> Bool {
  after.words.all_changes(before.words, ((bee_id, word_id), old_word, _) => {
    if not after.bees.has(bee_id) { return true }  // It's being deleted.
    was = before.bees.get(bee_id) else return true
    not was.is_over() and (old_word is none or was.contest.deck.has(word_id))
  })
}

// ## What the rules share

pub fn is_staff(tx: saved_state.Tx) -> Bool { tx.role >= Role.teacher.rank() }

pub fn is_run_by(bee: Bee, tx: saved_state.Tx) -> Bool {
  bee.teacher_id == tx.user_id and is_staff(tx)
}

fn has_student_role(member_id: Str, tx: saved_state.Tx) -> Bool {
  tx.members.get(member_id)?.role == Role.student.rank()
}

// This puts the rule's own wording in the log.
fn name_broken_rule(before: State, after: State, edit tx: saved_state.Tx) {
  for rule in EditRule.all {
    is_kept = all_edits(before, after, (id, was, now) => rule.allows(before, tx, id, was, now))
    tx.guard_rule(rule.wording, is_kept)
  }
}

// Tests each bee that a change has edited, given its id, and the bee as it was and as it is now.
fn all_edits(before: State, after: State, is_fair: fn(Str, Bee, Bee) -> Bool) -> Bool {
  after.bees.all_changes(before.bees, (id, old_bee, new_bee) => {
    was = old_bee else return true
    now = new_bee else return true
    is_fair(id, was, now)
  })
}

// Tests the contest of each bee that a change has added or edited.
fn all_bees(before: State, after: State, is_fair: fn(Contest) -> Bool) -> Bool {
  after.bees.all_changes(
    before.bees,
    (_, _, new_bee) => is_fair((new_bee else return true).contest),
  )
}
