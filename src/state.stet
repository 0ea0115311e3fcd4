// What the server saves, and the rules that it follows. Rows are held in memory, and each change is
// synced to a log on disk before the reply is sent.
import server/members
import server/private_rows { Private }
import server/saved_state
import server/store
import ./contest { Contest }
import ./roles { Role }
import ./word { Word }

// A form shows the message that follows each `where`.
pub type UserName = Text
  where not it.is_blank() and it.char_count() <= 100, "Enter a name of up to 100 characters."

pub type Title = Text
  where not it.is_blank() and it.char_count() <= 60, "Name the bee, in up to 60 characters."

pub data Bee {
  title: Title,
  teacher_id: Text,
  judge_id: Text? = none,
  contest: Contest = Contest {},
}

pub fn Bee.is_over(self) -> Bool { @contest.champion_id is not none }

pub fn Bee.is_judge_competing(self) -> Bool {
  @judge_id is some(judge_id) and @contest.contestants.has(judge_id)
}

// The ids of everyone who has a seat in this bee.
pub fn Bee.people(self) -> Set<Text> {
  var ids = Set.of(@contest.contestants)
  ids.add(@teacher_id)
  if @judge_id is some(judge_id) { ids.add(judge_id) }
  ids
}

pub data BeeIndexes { person: store.Index<Text> }

pub BeeIndexes is store.Indexes<Text, Bee> {
  fn add_keys(edit self, _id: Text, bee: Bee) {
    for id in bee.people() { @person.add(id) }
  }
}

pub type State {
  // By user id. Show these to others, and not email addresses.
  pub names: store.Table<Text, UserName> = store.Table(),
  pub bees: store.Table<Text, Bee, store.InMemory, BeeIndexes> = store.Table(),  // by id

  // By the bee's id and the word's. A Bee has only the ids of its unused words, so it's safe to
  // show.
  pub words: store.Table<(Text, Text), Private<Word>> = store.Table(),
}

pub State is store.Tables

pub const database = saved_state.Database<State>.new()

// Users sign in with an email address that they've shown is theirs. Their session is in a cookie.
pub const store_options: saved_state.Options = saved_state.Options {
  members: members.Options {
    token_transport: :cookie,
    names: :confirmed_emails,
    // So that an admin who leaves can be removed by another. Any admin can then demote or disable
    // the rest, so say that in your README.
    top_role: Role.admin.rank(),
  },
}

pub State is saved_state.Stored {
  keeps_members = true
  keeps_jobs = true
  staff_role = Role.teacher.rank()  // The lowest rank for an export that takes `Staff`.

  // This runs after every change, whichever mutation, job or sign-up made it. If a rule is broken,
  // nothing is saved. state.tests breaks each of them on purpose.
  fn rules(before: State, after: State, edit tx: saved_state.Tx) {
    State { names, bees, words } = after

    only_own_name = names.all_changes(before.names, (member_id, _, _) => member_id == tx.user_id)
    tx.guard_rule(
      "only a teacher can set someone else's name",
      only_own_name or tx.role >= Role.teacher.rank(),
    )

    has_owner = bees.all_changes(before.bees, (_, old_bee, new_bee) => match (old_bee, new_bee) {
      (none, some(added)) => added.teacher_id == tx.user_id and tx.role >= Role.teacher.rank()
      (some(removed), none) => removed.teacher_id == tx.user_id
      else => old_bee?.teacher_id == new_bee?.teacher_id
    })

    tx.guard_rule("a bee belongs to the teacher who set it up", has_owner)

    is_own_list = words.all_changes(before.words, ((bee_id, _), _, _) => {
      before.bees.get(bee_id)?.teacher_id == tx.user_id
    })

    tx.guard_rule("only its teacher changes a bee's words", is_own_list)
  }
}
