// What the teacher sees and does while running a bee.
import calls { Edit }
import server/backend { User }
import ./access
import ./as_given { is_teaching }
import ./board { Writer }
import ./contest { Contest, Group, GroupSize }
import ./fair_play
import ./names { Names }
import ./state { Bee, State }
import ./word { Word }

// A word that's waiting to be read. `word` is none if the list has run out, and `refusal` says why
// it can't be read yet.
pub data Waiting { writers: List<Writer>, round: Int, is_makeup: Bool, word: Word?, refusal: Text? }

// What comes once the round's words have all been read.
pub type NextStep =
  | begin_round(round: Int)
  | name_champion(student_id: Text, name: Text)
  | wait(reason: Text)

// A student who is still in.
pub data Contender { key student_id: Text, name: Text }

// The students who are in, and why they can't share the title now, if they can't.
pub data Sharing { students: List<Contender>, is_between_rounds: Bool, refusal: Text? }

// `everyone_missed` says that beginning the next round would forgive this one's misses.
pub data Plan {
  queue: List<Waiting>,
  next_step: NextStep,
  sharing: Sharing,
  words_left: Int,
  everyone_missed: Bool,
  group_size: GroupSize,
}

export query plan(user: User, db: State, id: Text) -> Plan {
  (bee, by_id) = (access.bee(db, user, id, :see_plans), access.words(db, user, id))
  names = Names.in_bee(db, bee)
  var queue = List<Waiting>()
  for place, group in bee.contest.queue() {
    queue.push(Waiting {
      writers: board.writers(names, group.student_ids),
      round: group.round,
      is_makeup: bee.contest.is_for_makeup(group),
      word: bee.contest.deck.get(place).map(word_id => by_id[word_id]),
      refusal: bee.contest.call_refusal(group, place),
    })
  }

  (round, still_in) = (bee.contest.round(), bee.contest.remaining())
  Plan {
    queue,
    next_step: next_step(names, bee, still_in),
    sharing: Sharing {
      students: still_in.map(student_id => Contender { student_id, name: names.of(student_id) }),
      is_between_rounds: bee.contest.is_between_rounds(),
      refusal: bee.contest.sharing_refusal(),
    },
    words_left: bee.contest.deck.size,
    everyone_missed: round > 0 and bee.contest.everyone_missed(round),
    group_size: bee.contest.group_size,
  }
}

fn next_step(names: Names, bee: Bee, still_in: [Text]) -> NextStep {
  if bee.contest.round() > 0 and still_in is [last_id] {
    if bee.contest.champion_refusal() is some(reason) { return :wait(reason) }
    return :name_champion(last_id, names.of(last_id))
  }

  if bee.contest.next_round_refusal() is some(reason) { return :wait(reason) }
  if what_is_missing(bee) is some(reason) { return :wait(reason) }
  :begin_round(bee.contest.round() + 1)
}

fn what_is_missing(bee: Bee) -> Text? {
  if bee.judge_id is none { return "Choose a judge first." }
  if bee.contest.deck.is_empty() { return "Add some words first." }
  none
}

export mutation set_group_size(
  user: User,
  edit db: State,
  id: Text,
  size: Edit<GroupSize>,
) -> GroupSize {
  // Nothing else changes, so a group that's at the board stays as it is.
  claim if succeeds {
    (old db).bees.row(id)?.contest is some(was)
      and db.bees.row(id)?.contest == Contest { ..was, group_size: result }
  }

  var bee = access.bee(db, user, id, :run)
  bee.contest.group_size = size.over(bee.contest.group_size)
  db.bees.put(id, bee)
  bee.contest.group_size
}

export mutation begin_round(user: User, edit db: State, id: Text, round: Int) {
  var bee = access.bee(db, user, id, :run)
  if what_is_missing(bee) is some(reason) { fail calls.invalid(reason) }
  bee.contest.begin_round(round)
  db.bees.put(id, bee)
}

export mutation call_to_board(
  user: User,
  edit db: State,
  id: Text,
  student_ids: List<Text>,
  round: Int,
) {
  var bee = access.bee(db, user, id, :run)
  bee.contest.call_to_board(Group { student_ids, round })
  db.bees.put(id, bee)
}

export mutation swap_word(user: User, edit db: State, id: Text, word_id: Text) {
  var bee = access.bee(db, user, id, :run)
  bee.contest.swap_word(word_id)
  db.bees.put(id, bee)
}

export mutation withdraw(user: User, edit db: State, id: Text, student_id: Text) {
  var bee = access.bee(db, user, id, :run)
  bee.contest.withdraw(student_id)
  db.bees.put(id, bee)
}

export mutation name_champion(user: User, edit db: State, id: Text, student_id: Text) {
  // The teacher can name whoever has won, and that's who is saved.
  claim if (old db).has_sound_bees() and (old db).bees.row(id) is some(was) {
    if is_teaching(user, was)
        and not was.is_over()
        and fair_play.have_won(was.contest, [student_id]) {
      succeeds
    }
  }

  claim if succeeds { db.bees.row(id)?.contest.champion_ids == [student_id] }

  var bee = access.bee(db, user, id, :run)
  bee.contest.name_champion(student_id)
  db.bees.put(id, bee)
}

export mutation share_title(user: User, edit db: State, id: Text, student_ids: List<Text>) {
  // The teacher can share the title just among all who are in, once nothing is outstanding.
  claim if (old db).has_sound_bees() {
    succeeds
      == ((old db).bees.row(id) is some(was)
        and is_teaching(user, was)
        and not was.is_over()
        and student_ids.size >= 2
        and fair_play.have_won(was.contest, student_ids))
  }

  // It goes to the students whom she was shown, and nothing else in the contest changes.
  claim if succeeds {
    (old db).bees.row(id)?.contest is some(was)
      and db.bees.row(id)?.contest == Contest { ..was, champion_ids: student_ids }
  }

  var bee = access.bee(db, user, id, :run)
  bee.contest.share_title(student_ids)
  db.bees.put(id, bee)
}
