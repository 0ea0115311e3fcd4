// Setting up a bee, and listing the ones that a person has a seat in.
import calls { Edit, Seen }
import server/backend { Staff, Tx, User }
import ./access
import ./names { Names }
import ./state { Bee, State }
import ./word_soundness { word_of }

pub type Title = state.Title
pub type Seat = access.Seat

pub data Summary {
  key id: Text,
  title: Title,
  my_seat: Seat,
  my_name: Text,  // With its number, if a contestant has one.
  teacher: Text,
  judge: Text?,
  round: Int,
  entered: Int,
  remaining: Int,
  appeals_waiting: Int,
  champions: List<Text>,  // This is empty until the bee is over.
}

fn summarize(db: State, user: User, id: Str, bee: Bee) -> Summary {
  names = Names.in_bee(db, bee)
  Summary {
    id,
    title: bee.title,
    my_seat: access.seat(user, bee) else panic("access only gives a user their own bees"),
    my_name: names.of(user.id),
    teacher: names.of(bee.teacher_id),
    judge: bee.judge_id.map(judge_id => names.of(judge_id)),
    round: bee.contest.round(),
    entered: bee.contest.contestants.size,
    remaining: bee.contest.remaining().size,
    appeals_waiting: bee.contest.turns.count(turn => turn.outcome() == :pending),
    champions: bee.contest.champion_ids.map(champion_id => names.of(champion_id)),
  }
}

export query mine(user: User, db: State) -> List<Summary> {
  access.my_bees(db, user).map(((id, bee)) => summarize(db, user, id, bee))
}

export query summary(user: User, db: State, id: Text) -> Summary {
  summarize(db, user, id, access.bee(db, user, id, :follow))
}

export mutation create(_: Staff, edit db: State, edit tx: Tx, title: Title) -> Text {
  id = tx.new_id()
  db.bees.insert(id, Bee { title, teacher_id: tx.user_id })
  id
}

export mutation rename(user: User, edit db: State, id: Text, title: Edit<Title>) -> Title {
  var bee = access.bee(db, user, id, :run)
  bee.title = title.over(bee.title)
  db.bees.put(id, bee)
  bee.title
}

export mutation delete(user: User, edit db: State, seen: Seen<Summary>) {
  // A bee's words go with it, and no other bee's do.
  claim every bee_id: Text {
    every word_id: Text {
      is_deleted = succeeds and bee_id == seen.value.id
      word_of(db.words, bee_id, word_id)
        == if is_deleted { none } else { word_of((old db).words, bee_id, word_id) }
    }
  }

  id = seen.value.id
  seen.check_unchanged(summarize(db, user, id, access.bee(db, user, id, :delete)))
  _ = db.words.remove_range(:under(id))
  db.bees.remove(id)
}
