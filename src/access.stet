// Who may see and do what. Queries and mutations get their rows from these functions, and don't
// test the user themselves.
import calls
import server/backend { User }
import server/private_rows { Private }
import ./contest { Turn }
import ./roles { Role }
import ./state { Bee, State }
import ./word { Word }
import ./word_soundness { word_of }

// What someone is in one bee.
pub type Seat = teacher | judge | contestant

pub type Action = follow | see_answer | see_plans | run | record | appeal | decide | delete

// This is none for a stranger. Someone who is no longer a teacher loses the bees that they set up,
// and someone who is no longer a student loses those that they judge.
pub fn seat(user: User, bee: Bee) -> Seat? {
  if user.id == bee.teacher_id and user.role >= Role.teacher.rank() { return :teacher }
  if bee.judge_id == user.id and user.role == Role.student.rank() { return :judge }
  if bee.contest.contestants.has(user.id) { :contestant } else { none }
}

// Says why someone in this seat may not do that, if they may not. The first matching row wins.
table refusal(action: Action, held: Seat) -> Str? {
  :follow         | _           => none
  :record         | :judge      => none
  :record         | _           => "Only the judge records a word as right or wrong."
  :appeal         | :contestant => none
  :appeal         | _           => "Only a contestant can appeal."
  _               | :teacher    => none
  :see_answer     | :judge      => none
  :see_answer     | _           => "Only the teacher and the judge see a word while it's being written."
  :decide         | _           => "Only the teacher decides appeals."
  :see_plans      | _           => "Only the teacher can see that."
  :run or :delete | _           => "Only the teacher can do that."
}

// Returns the bee if `user` may do `action` in it. Otherwise the page shows why they may not.
pub fn bee(db: State, user: User, id: Str, action: Action) -> Bee {
  saved = db.bees.get(id) else fail no_such_bee()
  held = seat(user, saved) else fail no_such_bee()
  if refusal(action, held) is some(reason) { fail calls.forbidden(reason) }
  if saved.is_over() and action is :run | :record | :appeal | :decide {
    if saved.contest.champion_ids.size > 1 {
      fail calls.invalid("This bee is over. Its title has been shared.")
    }

    fail calls.invalid("This bee is over. Its champion has been named.")
  }

  saved
}

fn no_such_bee() -> calls.CallError {
  calls.not_found("That bee has been deleted, or you aren't in it.")
}

// Whether the user may read why a turn was appealed, and the reply.
pub fn may_read_appeal(user: User, saved: Bee, turn: Turn) -> Bool {
  turn.slot.student_id == user.id or seat(user, saved) == :teacher
}

// The bees that the user has a seat in, newest first, each with its id.
pub fn my_bees(db: State, user: User) -> List<(Text, Bee)> {
  db.bees
    .all_with_key(it => it.person, user.id)
    .reversed()
    .map(row => (row.key(), row.value()))
    .filter(((_, saved)) => seat(user, saved) is not none)
}

// All of a bee's words, used or not, by id. It fails for anyone but the teacher.
pub fn words(db: State, user: User, bee_id: Str) -> Map<Text, Word> {
  claim if succeeds {
    db.bees.row(bee_id)?.teacher_id == user.id and user.role > Role.student.rank()
  }

  // The checks for a repeated word rely on its missing none.
  claim if succeeds {
    every word_id: Text { result.get(word_id) == word_of(db.words, bee_id, word_id) }
  }

  _ = bee(db, user, bee_id, :see_plans)
  var by_id = Map<Text, Word>()
  for row in db.words.all().under(bee_id) {
    invariant every word_id, found in by_id { word_of(db.words, bee_id, word_id) == found }
    invariant every word_id: Text {
      db.words.row((bee_id, word_id)) is none
        or by_id.has(word_id)
        or _rest.rows_left().has((bee_id, word_id))
    }

    stored = row.value()
    by_id[row.key().1] =
      stored.read(private_rows.read_as(bee_id)) else panic("a bee owns its words")
  }

  by_id
}

// The one word that the judge may see before the class does.
pub fn word_at_board(db: State, user: User, bee_id: Str) -> Word? {
  claim if succeeds and result is some(shown) {
    db.bees.row(bee_id) is some(saved)
      and (saved.teacher_id == user.id or saved.judge_id == user.id)
      and saved.contest.at_board is some(reading)
      and db.words.row((bee_id, reading.word_id)) == Private(bee_id, shown)
  }

  reading = try bee(db, user, bee_id, :see_answer).contest.at_board
  stored = try db.words.get((bee_id, reading.word_id))
  stored.read(private_rows.read_as(bee_id))
}
