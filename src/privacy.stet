// Proves that no reply to a student depends on a word that they may not see. Each function makes a
// call, changes such a word, and makes the call again. Nothing runs this code.
//
// Add a function for each new export that takes the State and answers a student.
import calls { Edit, Seen }
import server/backend { User }
import server/private_rows { Private }
import ./appeals
import ./bees
import ./board
import ./contest { Ground, Mark, Note, Verdict }
import ./desk
import ./judging
import ./roles { Role }
import ./state { State }
import ./word { Word }
import ./words

// Any saved word, and another that it might have been.
pub data Secret { bee_id: Text, word_id: Text, other: Word }

// A student may know nothing of the table of words, except that the judge sees the one at the
// board. This doesn't ask access.stet, or a mistake there would change the rule too.
fn is_hidden(user: User, db: State, secret: Secret) -> Bool {
  bee = db.bees.get(secret.bee_id)
  is_shown = bee?.judge_id == user.id and bee?.contest.at_board?.word_id == secret.word_id
  user.role == Role.student.rank() and not is_shown
}

type Outcome<T, E> = replied(T) | refused(E)

// A refusal can give a secret away too, so it's compared like any reply.
fn outcome<T, E>(call: fn() -> T fails E) -> Outcome<T, E> {
  :replied(call() catch refusal { return :refused(refusal) })
}

fn is_kept<T: Owned, E: Owned>(
  user: User,
  edit db: State,
  secret: Secret,
  ask: fn(State) -> T fails E,
) -> ProofOnly<Bool> fails nothing {
  if not is_hidden(user, db, secret) { return proof_only(true) }
  before = outcome(() => ask(db))
  db.words.put((secret.bee_id, secret.word_id), Private(secret.bee_id, secret.other))
  after = outcome(() => ask(db))
  proof_only(identical(before, after))
}

// ## Queries

pub fn kept_from_my_bees(user: User, edit db: State, secret: Secret) -> ProofOnly<Bool> {
  claim result

  is_kept(user, edit db, secret, world => bees.mine(user, world))
}

pub fn kept_from_summary(user: User, edit db: State, secret: Secret, id: Text) -> ProofOnly<Bool> {
  claim result

  is_kept(user, edit db, secret, world => bees.summary(user, world, id))
}

pub fn kept_from_board(user: User, edit db: State, secret: Secret, id: Text) -> ProofOnly<Bool> {
  claim result

  is_kept(user, edit db, secret, world => board.now(user, world, id))
}

pub fn kept_from_history(user: User, edit db: State, secret: Secret, id: Text) -> ProofOnly<Bool> {
  claim result

  is_kept(user, edit db, secret, world => board.history(user, world, id))
}

pub fn kept_from_docket(user: User, edit db: State, secret: Secret, id: Text) -> ProofOnly<Bool> {
  claim result

  is_kept(user, edit db, secret, world => appeals.docket(user, world, id))
}

pub fn kept_from_answer(user: User, edit db: State, secret: Secret, id: Text) -> ProofOnly<Bool> {
  claim result

  is_kept(user, edit db, secret, world => judging.answer(user, world, id))
}

pub fn kept_from_plan(user: User, edit db: State, secret: Secret, id: Text) -> ProofOnly<Bool> {
  claim result

  is_kept(user, edit db, secret, world => desk.plan(user, world, id))
}

pub fn kept_from_list(user: User, edit db: State, secret: Secret, id: Text) -> ProofOnly<Bool> {
  claim result

  is_kept(user, edit db, secret, world => words.unused(user, world, id))
}

// ## Writes

// The writes that a student may make, and two whose refusals could confirm a guess at a word.
pub type Write =
  | record(word_id: Text, marks: List<Mark>)
  | correct(turn_index: Int, verdict: Verdict)
  | appeal(turn_index: Int, ground: Ground, note: Note)
  | update(word_id: Text, guess: Edit<Word>)
  | remove(guess: Seen<words.UnusedWord>)

fn send(user: User, edit db: State, id: Text, write: Write) -> Word? {
  match write {
    :record(word_id, marks) => judging.record(user, edit db, id, word_id, marks)
    :correct(turn_index, verdict) => judging.correct(user, edit db, id, turn_index, verdict)
    :appeal(turn_index, ground, note) => appeals.file(user, edit db, id, turn_index, ground, note)
    :update(word_id, guess) => return words.update(user, edit db, id, word_id, guess)
    :remove(guess) => words.remove(user, edit db, id, guess)
  }

  none
}

// A word that a write copied into a bee would reach the class, so this compares the bees too.
pub fn kept_by_writes(
  user: User,
  edit db: State,
  secret: Secret,
  id: Text,
  write: Write,
) -> ProofOnly<Bool> {
  claim result

  is_kept(user, edit db, secret, world => {
    var written = copy world
    reply = send(user, edit written, id, write)
    (reply, written.bees)
  })
}
