// A teacher's list of unused words.
import calls { Edit, Seen }
import random
import server/backend { After, Tx, User }
import server/private_rows { Private }
import ./access
import ./contest { Contest }
import ./packs { Pack }
import ./state { Bee, State }
import ./typed_word
import ./word { Word, are_unlike }
import ./word_list
import ./word_soundness {
  Saved, all_differ, are_in_place, is_new, is_to_come, puts_one_word, word_of,
}

const max_unused = 500

pub type Pasted = Text where it.size <= 100_000, "That's too long. Paste it in parts."

pub data UnusedWord { key id: Text, word: Word }
pub data Added { count: Int, skipped: Int }

// These are in the order that they'll be read.
export query unused(user: User, db: State, id: Text) -> List<UnusedWord> {
  (bee, by_id) = (access.bee(db, user, id, :see_plans), access.words(db, user, id))
  bee.contest.deck.map(word_id => UnusedWord { id: word_id, word: by_id[word_id] })
}

export mutation paste(user: User, edit db: State, edit tx: Tx, id: Text, pasted: Pasted) -> Added {
  add_words(user, edit db, edit tx, id, word_list.parse(pasted))
}

// A word that has been used is skipped too, since the class has seen it.
fn add_words(user: User, edit db: State, edit tx: Tx, id: Str, offered: [Word]) -> Added {
  var bee = access.bee(db, user, id, :run)
  new_words = without_repeats(access.words(db, user, id), offered)
  spec deck = bee.contest.deck
  for done, new_word in new_words {
    // Words are only added, and only to this bee.
    invariant every key: (Text, Text) {
      if (old db).words.row(key) is some(stored) { db.words.row(key) == stored }
    }

    invariant every key: (Text, Text) {
      key.0 == id or db.words.row(key) == (old db).words.row(key)
    }

    invariant every word_id in bee.contest.deck {
      deck.has(word_id) or (old db).words.row((id, word_id)) is none
    }

    invariant every i in done..new_words.size { is_new(db.words, id, new_words[i]) }
    invariant if (old db).has_sound_words() {
      all_differ(db.words) and are_in_place(db.words, id, bee.contest)
    }

    add_word(edit db.words, id, edit bee.contest, tx.new_id(), new_word)
  }

  if bee.contest.deck.size > max_unused {
    fail calls.invalid("A bee has room for {max_unused} unused words.")
  }

  db.bees.put(id, bee)
  Added { count: new_words.size, skipped: offered.size - new_words.size }
}

// Leaves out each word that shares a form with one that's saved, or with one that's kept before it.
fn without_repeats(saved: Map<Text, Word>, offered: [Word]) -> List<Word> {
  claim every it in result {
    every _, other in saved { are_unlike(other, it) }
  }

  claim every i, it in result {
    every j in 0..i { are_unlike(result[j], it) }
  }

  var known = Set.of(saved.values().flat_map(it => it.forms())), kept = List<Word>()
  for new_word in offered {
    invariant every _, other in saved { other.forms().all(form => known.has(form)) }
    invariant every it in kept { it.forms().all(form => known.has(form)) }
    invariant every it in kept {
      every _, other in saved { are_unlike(other, it) }
    }

    invariant every i, it in kept {
      every j in 0..i { are_unlike(kept[j], it) }
    }

    forms = new_word.forms()
    if forms.any(form => known.has(form)) { continue }
    known.extend(forms)
    kept.push(new_word)
  }

  kept
}

fn add_word(edit saved: Saved, bee_id: Str, edit contest: Contest, word_id: Str, new_word: Word) {
  claim if are_in_place(old saved, bee_id, old contest) { are_in_place(saved, bee_id, contest) }
  claim if all_differ(old saved) and is_new(old saved, bee_id, new_word) { all_differ(saved) }

  saved.insert((bee_id, word_id), Private(bee_id, new_word))
  contest.deck.push(word_id)
  proof puts_one_word(old saved, saved, bee_id, word_id, new_word)
}

// A pack is shuffled, or a student who had met it in another bee would know what comes next.
export mutation add_pack(_user: User, id: Text, pack: Pack) -> After<NewWords, Added> {
  var shuffled = packs.words_in(pack), rng = new_rng()
  rng.shuffle(edit shuffled)
  After(NewWords { id, shuffled })
}

data NewWords { id: Text, shuffled: List<Word> }

NewWords is backend.Change {
  fn save(self, user: User, edit db: State, edit tx: Tx) -> Added {
    add_words(user, edit db, edit tx, @id, @shuffled)
  }
}

export mutation shuffle(_user: User, id: Text) -> After<Shuffle, ()> {
  After(Shuffle { id, rng: new_rng() })
}

data Shuffle { id: Text, rng: random.Rng }

Shuffle is backend.Change {
  fn save(self, user: User, edit db: State, edit _tx: Tx) {
    var bee = access.bee(db, user, @id, :run), rng = copy @rng
    rng.shuffle(edit bee.contest.deck)
    db.bees.put(@id, bee)
  }
}

fn new_rng() -> random.Rng { random.new(Random.bytes(8).load_le64(0)) }

// Puts a word just before another, or last if `before` is none.
export mutation move(user: User, edit db: State, id: Text, word_id: Text, before: Text?) {
  var bee = access.bee(db, user, id, :run)
  _ = bee.contest.deck.remove(place_of(bee, word_id))
  place = if before is some(next_id) { place_of(bee, next_id) } else { bee.contest.deck.size }
  bee.contest.deck.insert(place, word_id)
  db.bees.put(id, bee)
}

// allow(mass-assignment): The teacher sets every part of a word.
export mutation update(
  user: User,
  edit db: State,
  id: Text,
  word_id: Text,
  change: Edit<Word>,
) -> Word {
  claim if succeeds { word_of(db.words, id, word_id) == result }

  _ = place_of(access.bee(db, user, id, :run), word_id)
  by_id = access.words(db, user, id)
  typed = change.over(by_id[word_id])
  edited = typed_word.to_word(
    typed.characters,
    typed.pinyin,
    typed.meaning,
    more_forms: typed.variants,
  ) catch mistake {
    fail calls.invalid(mistake.message)
  }

  if by_id.any((other_id, other) => other_id != word_id and other.is_like(edited)) {
    fail calls.invalid("This bee has that word already.")
  }

  db.words.put((id, word_id), Private(id, edited))
  proof puts_one_word((old db).words, db.words, id, word_id, edited)
  prove if all_differ((old db).words) { all_differ(db.words) }

  edited
}

// allow(mass-assignment): What was seen is only compared.
export mutation remove(user: User, edit db: State, id: Text, seen: Seen<UnusedWord>) {
  var bee = access.bee(db, user, id, :run)
  word_id = bee.contest.deck.remove(place_of(bee, seen.value.id))
  seen.check_unchanged(UnusedWord { id: word_id, word: access.words(db, user, id)[word_id] })
  db.words.remove((id, word_id))
  db.bees.put(id, bee)
}

// Fails unless the word is unused.
fn place_of(bee: Bee, word_id: Str) -> Int {
  bee.contest.deck.find(word_id) else fail calls.invalid("That word has been used or removed.")
}
