// What is true of every bee's words, however they were added, edited and read. Every mutation is
// proved to keep it true, and it's why no word is read twice. None of this is ever run.
import server/private_rows { Private }
import server/store
import ./contest { Contest }
import ./soundness { has_no_repeats }
import ./word { Word, are_unlike }

pub type Saved = store.Table<(Text, Text), Private<Word>>

pub spec fn word_of(words: Saved, bee_id: Str, word_id: Str) -> Word? {
  stored = try words.row((bee_id, word_id))
  stored.read(private_rows.read_as(bee_id))
}

// No two of a bee's words, used or not, can be written alike.
pub spec fn all_differ(words: Saved) -> Bool {
  every bee_id: Text {
    every a: Text {
      every b: Text {
        if a != b
            and word_of(words, bee_id, a) is some(one)
            and word_of(words, bee_id, b) is some(other) {
          are_unlike(one, other)
        }
      }
    }
  }
}

// Whether a word has yet to be judged, so that the class mustn't know it.
pub spec fn is_to_come(bee: Contest, word_id: Str) -> Bool {
  bee.deck.has(word_id) or bee.at_board?.word_id == word_id
}

// A word is in one place at a time: the unused list, the board, or one group's turns.
pub spec fn are_in_place(words: Saved, bee_id: Str, bee: Contest) -> Bool {
  has_no_repeats(bee.deck)
    and (if bee.at_board is some(reading) { not bee.deck.has(reading.word_id) } else { true })
    and (every word_id: Text {
      if is_to_come(bee, word_id) { word_of(words, bee_id, word_id) is not none }
    })
    and (every turn in bee.turns { is_spent(words, bee_id, bee, turn.word) })
    and every i, turn in bee.turns {
      every j in 0..i - turn.place_in_group { are_unlike(bee.turns[j].word, turn.word) }
    }
}

pub spec fn is_spent(words: Saved, bee_id: Str, bee: Contest, judged: Word) -> Bool {
  any word_id: Text {
    word_of(words, bee_id, word_id) == judged and not is_to_come(bee, word_id)
  }
}

// The class is shown the words of the turns, so none of those may be one that's still to come.
pub proof fn no_judged_word_is_to_come(words: Saved, bee_id: Str, bee: Contest, word_id: Str) {
  require all_differ(words) and are_in_place(words, bee_id, bee) and is_to_come(bee, word_id)

  claim word_of(words, bee_id, word_id) is some(coming)
    and bee.turns.all(turn => are_unlike(turn.word, coming))
}

// ## For the proofs of the mutations

// Whether one word has gone from the unused list to the board.
pub spec fn draws_word(was: Contest, now: Contest) -> Bool {
  drawn = now.at_board?.word_id else return false
  was.deck.has(drawn)
    and now.deck.all(word_id => was.deck.has(word_id))
    and (not has_no_repeats(was.deck) or (has_no_repeats(now.deck) and not now.deck.has(drawn)))
}

pub spec fn is_new(words: Saved, bee_id: Str, offered: Word) -> Bool {
  every word_id: Text {
    if word_of(words, bee_id, word_id) is some(saved) { are_unlike(saved, offered) }
  }
}

pub proof fn puts_one_word(was: Saved, now: Saved, bee_id: Str, word_id: Str, put: Word) {
  require now.differs_only_at(was, (bee_id, word_id))
    and now.row((bee_id, word_id)) == Private(bee_id, put)

  claim every b: Text {
    every w: Text {
      word_of(now, b, w)
        == if b == bee_id and w == word_id { some(put) } else { word_of(was, b, w) }
    }
  }
}
