// What `State.rules` asks of every change to a bee's words. None of it can look inside a saved
// word, but only compare it with one that the class has been shown.
import server/private_rows { Private }
import ./contest { Contest }
import ./state { State }

// Whether a group that has just come to the board, or had its word swapped, got an unused word.
// Otherwise it's the same group with the same word, less anyone who has been withdrawn.
pub fn reads_unused_word(was: Contest, now: Contest) -> Bool {
  reading = now.at_board else return true
  if was.at_board == reading or was.deck.has(reading.word_id) { return true }
  earlier = was.at_board else return false
  earlier.word_id == reading.word_id
    and earlier.group.round == reading.group.round
    and reading.group.student_ids.all(id => earlier.group.student_ids.has(id))
    and earlier.group.student_ids.all(id => {
      reading.group.student_ids.has(id) or now.withdrawn.has(id)
    })
}

// Whether each word that joins the unused list is one that the bee didn't have before.
pub fn adds_only_new_words(before: State, bee_id: Str, was: Contest, now: Contest) -> Bool {
  unused = Set.of(was.deck)
  now.deck.all(word_id => unused.has(word_id) or not before.words.has((bee_id, word_id)))
}

// Whether each new turn has the word that was at the board.
pub fn shows_word_at_board(before: State, bee_id: Str, was: Contest, now: Contest) -> Bool {
  if now.turns.size <= was.turns.size { return true }
  reading = was.at_board else return false
  stored = before.words.get((bee_id, reading.word_id))
  every i in was.turns.size..now.turns.size { stored == Private(bee_id, now.turns[i].word) }
}

// Whether no two groups had the same word, and no word is listed twice or while it's at the board.
pub fn has_no_word_twice(bee: Contest) -> Bool {
  has_one_word_a_group = every i, turn in bee.turns {
    turn.place_in_group == 0 or bee.turns.get(i - 1)?.word == turn.word
  }

  firsts = bee.turns.filter(turn => turn.place_in_group == 0)
  (judged, unused) = (Set.of(firsts.map(turn => turn.word.characters)), Set.of(bee.deck))
  is_board_listed = bee.at_board is some(reading) and unused.has(reading.word_id)
  has_one_word_a_group
    and judged.size == firsts.size
    and unused.size == bee.deck.size
    and not is_board_listed
}
