// What `State.rules` asks of every change to a bee's words. None of it can look inside a saved
// word, but only compare it with one that the class has been shown.
import server/private_rows { Private }
import ./contest { Contest }
import ./state { State }

// Whether anyone who has just come to the board, or had their word swapped, got an unused word.
pub fn reads_unused_word(was: Contest, now: Contest) -> Bool {
  reading = now.at_board else return true
  was.at_board == reading or was.deck.has(reading.word_id)
}

// Whether each word that joins the unused list is one that the bee didn't have before.
pub fn adds_only_new_words(before: State, bee_id: Str, was: Contest, now: Contest) -> Bool {
  unused = Set.of(was.deck)
  now.deck.all(word_id => unused.has(word_id) or not before.words.has((bee_id, word_id)))
}

// Whether any new turn has the word that was at the board.
pub fn shows_word_at_board(before: State, bee_id: Str, was: Contest, now: Contest) -> Bool {
  added = now.turns.get(was.turns.size) else return true
  reading = was.at_board else return false
  before.words.get((bee_id, reading.word_id)) == Private(bee_id, added.word)
}

// Whether no two turns have the same word, and no word is listed twice or while it's at the board.
pub fn has_no_word_twice(bee: Contest) -> Bool {
  (judged, unused) = (Set.of(bee.turns.map(turn => turn.word.characters)), Set.of(bee.deck))
  is_board_listed = bee.at_board is some(reading) and unused.has(reading.word_id)
  judged.size == bee.turns.size and unused.size == bee.deck.size and not is_board_listed
}
