// The teacher's unused words, in the order that they'll be read.
import calls
import icons { Icon }
import extra/sortable { Sortable }
import ../../src/bees
import ../../src/words { UnusedWord }
import ./bee_layout { BeeLayout }
import ./ending { is_over }
import ./hanzi { WordLine }
import ./word_forms { AddWords, WordEditor }

view WordsScreen(id: Text) at "/bees/{id}/words" in BeeLayout {
  live bee = await Server.bees.summary(id)
  live unused = await Server.words.unused(id)
  live is_open = not is_over(@bee.champions)

  <title>"Words · {@bee.title}"</title>
  <div class="halves">
    if @is_open { <AddWords id={id}/> }
    <section class="card stack">
      <div class="row">
        <h2>"Unused words ({@unused.size})"</h2>
        if @is_open and @unused.size > 1 {
          <button class="ghost end" on.click={await Server.words.shuffle(id)}>
            <Icon name={icons.shuffle}/>"Shuffle"
          </button>
        }
      </div>
      <p class="muted">"Only you can see these. They're read from the top down."</p>
      if @unused.is_empty() {
        <p class="empty">"There are no words waiting."</p>
      } else if @is_open {
        <Deck id={id} saved={@unused}/>
      } else {
        <ul class="list">
          for left in @unused { <li><WordLine entry={left.word}/></li> }
        </ul>
      }
    </section>
  </div>
}

view Deck(id: Text, saved: List<UnusedWord>) {
  live moves = Server.words.move.pending.map(call => (call.args.word_id, call.args.before))

  <Sortable
    class="deck"
    label="Unused words"
    items={after_moves(saved, @moves)}
    id={it => it.id}
    name={it => it.word.pinyin}
    by_handle_only={true}
    on.move={Server.words.move(id, value.id, value.before)}
  >
    view row(unused) { <WordRow id={id} unused={unused}/> }
  </Sortable>
}

// This keeps a word where it was dropped while the move is being saved.
fn after_moves(take rows: List<UnusedWord>, moves: [(Text, Text?)]) -> List<UnusedWord> {
  for (word_id, before) in moves {
    moved = rows.remove(rows.find_where(it => it.id == word_id) else continue)
    rows.insert(rows.find_where(it => it.id == before) else rows.size, moved)
  }

  rows
}

view WordRow(id: Text, unused: UnusedWord) {
  live decision = calls.deciding_on(unused)
  var is_editing = false

  <div class="word-row">
    <WordLine entry={unused.word}/>
    if not unused.word.variants.is_empty() {
      <small class="muted wide-only">"or " <span lang="zh">{unused.word.variants}</span></small>
    }
    <button
      class="ghost icon small"
      aria-label="Edit {unused.word.characters}"
      on.click={@is_editing = true}
    >
      <Icon name={icons.pencil}/>
    </button>
    <button
      class="ghost icon small"
      aria-label="Remove {unused.word.characters}"
      on.click={await Server.words.remove(id, @decision.seen)}
    >
      <Icon name={icons.x}/>
    </button>
  </div>
  if @is_editing {
    <WordEditor id={id} unused={unused} on.close={@is_editing = false}/>
  }
}
