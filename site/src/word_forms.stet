// The forms that add words and edit one.
import editing { Draft }
import widgets/dialog
import widgets/toasts
import ../../src/packs { Pack }
import ../../src/words { Added, UnusedWord }
import ./layout { Field }

table about(pack: Pack) -> (Str, Str) {
  :first_characters => ("First characters", "40 single characters for beginners")
  :everyday_words   => ("Everyday words", "40 words for school, family, time and food")
  :around_kenya     => ("Around Kenya", "30 harder words for places, wildlife and sport")
}

pub view AddWords(id: Text) {
  <section class="card stack">
    <h2>"Add words"</h2>
    <form
      on.submit={
        report(await Server.words.paste(id, form))
        form.reset()
      }
    >
      <div>
        <label>
          "One word on each line"
          // A student may be the next to use this computer.
          <textarea
            name="pasted"
            lang="zh-Hans"
            placeholder="学校/學校, xue2xiao4, school\n朋友, péngyou, friend"
            data-never-store=""
            required
          ></textarea>
        </label>
      </div>
      <small class="muted">
        "Type the characters, the pinyin and the meaning, or paste those three columns from a spreadsheet. Put any other accepted form after a slash. Tone numbers become tone marks."
      </small>
      <button class="primary">"Add these words"</button>
    </form>
    <h3>"Or start from a pack"</h3>
    <ul class="list">
      for pack in Pack.all key pack {
        (title, detail) = about(pack)
        <li>
          <div>{title}<small>{detail}</small></div>
          <button aria-label="Add {title}" on.click={report(await Server.words.add_pack(id, pack))}>
            "Add"
          </button>
        </li>
      }
    </ul>
  </section>
}

action report(added: Added) {
  skipped = if added.skipped > 0 {
    " Skipped {added.skipped} that this bee already has."
  } else {
    ""
  }

  toasts.show("Added {added.count.with_noun("word", "words")}.{skipped}")
}

pub view WordEditor(id: Text, unused: UnusedWord, on.close) {
  var draft = Draft.of(unused.word)

  <dialog.Dialog aria-label="Edit a word" on.close={on.close()}>
    <form
      edits={edit @draft}
      key={unused.id}
      data-never-store=""
      on.submit={
        await Server.words.update(id, unused.id, form)
        on.close()
      }
    >
      <h2>"Edit a word"</h2>
      <Field label="Characters" lang="zh-Hans" value={edit @draft.characters} required/>
      <Field label="Pinyin" value={edit @draft.pinyin} required/>
      <Field label="Meaning" value={edit @draft.meaning}/>
      <Field label="Other accepted forms" lang="zh" value={edit @draft.variants}/>
      <footer>
        <button type="button" on.click={on.close()}>"Cancel"</button>
        <button class="primary">"Save"</button>
      </footer>
    </form>
  </dialog.Dialog>
}
