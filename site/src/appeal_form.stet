// A contestant appeals one of their misses.
import icons { Icon }
import widgets/dialog
import ../../src/appeals
import ../../src/board { Attempt }
import ../../src/contest { Ground }
import ./hanzi { WordLine }
import ./wording { round_label }

pub table ground_label(ground: Ground) -> Str {
  :variant_form => "I wrote an accepted variant form"
  :misjudged    => "I wrote it correctly"
  :unclear_word => "The word wasn't clear"
  :other        => "Another reason"
}

pub view AppealOffer(id: Text, attempt: Attempt) {
  var is_open = false

  <div class="card row">
    <WordLine entry={attempt.word}/>
    <span class="muted">"Marked wrong"</span>
    <button class="end" on.click={@is_open = true}><Icon name={icons.scale}/>"Appeal"</button>
  </div>
  if @is_open {
    <AppealForm id={id} attempt={attempt} on.close={@is_open = false}/>
  }
}

view AppealForm(id: Text, attempt: Attempt, on.close) {
  <dialog.Dialog aria-label="Appeal to your teacher" on.close={on.close()}>
    <form key={attempt.index} on.submit={await Server.appeals.file(id, attempt.index, form)}>
      <hgroup>
        <h2>"Appeal to your teacher"</h2>
        <p>"{round_label(attempt.round, attempt.is_makeup)}. You can appeal each word once."</p>
      </hgroup>
      <WordLine entry={attempt.word}/>
      <label>
        "Reason"
        <select name="ground" value="variant_form">
          for ground in Ground.all key ground {
            <option value={ground.name}>{ground_label(ground)}</option>
          }
        </select>
      </label>
      <div><label>"Anything to add?" <textarea name="note"></textarea></label></div>
      <small class="muted">
        "The class sees that you've appealed. Only your teacher sees why."
      </small>
      <footer>
        <button type="button" on.click={on.close()}>"Cancel"</button>
        <button class="primary">"Send appeal"</button>
      </footer>
    </form>
  </dialog.Dialog>
}
