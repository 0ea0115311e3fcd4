// What a teacher can do to a whole bee.
import calls
import editing { Draft }
import icons { Icon }
import router
import widgets/dialog
import widgets/menus
import ../../share/direction
import ../../src/bees { Summary }
import ../../src/students
import ./ending { is_over }
import ./layout { Field }

pub view BeeMenu(bee: Summary) {
  live decision = calls.deciding_on(bee)
  var is_renaming = false
  var is_repeating = false

  fn delete() {
    detail = "Its words and its results go too, for everyone."
    if await dialog.confirm(
      "Delete {direction.contained(bee.title)}?",
      detail: detail,
      accept: "Delete it",
      is_destructive: true,
    ) {
      await Server.bees.delete(@decision.seen)
      router.push("/")
    }
  }

  <menus.Menu class="ghost icon" aria-label="More">
    view label() { <Icon name={icons.ellipsis}/> }
    <menus.MenuItem on.click={@is_repeating = true}>"New bee with this class"</menus.MenuItem>
    if not is_over(bee.champions) {
      <menus.MenuItem on.click={@is_renaming = true}>"Rename"</menus.MenuItem>
    }
    <menus.MenuItem on.click={await delete()}>"Delete"</menus.MenuItem>
  </menus.Menu>
  if @is_renaming { <RenameForm bee={bee} on.close={@is_renaming = false}/> }
  if @is_repeating {
    <RematchForm id={bee.id} on.close={@is_repeating = false}/>
  }
}

view RenameForm(bee: Summary, on.close) {
  var draft = Draft.of(bee.title)

  <dialog.Dialog aria-label="Rename this bee" on.close={on.close()}>
    <form
      edits={edit @draft}
      key={bee.id}
      on.submit={
        await Server.bees.rename(bee.id, form)
        on.close()
      }
    >
      <Field label="Name of this bee" value={edit @draft} required/>
      <footer>
        <button type="button" on.click={on.close()}>"Cancel"</button>
        <button class="primary">"Save"</button>
      </footer>
    </form>
  </dialog.Dialog>
}

view RematchForm(id: Text, on.close) {
  <dialog.Dialog aria-label="A new bee" on.close={on.close()}>
    <form
      on.submit={
        new_id = await Server.students.rematch(id, form)
        router.push("/bees/{new_id}")
      }
    >
      <Field label="Name of the new bee" name="title" required/>
      <small class="muted">
        "It starts with the same contestants, judge and writers at a time, and no words. A contestant who stood in as judge competes again."
      </small>
      <footer>
        <button type="button" on.click={on.close()}>"Cancel"</button>
        <button class="primary">"Set it up"</button>
      </footer>
    </form>
  </dialog.Dialog>
}
