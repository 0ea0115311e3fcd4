// A user's own account.
import ../../share/direction
import ../../src/account
import ./layout { Field, PlainLayout }

view AccountScreen() at "/account" in PlainLayout {
  live name = await Server.account.my_name()
  live is_teacher = await Server.account.is_teacher()

  <title>"Your account"</title>
  <h1>"Your account"</h1>
  <div class="halves">
    <PasswordForm/>
    if @is_teacher { <NameForm name={direction.plain(@name)}/> }
  </div>
}

view NameForm(name: Text) {
  // allow(unchecked-edit): Nobody else can change this name.
  <form class="card" on.submit={await Server.account.rename(form)}>
    <Field label="The name that your students see" name="name" value={name} required/>
    <button>"Change name"</button>
  </form>
}

view PasswordForm() {
  var is_changed = false

  <form
    class="card"
    on.submit={
      @is_changed = false
      await Server.account.change_password(form)
      form.reset()
      @is_changed = true
    }
  >
    <Field
      label="Current password"
      name="old_password"
      type="password"
      required
      autocomplete="current-password"
    />
    <Field
      label="New password"
      name="new_password"
      type="password"
      required
      autocomplete="new-password"
    />
    <button class="primary">"Change password"</button>
    <p role="status">
      if @is_changed { "Your password has been changed." }
    </p>
  </form>
}
