// A user's own account.
import editing { Draft }
import ../../src/account
import ../../src/texts { Name }
import ./layout { Office }
import ./parts { Field }

view AccountScreen() at "/account" in Office {
  live me = await Server.account.me()

  <title>"Your account"</title>
  <h1>"Your account"</h1>
  <NameForm name={@me.name}/>
  <PasswordForm/>
}

view NameForm(name: Name) {
  var draft = Draft.of(name)
  var is_changed = false

  <form
    class="card short-form"
    edits={edit @draft}
    key={1}
    on.input={@is_changed = false}
    on.submit={
      is_new = @draft.value() != name
      await Server.account.change_name(form)
      @is_changed = is_new
    }
  >
    <Field
      label="Your name"
      value={edit @draft}
      required
      hint="This goes on whatever you record or approve from now on."
      autocomplete="name"
    />
    <button class="primary">"Change name"</button>
    <p role="status">
      if @is_changed { "Your name has been changed." }
    </p>
  </form>
}

view PasswordForm() {
  var is_changed = false

  <form
    class="card short-form"
    on.submit={
      @is_changed = false
      await Server.account.change_password(form)
      form.reset()
      @is_changed = true
    }
  >
    <Field
      label="Current password"
      name="old_password"
      type="password"
      required
      autocomplete="current-password"
    />
    <Field
      label="New password"
      name="new_password"
      type="password"
      required
      autocomplete="new-password"
    />
    <button class="primary">"Change password"</button>
    <p role="status">
      if @is_changed { "Your password has been changed." }
    </p>
  </form>
}
