// A user's own account.
import widgets/toasts
import ../../src/account { Me }
import ./forms { Field }
import ./layout { Shell }
import ./words { role_title }

view AccountScreen() at "/account" in Shell {
  live me = await Server.account.me()

  <title>"Your account"</title>
  <header><hgroup><h1>"Your account"</h1><p>{role_title(@me.role)}</p></hgroup></header>
  <div class="columns">
    <NameCard me={@me}/>
    <PasswordForm/>
  </div>
}

view NameCard(me: Me) {
  <div class="card stack">
    <hgroup><p>"Your name"</p><h2>{me.name}</h2></hgroup>
    <p class="muted">
      if me.role is :lead {
        "You can change it on " <a href="/people">"the People screen"</a> "."
      } else {
        "Only a quality lead can change it."
      }
    </p>
  </div>
}

view PasswordForm() {
  <form
    class="card"
    on.submit={
      await Server.account.change_password(form)
      form.reset()
      toasts.show("Your password has been changed.", kind: :success)
    }
  >
    <Field
      label="Current password"
      name="old_password"
      type="password"
      required
      autocomplete="current-password"
    />
    <Field
      label="New password"
      name="new_password"
      type="password"
      required
      autocomplete="new-password"
    />
    <footer><button>"Change password"</button></footer>
  </form>
}
