// The leads' list of keys, with the dialog that creates one.
import icons { Icon }
import widgets/dialog
import widgets/relative_time { RelativeTime }
import ../../src/keys { Key }
import ./copying { copy_and_tell }
import ./forms { Field, FormButtons, FormDialog }

pub view KeyList() {
  live working = Server.keys.list()
  var is_creating = false

  <header>
    <hgroup>
      <h2>"Keys"</h2>
      <p>"A key lets a build job read the skip list and send reports, until it's revoked."</p>
    </hgroup>
    <button on.click={@is_creating = true}><Icon name={icons.key_round}/>"Create a key"</button>
  </header>
  if @is_creating { <NewKeyDialog on.close={@is_creating = false}/> }
  if @working is some(working) {
    if working.is_empty() { <p class="muted">"There are no keys."</p> }
    <ul class="list keys">
      for listed in working { <KeyRow listed={listed}/> }
    </ul>
  }
}

view KeyRow(listed: Key) {
  <li>
    <div>
      <span class="key-label">{listed.label}</span>
      <small>
        "Created by {listed.creator}, " <RelativeTime at={listed.created_at} is_past={true}/>
      </small>
    </div>
    <button
      class="small"
      aria-label="Revoke {listed.label}"
      on.click={
        if await dialog.confirm(
          "Revoke {listed.label}? Any build job that uses it will be refused.",
          accept: "Revoke it",
          is_destructive: true,
        ) {
          await Server.keys.revoke(listed.id)
        }
      }
    >
      "Revoke"
    </button>
  </li>
}

view NewKeyDialog(on.close) {
  var secret: Text? = none

  <FormDialog title="New key" on.close={on.close()}>
    if @secret is some(secret) {
      <Secret secret={secret} on.close={on.close()}/>
    } else {
      <form on.submit={@secret = await Server.keys.create(form)}>
        <Field
          label="Label"
          name="name"
          placeholder="Nightly build"
          required
          autocomplete="off"
          autofocus
        />
        <FormButtons submit="Create" on.cancel={on.close()}/>
      </form>
    }
  </FormDialog>
}

view Secret(secret: Str, on.close) {
  <div class="stack">
    <p>"Put this among your build job's secrets now. It won't be shown again."</p>
    <code class="secret">{secret}</code>
    <div class="row">
      <button class="primary end" on.click={await copy_and_tell(secret, "the key")} autofocus>
        <Icon name={icons.clipboard}/>"Copy the key"
      </button>
      <button on.click={on.close()}>"Done"</button>
    </div>
  </div>
}
