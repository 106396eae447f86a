// What the test runner has reported, and the keys that it signs in with.
import ../../src/account
import ./key_list { KeyList }
import ./layout { Shell }

view RunnerScreen() at "/runner" in Shell {
  live me = await Server.account.me()

  <title>"Runner"</title>
  <header>
    <hgroup><h1>"Runner"</h1></hgroup>
  </header>
  <section>
    if @me.role is :lead {
      <KeyList/>
    } else {
      <h2>"Keys"</h2>
      <p class="muted">"Ask a quality lead for a key, if you're setting up a build job."</p>
    }
  </section>
}
