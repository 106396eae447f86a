// What people see before they're on the team.
import icons { Icon }
import ./sign_in { SignInForm }

pub view FrontDoor() {
  <main class="front-door">
    <div class="stack">
      <Icon name={icons.shield_half} class="emblem"/>
      <h1>"Flaky Test Quarantine"</h1>
      <p class="muted">
        "Switch off a test that fails at random, promise a day for its return, and see which of the product's behaviors have nothing left guarding them."
      </p>
    </div>
    <SignInForm/>
  </main>
}

pub view WaitingRoom() {
  task live { await Server.follow_changes() }

  <main class="flow narrow">
    <div class="empty">
      <Icon name={icons.hourglass}/>
      <h1>"You're nearly in"</h1>
      <p>"Ask your quality lead to let you in. The register will open here as soon as they do."</p>
      <div class="row">
        <a class="button" href="/account">"Your account"</a>
        <button on.click={Server.sign_out("/")}>"Sign out"</button>
      </div>
    </div>
  </main>
}
