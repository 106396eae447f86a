// The links to the team's screens, with a count beside those that need attention.
import icons { Icon }
import router
import ../../src/behaviors
import ../../src/people

pub view Navigation(is_lead: Bool) {
  live totals = Server.behaviors.totals()
  live overdue = @totals?.overdue else 0
  live waiting = @totals?.waiting else 0

  <nav aria-label="Main">
    <NavLink href="/" section="behaviors"><Icon name={icons.shield_check}/>"Behaviors"</NavLink>
    <NavLink href="/tests" section="tests"><Icon name={icons.flask_conical}/>"Tests"</NavLink>
    <NavLink href="/quarantine" section="quarantine">
      <Icon name={icons.circle_pause}/>"Quarantine"
      if @overdue > 0 {
        <span class="badge is-bad">"{@overdue}"<span class="wide-only">" overdue"</span></span>
      }
    </NavLink>
    <NavLink href="/requests" section="requests">
      <Icon name={icons.inbox}/>"Requests"
      if @waiting > 0 { <span class="badge is-waiting">"{@waiting}"</span> }
    </NavLink>
    <NavLink href="/runner" section="runner"><Icon name={icons.plug}/>"Runner"</NavLink>
    <NavLink href="/history" section="history"><Icon name={icons.history}/>"History"</NavLink>
    if is_lead {
      <PeopleLink/>
    }
  </nav>
}

view PeopleLink() {
  live everyone = Server.people.list()
  live newcomers =
    @everyone?.count(person => person.role is :newcomer and not person.is_disabled) else 0

  <NavLink href="/people" section="people">
    <Icon name={icons.users}/>"People"
    if @newcomers > 0 {
      <span class="badge is-off">"{@newcomers}"<span class="wide-only">" new"</span></span>
    }
  </NavLink>
}

// `section` is the first segment of the addresses that the link stands for.
view NavLink(section: Str, children: view(), ...a) {
  live is_current = (router.segments().first() else "behaviors") == section

  <a aria-current={if @is_current { "page" }} ...>
    children()
  </a>
}
