// The first screen, which shows how well each behavior is guarded.
import icons { Icon }
import text_search
import ../../src/behaviors { Behavior, Cover, Totals }
import ./behavior_card { BehaviorCard, Legend }
import ./behavior_forms { NewBehaviorDialog }
import ./layout { Shell }
import ./words { cover_title }

view OverviewScreen(edit search: Text = "") at "/" in Shell {
  live listed = await Server.behaviors.list()
  live totals = await Server.behaviors.totals()
  live found =
    @listed.filter(it => text_search.contains("{it.details.name} {it.details.area}", @search))
  var is_adding = false

  <title>"Behaviors"</title>
  <header>
    <hgroup>
      <h1>"Behaviors"</h1>
      <p>"What the product has to do, and what still guards it."</p>
    </hgroup>
    if not @listed.is_empty() {
      <input
        class="find"
        type="search"
        aria-label="Search"
        placeholder="Find a behavior or area"
        value={edit @search}
      />
    }
    <button class="primary" on.click={@is_adding = true}>
      <Icon name={icons.plus}/>"Add a behavior"
    </button>
  </header>
  if @is_adding { <NewBehaviorDialog on.close={@is_adding = false}/> }
  if @listed.is_empty() {
    <Welcome/>
  } else {
    <Figures totals={@totals} behavior_count={@listed.size}/>
    if @found.is_empty() { <p class="empty">"No behavior matches that search."</p> }
    for cover in Cover.all {
      <CoverGroup cover={cover} members={@found.filter(it => it.cover == cover)}/>
    }
    <Legend/>
  }
}

view Figures(totals: Totals, behavior_count: Int) {
  <dl class="stats">
    <div>
      <dt>"Unguarded"</dt>
      <dd class.danger={totals.unguarded > 0}>"{totals.unguarded}"</dd>
      <dd>"of {behavior_count.with_noun("behavior", "behaviors")}"</dd>
    </div>
    <div>
      <dt>"One guard left"</dt>
      <dd class.warning={totals.one_guard > 0}>"{totals.one_guard}"</dd>
      <dd>"with no test to spare"</dd>
    </div>
    <div>
      <dt>"No guard running"</dt>
      <dd class.danger={totals.idle > 0}>"{totals.idle}"</dd>
      <dd><a href="/runner">"for over a week"</a></dd>
    </div>
    <div>
      <dt>"Overdue"</dt>
      <dd class.danger={totals.overdue > 0}>"{totals.overdue}"</dd>
      <dd><a href="/quarantine">"of {totals.quarantined} in quarantine"</a></dd>
    </div>
    <div>
      <dt>"Requests"</dt>
      <dd class.primary={totals.waiting > 0}>"{totals.waiting}"</dd>
      <dd><a href="/requests">"waiting for the lead"</a></dd>
    </div>
  </dl>
}

view CoverGroup(cover: Cover, members: [Behavior]) {
  if not members.is_empty() {
    <section data-cover={cover.name}>
      <h2>{cover_title(cover)}</h2>
      <ul class="cards">
        for behavior in members { <BehaviorCard behavior={behavior}/> }
      </ul>
    </section>
  }
}

view Welcome() {
  <div class="empty">
    <Icon name={icons.shield_plus}/>
    <h2>"Start with what must never break"</h2>
    <p>"Add a behavior, such as signing in or checking out. Then list the tests that guard it."</p>
  </div>
}
