// The first screen, which shows how well each behavior is guarded.
import icons { Icon }
import ../../src/behaviors
import ./behavior_forms { NewBehaviorDialog }
import ./layout { Shell }

view OverviewScreen() at "/" in Shell {
  live listed = await Server.behaviors.list()
  var is_adding = false

  <title>"Behaviors"</title>
  <header>
    <hgroup>
      <h1>"Behaviors"</h1><p>"What the product has to do, and what still guards it."</p>
    </hgroup>
    <button class="primary" on.click={@is_adding = true}>
      <Icon name={icons.plus}/>"Add a behavior"
    </button>
  </header>
  if @is_adding { <NewBehaviorDialog on.close={@is_adding = false}/> }
  if @listed.is_empty() { <Welcome/> }
  <ul class="list">
    for behavior in @listed { <li class="behavior"><h3>{behavior.details.name}</h3></li> }
  </ul>
}

view Welcome() {
  <div class="empty">
    <Icon name={icons.shield_plus}/>
    <h2>"Start with what must never break"</h2>
    <p>"Add a behavior, such as signing in or checking out. Then list the tests that guard it."</p>
  </div>
}
