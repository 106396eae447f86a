// The requests that are waiting for a quality lead, oldest first, and those that have been decided.
import icons { Icon }
import ../../src/catalog
import ./layout { Shell }
import ./request_card { RequestCard }
import ./timeline { Timeline }

view RequestsScreen() at "/requests" in Shell {
  live waiting = await Server.catalog.list(:waiting)

  <title>"Requests"</title>
  <header>
    <hgroup>
      <h1>"Requests"</h1>
      <p>"Removing a behavior's last guard takes the quality lead's approval."</p>
    </hgroup>
  </header>
  if @waiting.is_empty() {
    <div class="empty"><Icon name={icons.inbox}/><h2>"Nothing is waiting"</h2></div>
  }
  for listed in @waiting {
    if listed.test.request is some(request) { <RequestCard listed={listed} request={request}/> }
  }
  <section>
    <h2>"Decisions"</h2>
    <Timeline topic={:decisions} empty="No request has been decided yet."/>
  </section>
}
