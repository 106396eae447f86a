// What the test runner has reported, and the keys that it signs in with.
import locale
import widgets/relative_time { RelativeTime }
import ../../src/account
import ../../src/reports { Arrival }
import ./key_list { KeyList }
import ./layout { Shell }

view RunnerScreen() at "/runner" in Shell {
  live me = await Server.account.me()
  live latest = await Server.reports.latest()

  <title>"Runner"</title>
  <header>
    <hgroup><h1>"Runner"</h1><LatestReport latest={@latest}/></hgroup>
  </header>
  <section>
    if @me.role is :lead {
      <KeyList/>
    } else {
      <h2>"Keys"</h2>
      <p class="muted">"Ask a quality lead for a key, if you're setting up a build job."</p>
    }
  </section>
}

view LatestReport(latest: Arrival?) {
  <p class="latest">
    if latest is some(report) {
      "The latest report, {report.run}, came "
      <RelativeTime at={report.at} is_past={true}/>
      " ({locale.date_time(report.at)}). "
      "It had {report.matched.with_noun("listed test", "listed tests")} and {report.unlisted.with_commas()} unlisted."
    } else {
      "No report has come yet."
    }
  </p>
}
