// What the test runner has reported, and the keys that it signs in with.
import locale
import extra/data_table { Query }
import widgets/relative_time { RelativeTime }
import ../../src/account
import ../../src/reports { Arrival }
import ./key_list { KeyList }
import ./layout { Shell }
import ./unlisted_tests { UnlistedTests }

view RunnerScreen(
  edit search: Text = "",
  edit sort: Text = "",
  edit page: Int = 1,
  edit page_size: Int = 25,
) at "/runner" in Shell {
  live me = await Server.account.me()
  live latest = await Server.reports.latest()
  live query = Query { search: @search, sort: @sort, page: @page, page_size: @page_size }

  // This can't use `query`. An awaited call runs before the view exists, so its arguments can only
  // use the view's parameters.
  live unlisted = await Server.reports.unlisted(Query {
    search: @search,
    sort: @sort,
    page: @page,
    page_size: @page_size,
  })

  <title>"Runner"</title>
  <header>
    <hgroup><h1>"Runner"</h1><LatestReport latest={@latest}/></hgroup>
  </header>
  <section>
    <UnlistedTests
      found={@unlisted}
      query={@query}
      on.query={(@search, _, @sort, @page, @page_size) = value.parts()}
    />
  </section>
  <section>
    if @me.role is :lead {
      <KeyList/>
    } else {
      <h2>"Keys"</h2>
      <p class="muted">"Ask a quality lead for a key, if you're setting up a build job."</p>
    }
  </section>
}

view LatestReport(latest: Arrival?) {
  <p class="latest">
    if latest is some(report) {
      "The latest report came on {locale.date_time(report.at)} ("
      <RelativeTime at={report.at} is_past={true}/>
      "). It was {report.run}, "
      "with {report.matched.with_noun("listed test", "listed tests")} and {report.unlisted.with_commas()} unlisted."
    } else {
      "No report has come yet."
    }
  </p>
}
