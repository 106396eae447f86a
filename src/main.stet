// Starts the server, which embeds the built page. Its settings are HOST, PORT, HOSTS, DATA,
// STET_BEHIND_PROXY, TZ, ADMIN_EMAIL, ADMIN_PASSWORD and those in mail_settings.stet.

import cores
import settings
import system
import server/api_keys
import server/backend
import server/built_page
import server/compression
import server/config
import server/earlier_pages
import server/http
import server/members
import server/saved_state
import ./keys
import ./merges
import ./people
import ./removals
import ./requests
import ./routes
import ./runner
import ./state { database }

// No other route can approve a request, and so skip the test of what the lead was shown.
claim never uses state.State.approve except [requests.approve]

// Nor can any other merge two tests, and so skip the test of what the dialog showed.
claim never uses state.State.merge except [merges.merge]

// The rules can't tell who asked for a restore, so no other route may end a quarantine on the side.
claim never uses state.State.restore except [removals.restore]

// The rules can't see the time zone, so no other route may move a date and skip the exact test.
claim never uses state.State.reschedule except [removals.reschedule]

// Nor can they tell when someone is let in, so no other code may do that and skip the test of their
// name.
claim never uses members.set_role except [people.set_role, people.Invitation.save]

// Nor can they see the keys, so no other code may add or revoke one and leave that out of the
// history.
claim never uses api_keys.add except [keys.NewKey.save]
claim never uses api_keys.revoke except [keys.revoke, api_keys.add]

// No other route can send a report.
claim never uses state.State.accept_report except [runner.take_report]

fn main() {
  system.private_file_modes()  // so that this machine's other users can't read what it saves
  host = settings.host("HOST") else "127.0.0.1"
  port = settings.port("PORT") else 8080
  routes.config().validate(host)  // so that a bad setting stops it before it upgrades the data
  var page = built_page.load()
  with saved_state.Store = database.open(state.store_options) {
    // After a deploy, a returning visitor then downloads only what has changed in the scripts.
    earlier_pages.remember(edit page, database.upload_folder().path)
    people.add_first_lead()

    // Up to four cores serve requests. They share what's provided above, and each has its own
    // copy of anything that's created inside this call (stet doc SERVICE.cores).
    cores.each(config.core_count(port), _ => {
      http.serve(
        host,
        port,
        routes.config(),
        routes.identify,
        backend.error_response,
        store: database.upkeep(),
        router => {
          routes.add(edit router)

          router.public_page("GET /*", page)
          router.health("/healthz", () => true)
        },
        order: compression.Gzipped(),
      )
    })
  }
}
