// Starts the server, which embeds the built page. Its settings are HOST, PORT, HOSTS, DATA,
// STET_BEHIND_PROXY, ADMIN_EMAIL, ADMIN_PASSWORD and those in mail_settings.stet.

import cores
import settings
import system
import server/backend
import server/built_page
import server/compression
import server/config
import server/earlier_pages
import server/http
import server/members
import server/private_rows
import server/rules
import server/saved_state
import ./access
import ./accounts
import ./entries
import ./moving_back
import ./returning
import ./routes
import ./says
import ./slip_passwords
import ./state { database }
import ./traces
import ./upgrades

// A saved address or phone number is only read for whoever keeps it, to compose an entry, or to
// compare it with those that were saved or shared before. A check number is only read for the
// account that it belongs to.
claim never uses private_rows.read_as except [
  access.editable_home,
  access.own_check_number,
  access.own_phone,
  entries.of_adult,
  entries.of_household,
  moving_back.give_back_says,
  returning.restore,
  returning.set_aside,
  says.record,
  state.State.rules,
  traces.is_traced_by_others,
  upgrades.catch_up,
]

// Only a recovery code lets the app set the password of an account that exists.
claim never uses members.set_password except [slip_passwords.Recovery.save]

fn main() {
  system.private_file_modes()  // so that this machine's other users can't read what it saves
  host = settings.host("HOST") else "127.0.0.1"
  port = settings.port("PORT") else 8080
  routes.config().validate(host)  // so that a bad setting stops it before it upgrades the data
  var page = built_page.load()
  with saved_state.Store = database.open(state.store_options) {
    // After a deploy, a returning visitor then downloads only what has changed in the scripts.
    earlier_pages.remember(edit page, database.upload_folder().path)
    accounts.add_first_admin()
    database.change(rules.no_caller(), (db, tx) => upgrades.catch_up(edit db, tx.now))

    // Up to four cores serve requests. They share what's provided above, and each has its own
    // copy of anything that's created inside this call (stet doc SERVICE.cores).
    cores.each(config.core_count(port), _ => {
      http.serve(
        host,
        port,
        routes.config(),
        routes.identify,
        backend.error_response,
        store: database.upkeep(),
        router => {
          routes.add(edit router)

          router.public_page("GET /*", page)
          router.health("/healthz", () => true)
        },
        order: compression.Gzipped(),
      )
    })
  }
}
