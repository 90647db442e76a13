// Starts the server, which embeds the built page. Its settings are HOST, PORT, HOSTS, DATA,
// STET_BEHIND_PROXY, ADMIN_EMAIL, ADMIN_PASSWORD, OPEN_JOINING and those in mail_settings.stet.

import cores
import settings { Given }
import system
import server/backend
import server/built_page
import server/compression
import server/config
import server/earlier_pages
import server/http
import server/members
import server/password_reset
import server/private_rows
import server/saved_state
import ./access
import ./account
import ./people
import ./privacy
import ./routes
import ./state { database }

// Only these can look inside a saved report. The rules send nothing to anyone.
claim never uses private_rows.read_as except [
  access.own_report,
  access.findings_on,
  state.State.rules,
]

// Nor is any part of one copied into an index, whose keys every query can read.
claim never uses private_rows.Private.read_for_index

// An account is only added by joining, by an invitation, or for the admin in the settings.
claim never uses backend.sign_up_with_code except [account.join]
claim never uses password_reset.invite except [people.Invitation.save]

claim never uses members.add_account except [
  account.join,
  people.Invitation.save,
  people.add_first_admin,
]

claim never uses members.sign_up_and_log_in except [account.join]
claim never uses members.sign_up

fn main() {
  system.private_file_modes()  // so that this machine's other users can't read what it saves
  host = settings.host("HOST") else "127.0.0.1"
  port = settings.port("PORT") else 8080
  joining = account.joining_from_settings()
  routes.config().validate(host)  // so that a bad setting stops it before it upgrades the data
  var page = built_page.load()
  with saved_state.Store = database.open(state.store_options), Given = settings.give(joining) {
    // After a deploy, a returning visitor then downloads only what has changed in the scripts.
    earlier_pages.remember(edit page, database.upload_folder().path)
    people.add_first_admin()
    if joining is :by_invitation { people.warn_if_nobody_can_invite() }

    // Up to four cores serve requests. They share what's provided above, and each has its own
    // copy of anything that's created inside this call (stet doc SERVICE.cores).
    cores.each(config.core_count(port), _ => {
      http.serve(
        host,
        port,
        routes.config(),
        routes.identify,
        backend.error_response,
        store: database.upkeep(),
        router => {
          routes.add(edit router)

          router.public_page("GET /*", page)
          router.health("/healthz", () => true)
        },
        order: compression.Gzipped(),
      )
    })
  }
}
