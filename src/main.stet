// Starts the server, which embeds the built page. Its settings are HOST, PORT, HOSTS, DATA,
// STET_BEHIND_PROXY, ADMIN_EMAIL, ADMIN_PASSWORD and those in mail_settings.stet.

import cores
import settings
import system
import server/backend
import server/built_page
import server/compression
import server/config
import server/earlier_pages
import server/http
import server/members
import server/password_reset
import server/private_rows
import server/saved_state
import ./access
import ./addresses
import ./gangway
import ./passes
import ./people
import ./privacy
import ./review
import ./routes
import ./state { database }
import ./writing

// Whatever is added later, only this one function can look inside a saved note.
claim never uses private_rows.read_as except [access.read_note]

// Only this one removes an account, and it's proved to spare any that has a page.
claim never uses members.withdraw_invitation except [people.withdraw]
claim never uses members.remove_account except [people.withdraw]
claim never uses members.delete_account

// A note is sent back with advice, which is saved as a Private. Only `review.send_back` writes
// that, and it's proved to leave an open page short only by agreement.
claim never uses private_rows.Private.new except [review.send_back, writing.send]

// Only this one changes an address, and it's proved to spare any account that has had a password.
claim never uses members.set_name except [addresses.change_address]
claim never uses members.change_name

// Only a boarding pass sets or ends someone's password for them.
claim never uses members.set_password except [gangway.use_pass, passes.make]
claim never uses password_reset.invite_by_hand except [passes.make]
claim never uses members.allowed_by_app except [gangway.use_pass]

// Only this one changes a role, and it's proved not to raise that of anyone aboard a shut book.
claim never uses members.set_role except [people.give_role]

fn main() {
  system.private_file_modes()  // so that this machine's other users can't read what it saves
  host = settings.host("HOST") else "127.0.0.1"
  port = settings.port("PORT") else 8080
  routes.config().validate(host)  // so that a bad setting stops it before it upgrades the data
  var page = built_page.load()
  with saved_state.Store = database.open(state.store_options) {
    // After a deploy, a returning visitor then downloads only what has changed in the scripts.
    earlier_pages.remember(edit page, database.upload_folder().path)
    people.add_first_admin()

    // Up to four cores serve requests. They share what's provided above, and each has its own
    // copy of anything that's created inside this call (stet doc SERVICE.cores).
    cores.each(config.core_count(port), _ => {
      http.serve(
        host,
        port,
        routes.config(),
        routes.identify,
        backend.error_response,
        store: database.upkeep(),
        router => {
          routes.add(edit router)

          router.public_page("GET /*", page)
          router.health("/healthz", () => true)
        },
        order: compression.Gzipped(),
      )
    })
  }
}
